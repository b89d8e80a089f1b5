// The lesson: takes orders, and shows what happened.
import ./lab
import ./orders { PipeCount }
import ./picture
import ./student { say }
import ./syntax
import ./turn

pub fn run_sandbox(pipe_count: PipeCount, progress_file: Path) {
  var board = lab.start(["ann", "bob", "eve"], pipe_count)
  say("\n{picture.draw(board)}\n")
  loop {
    order = syntax.parse_order(student.ask("order> "), board) catch syntax.BadOrder(bad) {
      say(bad.message)
      continue
    }

    if turn.take_turn(edit board, order, progress_file) { say("\n{picture.draw(board)}\n") }
  }
}
