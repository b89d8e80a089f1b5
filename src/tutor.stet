// The lesson: takes orders, and shows what happened.
import ./lab
import ./orders { PipeCount }
import ./picture
import ./student { say }
import ./syntax

pub fn run_sandbox(pipe_count: PipeCount) {
  var board = lab.start(["ann", "bob", "eve"], pipe_count)
  say("\n{picture.draw(board)}\n")
  loop {
    order = syntax.parse_order(student.ask("order> "), board) catch syntax.BadOrder(bad) {
      say(bad.message)
      continue
    }

    for event in lab.perform(edit board, order) { say(picture.narrate(event)) }
    say("\n{picture.draw(board)}\n")
  }
}
