import random
import ./board { Process }
import ./fake_children { FakeChildren, fake_capacity }
import ./lab { Children }
import ./moves { Move }
import ./puzzles
import ./syntax
import ./topics { Topic }

with Children = FakeChildren {}

type Action = order(Move) | undo

test "each undo brings back the board and the pipes from before the last order" (
  topic: Topic,
  seed: u16,
  actions: List<Action>,
) {
  var rng = random.new(seed)
  puzzle = puzzles.generate(topic, fake_capacity, edit rng)
  var board = puzzle.set_up(), journal = Journal.new()
  var snapshots = List<(Text, Board, FakeChildren)>()
  for action in actions {
    if action is :order(move) and move.order(board) is some(order) {
      snapshots.push((syntax.spell(order), board, Children.duplicate()))
      _ = lab.perform(edit board, order)
      journal.record(syntax.spell(order), order, board)
    } else if snapshots.pop() is some((line, earlier, children)) {
      expect journal.undo(puzzle, edit board) == line
      expect board == earlier
      expect Children.buffers == children.buffers and Children.open == children.open
    } else {
      starts = Children.start.calls.size
      expect journal.undo(puzzle, edit board) is none and Children.start.calls.size == starts
    }
  }
}

fn lone_shell() -> Puzzle { Puzzle { names: ["sh"], pipe_count: 0 } }

fn carry_out(lines: [Text], edit journal: Journal, edit board: Board) {
  for line in lines {
    order = syntax.parse_order(line, board)
    _ = lab.perform(edit board, order)
    journal.record(line, order, board)
  }
}

test "an undo gives up if the new pipes have another capacity" {
  var board = lone_shell().set_up(), journal = Journal.new()
  carry_out(["sh pipe"], edit journal, edit board)
  Children.start.answer_next(:started([Process { name: "sh", pid: 100 }], fake_capacity / 2, []))
  expect journal.undo(lone_shell(), edit board) fails :different_capacity
}

test "an undo gives up if a write finds room that an outsider had taken" {
  var board = lone_shell().set_up(), journal = Journal.new()
  carry_out(["sh pipe", "sh write 4 a"], edit journal, edit board)
  Children.ask.answer_next(:replied(:would_block))
  carry_out(["sh write 4 b", "sh interrupt"], edit journal, edit board)
  if each(true, false) { carry_out(["sh close 4"], edit journal, edit board) }
  expect journal.undo(lone_shell(), edit board) fails :not_repeatable
}
