// The student's orders in one attempt, kept so that they can be taken back. A real read, close or
// exit can't be reversed, so an undo sets the puzzle up again and repeats all the earlier orders.
import ./board { Board }
import ./lab { Trouble }
import ./orders { Order }
import ./puzzles { Puzzle }

data Entry {
  line: Text,  // as it was typed
  order: Order,
  written: List<Int>,  // each pipe's total, once the order had been carried out
}

pub type Journal { entries: List<Entry> }

pub fn Journal.new() -> Journal { Journal { entries: [] } }

// `board` is as the order left it.
pub fn Journal.record(edit self, line: Str, order: Order, board: Board) {
  @entries.push(Entry { line, order, written: written_totals(board) })
}

// Takes back the last order, and returns it as it was typed. The board gets new processes.
pub fn Journal.undo(edit self, puzzle: Puzzle, edit board: Board) -> Text? {
  undone = try @entries.pop()
  capacity = board.capacity
  board = puzzle.set_up()
  if board.capacity != capacity { fail Trouble.not_repeatable }
  repeat(@entries, edit board)
  undone.line
}

// The record decides every reply but how much of a write goes in. That can come out differently,
// as when an outsider had taken up room in the old pipe.
fn repeat(entries: [Entry], edit board: Board) {
  for entry in entries {
    if board.refusal(entry.order) is not none { fail Trouble.not_repeatable }
    _ = lab.perform(edit board, entry.order)
    if written_totals(board) != entry.written { fail Trouble.not_repeatable }
  }
}

fn written_totals(board: Board) -> List<Int> { board.pipes.map(pipe => pipe.written) }
