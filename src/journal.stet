// The student's orders in one attempt, kept so that they can be taken back. A real read, close or
// exit can't be reversed, so an undo sets the puzzle up again and repeats all the earlier orders.
import ./board { Board }
import ./lab { Children, Trouble }
import ./orders { Order }
import ./puzzles { Puzzle }

data Entry {
  line: Text,  // as it was typed
  order: Order,
  written: List<Int>,  // each pipe's total, once the order had been carried out
}

pub type Journal { entries: List<Entry> }

pub fn Journal.new() -> Journal {
  claim result.entries.is_empty()

  Journal { entries: [] }
}

// `board` is as the order left it.
pub fn Journal.record(edit self, line: Str, order: Order, board: Board) {
  claim @entries.last() is some(entry)
    and entry.line == line
    and entry.order == order
    and @entries == old @entries + [entry]

  @entries.push(Entry { line, order, written: written_totals(board) })
}

// Takes back the last order, and returns it as it was typed. The board gets new processes.
pub fn Journal.undo(edit self, puzzle: Puzzle, edit board: Board) -> Text? {
  // Just the last order goes, and it's the one that's named.
  claim if succeeds {
    if (old @entries).last() is some(latest) {
      result == latest.line and old @entries == @entries + [latest]
    } else {
      result is none and @entries.is_empty() and identical(board, old board)
    }
  }

  // With nothing to undo, no child is touched.
  claim if (old @entries).is_empty() {
    succeeds and Puzzle.set_up never called and repeat never called
  }

  claim never uses Children except [Puzzle.set_up, repeat]

  // The new board is the puzzle's first one, with the orders that are left carried out on it.
  claim before repeat(entries, first) {
    entries == (old @entries)[..(old @entries).size - 1]
      and last Puzzle.set_up(given) returned fresh
      and given == puzzle
      and identical(first, fresh)
  }

  claim if succeeds and result is not none {
    repeat.calls.size == 1 and every repeat(_, left) returned _ { identical(board, left) }
  }

  undone = try @entries.pop()
  capacity = board.capacity
  board = puzzle.set_up()
  if board.capacity != capacity { fail Trouble.different_capacity }
  repeat(@entries, edit board)
  undone.line
}

// The record decides every reply but how much of a write goes in. That can come out differently,
// as when an outsider had taken up room in the old pipe.
fn repeat(entries: [Entry], edit board: Board) {
  // Each order is carried out once, in its turn, and no other is.
  claim before lab.perform(_, order) {
    lab.perform.calls.size < entries.size and order == entries[lab.perform.calls.size].order
  }

  claim if succeeds { lab.perform.calls.size == entries.size }

  for entry in entries {
    if board.refusal(entry.order) is not none { fail Trouble.not_repeatable }
    _ = lab.perform(edit board, entry.order)
    if written_totals(board) != entry.written { fail Trouble.not_repeatable }
  }
}

fn written_totals(board: Board) -> List<Int> { board.pipes.map(pipe => pipe.written) }
