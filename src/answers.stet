// The right answer to a question, by the board after its order.
import ./board { Board }
import ./orders { End, PipeIndex, reading_end, writing_end }
import ./quiz { Question }

pub type Answer = bytes(Int) | end_of_input | blocks | finishes | broken | yes | no | ends(Int)

// Whether this is the answer for how the process's latest read or write on the pipe stands.
spec fn Answer.describes(self, process: Str, pipe: PipeIndex, board: Board) -> Bool {
  if board.pending.any(call => call.process == process) { return self is :blocks }
  latest = board.history.last_where(event => event.process == process and event.pipe == pipe)
    else return false
  match self {
    :bytes(count) => latest.outcome is :got(bytes, _) and bytes.size == count
    :end_of_input => latest.outcome is :end_of_input
    :finishes => latest.outcome is :wrote(_)
    :broken => latest.outcome is :broken(_)
    :blocks | :yes | :no | :ends(_) => false
  }
}

// It depends only on the board, which has no clock.
pub fn right_answer(question: Question, board: Board) -> Answer uses nothing {
  claim if result is :end_of_input or (question.subject is :is_at_end and result is :yes) {
    question.pipe < board.pipes.size
      and board.pipes[question.pipe].queued.size == 0
      and board.ends.is_closed(writing_end(question.pipe))
  }

  claim match question.subject {
    :read(process) | :write(process) => result.describes(process, question.pipe, board)
    :is_at_end => {
      pipe = board.pipes[question.pipe]
      result
        == if pipe.queued.size == 0 and board.ends.is_closed(writing_end(question.pipe)) {
          :yes
        } else {
          :no
        }
    }
    :is_broken => result
      == if board.ends.is_closed(reading_end(question.pipe)) { :yes } else { :no }
    :open_ends(side) => result == :ends(board.ends.holders(End { pipe: question.pipe, side }).size)
  }

  // A student is never told that a pipe broke while it has a reader, or that a read got no bytes.
  claim if result is :broken { board.ends.is_closed(reading_end(question.pipe)) }
  claim if result is :bytes(count) { 0 < count <= board.pipes[question.pipe].consumed }

  name = match question.subject {
    :read(process) | :write(process) => process
    :is_at_end => return if board.is_at_end(question.pipe) { :yes } else { :no }
    :is_broken => return if board.is_broken(question.pipe) { :yes } else { :no }
    :open_ends(side) => return :ends(board.ends.holders(End { pipe: question.pipe, side }).size)
  }

  if board.blocked_call(name) is not none { return :blocks }
  match board.latest_outcome(name, question.pipe) {
    :got(bytes, _) => :bytes(bytes.size)
    :end_of_input => :end_of_input
    :wrote(_) => :finishes
    :broken(_) => :broken
  }
}
