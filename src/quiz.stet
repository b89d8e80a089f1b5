// Asks for predictions before an order, and finds the right answers on the board after it.
import ./board { Board }
import ./orders { End, Order, Transfer, pipe_name, reading_end, writing_end }
import ./picture
import ./pipe { Side }

// What is asked about a pipe: how a process's read or write ends, or what state it is left in.
pub type Subject =
  | read(process: Text)
  | write(process: Text)
  | is_at_end
  | is_broken
  | open_ends(Side)

pub data Question { pipe: Size, subject: Subject }

pub type Answer = bytes(Int) | end_of_input | blocks | finishes | broken | yes | no | ends(Int)

pub fn questions(order: Order, board: Board) -> List<Question> {
  match order.call {
    :transfer(number, transfer) => {
      pipe = board.end_used(order.process, number).pipe
      [about(order.process, pipe, transfer)] + about_blocked(pipe, board)
    }
    :close(number) => about_closing([board.end_used(order.process, number)], board)
    :exit => about_closing(board.ends.held_by(order.process).map(held => held.1), board)
    :interrupt | :pipe => []
    :fork(_) => {
      var pipes = board.ends.held_by(order.process).map(held => held.1.pipe).sorted()
      pipes.dedup()
      pipes.map(pipe => Question { pipe, subject: :open_ends(:writing) })
    }
    :dup2(from, to) => {
      copied = board.end_used(order.process, from)
      var asked: List<Question> = [Question { pipe: copied.pipe, subject: :open_ends(copied.side) }]
      if from != to and board.ends.end_at(order.process, to) is some(replaced) {
        asked += about_closing([replaced], board)
      }

      asked
    }
  }
}

fn about(process: Str, pipe: Size, transfer: Transfer) -> Question {
  subject: Subject = match transfer {
    :read(_) => :read(process)
    :write(_) => :write(process)
  }

  Question { pipe, subject }
}

fn about_blocked(pipe: Size, board: Board) -> List<Question> {
  board.pending
    .filter(call => call.pipe == pipe)
    .map(call => about(call.process, pipe, call.transfer))
}

fn about_closing(ends: [End], board: Board) -> List<Question> {
  var asked = List<Question>()
  for end in ends {
    blocked = about_blocked(end.pipe, board)
    for question in blocked { asked.push_unique(question) }
    if blocked.is_empty() {
      subject: Subject = if end.side is :writing { :is_at_end } else { :is_broken }
      asked.push_unique(Question { pipe: end.pipe, subject })
    }
  }

  asked
}

// Words the question for the board as it is before the order.
pub fn Question.wording(self, board: Board) -> Text {
  match @subject {
    :read(name) | :write(name) if board.blocked_call(name) is some(call) =>
      "{name} is {picture.blocked(call)}. What next?"
    :read(name) => "What will {name}'s read do?"
    :write(name) => "What will {name}'s write do?"
    :is_at_end => "After this, will {pipe_name(@pipe)} be at end of input?"
    :is_broken => "After this, will {pipe_name(@pipe)} be broken, so that a write would fail?"
    :open_ends(side) => "After this, how many {side.name} ends of {pipe_name(@pipe)} will be open?"
  }
}

pub table Subject.choices(self) -> Str {
  :read(_)                 => "blocks, eof, or the number of bytes that it gets"
  :write(_)                => "ok, blocks or epipe"
  :is_at_end or :is_broken => "yes or no"
  :open_ends(_)            => "with a number, counting every copy"
}

pub fn Subject.parse_answer(self, line: Str) -> Answer? {
  word = line.lower_ascii()
  match self {
    :read(_) | :write(_) if word is "b" | "block" | "blocks" => :blocks
    :read(_) if word is "e" | "eof" => :end_of_input
    :read(_) => {
      count = try orders.parse_number(word)
      if count > 0 { :bytes(count) } else if count == 0 { :end_of_input } else { none }
    }
    :write(_) if word is "o" | "ok" => :finishes
    :write(_) if word is "e" | "epipe" => :broken
    :is_at_end | :is_broken if word is "y" | "yes" => :yes
    :is_at_end | :is_broken if word is "n" | "no" => :no
    :open_ends(_) if orders.parse_number(word) is some(count) and count >= 0 => :ends(count)
    else => none
  }
}

// Whether this is the answer for how the process's latest read or write on the pipe stands.
spec fn Answer.describes(self, process: Str, pipe: Size, board: Board) -> Bool {
  if board.pending.any(call => call.process == process) { return self is :blocks }
  latest = board.history.last_where(event => event.process == process and event.pipe == pipe)
    else return false
  match self {
    :bytes(count) => latest.outcome is :got(bytes, _) and bytes.size == count
    :end_of_input => latest.outcome is :end_of_input
    :finishes => latest.outcome is :wrote(_)
    :broken => latest.outcome is :broken(_)
    :blocks | :yes | :no | :ends(_) => false
  }
}

// Returns the right answer. It depends only on the board after the order, which has no clock.
pub fn Question.answer(self, board: Board) -> Answer uses nothing {
  claim if result is :end_of_input or (@subject is :is_at_end and result is :yes) {
    @pipe < board.pipes.size
      and board.pipes[@pipe].queued.size == 0
      and board.ends.is_closed(writing_end(@pipe))
  }

  claim match @subject {
    :read(process) | :write(process) => result.describes(process, @pipe, board)
    :is_at_end => {
      pipe = board.pipes[@pipe]
      result
        == if pipe.queued.size == 0 and board.ends.is_closed(writing_end(@pipe)) {
          :yes
        } else {
          :no
        }
    }
    :is_broken => result == if board.ends.is_closed(reading_end(@pipe)) { :yes } else { :no }
    :open_ends(side) => result == :ends(board.ends.holders(End { pipe: @pipe, side }).size)
  }

  // A student is never told that a pipe broke while it has a reader, or that a read got no bytes.
  claim if result is :broken { board.ends.is_closed(reading_end(@pipe)) }
  claim if result is :bytes(count) { 0 < count <= board.pipes[@pipe].consumed }

  name = match @subject {
    :read(process) | :write(process) => process
    :is_at_end => return if board.is_at_end(@pipe) { :yes } else { :no }
    :is_broken => return if board.is_broken(@pipe) { :yes } else { :no }
    :open_ends(side) => return :ends(board.ends.holders(End { pipe: @pipe, side }).size)
  }

  if board.blocked_call(name) is not none { return :blocks }
  match board.latest_outcome(name, @pipe) {
    :got(bytes, _) => :bytes(bytes.size)
    :end_of_input => :end_of_input
    :wrote(_) => :finishes
    :broken(_) => :broken
  }
}
