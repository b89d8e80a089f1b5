// Chooses what the student has to predict before an order, and words those questions.
import ./board { Board }
import ./orders { End, Order, PipeIndex, Transfer, pipe_name }
import ./picture
import ./pipe { Side }

// What is asked about a pipe: how a process's read or write ends, or what state it is left in.
pub type Subject =
  | read(process: Text)
  | write(process: Text)
  | is_at_end
  | is_broken
  | open_ends(Side)

pub data Question { pipe: PipeIndex, subject: Subject }

pub fn questions(order: Order, board: Board) -> List<Question> {
  match order.call {
    :transfer(number, transfer) => {
      pipe = board.end_used(order.process, number).pipe
      [about(order.process, pipe, transfer)] + about_blocked(pipe, board)
    }
    :close(number) => about_closing([board.end_used(order.process, number)], board)
    :exit => about_closing(board.ends.held_by(order.process).map(held => held.1), board)
    :interrupt | :pipe => []
    :fork(_) => {
      var pipes = board.ends.held_by(order.process).map(held => held.1.pipe).sorted()
      pipes.dedup()
      pipes.map(pipe => Question { pipe, subject: :open_ends(:writing) })
    }
    :dup2(from, to) => {
      copied = board.end_used(order.process, from)
      var asked: List<Question> = [Question { pipe: copied.pipe, subject: :open_ends(copied.side) }]
      if from != to and board.ends.end_at(order.process, to) is some(replaced) {
        asked += about_closing([replaced], board)
      }

      asked
    }
  }
}

fn about(process: Str, pipe: PipeIndex, transfer: Transfer) -> Question {
  subject: Subject = match transfer {
    :read(_) => :read(process)
    :write(_) => :write(process)
  }

  Question { pipe, subject }
}

fn about_blocked(pipe: PipeIndex, board: Board) -> List<Question> {
  board.pending
    .filter(call => call.pipe == pipe)
    .map(call => about(call.process, pipe, call.transfer))
}

fn about_closing(ends: [End], board: Board) -> List<Question> {
  var asked = List<Question>()
  for end in ends {
    blocked = about_blocked(end.pipe, board)
    for question in blocked { asked.push_unique(question) }
    if blocked.is_empty() {
      subject: Subject = if end.side is :writing { :is_at_end } else { :is_broken }
      asked.push_unique(Question { pipe: end.pipe, subject })
    }
  }

  asked
}

// Words the question for the board as it is before the order.
pub fn Question.wording(self, board: Board) -> Text {
  match @subject {
    :read(name) | :write(name) if board.blocked_call(name) is some(call) =>
      "{name} is {picture.blocked(call)}. What next?"
    :read(name) => "What will {name}'s read do?"
    :write(name) => "What will {name}'s write do?"
    :is_at_end => "After this, will {pipe_name(@pipe)} be at end of input?"
    :is_broken => "After this, will {pipe_name(@pipe)} be broken, so that a write would fail?"
    :open_ends(side) => "After this, how many {side.name} ends of {pipe_name(@pipe)} will be open?"
  }
}
