// Marks a prediction, and puts it down to the topic that it shows the student to know or not.
import ./answers { Answer, right_answer }
import ./board { Board }
import ./orders { Order, reading_end, writing_end }
import ./quiz { Question }
import ./topics { Topic }

pub data Mark { topic: Topic, is_right: Bool }

// Whether the student expected a write to finish, on that write or on a read, and it's left blocked
// under a picture with room for the rest of it.
pub spec fn excuses(question: Question, guess: Answer, order: Order, board: Board) -> Bool {
  :write(name) = question.subject else return false
  call = board.pending.first_where(each => each.process == name) else return false
  :write(payload) = call.transfer else return false
  pipe = board.pipes.get(question.pipe) else return false
  guess is :finishes
    and pipe.written - pipe.consumed + payload.size - call.sent <= board.capacity
    and match order.call {
      :transfer(_, :write(_)) => order.process == name
      :transfer(_, :read(_)) => true
      else => false
    }
}

// Returns none if the student rightly expected an ordinary write to finish, or if only pages proved
// them wrong, since those show nothing about any topic. `board` is as the order left it.
pub fn mark(question: Question, guess: Answer, order: Order, board: Board) -> Mark? uses nothing {
  // An excused guess gets no mark, and every other wrong one is a mistake.
  claim if excuses(question, guess, order, board) { result is none }
  claim (result is some(given) and not given.is_right)
    == (guess != right_answer(question, board) and not excuses(question, guess, order, board))

  answer = right_answer(question, board)
  if question.subject is :write(writer) and guess is :finishes {
    is_ordinary = answer is :finishes and writer == order.process
    is_down_to_pages = answer is :blocks
      and could_finish(order, writer)
      and board.seems_to_fit(writer, question.pipe)
    if is_ordinary or is_down_to_pages { return none }
  }

  Mark { topic: topic(question, answer, guess, order, board), is_right: guess == answer }
}

// Only a read makes room for a write that was already blocked.
fn could_finish(order: Order, writer: Str) -> Bool {
  order.call is :transfer(_, transfer) and (transfer is :read(_) or order.process == writer)
}

// Returns the topic whose wrong belief, which is given in quotes, would lead to this mistake. For a
// right guess it's the belief that the student has avoided. No two arms of a match overlap.
fn topic(question: Question, answer: Answer, guess: Answer, order: Order, board: Board) -> Topic {
  match question.subject {
    :read(_) => read_topic(question, answer, guess, board)
    :write(_) => write_topic(answer, guess, order)

    // "An empty pipe may yet give more, although it has no writing end."
    :is_at_end => if answer is :yes { :end_of_input } else { early_end_topic(question, board) }

    // "A pipe takes writes without a reader", or else "it breaks once its main reader has left."
    :is_broken => if answer is :yes { :broken_pipe } else { :spare_reader }

    // "A fork or a dup2 makes no copy that needs a close of its own."
    :open_ends(_) => :wiring
  }
}

fn read_topic(question: Question, answer: Answer, guess: Answer, board: Board) -> Topic {
  // Whether it's how many bytes are there that's in doubt, rather than whether the input has ended.
  is_about_count = (guess is :bytes(_) and guess != answer)
    or (answer is :bytes(_) and board.ends.is_open(writing_end(question.pipe)))
  match (answer is :end_of_input, is_about_count) {
    // "An empty pipe may yet give more, although it has no writing end."
    (true, _) => :end_of_input

    // "A read waits for its whole count, or takes one write at a time."
    (false, true) => :byte_stream
    (false, false) => early_end_topic(question, board)
  }
}

// Why a student might expect end of input before it has come.
fn early_end_topic(question: Question, board: Board) -> Topic {
  writers = board.ends.processes_with(writing_end(question.pipe))
  reader_is_writer = if question.subject is :read(reader) {
    writers.has(reader)
  } else {
    board.ends.processes_with(reading_end(question.pipe)) is [only] and writers.has(only)
  }

  match (writers.is_empty(), reader_is_writer) {
    (true, _) => :leftovers          // "The queued bytes go with the last writer."
    (false, true) => :own_writer     // "A reader's own writing end doesn't count."
    (false, false) => :spare_writer  // "Only the real writer's end counts."
  }
}

fn write_topic(answer: Answer, guess: Answer, order: Order) -> Topic {
  // Whether it's the readers that are in doubt, rather than the room.
  is_about_readers =
    guess is :broken or (guess is :blocks and order.call is :close(_) | :exit | :dup2(_, _))
  match (answer is :broken, is_about_readers) {
    (true, _) => :broken_pipe       // "A write waits or goes in, although no reader is left."
    (false, true) => :spare_reader  // "A pipe breaks once its main reader has left."
    (false, false) => :full_pipe    // "A pipe has room for any write, or finds it without a read."
  }
}
