// What the student is told of why a prediction was right or wrong, or wasn't marked.
import ./answers { right_answer }
import ./board { Board }
import ./orders { End, PipeIndex, reading_end, writing_end }
import ./picture { byte_count }
import ./quiz { Question }

// Says why the right answer is right, by the board after the order.
pub fn reason(question: Question, board: Board) -> Text {
  pipe = question.pipe
  readers = board.ends.processes_with(reading_end(pipe))
  writers = board.ends.processes_with(writing_end(pipe))
  match (question.subject, right_answer(question, board)) {
    (:open_ends(side), _) => match board.ends.holders(End { pipe, side })
        .map(each => each.label()) {
      [] => "No {side.name} end is open."
      [only] => "1 {side.name} end is open: {only}."
      all => "{all.size} {side.name} ends are open: {all.join(", ")}."
    }
    (:read(name), :bytes(count))
      if board.latest_outcome(name, pipe) is :got(_, asked) and count < asked =>
        "The read found {byte_count(count)}, and didn't wait for more."
    (_, :bytes(count)) => "Bytes were queued, so the read took {count.with_commas()} of them."
    (_, :finishes) => "A reading end is open, and every byte found room."
    (_, :broken) | (:is_broken, :yes) =>
      "No reading end is left. Most programs would be killed by SIGPIPE for writing."
    (_, :end_of_input | :yes) => "The pipe is empty, and its last writing end is closed."
    (:is_broken, _) => "A reading end is still open in {readers.join(" and ")}."
    (:write(name), _) => why_blocked(name, pipe, board)
    (_, _) if writers.is_empty() =>
      "The pipe still has {byte_count(board.pipes[pipe].queued.size)} to be read."
    else => "A writing end is still open in {writers.join(" and ")}, so more bytes could come."
  }
}

// What keeps a write blocked. In the last two cases, the picture has room for the rest of it.
type Holdup = full | too_little_room | older_writes(writers: List<Text>) | whole_page

fn holdup(writer: Str, pipe: PipeIndex, board: Board) -> Holdup {
  at = board.pending.find_where(call => call.process == writer) else panic("the write is blocked")
  ahead = board.writers_ahead(at)
  if board.seems_to_fit(writer, pipe) {
    if ahead.is_empty() { :whole_page } else { :older_writes(ahead) }
  } else {
    if board.pipes[pipe].queued.size == board.capacity { :full } else { :too_little_room }
  }
}

fn why_blocked(writer: Str, pipe: PipeIndex, board: Board) -> Text {
  readers = board.ends.processes_with(reading_end(pipe))
  has_reader = "a reading end is still open in {readers.join(" and ")}"
  pages = "Linux stores a pipe in pages, and frees one only when all of it has been read."
  match holdup(writer, pipe, board) {
    :full => "There's no room, and {has_reader}."
    :too_little_room => "There's no room, and {has_reader}. {pages}"
    :older_writes(ahead) => "{waits_behind(writer, ahead)}, and {has_reader}."
    :whole_page => "{writer} waits for a whole page, and {has_reader}. {pages}"
  }
}

// Says why an `ok` that was excused didn't come true.
pub fn why_unmarked(question: Question, board: Board) -> Text {
  :write(writer) = question.subject else panic("only a prediction about a write is excused")
  pages =
    "The bytes would fit, but Linux gives out room in whole pages, and can leave them part empty."
  if holdup(writer, question.pipe, board) is :older_writes(ahead) {
    "{pages} {waits_behind(writer, ahead)}."
  } else {
    pages
  }
}

fn waits_behind(writer: Str, ahead: [Text]) -> Text {
  "{writer} waits behind {ahead.join(" and ")}, who blocked first"
}
