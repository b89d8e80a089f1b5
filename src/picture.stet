// Draws the board. Bytes enter a pipe at its top right, and leave at its bottom left.
import ./board { Board, Event, Pending, Process }
import ./descriptors { Descriptors, Holder }
import ./orders { PipeIndex, pipe_name, reading_end, writing_end }
import ./pipe { Pipe }

const inner_width = 70
const visible_bytes = 48
const ends_width = 51  // the room for a list of ends, between its label and the corner of the frame

type Contents = end_of_input | bytes(first: List<u8>, more: Int)

fn contents(index: PipeIndex, pipe: Pipe, ends: Descriptors) -> Contents {
  claim match result {
    :end_of_input => pipe.written == pipe.consumed and ends.is_closed(writing_end(index))
    :bytes(first, more) => first.size + more == pipe.written - pipe.consumed
      and pipe.queued.starts_with(first)
      and (first.size > 0 or (more == 0 and not ends.is_closed(writing_end(index))))
  }

  if pipe.queued.is_empty() and not ends.is_open(writing_end(index)) { return :end_of_input }
  first = pipe.queued.first_items(visible_bytes)
  :bytes(first, pipe.queued.size - first.size)
}

pub fn draw(board: Board) -> Text {
  // Each pipe is drawn once, in order, and from its own record.
  claim before draw_pipe(index, pipe, ends, capacity) {
    index == draw_pipe.calls.size
      and pipe == board.pipes[index]
      and identical(ends, board.ends)
      and capacity == board.capacity
  }

  claim draw_pipe.calls.size == board.pipes.size

  var lines = List<Text>()
  for index, pipe in board.pipes {
    lines += draw_pipe(index, pipe, board.ends, board.capacity) + [""]
  }

  for process in board.processes {
    lines.push("{process.name.pad_end(8)}pid {"{process.pid}".pad_end(9)}{status(process, board)}")
  }

  lines.map(line => if line.is_empty() { line } else { "  {line}" }).join("\n")
}

fn draw_pipe(index: PipeIndex, pipe: Pipe, ends: Descriptors, capacity: Int) -> List<Text> {
  inside = match contents(index, pipe, ends) {
    :end_of_input => "(end of input)"
    :bytes([], _) => "(empty)"
    :bytes(first, 0) => cells(first)
    :bytes(first, more) => "{cells(first)} and {more.with_commas()} more"
  }

  var writers = open_ends("     writing ends: ", ends.holders(writing_end(index)))
  last_writers = writers.pop() else panic("a list of ends has a line")
  title = " {pipe_name(index)}, which holds up to {byte_count(capacity)} "
  sum = " {pipe.written.with_commas()} written - {pipe.consumed.with_commas()} read"
    + " = {pipe.queued.size.with_commas()} queued "
  frame: List<Text> = [
    "{padded("{last_writers} ", "─", inner_width + 2)}┐",
    "┌──{padded(title, "─", inner_width - 1)}▼┐",
    "│ {padded(inside, " ", inner_width)} │",
    "└─┬{padded(sum, "─", inner_width)}┘",
  ]

  writers + frame + open_ends("  └▶ reading ends: ", ends.holders(reading_end(index)))
}

// Lists the ends after the label, on as many lines as they need.
fn open_ends(label: Str, holders: [Holder]) -> List<Text> {
  var lines = List<Text>(), line = ""
  for holder in holders {
    word = holder.label()
    if line.size + 2 + word.size > ends_width { lines.push(replace(edit line, "")) }
    line += if line.is_empty() { word } else { "  {word}" }
  }

  lines.push(if holders.is_empty() { "all closed" } else { line })
  indent = " ".repeat(label.char_count())
  List.filled_by(lines.size, at => "{if at == 0 { label } else { indent }}{lines[at]}")
}

fn padded(text: Str, fill: Str, width: Int) -> Text {
  text + fill.repeat(max(width - text.char_count(), 0))
}

// Each byte takes one cell. None is drawn as a space, so bytes can't pass for "(end of input)".
fn cells(bytes: [u8]) -> Text {
  var text = ""
  for byte in bytes {
    text.push_char(match byte {
      ' ' => '·'
      '!'..='~' => Char(byte)
      else => '▒'
    })
  }

  text
}

fn status(process: Process, board: Board) -> Text {
  if process.has_exited { return "exited" }
  blocked(board.blocked_call(process.name) else return "ready")
}

pub fn blocked(call: Pending) -> Text {
  match call.transfer {
    :read(count) => "blocked reading up to {byte_count(count)} from {pipe_name(call.pipe)}"
    :write(payload) => "blocked writing to {pipe_name(call.pipe)}, "
      + "{call.sent.with_commas()} of {byte_count(payload.size)} in"
  }
}

pub fn byte_count(count: Int) -> Text {
  if count == 1 { "1 byte" } else { "{count.with_commas()} bytes" }
}

// Says which numbers the process got for the pipe that it has just made.
pub fn narrate_new_pipe(process: Str, board: Board) -> Text {
  pipe = board.pipes.size - 1
  reading = board.ends.holders(reading_end(pipe))[0].number
  writing = board.ends.holders(writing_end(pipe))[0].number
  "{process} made {pipe_name(pipe)}, and got {reading} for reading and {writing} for writing."
}

pub fn narrate(event: Event) -> Text {
  name = event.process
  match event.outcome {
    :got(bytes, _) => {
      ellipsis = if bytes.size > 32 { "…" } else { "" }
      "{name}'s read returned {byte_count(bytes.size)}: {cells(bytes.first_items(32))}{ellipsis}"
    }
    :end_of_input => "{name}'s read returned 0: end of input."
    :wrote(count) => "{name}'s write finished, with {byte_count(count)} written."
    :broken(0) => "{name}'s write met a broken pipe (EPIPE)."
    :broken(sent) => "{name}'s write met a broken pipe (EPIPE) after {byte_count(sent)}.\n"
      + "A blocking write() would return that count, and the next one would fail."
  }
}
