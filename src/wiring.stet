// The goal of a wiring puzzle: to get bytes from one process's 1 to another's 0, on any one pipe.
// Neither process need have been forked yet, and the pipe need not have been made.
import ./board { Board, Event }
import ./orders {
  End, Number, Order, PipeIndex, filler, max_pipes, max_processes, pipe_name, reading_end,
  writing_end,
}
import ./picture { byte_count }
import ./pipe { Count }
import ./steps

const standard_input = 0
const standard_output = 1

pub data Wiring { writer: Text, reader: Text, size: Count }

pub fn Wiring.wording(self) -> Text {
  "on one pipe, {@writer} writes {byte_count(@size)} through its 1, and\n"
    + "{@reader} reads {byte_count(@size)} and then end of input through its 0"
}

fn Wiring.left_to_write(self, pipe: PipeIndex, board: Board) -> Int {
  max(@size - board.written_through(@writer, standard_output, pipe), 0)
}

fn Wiring.is_own_read(self, event: Event, pipe: PipeIndex) -> Bool {
  event.process == @reader and event.number == standard_input and event.pipe == pipe
}

fn Wiring.left_to_read(self, pipe: PipeIndex, board: Board) -> Int {
  received = board.history.sum(event => if @is_own_read(event, pipe) {
    event.outcome.bytes_read()
  } else {
    0
  })

  max(@size - received, 0)
}

// No read gets bytes after end of input, so that needs no check of the order that they came in.
pub fn Wiring.is_met(self, board: Board) -> Bool {
  // It's never met before the writer has written enough through its 1, or while the pipe has a byte
  // or a writing end left.
  claim if result {
    any pipe in 0..board.pipes.size {
      board.written_through(@writer, 1, pipe) >= @size
        and board.pipes[pipe].queued.size == 0
        and board.ends.is_closed(writing_end(pipe))
    }
  }

  for pipe in 0..board.pipes.size {
    if @left_to_write(pipe, board) == 0
        and @left_to_read(pipe, board) == 0
        and board.history.any(
          event => @is_own_read(event, pipe) and event.outcome is :end_of_input
        ) {
      return true
    }
  }

  false
}

fn Wiring.unborn(self, board: Board) -> List<Text> {
  [@writer, @reader].filter(name => not board.has_process(name))
}

// A process can't be handed an end once it has been forked. Before that, any holder can fork it.
fn can_have(name: Str, end: End, board: Board) -> Bool {
  if board.has_process(name) {
    board.ends.number_of(name, end) is not none
  } else {
    board.ends.is_open(end)
  }
}

// Whether the goal can still be met on this pipe, if there's room for the forks. Nothing else can
// get in the way, since any call can be interrupted, any end closed and any number freed.
fn Wiring.can_use(self, pipe: PipeIndex, board: Board) -> Bool {
  is_supplied = @left_to_read(pipe, board) <= board.pipes[pipe].queued.size
    or board.ends.is_open(writing_end(pipe))
  is_supplied
    and can_have(@reader, reading_end(pipe), board)
    and (@left_to_write(pipe, board) == 0 or can_have(@writer, writing_end(pipe), board))
}

// Returns the usable pipe with which the student has got furthest.
fn Wiring.best_pipe(self, board: Board) -> PipeIndex? {
  var best: (PipeIndex, (Int, Int))? = none
  for pipe in 0..board.pipes.size {
    if not @can_use(pipe, board) { continue }
    unwired = [
      board.ends.end_at(@writer, standard_output) == writing_end(pipe),
      board.ends.end_at(@reader, standard_input) == reading_end(pipe),
    ].count(is_wired => not is_wired)
    distance = (@left_to_write(pipe, board) + @left_to_read(pipe, board), unwired)
    if best is not some((_, nearest)) or distance < nearest { best = (pipe, distance) }
  }

  best?.0
}

fn Wiring.has_room_to_fork(self, board: Board) -> Bool {
  board.processes.size + @unborn(board).size <= max_processes
}

// A new pipe can reach both processes only if it's made before at least one of them is forked.
fn Wiring.why_no_new_pipe(self, board: Board) -> Text? {
  gone = board.processes.filter(process => process.has_exited).map(process => process.name)
  if gone.first_where(name => name == @writer or name == @reader) is some(name) {
    "{name} has exited"
  } else if @unborn(board).is_empty() {
    "both have been forked, so they can't share a new one"
  } else if gone.size == board.processes.size {
    "no process is left to make one"
  } else if board.pipes.size == max_pipes {
    "there can be only {max_pipes} pipes"
  } else {
    none
  }
}

pub fn Wiring.is_lost(self, board: Board) -> Bool {
  is_in_reach =
    @has_room_to_fork(board) and (@why_no_new_pipe(board) is none or @best_pipe(board) is not none)
  not is_in_reach and not @is_met(board)
}

// Returns the pipe on which an open goal depends, or none while a new one would do.
pub fn Wiring.pipe_needed(self, board: Board) -> PipeIndex? {
  if @why_no_new_pipe(board) is none { none } else { @best_pipe(board) }
}

// Says what the order that has just lost the goal took away. `needed` is what `pipe_needed` said
// before it, so whatever that pipe lacks now, or whatever now rules out a new one, is its doing.
pub fn Wiring.why_lost(self, order: Order, needed: PipeIndex?, board: Board) -> Text {
  unborn = @unborn(board)
  if not @has_room_to_fork(board) {
    return "There can be only {max_processes} processes, which leaves no room for {unborn.join(" and ")}."
  }

  pipe = needed else {
    why = @why_no_new_pipe(board) else panic("a new pipe would keep the goal open")
    return "No pipe can take the bytes from {@writer}'s 1 to {@reader}'s 0,\nand {why}."
  }

  lack = @missing_end(pipe, board)
  taken = match order.call {
    :transfer(_, :read(_)) =>
      "That read took bytes from {pipe_name(pipe)} that {@reader} still needed through its 0,\n"
        + "and no writing end is left."
    :exit => "{lack}\nThat end is closed because {order.process} has exited."
    :dup2(_, to) => "{lack}\nThat end is closed because the dup2 replaced {order.process}'s {to}."
    :fork(child) => "{lack}\n{child} was forked without one."
    else => lack
  }

  if unborn.is_empty() or board.pipes.size < max_pipes { return taken }
  "{taken}\nThere can be only {max_pipes} pipes."
}

// Says which end a pipe that can't be used would need.
fn Wiring.missing_end(self, pipe: PipeIndex, board: Board) -> Text {
  name = pipe_name(pipe)
  to_read = @left_to_read(pipe, board)
  to_write = @left_to_write(pipe, board)
  if not can_have(@reader, reading_end(pipe), board) {
    bytes = if to_read > 0 { "{byte_count(to_read)} and " } else { "" }
    "{@reader} still needed a reading end of {name}, to read {bytes}end of input."
  } else if to_write > 0 {
    "{@writer} still needed a writing end of {name}, to write {byte_count(to_write)} through its 1."
  } else {
    short = byte_count(to_read - board.pipes[pipe].queued.size)
    "{@reader} is {short} short, and the last writing end of {name} is gone."
  }
}

// Returns a step toward a goal that's neither met nor lost.
pub fn Wiring.next_order(self, board: Board) -> Order {
  pipe = @best_pipe(board) else return @toward_new_pipe(board)
  (input, output) = (reading_end(pipe), writing_end(pipe))

  // The forks come first, since a dup2 might close an end that one of them has to copy.
  if @unborn(board).first() is some(child) {
    needed = if child == @writer { output } else { input }
    return orders.fork(steps.first_ready(needed, board).process, child)
  }

  to_write = @left_to_write(pipe, board)
  if to_write > 0 and wire(@writer, output, standard_output, board) is some(order) { return order }
  if wire(@reader, input, standard_input, board) is some(order) { return order }
  if to_write == 0 {
    return steps.toward_end_of_input(@reader, standard_input, @left_to_read(pipe, board), board)
  }

  // Another write could keep the pipe full for ever, so stop it, and then make room.
  if board.pending.first_where(call => call.pipe == pipe and call.transfer is :write(_))
      is some(call) {
    return orders.interrupt(call.process)
  }

  queued = board.pipes[pipe].queued.size
  if queued > 0 { return orders.read(@reader, standard_input, queued) }
  orders.write(@writer, standard_output, filler(to_write))
}

// If the writer or the reader is running already, the pipe has to be its own.
fn Wiring.toward_new_pipe(self, board: Board) -> Order {
  alive = board.processes.filter(process => not process.has_exited).map(process => process.name)
  maker = alive.first_where(name => name == @writer or name == @reader) else alive[0]
  if board.ends.free_pair(maker) is not none { return orders.make_pipe(maker) }
  orders.close(maker, board.ends.held_by(maker)[0].0)
}

// Returns a step toward a process's having, under this number, an end that it holds somewhere.
fn wire(process: Str, end: End, number: Number, board: Board) -> Order? {
  replaced = board.ends.end_at(process, number)
  if replaced == end { return none }
  from = board.ends.number_of(process, end) else panic("the pipe is usable")

  // The last copy of the pipe's other end may still be needed, so it's moved out of the way.
  if replaced is some(other) and other.pipe == end.pipe and board.ends.holders(other).size == 1 {
    return orders.dup2(process, number, if from == 2 { 3 } else { 2 })
  }

  orders.dup2(process, from, number)
}
