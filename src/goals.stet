// What a puzzle asks for, and a way to get there from wherever the student has wandered.
import ./board { Board, Outcome }
import ./descriptors { Holder }
import ./orders { End, Order, filler, pipe_name, reading_end, writing_end }
import ./picture { byte_count }
import ./pipe { Count }

pub type Aim = read(Count) | read_to_end(Count) | meet_broken_pipe
pub data Goal { process: Text, pipe: Size, aim: Aim }

pub fn Goal.wording(self) -> Text {
  pipe = pipe_name(@pipe)
  match @aim {
    :read(count) => "{@process} reads {byte_count(count)} from {pipe}"
    :read_to_end(count) => "{@process} reads {pipe} to end of input: {byte_count(count)}"
    :meet_broken_pipe => "{@process} learns from a write that {pipe} is broken"
  }
}

fn Goal.outcomes(self, board: Board) -> List<Outcome> {
  board.history
    .filter(event => event.process == @process and event.pipe == @pipe)
    .map(event => event.outcome)
}

// How many more bytes the process has to read. Reading more than the goal asks for is fine.
pub fn Goal.bytes_to_go(self, board: Board) -> Int {
  received = @outcomes(board).sum(outcome => if outcome is :got(bytes, _) { bytes.size } else { 0 })
  match @aim {
    :read(count) | :read_to_end(count) => max(count - received, 0)
    :meet_broken_pipe => 0
  }
}

pub fn Goal.is_met(self, board: Board) -> Bool {
  match @aim {
    :read(_) => @bytes_to_go(board) == 0
    :read_to_end(_) => @bytes_to_go(board) == 0 and @outcomes(board).has(:end_of_input)
    :meet_broken_pipe => @outcomes(board).any(outcome => outcome is :broken(_))
  }
}

fn Goal.needed_end(self) -> End {
  if @aim is :meet_broken_pipe { writing_end(@pipe) } else { reading_end(@pipe) }
}

// A closed end can't be opened again, so closing the wrong one can put an unmet goal out of reach.
fn Goal.obstacle(self, board: Board) -> Text? {
  needed = @needed_end()
  if board.ends.number_of(@process, needed) is none {
    return "{@process} still needed its {needed.side.name} end of {pipe_name(@pipe)}."
  }

  missing = @bytes_to_go(board) - board.pipes[@pipe].queued.size
  if missing <= 0 or board.ends.is_open(writing_end(@pipe)) { return none }
  "{@process} is {byte_count(missing)} short, and {pipe_name(@pipe)} has no writing end left."
}

pub type Standing = solved | lost(why: Text) | open(next: Order)

pub fn standing(goals: [Goal], board: Board) -> Standing {
  unmet = goals.filter(goal => not goal.is_met(board))
  for goal in unmet {
    if goal.obstacle(board) is some(why) { return :lost(why) }
  }

  next = (unmet.first() else return :solved).next_order(board)
  :open(
    if board.blocked_call(next.process) is none { next } else { orders.interrupt(next.process) }
  )
}

// Returns a step toward a goal that's unmet and has no obstacle.
fn Goal.next_order(self, board: Board) -> Order {
  number = board.ends.number_of(@process, @needed_end()) else panic("that would be an obstacle")
  if @aim is :meet_broken_pipe {
    if board.is_broken(@pipe) { return orders.write(@process, number, filler(1)) }
    reader = first_ready(reading_end(@pipe), board)
    return orders.close(reader.process, reader.number)
  }

  to_go = @bytes_to_go(board)
  queued = board.pipes[@pipe].queued.size
  if to_go > 0 and queued == 0 {
    writer = board.ends.holders(writing_end(@pipe))[0]
    return orders.write(writer.process, writer.number, filler(to_go))
  }

  if to_go == 0 and board.ends.is_open(writing_end(@pipe)) {
    writer = first_ready(writing_end(@pipe), board)
    return orders.close(writer.process, writer.number)
  }

  orders.read(@process, number, max(queued, 1))
}

// Returns a copy of an open end. Prefers one whose process can act without being interrupted.
fn first_ready(end: End, board: Board) -> Holder {
  holders = board.ends.holders(end)
  holders.first_where(holder => board.blocked_call(holder.process) is none) else holders[0]
}
