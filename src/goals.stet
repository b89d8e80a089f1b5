// What a puzzle asks for, and a way to get there from wherever the student has wandered.
import ./board { Board, Outcome }
import ./orders { End, Order, filler, pipe_name }
import ./picture { byte_count }
import ./pipe { Count }

pub type Aim = read(Count) | read_to_end(Count) | meet_broken_pipe
pub data Goal { process: Text, pipe: Size, aim: Aim }

pub fn Goal.wording(self) -> Text {
  pipe = pipe_name(@pipe)
  match @aim {
    :read(count) => "{@process} reads {byte_count(count)} from {pipe}"
    :read_to_end(count) => "{@process} reads {pipe} to end of input: {byte_count(count)}"
    :meet_broken_pipe => "{@process} learns from a write that {pipe} is broken"
  }
}

fn Goal.outcomes(self, board: Board) -> List<Outcome> {
  board.history
    .filter(event => event.process == @process and event.pipe == @pipe)
    .map(event => event.outcome)
}

// How many more bytes the process has to read. Reading more than the goal asks for is fine.
pub fn Goal.bytes_to_go(self, board: Board) -> Int {
  received = @outcomes(board).sum(outcome => if outcome is :got(bytes, _) { bytes.size } else { 0 })
  match @aim {
    :read(count) | :read_to_end(count) => max(count - received, 0)
    :meet_broken_pipe => 0
  }
}

pub fn Goal.is_met(self, board: Board) -> Bool {
  match @aim {
    :read(_) => @bytes_to_go(board) == 0
    :read_to_end(_) => @bytes_to_go(board) == 0 and @outcomes(board).has(:end_of_input)
    :meet_broken_pipe => @outcomes(board).any(outcome => outcome is :broken(_))
  }
}

// A closed end can't be opened again, so closing the wrong one can put an unmet goal out of reach.
fn Goal.obstacle(self, board: Board) -> Text? {
  needed = End { pipe: @pipe, side: if @aim is :meet_broken_pipe { :writing } else { :reading } }
  if not board.holds(@process, needed) {
    return "{@process} still needed its {needed.side.name} end of {pipe_name(@pipe)}."
  }

  pipe = board.pipes[@pipe]
  missing = @bytes_to_go(board) - pipe.queued.size
  if missing <= 0 or not pipe.writers.is_empty() { return none }
  "{@process} is {byte_count(missing)} short, and {pipe_name(@pipe)} has no writing end left."
}

pub type Standing = solved | lost(why: Text) | open(next: Order)

pub fn standing(goals: [Goal], board: Board) -> Standing {
  unmet = goals.filter(goal => not goal.is_met(board))
  for goal in unmet {
    if goal.obstacle(board) is some(why) { return :lost(why) }
  }

  next = (unmet.first() else return :solved).next_order(board)
  :open(
    if board.blocked_call(next.process) is none { next } else { orders.interrupt(next.process) }
  )
}

// Returns a step toward a goal that's unmet and has no obstacle.
fn Goal.next_order(self, board: Board) -> Order {
  pipe = board.pipes[@pipe]
  if @aim is :meet_broken_pipe {
    if pipe.is_broken() { return orders.write(@process, @pipe, filler(1)) }
    return orders.close(first_ready(pipe.readers, board), @pipe, :reading)
  }

  to_go = @bytes_to_go(board)
  if to_go > 0 and pipe.queued.is_empty() {
    return orders.write(pipe.writers[0], @pipe, filler(to_go))
  }

  if to_go == 0 and not pipe.writers.is_empty() {
    return orders.close(first_ready(pipe.writers, board), @pipe, :writing)
  }

  orders.read(@process, @pipe, max(pipe.queued.size, 1))
}

// Prefers a process that can act without being interrupted.
fn first_ready(names: [Text], board: Board) -> Text {
  names.first_where(name => board.blocked_call(name) is none) else names[0]
}
