// What a puzzle asks for, and a way to get there from wherever the student has wandered.
import ./board { Board, Outcome }
import ./orders { End, Order, filler, pipe_name, reading_end, writing_end }
import ./picture { byte_count }
import ./pipe { Count }
import ./steps
import ./wiring { Wiring }

pub type Goal = task(Task) | wiring(Wiring)

// A goal may take more than one line.
pub fn Goal.wording(self) -> Text {
  match self {
    :task(task) => task.wording()
    :wiring(wiring) => wiring.wording()
  }
}

pub fn Goal.is_met(self, board: Board) -> Bool {
  match self {
    :task(task) => task.is_met(board)
    :wiring(wiring) => wiring.is_met(board)
  }
}

fn Goal.is_lost(self, board: Board) -> Bool {
  match self {
    :task(task) => task.obstacle(board) is not none
    :wiring(wiring) => wiring.is_lost(board)
  }
}

// Returns the pipe on which an open goal depends, or none while a new one would do.
pub fn Goal.pipe_needed(self, board: Board) -> Size? {
  match self {
    :task(task) => task.pipe
    :wiring(wiring) => wiring.pipe_needed(board)
  }
}

// Says why the order has lost this goal. `needed` is what `pipe_needed` said before that order.
pub fn Goal.why_lost(self, order: Order, needed: Size?, board: Board) -> Text {
  match self {
    :task(task) => task.obstacle(board) else panic("the goal is lost")
    :wiring(wiring) => wiring.why_lost(order, needed, board)
  }
}

fn Goal.next_order(self, board: Board) -> Order {
  match self {
    :task(task) => task.next_order(board)
    :wiring(wiring) => wiring.next_order(board)
  }
}

pub type Standing = solved | lost(goal_at: Size) | open(next: Order)

pub fn standing(goals: [Goal], board: Board) -> Standing {
  var first_unmet: Size? = none
  for at, goal in goals {
    if goal.is_met(board) { continue }
    if goal.is_lost(board) { return :lost(at) }
    first_unmet = first_unmet else at
  }

  next = goals[first_unmet else return :solved].next_order(board)
  :open(
    if board.blocked_call(next.process) is none { next } else { orders.interrupt(next.process) }
  )
}

pub type Aim = read(Count) | read_to_end(Count) | meet_broken_pipe

// Something for one process to do with one pipe, under any of its numbers.
pub data Task { process: Text, pipe: Size, aim: Aim }

fn Task.wording(self) -> Text {
  pipe = pipe_name(@pipe)
  match @aim {
    :read(count) => "{@process} reads {byte_count(count)} from {pipe}"
    :read_to_end(count) => "{@process} reads {pipe} to end of input: {byte_count(count)}"
    :meet_broken_pipe => "{@process} learns from a write that {pipe} is broken"
  }
}

fn Task.outcomes(self, board: Board) -> List<Outcome> {
  board.history
    .filter(event => event.process == @process and event.pipe == @pipe)
    .map(event => event.outcome)
}

// How many more bytes the process has to read. Reading more than the goal asks for is fine.
pub fn Task.bytes_to_go(self, board: Board) -> Int {
  received = @outcomes(board).sum(outcome => outcome.bytes_read())
  match @aim {
    :read(count) | :read_to_end(count) => max(count - received, 0)
    :meet_broken_pipe => 0
  }
}

fn Task.is_met(self, board: Board) -> Bool {
  match @aim {
    :read(_) => @bytes_to_go(board) == 0
    :read_to_end(_) => @bytes_to_go(board) == 0 and @outcomes(board).has(:end_of_input)
    :meet_broken_pipe => @outcomes(board).any(outcome => outcome is :broken(_))
  }
}

fn Task.needed_end(self) -> End {
  if @aim is :meet_broken_pipe { writing_end(@pipe) } else { reading_end(@pipe) }
}

// A closed end can't be opened again, so closing the wrong one can put an unmet goal out of reach.
fn Task.obstacle(self, board: Board) -> Text? {
  needed = @needed_end()
  if board.ends.number_of(@process, needed) is none {
    return "{@process} still needed its {needed.side.name} end of {pipe_name(@pipe)}."
  }

  missing = @bytes_to_go(board) - board.pipes[@pipe].queued.size
  if missing <= 0 or board.ends.is_open(writing_end(@pipe)) { return none }
  "{@process} is {byte_count(missing)} short, and {pipe_name(@pipe)} has no writing end left."
}

// Returns a step toward a goal that's unmet and has no obstacle.
fn Task.next_order(self, board: Board) -> Order {
  number = board.ends.number_of(@process, @needed_end()) else panic("that would be an obstacle")
  if @aim is :meet_broken_pipe {
    if board.is_broken(@pipe) { return orders.write(@process, number, filler(1)) }
    reader = steps.first_ready(reading_end(@pipe), board)
    return orders.close(reader.process, reader.number)
  }

  steps.toward_end_of_input(@process, number, @bytes_to_go(board), board)
}
