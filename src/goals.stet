// What a puzzle asks for, and a way to get there from wherever the student has wandered.
import ./board { Board, Event }
import ./orders { End, Order, PipeIndex, filler, pipe_name, reading_end, writing_end }
import ./picture { byte_count }
import ./pipe { Count }
import ./steps
import ./wiring { Wiring }

pub type Goal = task(Task) | wiring(Wiring)

// A goal may take more than one line.
pub fn Goal.wording(self) -> Text {
  match self {
    :task(task) => task.wording()
    :wiring(wiring) => wiring.wording()
  }
}

// Returns the goal as it's listed under the picture.
pub fn Goal.status(self, board: Board) -> Text {
  box = if @is_met(board) { "[x]" } else { "[ ]" }
  to_go = if self is :task(task) { task.bytes_to_go(board) } else { 0 }
  note = if to_go > 0 { " ({to_go.with_commas()} to go)" } else { "" }
  "  Goal {box} {@wording().replace("\n", "\n           ")}{note}"
}

fn Goal.is_met(self, board: Board) -> Bool {
  match self {
    :task(task) => task.is_met(board)
    :wiring(wiring) => wiring.is_met(board)
  }
}

// Whether the goal is unmet, and no orders could meet it.
fn Goal.is_lost(self, board: Board) -> Bool {
  match self {
    :task(task) => task.is_lost(board)
    :wiring(wiring) => wiring.is_lost(board)
  }
}

fn Goal.next_order(self, board: Board) -> Order {
  match self {
    :task(task) => task.next_order(board)
    :wiring(wiring) => wiring.next_order(board)
  }
}

pub type Standing = solved | lost | open(next: Order)

pub fn standing(goals: [Goal], board: Board) -> Standing {
  if goals.any(goal => goal.is_lost(board)) { return :lost }
  unmet = goals.first_where(goal => not goal.is_met(board)) else return :solved
  next = unmet.next_order(board)
  :open(
    if board.blocked_call(next.process) is none { next } else { orders.interrupt(next.process) }
  )
}

// The goals as they stood before an order, which is what it takes to explain a loss. The earlier
// board would do, but it holds every byte that has been read, so it's too slow to copy each turn.
pub type Stakes { by_goal: List<Stake> }

type Stake = task(Task) | wiring(Wiring, needed: PipeIndex?)

pub fn Stakes.new(goals: [Goal], before: Board) -> Stakes {
  by_goal = goals.map(goal => match goal {
    :task(task) => Stake.task(task)
    :wiring(wiring) => Stake.wiring(wiring, wiring.pipe_needed(before))
  })

  Stakes { by_goal }
}

// Says why the order has lost a goal. If it has lost several, this is the first one's reason.
pub fn Stakes.why_lost(self, order: Order, after: Board) -> Text {
  for stake in @by_goal {
    match stake {
      :task(task) => if task.is_lost(after) { return task.why_lost(after) }
      :wiring(wiring, needed) => if wiring.is_lost(after) {
        return wiring.why_lost(order, needed, after)
      }
    }
  }

  panic("a goal is lost")
}

pub type Aim = read(Count) | read_to_end(Count) | meet_broken_pipe

// Something for one process to do with one pipe, under any of its numbers.
pub data Task { process: Text, pipe: PipeIndex, aim: Aim }

fn Task.wording(self) -> Text {
  pipe = pipe_name(@pipe)
  match @aim {
    :read(count) => "{@process} reads {byte_count(count)} from {pipe}"
    :read_to_end(count) => "{@process} reads {pipe} to end of input: {byte_count(count)}"
    :meet_broken_pipe => "{@process} learns from a write that {pipe} is broken"
  }
}

fn Task.is_own(self, event: Event) -> Bool { event.process == @process and event.pipe == @pipe }

// How many more bytes the process has to read. Reading more than the goal asks for is fine.
fn Task.bytes_to_go(self, board: Board) -> Int {
  received = board.history.sum(event => if @is_own(event) { event.outcome.bytes_read() } else { 0 })
  match @aim {
    :read(count) | :read_to_end(count) => max(count - received, 0)
    :meet_broken_pipe => 0
  }
}

fn Task.is_met(self, board: Board) -> Bool {
  match @aim {
    :read(_) => @bytes_to_go(board) == 0
    :read_to_end(_) => @bytes_to_go(board) == 0
      and board.history.any(event => @is_own(event) and event.outcome is :end_of_input)
    :meet_broken_pipe => board.history.any(event => @is_own(event) and event.outcome is :broken(_))
  }
}

fn Task.needed_end(self) -> End {
  if @aim is :meet_broken_pipe { writing_end(@pipe) } else { reading_end(@pipe) }
}

fn Task.has_needed_end(self, board: Board) -> Bool {
  board.ends.number_of(@process, @needed_end()) is not none
}

// How many more bytes have to be written, for the process to read its share.
fn Task.shortfall(self, board: Board) -> Int {
  @bytes_to_go(board) - board.pipes[@pipe].queued.size
}

// A closed end can't be opened again, so closing the wrong one can put an unmet goal out of reach.
fn Task.is_lost(self, board: Board) -> Bool {
  is_in_reach =
    @has_needed_end(board) and (board.ends.is_open(writing_end(@pipe)) or @shortfall(board) <= 0)
  not is_in_reach and not @is_met(board)
}

fn Task.why_lost(self, board: Board) -> Text {
  pipe = pipe_name(@pipe)
  if @has_needed_end(board) {
    "{@process} is {byte_count(@shortfall(board))} short, and {pipe} has no writing end left."
  } else {
    "{@process} still needed its {@needed_end().side.name} end of {pipe}."
  }
}

// Returns a step toward a goal that's neither met nor lost.
fn Task.next_order(self, board: Board) -> Order {
  number = board.ends.number_of(@process, @needed_end()) else panic("the goal would be lost")
  if @aim is :meet_broken_pipe {
    if board.is_broken(@pipe) { return orders.write(@process, number, filler(1)) }
    reader = steps.first_ready(reading_end(@pipe), board)
    return orders.close(reader.process, reader.number)
  }

  steps.toward_end_of_input(@process, number, @bytes_to_go(board), board)
}
