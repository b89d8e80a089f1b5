// All that the tutor knows about one set of processes and pipes. It has no clock: a call is blocked
// only because the kernel said that it would block, and never because a child has been quiet.
import json { Json }
import ./orders { End, Order, Transfer, all_ends }
import ./pipe { Contradiction, Count, Pipe, Reply }

pub data Process { name: Text, pid: Int, has_exited: Bool = false }

// A read or write that hasn't returned.
pub data Pending {
  process: Text,
  pipe: Size,
  transfer: Transfer,
  sent: Int = 0,            // how many bytes a write has put in so far
  has_begun: Bool = false,  // whether the kernel has seen it yet
}

// How a read or write returned.
pub type Outcome = got(List<u8>, asked: Count) | end_of_input | wrote(Int) | broken(sent: Int)
pub data Event { process: Text, pipe: Size, outcome: Outcome }

pub type Refusal = no_such_process | has_exited | is_blocked | is_not_blocked | closed(End)

pub type Board {
  pub readonly capacity: Count,  // how many bytes an empty pipe takes
  pub readonly processes: List<Process>,
  pub readonly pipes: List<Pipe>,
  pub readonly pending: List<Pending> = [],  // the oldest comes first
  pub readonly history: List<Event> = [],
}
  // No pipe holds more than its picture says that it can.
  claim every pipe in @pipes { pipe.queued.size <= @capacity }

  // A pipe that has given anyone end of input is empty, and has no writing end, then and ever
  // after.
  claim every event in @history {
    if event.outcome is :end_of_input {
      event.pipe < @pipes.size
        and @pipes[event.pipe].queued.size == 0
        and @pipes[event.pipe].writers.size == 0
    }
  }

  // A pipe that has failed a write has no reading end, and a read's bytes did leave its pipe.
  claim every event in @history {
    event.pipe < @pipes.size and match event.outcome {
      :broken(_) => @pipes[event.pipe].readers.size == 0
      :got(bytes, _) => 0 < bytes.size <= @pipes[event.pipe].consumed
      :end_of_input | :wrote(_) => true
    }
  }

pub fn Board.new(processes: [Process], pipe_count: Size, capacity: Count) -> Board {
  // Each process begins with every end, and nobody else has one.
  claim every name: Text, end: End {
    result.holds(name, end)
      == (end.pipe < pipe_count and processes.any(process => process.name == name))
  }

  names = processes.map(process => process.name)
  Board { capacity, processes, pipes: List.filled(pipe_count, Pipe.new(names)) }
}

pub fn Board.holds(self, process: Str, end: End) -> Bool {
  claim result
    == (end.pipe < @pipes.size and match end.side {
      :reading => @pipes[end.pipe].readers.has(process)
      :writing => @pipes[end.pipe].writers.has(process)
    })

  @pipes.get(end.pipe) is some(pipe) and pipe.holders(end.side).has(process)
}

pub fn Board.ends_of(self, process: Str) -> List<End> {
  claim every end: End { result.has(end) == @holds(process, end) }

  all_ends(@pipes.size).filter(end => @holds(process, end))
}

pub fn Board.blocked_call(self, process: Str) -> Pending? {
  @pending.first_where(call => call.process == process)
}

// Whether the call's pipe gives it a reason to wait. Only the kernel knows when one is full.
pub spec fn Board.can_block(self, call: Pending) -> Bool {
  pipe = @pipes.get(call.pipe) else return false
  match call.transfer {
    :read(_) => pipe.queued.size == 0 and pipe.writers.size > 0
    :write(_) => pipe.queued.size > 0 and pipe.readers.size > 0
  }
}

pub spec fn Board.is_settled(self) -> Bool {
  every call in @pending { @can_block(call) }
}

// Whether the process has a call on the pipe that's pending, or that has returned since the history
// had this size.
pub spec fn Board.has_call_since(self, earlier: Int, process: Str, pipe: Int) -> Bool {
  (any call in @pending { call.process == process and call.pipe == pipe })
    or any i in max(earlier, 0)..@history.size {
      @history[i].process == process and @history[i].pipe == pipe
    }
}

pub fn Board.refusal(self, order: Order) -> Refusal? {
  // A live process takes just `interrupt` while it's blocked, and otherwise any call on its own
  // ends.
  claim (result is none)
    == (@processes.first_where(each => each.name == order.process) is some(named)
      and not named.has_exited
      and @pending.any(call => call.process == order.process) == (order.call is :interrupt)
      and match order.call {
        :transfer(pipe, :read(_)) => @holds(order.process, End { pipe, side: :reading })
        :transfer(pipe, :write(_)) => @holds(order.process, End { pipe, side: :writing })
        :close(closing) => @holds(order.process, closing)
        :exit | :interrupt => true
      })

  process = @processes.first_where(each => each.name == order.process) else return :no_such_process
  if process.has_exited { return :has_exited }
  if @blocked_call(order.process) is not none {
    return if order.call is :interrupt { none } else { :is_blocked }
  }

  end = match order.call {
    :transfer(pipe, transfer) => End { pipe, side: transfer.side() }
    :close(closing) => closing
    :exit => return none
    :interrupt => return :is_not_blocked
  }

  if @holds(order.process, end) { none } else { :closed(end) }
}

// Records an order that wasn't refused. A read or write is pending until `record_attempt` ends it.
pub fn Board.record_order(edit self, order: Order) {
  // An order moves no bytes by itself. Only the kernel's replies do.
  claim @history == old @history and @pipes.size == (old @pipes).size
  claim every i in 0..@pipes.size { @pipes[i].queued == (old @pipes)[i].queued }

  // The ends that the order closes are gone, and no other is lost or gained.
  claim every name: Text, end: End {
    @holds(name, end) == ((old self).holds(name, end) and not order.closes(name, end))
  }

  // Only its own exit ends a process.
  claim @processes.size == (old @processes).size
  claim every i in 0..@processes.size {
    was = (old @processes)[i]
    is_leaving = order.call is :exit and was.name == order.process
    @processes[i] == Process { ..was, has_exited: was.has_exited or is_leaving }
  }

  // A new call goes last, and only an interrupt takes one away.
  claim match order.call {
    :transfer(pipe, transfer) =>
      @pending == old @pending + [Pending { process: order.process, pipe, transfer }]
    :interrupt => @pending == (old @pending).filter(call => call.process != order.process)
    :close(_) | :exit => @pending == old @pending
  }

  match order.call {
    :transfer(pipe, transfer) => @pending.push(Pending { process: order.process, pipe, transfer })
    :close(end) => @record_close(order.process, end)
    :exit => {
      ends = @ends_of(order.process)
      for at, end in ends {
        invariant every name: Text, other: End {
          @holds(name, other)
            == ((old self).holds(name, other)
              and not (name == order.process and ends[..at].has(other)))
        }

        @record_close(order.process, end)
      }

      for edit process in @processes {
        if process.name == order.process { process.has_exited = true }
      }
    }
    :interrupt => @pending.retain(call => call.process != order.process)
  }
}

fn Board.record_close(edit self, process: Str, end: End) {
  claim every name: Text, other: End {
    @holds(name, other)
      == ((old self).holds(name, other) and not (name == process and other == end))
  }

  @pipes[end.pipe].record_close(process, end.side)
}

// One system call, for a child to make without waiting.
pub type SystemCall =
  | read(descriptor: Int, count: Int)
  | write(descriptor: Int, List<u8>)
  | resume_write(descriptor: Int, List<u8>)  // goes on with a write that had to wait
  | close(descriptor: Int)
  | exit

SystemCall is Json

// Whether this system call is on the right end, and asks for all that's left or all that could fit.
pub spec fn SystemCall.tries(self, call: Pending, capacity: Int) -> Bool {
  match self {
    :read(descriptor, asked) =>
      descriptor == 3 + 2 * call.pipe and call.transfer is :read(count) and asked == count
    :write(descriptor, bytes) | :resume_write(descriptor, bytes) => descriptor == 4 + 2 * call.pipe
      and call.transfer is :write(payload)
      and min(payload.size - call.sent, capacity) <= bytes.size <= payload.size - call.sent
    :close(_) | :exit => false
  }
}

// Returns the system call that tries to take this read or write further.
pub fn Pending.attempt(self, capacity: Count) -> SystemCall {
  claim result.tries(self, capacity)

  descriptor = End { pipe: @pipe, side: @transfer.side() }.descriptor()
  match @transfer {
    :read(count) => :read(descriptor, count)
    :write(payload) if @has_begun => :resume_write(descriptor, payload.piece(@sent, capacity))
    :write(payload) => :write(descriptor, payload.piece(@sent, capacity))
  }
}

// Whether a kernel could give this reply to the call, if its pipe is as the record says.
spec fn Board.explains(self, call: Pending, reply: Reply) -> Bool {
  pipe = @pipes.get(call.pipe) else return false
  match (call.transfer, reply) {
    (:write(_), _) if pipe.writers.size == 0 => false
    (_, :would_block) => @can_block(call)
    (:read(count), :got(bytes)) =>
      bytes.size > 0 and bytes == pipe.queued[..min(count, pipe.queued.size)]
    (:read(_), :end_of_input) => pipe.queued.size == 0 and pipe.writers.size == 0
    (:write(payload), :accepted(count)) => pipe.readers.size > 0
      and 0 < count <= min(payload.size - call.sent, @capacity - pipe.queued.size)
      and (pipe.queued.size > 0 or count == min(payload.size - call.sent, @capacity))
    (:write(_), :broken) => pipe.readers.size == 0
    else => false
  }
}

// Whether this is how the call returns, once the kernel has given it this reply.
spec fn Pending.ends_with(self, reply: Reply, outcome: Outcome) -> Bool {
  match (@transfer, outcome) {
    (:read(count), :got(bytes, asked)) => reply is :got(taken) and taken == bytes and asked == count
    (:read(_), :end_of_input) => reply is :end_of_input
    (:write(payload), :wrote(size)) =>
      size == payload.size and reply is :accepted(count) and @sent + count == size
    (:write(_), :broken(sent)) => reply is :broken and sent == @sent
    else => false
  }
}

spec fn Pending.goes_on_after(self, reply: Reply) -> Bool {
  reply is :would_block
    or (reply is :accepted(count) and @transfer is :write(payload) and @sent + count < payload.size)
}

// Records the kernel's reply to `@pending[at].attempt(@capacity)`.
pub fn Board.record_attempt(edit self, at: Size, reply: Reply) {
  require at < @pending.size

  // No true reply is refused.
  claim if (old self).explains((old @pending)[at], reply) { succeeds }

  // A write that fits in an empty pipe is never left waiting.
  claim if succeeds {
    tried = (old @pending)[at]
    if tried.transfer is :write(payload)
        and payload.size - tried.sent <= @capacity
        and (old @pipes)[tried.pipe].queued.size == 0 {
      not tried.goes_on_after(reply)
    }
  }

  // The totals of the call's own pipe grow by just what the kernel reported, and no others change.
  claim @pipes.size == (old @pipes).size
  claim every i in 0..@pipes.size {
    is_moved = succeeds and i == (old @pending)[at].pipe
    put_in = if is_moved and reply is :accepted(count) { count } else { 0 }
    taken_out = if is_moved and reply is :got(bytes) { bytes.size } else { 0 }
    @pipes[i].written == (old @pipes)[i].written + put_in
      and @pipes[i].consumed == (old @pipes)[i].consumed + taken_out
  }

  // A read or write opens and closes nothing.
  claim every name: Text, end: End { @holds(name, end) == (old self).holds(name, end) }

  // "Would block" is believed only if the record has a reason for it, and it ends no call.
  claim if succeeds and reply is :would_block {
    @pipes == old @pipes
      and @pending.size == (old @pending).size
      and @can_block(@pending[at])
      and @pending[at] == Pending { ..(old @pending)[at], has_begun: true }
      and every i in 0..@pending.size { i == at or @pending[i] == (old @pending)[i] }
  }

  // A call goes from pending to the history just when the reply ends it, and with that outcome.
  claim if succeeds {
    tried = (old @pending)[at]
    if tried.goes_on_after(reply) {
      @history == old @history
        and @pending.size == (old @pending).size
        and @pending[at].sent == tried.sent + if reply is :accepted(count) { count } else { 0 }
    } else {
      @pending == (old @pending)[..at] + (old @pending)[at + 1..]
        and @history.last() is some(event)
        and @history == old @history + [event]
        and event.process == tried.process
        and event.pipe == tried.pipe
        and tried.ends_with(reply, event.outcome)
    }
  }

  call = @pending[at]
  match call.transfer {
    :read(count) => @pipes[call.pipe].record_read(count, reply)
    :write(payload) =>
      @pipes[call.pipe].record_write(payload.piece(call.sent, @capacity), @capacity, reply)
  }

  @pending[at].has_begun = true
  outcome: Outcome = match reply {
    :got(bytes) => {
      :read(asked) = call.transfer else panic("a write's pipe refuses this reply")
      :got(bytes, asked)
    }
    :end_of_input => :end_of_input
    :broken => :broken(call.sent)
    :accepted(count) => {
      sent = call.sent + count
      @pending[at].sent = sent
      if call.transfer is :write(payload) and sent < payload.size { return }
      :wrote(sent)
    }
    :would_block => return
    :done => fail Contradiction {}
  }

  _ = @pending.remove(at)
  @history.push(Event { process: call.process, pipe: call.pipe, outcome })
}
