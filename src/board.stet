// All that the tutor knows about one set of processes and pipes. It has no clock: a call is blocked
// only because the kernel said that it would block, and never because a child has been quiet.
import json { Json }
import ./descriptors { Descriptors }
import ./orders {
  End, Number, Order, PipeCount, PipeIndex, Transfer, max_pipes, max_processes, reading_end,
  writing_end,
}
import ./pipe { Contradiction, Count, Pipe, Reply }

pub data Process { name: Text, pid: Int, has_exited: Bool = false }

// A read or write that hasn't returned.
pub data Pending {
  process: Text,
  number: Number,
  pipe: PipeIndex,
  transfer: Transfer,
  sent: Int = 0,            // how many bytes a write has put in so far
  has_begun: Bool = false,  // whether the kernel has seen it yet
}

// How a read or write returned.
pub type Outcome = got(List<u8>, asked: Count) | end_of_input | wrote(Int) | broken(sent: Int)

pub fn Outcome.bytes_read(self) -> Int {
  if self is :got(bytes, _) { bytes.size } else { 0 }
}

pub data Event { process: Text, number: Number, pipe: PipeIndex, outcome: Outcome }

pub type Refusal =
  | no_such_process
  | has_exited
  | is_blocked
  | is_not_blocked
  | not_open(Number)
  | wrong_side(Number, End)
  | too_many_pipes
  | no_free_numbers
  | bad_name
  | name_taken(Text)
  | too_many_processes

pub type Board {
  pub readonly capacity: Count,  // how many bytes an empty pipe takes
  pub readonly processes: List<Process>,
  pub readonly pipes: List<Pipe>,
  pub readonly ends: Descriptors,
  pub readonly pending: List<Pending> = [],  // the oldest comes first
  pub readonly history: List<Event> = [],
  written: Map<(Text, Number, PipeIndex), Int> = Map(),  // by process, number and pipe
}
  // No pipe holds more than its picture says that it can.
  claim every pipe in @pipes { pipe.queued.size <= @capacity }

  // A pipe that has given anyone end of input is empty, and has no writing end, then and ever
  // after.
  claim every event in @history {
    if event.outcome is :end_of_input {
      event.pipe < @pipes.size
        and @pipes[event.pipe].queued.size == 0
        and @ends.is_closed(writing_end(event.pipe))
    }
  }

  // A pipe that has failed a write has no reading end, and a read's bytes did leave its pipe.
  claim every event in @history {
    event.pipe < @pipes.size and match event.outcome {
      :broken(_) => @ends.is_closed(reading_end(event.pipe))
      :got(bytes, _) => 0 < bytes.size <= @pipes[event.pipe].consumed
      :end_of_input | :wrote(_) => true
    }
  }

  // A call that's waiting keeps the end that it began on.
  claim every call in @pending {
    @processes.any(process => process.name == call.process)
      and @ends.end_at(call.process, call.number)
        == End { pipe: call.pipe, side: call.transfer.side() }
  }

pub fn Board.new(processes: [Process], pipe_count: PipeCount, capacity: Count) -> Board {
  // Each process begins with one copy of every end, and nobody else has one.
  claim every name: Text, number: Number, end: End {
    (result.ends.end_at(name, number) == end)
      == (processes.any(process => process.name == name)
        and end.pipe < pipe_count
        and number == end.first_number())
  }

  ends = Descriptors.new(processes.map(process => process.name), pipe_count)
  Board { capacity, processes, pipes: List.filled(pipe_count, Pipe.new()), ends }
}

// Returns the end that an order uses, if the board allows that order.
pub fn Board.end_used(self, process: Str, number: Number) -> End {
  @ends.end_at(process, number) else panic("an order on a number that isn't open is refused")
}

// How many bytes the process has put in the pipe through this number, even by unfinished writes.
pub fn Board.written_through(self, process: Str, number: Number, pipe: PipeIndex) -> Int {
  @written.get((process, number, pipe)) else 0
}

pub fn Board.is_at_end(self, pipe: PipeIndex) -> Bool {
  claim result
    == (@pipes[pipe].written == @pipes[pipe].consumed and @ends.is_closed(writing_end(pipe)))

  @pipes[pipe].queued.is_empty() and not @ends.is_open(writing_end(pipe))
}

pub fn Board.is_broken(self, pipe: PipeIndex) -> Bool { not @ends.is_open(reading_end(pipe)) }

// Whether a process has this name, even if it has exited.
pub fn Board.has_process(self, name: Str) -> Bool { @processes.any(each => each.name == name) }

pub fn Board.blocked_call(self, process: Str) -> Pending? {
  @pending.first_where(call => call.process == process)
}

// Returns how the process's latest read or write on the pipe ended.
pub fn Board.latest_outcome(self, process: Str, pipe: PipeIndex) -> Outcome {
  event = @history.last_where(each => each.process == process and each.pipe == pipe)
    else panic("a call that isn't blocked has returned")
  event.outcome
}

// Whether the picture has room for the rest of a blocked write.
pub fn Board.seems_to_fit(self, writer: Str, pipe: PipeIndex) -> Bool {
  @blocked_call(writer) is some(call)
    and call.transfer is :write(payload)
    and payload.size - call.sent <= @capacity - @pipes[pipe].queued.size
}

// Returns the processes whose writes this pending call has to wait for, oldest first. A write that
// has just been ordered waits for nobody, since Linux may have room for it on the last page.
pub fn Board.writers_ahead(self, at: Size) -> List<Text> {
  claim result.is_empty() == not @is_behind(at)

  call = @pending[at]
  if call.transfer is :read(_) or not call.has_begun { return [] }
  @pending[..at]
    .filter(older => older.pipe == call.pipe and older.transfer is :write(_))
    .map(older => older.process)
}

// Whether this pending call is a write that has blocked, on a pipe with an older pending write.
pub spec fn Board.is_behind(self, at: Int) -> Bool {
  call = @pending.get(at) else return false
  call.has_begun and call.transfer is :write(_) and any older in 0..at {
    @pending[older].pipe == call.pipe and @pending[older].transfer is :write(_)
  }
}

// Whether the call's pipe gives it a reason to wait. Only the kernel knows when one is full.
pub spec fn Board.can_block(self, call: Pending) -> Bool {
  pipe = @pipes.get(call.pipe) else return false
  match call.transfer {
    :read(_) => pipe.queued.size == 0 and not @ends.is_closed(writing_end(call.pipe))
    :write(_) => pipe.queued.size > 0 and not @ends.is_closed(reading_end(call.pipe))
  }
}

pub spec fn Board.is_settled(self) -> Bool {
  every call in @pending { @can_block(call) }
}

// Whether the process has a call on the pipe that's pending, or that has returned since the history
// had this size.
pub spec fn Board.has_call_since(self, earlier: Int, process: Str, pipe: Int) -> Bool {
  (any call in @pending { call.process == process and call.pipe == pipe })
    or any i in max(earlier, 0)..@history.size {
      @history[i].process == process and @history[i].pipe == pipe
    }
}

pub fn Board.refusal(self, order: Order) -> Refusal? {
  // A live process takes just `interrupt` while it's blocked, and otherwise any call on its own
  // ends that stays within the limits.
  claim (result is none)
    == (@processes.first_where(each => each.name == order.process) is some(named)
      and not named.has_exited
      and @pending.any(call => call.process == order.process) == (order.call is :interrupt)
      and match order.call {
        :transfer(number, transfer) =>
          @ends.end_at(order.process, number) is some(end) and end.side == transfer.side()
        :close(number) | :dup2(number, _) => @ends.end_at(order.process, number) is not none
        :pipe => @pipes.size < 26 and @ends.free_pair(order.process) is not none
        :fork(child) => 1 <= child.size <= 7
          and (every letter in child.bytes { 'a' <= letter <= 'z' })
          and (every process in @processes { process.name != child })
          and @processes.size < 8
        :exit | :interrupt => true
      })

  process = @processes.first_where(each => each.name == order.process) else return :no_such_process
  if process.has_exited { return :has_exited }
  if @blocked_call(order.process) is not none {
    return if order.call is :interrupt { none } else { :is_blocked }
  }

  match order.call {
    :transfer(number, transfer) => {
      end = @ends.end_at(order.process, number) else return :not_open(number)
      if end.side == transfer.side() { none } else { :wrong_side(number, end) }
    }
    :close(number) | :dup2(number, _) => if @ends.end_at(order.process, number) is none {
      :not_open(number)
    } else {
      none
    }
    :exit => none
    :interrupt => :is_not_blocked
    :pipe if @pipes.size >= max_pipes => :too_many_pipes
    :pipe => if @ends.free_pair(order.process) is none { :no_free_numbers } else { none }
    :fork(child) if not orders.is_process_name(child) => :bad_name
    :fork(child) if @has_process(child) => :name_taken(child)
    :fork(_) => if @processes.size >= max_processes { :too_many_processes } else { none }
  }
}

// What a process should have under a number once the order has been carried out.
pub spec fn Board.end_after(self, order: Order, name: Str, number: Number) -> End? {
  is_own = name == order.process
  match order.call {
    :close(closed) if is_own and number == closed => none
    :exit if is_own => none
    :fork(child) if name == child => @ends.end_at(order.process, number)
    :dup2(from, to) if is_own and number == to => @ends.end_at(name, from)
    :pipe if is_own and @ends.free_pair(name)?.0 == number => End {
      pipe: @pipes.size,
      side: :reading,
    }
    :pipe if is_own and @ends.free_pair(name)?.1 == number => End {
      pipe: @pipes.size,
      side: :writing,
    }
    else => @ends.end_at(name, number)
  }
}

// Records an order that wasn't refused. A read or write is pending until `record_attempt` ends it.
// `new_pid` is that of the child, if the order was a fork.
pub fn Board.record_order(edit self, order: Order, new_pid: Int? = none) {
  require @refusal(order) is none

  // An order moves no bytes by itself. Only the kernel's replies do.
  claim @history == old @history and identical(@written, old @written)
  claim @pipes == if order.call is :pipe { old @pipes + [Pipe.new()] } else { old @pipes }

  // The order opens and closes just the ends that it should.
  claim every name: Text, number: Number {
    @ends.end_at(name, number) == (old self).end_after(order, name, number)
  }

  // Only a fork adds a process.
  claim @processes.size == (old @processes).size + if order.call is :fork(_) { 1 } else { 0 }
  claim if order.call is :fork(child) {
    @processes.last() is some(born)
      and born.name == child
      and born.pid == new_pid
      and not born.has_exited
  }

  // Only its own exit ends a process.
  claim every i in 0..(old @processes).size {
    was = (old @processes)[i]
    is_leaving = order.call is :exit and was.name == order.process
    @processes[i] == Process { ..was, has_exited: was.has_exited or is_leaving }
  }

  // A new call goes last, and only an interrupt takes one away.
  claim match order.call {
    :transfer(number, transfer) => @ends.end_at(order.process, number) is some(end)
      and @pending
        == old @pending + [Pending { process: order.process, number, pipe: end.pipe, transfer }]
    :interrupt => @pending == (old @pending).filter(call => call.process != order.process)
    :close(_) | :exit | :pipe | :fork(_) | :dup2(_, _) => @pending == old @pending
  }

  match order.call {
    :transfer(number, transfer) => {
      pipe = @end_used(order.process, number).pipe
      @pending.push(Pending { process: order.process, number, pipe, transfer })
    }
    :close(number) => @ends.close(order.process, number)
    :exit => {
      @ends.close_all(order.process)
      for edit process in @processes {
        if process.name == order.process { process.has_exited = true }
      }
    }
    :interrupt => @pending.retain(call => call.process != order.process)
    :pipe => {
      @ends.open_pipe(order.process, @pipes.size)
      @pipes.push(Pipe.new())
    }
    :fork(child) => {
      @ends.fork(order.process, child)
      @processes.push(Process { name: child, pid: new_pid else panic("a forked child has a pid") })
    }
    :dup2(from, to) => @ends.dup2(order.process, from, to)
  }
}

// One system call, for a child to make without waiting.
pub type SystemCall =
  | read(number: Int, count: Int)
  | write(number: Int, List<u8>)
  | resume_write(number: Int, List<u8>)  // goes on with a write that had to wait
  | close(number: Int)
  | exit
  | pipe(reading: Int, writing: Int)  // makes a pipe, and keeps its ends under these numbers
  | dup2(from: Int, to: Int)
  // starts a stand-in, which has copies of these as its 3, 4 and so on
  | fork(numbers: List<Int>)
  | end_stand_in

SystemCall is Json

// Whether this system call is on the right end, and asks for all that's left or all that could fit.
pub spec fn SystemCall.tries(self, call: Pending, capacity: Int) -> Bool {
  match self {
    :read(number, asked) =>
      number == call.number and call.transfer is :read(count) and asked == count
    :write(number, bytes) | :resume_write(number, bytes) => number == call.number
      and call.transfer is :write(payload)
      and min(payload.size - call.sent, capacity) <= bytes.size <= payload.size - call.sent
    else => false
  }
}

// Returns the system call that tries to take this read or write further.
pub fn Pending.attempt(self, capacity: Count) -> SystemCall {
  claim result.tries(self, capacity)

  match @transfer {
    :read(count) => :read(@number, count)
    :write(payload) if @has_begun => :resume_write(@number, payload.piece(@sent, capacity))
    :write(payload) => :write(@number, payload.piece(@sent, capacity))
  }
}

// Whether a kernel could give this reply to the call, if its pipe is as the record says.
spec fn Board.explains(self, call: Pending, reply: Reply) -> Bool {
  pipe = @pipes.get(call.pipe) else return false
  match (call.transfer, reply) {
    (_, :would_block) => @can_block(call)
    (:read(count), :got(bytes)) =>
      bytes.size > 0 and bytes == pipe.queued[..min(count, pipe.queued.size)]
    (:read(_), :end_of_input) => pipe.queued.size == 0 and @ends.is_closed(writing_end(call.pipe))
    (:write(payload), :accepted(count)) => not @ends.is_closed(reading_end(call.pipe))
      and 0 < count <= min(payload.size - call.sent, @capacity - pipe.queued.size)
      and (pipe.queued.size > 0 or count == min(payload.size - call.sent, @capacity))
    (:write(_), :broken) => @ends.is_closed(reading_end(call.pipe))
    else => false
  }
}

// Whether this is how the call returns, once the kernel has given it this reply.
spec fn Pending.ends_with(self, reply: Reply, outcome: Outcome) -> Bool {
  match (@transfer, outcome) {
    (:read(count), :got(bytes, asked)) => reply is :got(taken) and taken == bytes and asked == count
    (:read(_), :end_of_input) => reply is :end_of_input
    (:write(payload), :wrote(size)) =>
      size == payload.size and reply is :accepted(count) and @sent + count == size
    (:write(_), :broken(sent)) => reply is :broken and sent == @sent
    else => false
  }
}

spec fn Pending.goes_on_after(self, reply: Reply) -> Bool {
  reply is :would_block
    or (reply is :accepted(count) and @transfer is :write(payload) and @sent + count < payload.size)
}

// Records the kernel's reply to `@pending[at].attempt(@capacity)`.
pub fn Board.record_attempt(edit self, at: Size, reply: Reply) {
  require at < @pending.size

  // No true reply is refused.
  claim if (old self).explains((old @pending)[at], reply) { succeeds }

  // A write that fits in an empty pipe is never left waiting.
  claim if succeeds {
    tried = (old @pending)[at]
    if tried.transfer is :write(payload)
        and payload.size - tried.sent <= @capacity
        and (old @pipes)[tried.pipe].queued.size == 0 {
      not tried.goes_on_after(reply)
    }
  }

  // The totals of the call's own pipe grow by just what the kernel reported, and no others change.
  claim @pipes.size == (old @pipes).size
  claim every i in 0..@pipes.size {
    is_moved = succeeds and i == (old @pending)[at].pipe
    put_in = if is_moved and reply is :accepted(count) { count } else { 0 }
    taken_out = if is_moved and reply is :got(bytes) { bytes.size } else { 0 }
    @pipes[i].written == (old @pipes)[i].written + put_in
      and @pipes[i].consumed == (old @pipes)[i].consumed + taken_out
  }

  // The bytes are put down to the process and the number that wrote them, and to no other.
  claim every name: Text, number: Number, pipe: PipeIndex {
    tried = (old @pending)[at]
    is_own = succeeds and name == tried.process and number == tried.number and pipe == tried.pipe
    @written_through(name, number, pipe)
      == (old self).written_through(name, number, pipe)
        + if is_own and reply is :accepted(count) { count } else { 0 }
  }

  // A read or write opens and closes nothing.
  claim identical(@ends, old @ends)

  // "Would block" is believed only if the record has a reason for it, and it changes no pipe.
  claim if succeeds and reply is :would_block { @can_block(@pending[at]) and @pipes == old @pipes }

  // A call goes from pending to the history just when the reply ends it, and with that outcome.
  // Until then, as after "would block", it keeps its place.
  claim if succeeds {
    tried = (old @pending)[at]
    if tried.goes_on_after(reply) {
      @history == old @history
        and @pending.size == (old @pending).size
        and @pending[at].sent == tried.sent + (if reply is :accepted(count) { count } else { 0 })
        and @pending[at] == Pending { ..tried, sent: @pending[at].sent, has_begun: true }
        and every i in 0..@pending.size { i == at or @pending[i] == (old @pending)[i] }
    } else {
      @pending == (old @pending)[..at] + (old @pending)[at + 1..]
        and @history.last() is some(event)
        and @history == old @history + [event]
        and event.process == tried.process
        and event.number == tried.number
        and event.pipe == tried.pipe
        and tried.ends_with(reply, event.outcome)
    }
  }

  call = @pending[at]
  match call.transfer {
    :read(count) => {
      has_writer = @ends.is_open(writing_end(call.pipe))
      @pipes[call.pipe].record_read(count, has_writer, reply)
    }
    :write(payload) => {
      has_reader = @ends.is_open(reading_end(call.pipe))
      offered = payload.piece(call.sent, @capacity)
      @pipes[call.pipe].record_write(offered, @capacity, has_reader, reply)
    }
  }

  @pending[at].has_begun = true
  outcome: Outcome = match reply {
    :got(bytes) => {
      :read(asked) = call.transfer else panic("a write's pipe refuses this reply")
      :got(bytes, asked)
    }
    :end_of_input => :end_of_input
    :broken => :broken(call.sent)
    :accepted(count) => {
      @written.get_or_insert((call.process, call.number, call.pipe), 0) += count
      sent = call.sent + count
      @pending[at].sent = sent
      if call.transfer is :write(payload) and sent < payload.size { return }
      :wrote(sent)
    }
    :would_block => return
    :done | :made_pipe(_) | :forked(_) | :failed(_) => fail Contradiction {}
  }

  _ = @pending.remove(at)
  @history.push(Event { process: call.process, number: call.number, pipe: call.pipe, outcome })
}
