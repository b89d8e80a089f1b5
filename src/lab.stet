// Carries out orders in slow motion: one system call at a time, each answered before the next.
import ./board { Board, Event, Pending, Process, SystemCall }
import ./orders { End, Number, Order, PipeCount }
import ./pipe { Contradiction, Count, Reply }

// Something outside the lesson went wrong, and the board no longer describes the real pipes.
pub type Trouble =
  | cannot_start(Text)
  | cannot_make_pipe(Text)
  | different_capacity
  | died(process: Text)
  | contradiction
  | no_answer
  | not_repeatable

pub fn Trouble.message(self) -> Text {
  match self {
    :cannot_start(reason) => "The children couldn't be started: {reason}."
    :cannot_make_pipe(reason) => "The pipe couldn't be made: {reason}."
    :different_capacity =>
      "Linux gave a pipe a different size. This account may have too many pipes open."
    :died(process) => "{process} ended without being told to."
    :contradiction => "Something outside the tutor has used or held one of its pipes."
    :no_answer => "The tutor lost touch with its children."
    :not_repeatable => "The new pipes didn't behave as the old ones had."
  }
}

// No operation has a time limit, so a slow child delays its answer but can't change it.
pub port Children {
  // Replaces any earlier children with new ones, each of which holds both ends of every pipe.
  // `capacity` is what a new pipe holds just now, and `pipe_capacities` what each of these does.
  start(names: [Text], pipe_count: PipeCount) within forever
    -> started(List<Process>, capacity: Count, pipe_capacities: List<Int>) | failed(Trouble)

  ask(process: Str, call: SystemCall) within forever -> replied(Reply) | failed(Trouble)

  // Starts a child with a copy of each of the parent's ends, which are these.
  fork(parent: Str, child: Str, ends: [(Number, End)]) within forever
    -> forked(pid: Int) | failed(Trouble)

  // Returns the name of a child that has ended without being told to.
  find_dead() -> Text?

  // Kills every child, and waits until they're gone.
  stop() within forever -> stopped
}

pub fn start(names: [Text], pipe_count: PipeCount) -> Board {
  // Every pipe was measured, and has the capacity that the board will be drawn with.
  claim if succeeds {
    last Children.start returned :started(_, _, measured)
      and measured.size == result.pipes.size
      and every capacity in measured { capacity == result.capacity }
  }

  match Children.start(names, pipe_count) {
    :started(processes, capacity, pipe_capacities) => {
      if pipe_capacities != List.filled(pipe_count, capacity) { fail Trouble.different_capacity }
      Board.new(processes, pipe_count, capacity)
    }
    :failed(trouble) => fail trouble
    :timed_out | :canceled | :malformed => fail Trouble.no_answer
  }
}

pub fn stop() {
  if Children.stop() is not :stopped { fail Trouble.no_answer }
}

// Ends any children that are running, and returns how many bytes fill a new pipe.
pub fn stop_and_measure_capacity() -> Int { start([], 1).capacity }

// A child that died has closed its ends, so the board no longer describes the real pipes.
pub fn check_alive() {
  if Children.find_dead() is some(name) { fail Trouble.died(name) }
}

// Whether the kernel has answered a try at this call, and every system call since, with "would
// block". Any other reply could have changed a pipe.
spec fn was_just_refused(call: Pending, capacity: Int) -> Bool {
  asked = Children.ask.calls
  any i in 0..asked.size {
    asked[i].args.process == call.process
      and asked[i].args.call.tries(call, capacity)
      and every later in i..asked.size { asked[later].result is some(:replied(:would_block)) }
  }
}

// Whether each of the oldest `count` pending calls has just been refused, or is behind another.
spec fn have_to_wait(count: Int, board: Board) -> Bool {
  every at in 0..count {
    board.is_behind(at) or was_just_refused(board.pending[at], board.capacity)
  }
}

spec fn carries_out(call: SystemCall, order: Order, board: Board) -> Bool {
  match order.call {
    :close(number) => call == :close(number)
    :exit => call is :exit
    :pipe => board.ends.free_pair(order.process) is some((reading, writing))
      and call == :pipe(reading, writing)
    :dup2(from, to) => call == :dup2(from, to)
    :transfer(_, _) | :interrupt | :fork(_) => false
  }
}

// Carries out an order that the board doesn't refuse. Returns the reads and writes that it let
// finish. The others are still pending, and each would block or is waiting its turn.
pub fn perform(edit board: Board, order: Order) -> List<Event> {
  require board.refusal(order) is none

  // The record's ends change just as the order says.
  claim if succeeds {
    every name: Text, number: Number {
      board.ends.end_at(name, number) == (old board).end_after(order, name, number)
    }
  }

  // An order is recorded only once its child has done it. A new pipe also has to have the capacity
  // that it will be drawn with. No order changes that capacity.
  claim board.capacity == (old board).capacity
  claim before Board.record_order(now, recorded, pid) {
    recorded == order and match order.call {
      :transfer(_, _) | :interrupt => true
      :fork(child) => last Children.fork(parent, name, ends) returned :forked(given)
        and parent == order.process
        and name == child
        and ends == now.ends.held_by(parent)
        and pid == given
      :pipe => last Children.ask(process, call) returned :replied(:made_pipe(measured))
        and measured == now.capacity
        and process == order.process
        and carries_out(call, order, now)
      else => last Children.ask(process, call) returned :replied(:done)
        and process == order.process
        and carries_out(call, order, now)
    }
  }

  // The record gets each reply just as its own child gave it, for its own call.
  claim before Board.record_attempt(now, at, reply) {
    last Children.ask(process, call) returned :replied(given)
      and given == reply
      and process == now.pending[at].process
      and call.tries(now.pending[at], now.capacity)
  }

  // A blocked write never passes an older one on its pipe.
  claim before Board.record_attempt(now, at, reply) {
    if reply is :accepted(_)
        and now.pending[at].transfer is :write(_)
        and now.pending[at].has_begun {
      every older in now.pending[..at] {
        older.pipe != now.pending[at].pipe or older.transfer is :read(_)
      }
    }
  }

  // A call is left blocked only on the kernel's word, given since any pipe last changed, or as a
  // write that's behind an older one.
  claim if succeeds { have_to_wait(board.pending.size, board) }

  // Nobody is left waiting for bytes that are there, or for a writer or reader that's gone.
  claim if succeeds { board.is_settled() }

  // No call is lost, which would leave its prediction to be marked by some earlier call's outcome.
  claim if succeeds and order.call is :transfer(number, _) {
    board.ends.end_at(order.process, number) is some(end)
      and board.has_call_since((old board).history.size, order.process, end.pipe)
  }

  claim if succeeds {
    every call in (old board).pending {
      (order.call is :interrupt and call.process == order.process)
        or board.has_call_since((old board).history.size, call.process, call.pipe)
    }
  }

  claim if succeeds { board.history == (old board).history + result }

  // It gives up only on a child that fails, a reply that can't be true or a pipe of another
  // capacity.
  claim if fails {
    ask failed _
      or tell failed _
      or make_pipe failed _
      or fork failed _
      or Board.record_attempt failed _
  }

  earlier = board.history.size
  var new_pid: Int? = none
  match order.call {
    :close(number) => tell(order.process, :close(number))
    :exit => tell(order.process, :exit)
    :pipe => {
      (reading, writing) = board.ends.free_pair(order.process) else panic("the board would refuse")
      make_pipe(order.process, reading, writing, board.capacity)
    }
    :fork(child) => new_pid = fork(order.process, child, board.ends.held_by(order.process))
    :dup2(from, to) => tell(order.process, :dup2(from, to))
    :transfer(_, _) | :interrupt => {}
  }

  board.record_order(order, new_pid)
  settle(edit board)
  copy board.history[earlier..]
}

// Tries the pending calls until all of them block. After any progress it begins again with the
// oldest, so that two blocked processes never race for the same bytes or room. A write that's
// behind another isn't tried, since it might fit where the older one doesn't.
fn settle(edit board: Board) {
  claim if succeeds { have_to_wait(board.pending.size, board) }
  claim if succeeds { board.is_settled() }
  claim if succeeds { board.history.starts_with((old board).history) }
  claim if succeeds {
    every call in (old board).pending {
      board.has_call_since((old board).history.size, call.process, call.pipe)
    }
  }

  var at = 0
  while at < board.pending.size {
    // Only the refusals since the last progress count, which is why `at` goes back to 0.
    invariant have_to_wait(at, board)

    if not board.writers_ahead(at).is_empty() {
      at += 1
      continue
    }

    reply = ask(board.pending[at].process, board.pending[at].attempt(board.capacity))
    prove if reply is :would_block { was_just_refused(board.pending[at], board.capacity) }
    board.record_attempt(at, reply) catch Contradiction(_) { fail Trouble.contradiction }
    at = if reply is :would_block { at + 1 } else { 0 }
  }
}

fn ask(process: Str, call: SystemCall) -> Reply {
  // Silence is never taken for a reply.
  claim if succeeds {
    last Children.ask returned :replied(reply) and reply == result
  }

  answer = match Children.ask(process, call) {
    :replied(reply) => reply
    :failed(trouble) => fail trouble
    :timed_out | :canceled | :malformed => fail Trouble.no_answer
  }

  check_alive()
  answer
}

fn fork(parent: Str, child: Str, ends: [(Number, End)]) -> Int {
  pid = match Children.fork(parent, child, ends) {
    :forked(started) => started
    :failed(trouble) => fail trouble
    :timed_out | :canceled | :malformed => fail Trouble.no_answer
  }

  check_alive()
  pid
}

fn make_pipe(process: Str, reading: Number, writing: Number, capacity: Count) {
  // A pipe of the right capacity is never refused.
  claim if last ask returned :made_pipe(measured) { succeeds == (measured == capacity) }

  match ask(process, :pipe(reading, writing)) {
    :made_pipe(measured) => if measured != capacity { fail Trouble.different_capacity }
    :failed(reason) => fail Trouble.cannot_make_pipe(reason)
    else => fail Trouble.contradiction
  }
}

fn tell(process: Str, call: SystemCall) {
  if ask(process, call) is not :done { fail Trouble.contradiction }
}
