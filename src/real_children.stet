// Starts copies of this program on real pipes, and passes them their system calls.
import exec { any_argument }
import json
import net
import tasks
import ./board { Process, SystemCall }
import ./lab { Children, Trouble }
import ./orders { End, Number, PipeCount, all_ends }
import ./pipe { Reply }
import ./pipe_capacity

// After this long the student is told about a slow child. The wait for it goes on regardless.
const patience = 2s

type Running { child: exec.Child, calls: net.ConnId, replies: net.ConnId }

pub type RealChildren { by_name: Map<Text, Running> }

pub fn RealChildren.new() -> RealChildren { RealChildren { by_name: Map() } }

pub RealChildren is Children {
  fn start(edit self, names: [Text], pipe_count: PipeCount) -> Children.start {
    @kill_all()
    capacity = measure_capacity() catch e { return :failed(e) }
    (processes, pipe_capacities) = @start_all(names, pipe_count) catch e { return :failed(e) }
    :started(processes, capacity, pipe_capacities)
  }

  fn ask(edit self, process: Str, call: SystemCall) -> Children.ask {
    // No time limit can stand in for a reply: only a whole exchange with that child gives one.
    claim if result is :replied(given) {
      last RealChildren.exchange(_, name, asked) returned heard
        and name == process
        and asked == call
        and heard == given
    }

    reply = with_notice_if_slow(process, () => @exchange(process, call)) catch e {
      return :failed(e)
    }

    :replied(reply)
  }

  fn fork(edit self, parent: Str, child: Str, ends: [(Number, End)]) -> Children.fork {
    claim if result is :forked(given) {
      last RealChildren.start_copy returned started and started == given
    }

    pid = @start_copy(parent, child, ends) catch e { return :failed(e) }
    :forked(pid)
  }

  fn find_dead(self) -> Text? {
    for name, running in @by_name {
      if Exec.has_ended(running.child) { return name }
    }

    none
  }

  fn stop(edit self) -> Children.stop {
    @kill_all()
    :stopped
  }
}

// Dropping a child would kill it too, but wouldn't wait for it to go.
fn RealChildren.kill_all(edit self) {
  for _, running in @by_name {
    _ = Exec.signal(running.child, :kill, false)
    _ = exec.wait_for_end(running.child)
  }

  @by_name.clear()
}

// Returns the processes, and the capacity of each pipe.
fn RealChildren.start_all(
  edit self,
  names: [Text],
  pipe_count: PipeCount,
) -> (List<Process>, List<Int>) {
  // These close on return. If the tutor kept one, it would be the spare end that nobody can see.
  var ends = List<net.Conn>(), pipe_capacities = List<Int>()
  for _ in 0..pipe_count {
    (reading, writing) = open_pipe()
    pipe_capacities.push(pipe_capacity.measure(reading, writing))
    ends.push(reading)
    ends.push(writing)
  }

  numbers = all_ends(pipe_count).map(end => "{end.first_number()}")
  command: Command = "/proc/self/exe child --inherited={any_argument(numbers)}"
  var processes = List<Process>()
  for name in names {
    pid = @start_one(name, command, ends.map(end => end.id()))
    processes.push(Process { name, pid })
  }

  (processes, pipe_capacities)
}

// The tutor starts every process itself, so that it can watch each, and each dies with it. Only the
// parent can copy its own ends, so it starts a stand-in that has them under known numbers, and the
// new process opens them there. The stand-in is gone before any pipe is touched again.
fn RealChildren.start_copy(edit self, parent: Str, child: Str, ends: [(Number, End)]) -> Int {
  claim if succeeds {
    last RealChildren.start_one returned started and started == result
  }

  // The stand-in has ended, or its ends would be spare ones that nobody can see.
  claim if succeeds {
    last RealChildren.exchange(_, name, call) returned :done
      and name == parent
      and call is :end_stand_in
  }

  reading = ends.filter(held => held.1.side is :reading).map(held => held.0)
  writing = ends.filter(held => held.1.side is :writing).map(held => held.0)
  numbers = (reading + writing).map(number => Int(number))
  stand_in = match with_notice_if_slow(parent, () => @exchange(parent, :fork(numbers))) {
    :forked(pid) => pid
    :failed(reason) => fail Trouble.cannot_start(reason)
    else => fail Trouble.no_answer
  }

  paths = List.filled_by(numbers.size, at => "/proc/{stand_in}/fd/{3 + at}")
  copies = any_argument(numbers.map(number => "{number}"))
  readable = any_argument(paths[..reading.size])
  writable = any_argument(paths[reading.size..])
  command: Command =
    "/proc/self/exe child --copy={copies} --reading={readable} --writing={writable}"
  pid = @start_one(child, command, [])
  :done =
    with_notice_if_slow(parent, () => @exchange(parent, :end_stand_in)) else fail Trouble.no_answer
  pid
}

// Returns its pid.
fn RealChildren.start_one(edit self, name: Str, command: Command, inherited: [net.ConnId]) -> Int {
  claim if succeeds { Running.receive returned _ }

  running = spawn(command, inherited)

  // Its first line says that it has taken up its ends.
  _ = with_notice_if_slow(name, () => running.receive(name))
  pid = Exec.pid(running.child)
  @by_name[name] = running
  pid
}

fn spawn(command: Command, inherited: [net.ConnId]) -> Running {
  options = exec.Start {
    input: :pipe,
    output: :pipe,
    extra_fds: inherited,
    input_permit: exec.any_input(),
  }

  child = match exec.start(command, options) {
    :started(started) => started
    :not_runnable => fail Trouble.cannot_start("this program's file can't be run")
    :failed(reason) => fail Trouble.cannot_start("{reason}")
  }

  calls = Exec.stream(child, :input) else panic("the child's input is a pipe")
  replies = Exec.stream(child, :output) else panic("the child's output is a pipe")
  Running { child, calls, replies }
}

fn open_pipe() -> (net.Conn, net.Conn) {
  match Exec.pipe() {
    :ok(reading, writing) => (reading, writing)
    :failed(reason) => fail Trouble.cannot_start("{reason}")
  }
}

// Measures a spare pipe, since a lesson may begin with none.
fn measure_capacity() -> Int {
  (reading, writing) = open_pipe()
  pipe_capacity.measure(reading, writing)
}

fn RealChildren.exchange(edit self, name: Str, call: SystemCall) -> Reply {
  // The child took the whole call, and then ended or answered.
  claim if succeeds {
    last Net.write returned :sent
      and if call is :exit {
        last exec.wait_for_end returned :exited(0) and result is :done
      } else {
        last Running.receive returned reply and reply == result
      }
  }

  running = @by_name.get(name) else panic("the board refuses orders to a process that's gone")
  match Net.write(running.calls, "{json.encode(call)}\n") {
    :sent => {}
    :closed | :malformed => fail Trouble.died(name)
    :timed_out | :canceled => fail Trouble.no_answer
  }

  if call is not :exit { return running.receive(name) }

  // Its ends are only sure to be closed once it has been reaped.
  if exec.wait_for_end(running.child) is not :exited(0) { fail Trouble.died(name) }
  _ = @by_name.swap_remove(name)
  :done
}

fn Running.receive(self, name: Str) -> Reply {
  // A reply is decoded from the child's line, and no wait for that was cut short.
  claim if succeeds {
    (every Net.read returned outcome { outcome is :ok(_) })
      and last json.decode<Reply> returned reply
      and reply == result
  }

  var line = List<u8>()
  while not line.ends_with("\n") {
    match Net.read(@replies, edit line, 65_536) {
      :ok(_) => {}
      :closed | :malformed => fail Trouble.died(name)
      :timed_out | :canceled => fail Trouble.no_answer
    }
  }

  json.decode<Reply>(line) catch json.Error(_) { fail Trouble.no_answer }
}

fn with_notice_if_slow(name: Str, wait: fn() -> Reply fails Trouble) -> Reply {
  tasks.cancel_when(wait, () => {
    if tasks.sleep(patience) is :woke {
      Log.line("Still waiting for {name} to answer. That won't count against you.")
    }

    _ = tasks.sleep(forever)  // Returning would cancel the wait.
  })
}
