// What runs in each child. It takes up its pipe ends, and makes one system call for each line of
// JSON on standard input. Its ends are non-blocking, so the kernel itself says when a call would
// block.
import cli
import exec
import io
import json
import net
import system
import unix
import ./board { SystemCall }
import ./pipe { Reply }
import ./pipe_capacity

pub type Failure = not_started_by_the_tutor | closed_descriptor | unexpected_result

// The ends that a child begins with.
pub data Ends {
  inherited: List<cli.Setting>,  // the number of an end that it has inherited
  copies: List<Int>,             // the number for each end that it's to open, reading ends first
  reading: List<cli.File>,       // where to open a reading end
  writing: List<cli.File>,       // where to open a writing end
} where copies.size == reading.size + writing.size, "each end needs a --copy"

pub Ends is cli.Cli { copies as "--copy" }

type Held {
  end: net.Conn,
  numbers: List<Int>,
  twin: net.Conn? = none,  // what a stand-in is given, if `end` would be moved to it and not copied
}

fn Held.to_pass_on(self) -> net.ConnId {
  if @twin is some(twin) { twin.id() } else { @end.id() }
}

// Stet can't choose a descriptor's number, so the child keeps its own table of the student's
// numbers. The copies that dup2 makes share one real end, which closes with the last of them.
type Table { held: List<Held> = [], stand_in: exec.Child? = none }

fn Table.add(edit self, number: Int, take end: net.Conn) {
  @held.push(Held { end, numbers: [number] })
}

fn Table.find(self, number: Int) -> Int {
  @held.find_where(each => each.numbers.has(number)) else fail Failure.closed_descriptor
}

fn Table.end(self, number: Int) -> net.ConnId { @held[@find(number)].end.id() }

fn Table.close(edit self, number: Int) {
  at = @find(number)
  @held[at].numbers.retain(each => each != number)
  if @held[at].numbers.is_empty() { _ = @held.remove(at) }  // Dropping it closes it.
}

fn Table.dup2(edit self, from: Int, to: Int) {
  if from == to { return }
  if @held.any(each => each.numbers.has(to)) { @close(to) }
  at = @find(from)
  @held[at].numbers.push(to)
}

fn Table.open_pipe(edit self, reading: Int, writing: Int) -> Reply {
  match Exec.pipe() {
    :ok(reading_end, writing_end) => {
      capacity = pipe_capacity.measure(reading_end, writing_end)
      @add(reading, reading_end)
      @add(writing, writing_end)
      :made_pipe(capacity)
    }
    :failed(reason) => :failed("{reason}")
  }
}

// Starts a process that does nothing but hold copies of these ends.
fn Table.start_stand_in(edit self, numbers: [Int]) -> Reply {
  options = exec.Start {
    input: :pipe,
    extra_fds: numbers.map(number => @held[@find(number)].to_pass_on()),
    input_permit: exec.any_input(),
  }

  match exec.start("/proc/self/exe child", options) {
    :started(child) => {
      pid = Exec.pid(child)
      @stand_in = child
      :forked(pid)
    }
    :not_runnable => :failed("this program's file can't be run")
    :failed(reason) => :failed("{reason}")
  }
}

// Its ends are only sure to be closed once it has been reaped.
fn Table.end_stand_in(edit self) {
  child = @stand_in.take() else fail Failure.unexpected_result
  _ = Exec.signal(child, :kill, false)
  if exec.wait_for_end(child) is :timed_out { fail Failure.unexpected_result }
}

// Opens an end twice. Only a stream's reads and writes are single calls that never block, and only
// a file can be copied to a stand-in.
fn open_end(number: Int, path: Path, way: exec.Direction, mode: system.OpenMode) -> Held {
  :ok(end) = Exec.open_stream(path, way) else fail Failure.not_started_by_the_tutor
  :ok(file) = Disk.open(:path(path), mode, :private) else fail Failure.not_started_by_the_tutor
  :ok(twin) = Exec.from_file(file, 0) else fail Failure.unexpected_result
  Held { end, numbers: [number], twin }
}

fn take_up(given: Ends) -> Table {
  var ends = Table {}
  for option in given.inherited {
    descriptor = option.setting()
    number = descriptor.to_int() else fail Failure.not_started_by_the_tutor
    :ok(end) = Exec.inherited(descriptor) else fail Failure.not_started_by_the_tutor
    ends.add(number, end)
  }

  for at, file in given.reading {
    ends.held.push(open_end(given.copies[at], file.path(), :reads, :read))
  }

  for at, file in given.writing {
    ends.held.push(
      open_end(given.copies[given.reading.size + at], file.path(), :writes, :to_stream)
    )
  }

  ends
}

pub fn serve(given: Ends) {
  var ends = take_up(given)
  send(:done)
  var input = io.stdin()
  while input.read_line() is some(line) {
    match json.decode<SystemCall>(line) {
      :read(number, count) => send(read(ends.end(number), count))
      :write(number, bytes) => send(write(ends.end(number), bytes))
      :resume_write(number, bytes) => send(resume_write(ends.end(number), bytes))
      :close(number) => {
        ends.close(number)
        send(:done)
      }
      :exit => return
      :pipe(reading, writing) => send(ends.open_pipe(reading, writing))
      :dup2(from, to) => {
        ends.dup2(from, to)
        send(:done)
      }
      :fork(numbers) => send(ends.start_stand_in(numbers))
      :end_stand_in => {
        ends.end_stand_in()
        send(:done)
      }
    }
  }
}

fn send(reply: Reply) { io.write_stdout("{json.encode(reply)}\n") }

// Takes what one read() of this count would. The library reads in smaller pieces, but no other
// child touches the pipe between them.
fn read(end: net.Conn, count: Int) -> Reply {
  var bytes = List<u8>()
  while bytes.size < count {
    match Net.read_some(end, edit bytes, count - bytes.size) {
      :ok(0) if bytes.is_empty() => return :would_block
      :closed if bytes.is_empty() => return :end_of_input
      :ok(0) | :closed => break
      :ok(_) => {}
      :broken => fail Failure.unexpected_result
    }
  }

  :got(bytes)
}

fn write(end: net.Conn, bytes: [u8]) -> Reply {
  match Net.write_some(end, bytes) {
    :sent(0) => :would_block
    :sent(count) => :accepted(count)
    :closed => :broken
    :secured => fail Failure.unexpected_result
  }
}

// A new write() puts its odd bytes in the pipe's last page if they fit, but one that has slept
// takes only fresh pages. So send the whole pages first, which leaves no such page to share. That
// can't be done for less than a page, so two blocked writes may share one (NOTES.md).
fn resume_write(end: net.Conn, bytes: [u8]) -> Reply {
  :ok(memory) = unix.Machine.memory() else fail Failure.unexpected_result
  whole = bytes.size - bytes.size % memory.page
  if whole == 0 or whole == bytes.size { return write(end, bytes) }
  first = write(end, bytes[..whole])
  if first == :accepted(whole) and write(end, bytes[whole..]) is :accepted(odd) {
    return :accepted(whole + odd)
  }

  first
}
