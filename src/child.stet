// What runs in each child. It inherits its pipe ends, and makes one system call for each line of
// JSON on standard input. Its ends are non-blocking, so the kernel itself says when a call would
// block.
import cli
import exec
import io
import json
import net
import unix
import ./board { SystemCall }
import ./pipe { Reply }

pub type Failure = not_started_by_the_tutor | closed_descriptor | unexpected_result

// The ends that a child begins with.
pub data Ends {
  inherited: List<cli.Setting>,  // the number of an end that it has inherited
}

pub Ends is cli.Cli

// Stet can't choose a descriptor's number, so the child keeps its own table of the student's
// numbers. The copies that dup2 makes share one real end, which closes with the last of them.
type Held { end: net.Conn, numbers: List<Int> }
type Table { held: List<Held> = [] }

fn Table.add(edit self, number: Int, take end: net.Conn) {
  @held.push(Held { end, numbers: [number] })
}

fn Table.find(self, number: Int) -> Int {
  @held.find_where(each => each.numbers.has(number)) else fail Failure.closed_descriptor
}

fn Table.end(self, number: Int) -> net.ConnId { @held[@find(number)].end.id() }

fn Table.close(edit self, number: Int) {
  at = @find(number)
  @held[at].numbers.retain(each => each != number)
  if @held[at].numbers.is_empty() { Net.close(@held.remove(at).end) }
}

fn Table.dup2(edit self, from: Int, to: Int) {
  if from == to { return }
  if @held.any(each => each.numbers.has(to)) { @close(to) }
  at = @find(from)
  @held[at].numbers.push(to)
}

fn Table.open_pipe(edit self, reading: Int, writing: Int) -> Reply {
  match Exec.pipe() {
    :ok(reading_end, writing_end) => {
      @add(reading, reading_end)
      @add(writing, writing_end)
      :done
    }
    :failed(reason) => :failed("{reason}")
  }
}

pub fn serve(given: Ends) {
  var ends = Table {}
  for option in given.inherited {
    descriptor = option.setting()
    number = descriptor.to_int() else fail Failure.not_started_by_the_tutor
    :ok(end) = Exec.inherited(descriptor) else fail Failure.not_started_by_the_tutor
    ends.add(number, end)
  }

  send(:done)
  var input = io.stdin()
  while input.read_line() is some(line) {
    match json.decode<SystemCall>(line) {
      :read(number, count) => send(read(ends.end(number), count))
      :write(number, bytes) => send(write(ends.end(number), bytes))
      :resume_write(number, bytes) => send(resume_write(ends.end(number), bytes))
      :close(number) => {
        ends.close(number)
        send(:done)
      }
      :exit => return
      :pipe(reading, writing) => send(ends.open_pipe(reading, writing))
      :dup2(from, to) => {
        ends.dup2(from, to)
        send(:done)
      }
    }
  }
}

fn send(reply: Reply) { io.write_stdout("{json.encode(reply)}\n") }

// Takes what one read() of this count would. The library reads in smaller pieces, but no other
// child touches the pipe between them.
fn read(end: net.Conn, count: Int) -> Reply {
  var bytes = List<u8>()
  while bytes.size < count {
    match Net.read_some(end, edit bytes, count - bytes.size) {
      :ok(0) if bytes.is_empty() => return :would_block
      :closed if bytes.is_empty() => return :end_of_input
      :ok(0) | :closed => break
      :ok(_) => {}
      :broken => fail Failure.unexpected_result
    }
  }

  :got(bytes)
}

fn write(end: net.Conn, bytes: [u8]) -> Reply {
  match Net.write_some(end, bytes) {
    :sent(0) => :would_block
    :sent(count) => :accepted(count)
    :closed => :broken
    :secured => fail Failure.unexpected_result
  }
}

// A new write() puts its odd bytes in the pipe's last page if they fit, but one that has slept
// takes only fresh pages. So send the whole pages first, which leaves no such page to share. That
// can't be done for less than a page, so two blocked writes may share one (NOTES.md).
fn resume_write(end: net.Conn, bytes: [u8]) -> Reply {
  :ok(memory) = unix.Machine.memory() else fail Failure.unexpected_result
  whole = bytes.size - bytes.size % memory.page
  if whole == 0 or whole == bytes.size { return write(end, bytes) }
  first = write(end, bytes[..whole])
  if first == :accepted(whole) and write(end, bytes[whole..]) is :accepted(odd) {
    return :accepted(whole + odd)
  }

  first
}
