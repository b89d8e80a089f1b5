// What runs in each child. It inherits its pipe ends, and makes one system call for each line of
// JSON on standard input. Its ends are non-blocking, so the kernel itself says when a call would
// block.
import cli
import exec
import io
import json
import net
import unix
import ./board { SystemCall }
import ./pipe { Reply }

pub type Failure = not_started_by_the_tutor | closed_descriptor | unexpected_result

// The ends that a child begins with.
pub data Ends {
  inherited: List<cli.Setting>,  // the number of an end that it has inherited
}

pub Ends is cli.Cli

pub fn serve(given: Ends) {
  var ends = Map<Int, net.Conn>()
  for option in given.inherited {
    descriptor = option.setting()
    number = descriptor.to_int() else fail Failure.not_started_by_the_tutor
    :ok(end) = Exec.inherited(descriptor) else fail Failure.not_started_by_the_tutor
    ends[number] = end
  }

  send(:done)
  var input = io.stdin()
  while input.read_line() is some(line) {
    match json.decode<SystemCall>(line) {
      :read(number, count) =>
        send(read(ends.get(number) else fail Failure.closed_descriptor, count))
      :write(number, bytes) =>
        send(write(ends.get(number) else fail Failure.closed_descriptor, bytes))
      :resume_write(number, bytes) =>
        send(resume_write(ends.get(number) else fail Failure.closed_descriptor, bytes))
      :close(number) => {
        Net.close(ends.swap_remove(number) else fail Failure.closed_descriptor)
        send(:done)
      }
      :exit => return
      :pipe(reading, writing) => match Exec.pipe() {
        :ok(reading_end, writing_end) => {
          ends[reading] = reading_end
          ends[writing] = writing_end
          send(:done)
        }
        :failed(reason) => send(:failed("{reason}"))
      }
    }
  }
}

fn send(reply: Reply) { io.write_stdout("{json.encode(reply)}\n") }

// Takes what one read() of this count would. The library reads in smaller pieces, but no other
// child touches the pipe between them.
fn read(end: net.Conn, count: Int) -> Reply {
  var bytes = List<u8>()
  while bytes.size < count {
    match Net.read_some(end, edit bytes, count - bytes.size) {
      :ok(0) if bytes.is_empty() => return :would_block
      :closed if bytes.is_empty() => return :end_of_input
      :ok(0) | :closed => break
      :ok(_) => {}
      :broken => fail Failure.unexpected_result
    }
  }

  :got(bytes)
}

fn write(end: net.Conn, bytes: [u8]) -> Reply {
  match Net.write_some(end, bytes) {
    :sent(0) => :would_block
    :sent(count) => :accepted(count)
    :closed => :broken
    :secured => fail Failure.unexpected_result
  }
}

// A new write() puts its odd bytes in the pipe's last page if they fit, but one that has slept
// takes only fresh pages. So send the whole pages first, which leaves no such page to share. That
// can't be done for less than a page, so two blocked writes may share one (NOTES.md).
fn resume_write(end: net.Conn, bytes: [u8]) -> Reply {
  :ok(memory) = unix.Machine.memory() else fail Failure.unexpected_result
  whole = bytes.size - bytes.size % memory.page
  if whole == 0 or whole == bytes.size { return write(end, bytes) }
  first = write(end, bytes[..whole])
  if first == :accepted(whole) and write(end, bytes[whole..]) is :accepted(odd) {
    return :accepted(whole + odd)
  }

  first
}
