// The tutor's record of one real pipe. Bytes move only when a child reports what the kernel did,
// and a report that contradicts the record is refused.
import json { Json }

pub type Side = reading | writing

// How many bytes a read asks for, or a write offers.
pub type Count = Int where it >= 1

// The kernel's answer to one system call. `would_block` is EAGAIN, and `broken` is EPIPE.
pub type Reply =
  | got(List<u8>)
  | end_of_input
  | accepted(Int)
  | broken
  | would_block
  | done
  | made_pipe(capacity: Int)
  | forked(pid: Int)
  | failed(reason: Text)  // the system has run out of something

Reply is Json

// The kernel did something that the record can't explain, as when an outsider uses the pipe.
pub data Contradiction {}

pub type Pipe {
  pub readonly queued: List<u8> = [],
  pub readonly written: Int = 0,
  pub readonly consumed: Int = 0,
}
  claim @queued.size == @written - @consumed
  claim @consumed >= 0

pub fn Pipe.new() -> Pipe {
  claim result.written == 0 and result.consumed == 0

  Pipe {}
}

pub fn Pipe.record_read(edit self, count: Count, has_writer: Bool, reply: Reply) {
  // There is exactly one reply that a read can get.
  claim succeeds == match reply {
    :got(bytes) => bytes.size > 0 and bytes == (old @queued)[..min(count, (old @queued).size)]
    :end_of_input => (old @queued).size == 0 and not has_writer
    :would_block => (old @queued).size == 0 and has_writer
    else => false
  }

  claim if succeeds and reply is :got(bytes) {
    old @queued == bytes + @queued and @consumed == old @consumed + bytes.size
  } else {
    self == old self
  }

  match reply {
    :got(bytes) if not bytes.is_empty() and bytes == @queued.first_items(count) => {
      @queued.remove_range(0, bytes.size)
      @consumed += bytes.size
    }
    :end_of_input if @queued.is_empty() and not has_writer => {}
    :would_block if @queued.is_empty() and has_writer => {}
    else => fail Contradiction {}
  }
}

// An empty pipe takes all that fits. Any other may take less, since Linux fills and frees by pages.
pub fn Pipe.record_write(
  edit self,
  offered: [u8],
  capacity: Count,
  has_reader: Bool,
  reply: Reply,
) {
  claim if succeeds and reply is :accepted(count) {
    0 < count <= offered.size
      and @queued == old @queued + offered[..count]
      and @written == old @written + count
  } else {
    self == old self
  }

  claim succeeds == match reply {
    :accepted(count) => has_reader
      and 0 < count <= min(offered.size, capacity - (old @queued).size)
      and ((old @queued).size > 0 or count == min(offered.size, capacity))
    :broken => not has_reader
    :would_block => has_reader and @queued.size > 0
    else => false
  }

  most = min(offered.size, capacity - @queued.size)
  match reply {
    :accepted(count) if @queued.is_empty() and count < most => fail Contradiction {}
    :accepted(count) if 0 < count <= most and has_reader => {
      @queued.extend(offered[..count])
      @written += count
    }
    :broken if not has_reader => {}
    :would_block if has_reader and not @queued.is_empty() => {}
    else => fail Contradiction {}
  }
}
