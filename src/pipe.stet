// The tutor's record of one real pipe. Bytes move only when a child reports what the kernel did,
// and a report that contradicts the record is refused.
import json { Json }

pub type Side = reading | writing

// How many bytes a read asks for, or a write offers.
pub type Count = Int where it >= 1

// The kernel's answer to one system call. `would_block` is EAGAIN, and `broken` is EPIPE.
pub type Reply = got(List<u8>) | end_of_input | accepted(Int) | broken | would_block | done
Reply is Json

// The kernel did something that the record can't explain, as when an outsider uses the pipe.
pub data Contradiction {}

pub type Pipe {
  pub readonly queued: List<u8> = [],
  pub readonly written: Int = 0,
  pub readonly consumed: Int = 0,
  pub readonly readers: List<Text>,  // the processes whose reading end is open
  pub readonly writers: List<Text>,
}
  claim @queued.size == @written - @consumed
  claim @consumed >= 0

// Returns an empty pipe, both of whose ends each process holds, as after a fork.
pub fn Pipe.new(holders: [Text]) -> Pipe {
  claim result.written == 0 and result.consumed == 0
  claim result.readers == holders and result.writers == holders

  Pipe { readers: holders, writers: holders }
}

pub fn Pipe.holders(self, side: Side) -> [Text] {
  match side {
    :reading => @readers
    :writing => @writers
  }
}

pub fn Pipe.is_at_end(self) -> Bool {
  claim result == (@written == @consumed and @writers.size == 0)

  @queued.is_empty() and @writers.is_empty()
}

pub fn Pipe.is_broken(self) -> Bool { @readers.is_empty() }

pub fn Pipe.record_close(edit self, process: Str, side: Side) {
  claim @queued == old @queued and @written == old @written
  claim if (old self).is_at_end() { @is_at_end() }

  // That process loses that end, and every other end stays as it was.
  claim every name: Text {
    @readers.has(name) == ((old @readers).has(name) and not (name == process and side is :reading))
  }

  claim every name: Text {
    @writers.has(name) == ((old @writers).has(name) and not (name == process and side is :writing))
  }

  match side {
    :reading => @readers.retain(holder => holder != process)
    :writing => @writers.retain(holder => holder != process)
  }
}

pub fn Pipe.record_read(edit self, count: Count, reply: Reply) {
  // There is exactly one reply that a read can get.
  claim succeeds == match reply {
    :got(bytes) => bytes.size > 0 and bytes == (old @queued)[..min(count, (old @queued).size)]
    :end_of_input => (old @queued).size == 0 and @writers.size == 0
    :would_block => (old @queued).size == 0 and @writers.size > 0
    else => false
  }

  claim if succeeds and reply is :got(bytes) {
    old @queued == bytes + @queued and @consumed == old @consumed + bytes.size
  } else {
    self == old self
  }

  claim @readers == old @readers and @writers == old @writers

  match reply {
    :got(bytes) if not bytes.is_empty() and bytes == @queued.first_items(count) => {
      @queued.remove_range(0, bytes.size)
      @consumed += bytes.size
    }
    :end_of_input if @is_at_end() => {}
    :would_block if @queued.is_empty() and not @is_at_end() => {}
    else => fail Contradiction {}
  }
}

// An empty pipe takes all that fits. Any other may take less, since Linux fills and frees by pages.
pub fn Pipe.record_write(edit self, offered: [u8], capacity: Count, reply: Reply) {
  claim if succeeds and reply is :accepted(count) {
    0 < count <= offered.size
      and @queued == old @queued + offered[..count]
      and @written == old @written + count
  } else {
    self == old self
  }

  claim succeeds
    == (@writers.size > 0 and match reply {
      :accepted(count) => @readers.size > 0
        and 0 < count <= min(offered.size, capacity - (old @queued).size)
        and ((old @queued).size > 0 or count == min(offered.size, capacity))
      :broken => @readers.size == 0
      :would_block => @readers.size > 0 and @queued.size > 0
      else => false
    })

  claim @readers == old @readers and @writers == old @writers

  if @writers.is_empty() { fail Contradiction {} }
  most = min(offered.size, capacity - @queued.size)
  match reply {
    :accepted(count) if @queued.is_empty() and count < most => fail Contradiction {}
    :accepted(count) if 0 < count <= most and not @is_broken() => {
      @queued.extend(offered[..count])
      @written += count
    }
    :broken if @is_broken() => {}
    :would_block if not @is_broken() and not @queued.is_empty() => {}
    else => fail Contradiction {}
  }
}
