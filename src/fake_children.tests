// A plain model of processes on pipes, written from pipe(7). It uses none of the board's logic.
import tasks
import ./board { Process, SystemCall }
import ./lab { Children }
import ./orders { PipeCount }
import ./pipe { Reply }

pub const fake_capacity = 64

pub type FakeChildren {
  pub buffers: List<List<u8>> = [],
  pub open: List<(Text, Int)> = [],  // each open descriptor, with its process
  pub delays: List<Duration> = [],   // how long the coming replies take, from last to first
}

pub FakeChildren is Children {
  fn start(edit self, names: [Text], pipe_count: PipeCount) -> Children.start {
    @buffers = List.filled(pipe_count, List<u8>())
    @open = []
    for name in names {
      for descriptor in 3..3 + 2 * pipe_count { @open.push((name, descriptor)) }
    }

    :started(names.map(name => Process { name, pid: 100 }), fake_capacity)
  }

  fn ask(edit self, process: Str, call: SystemCall) -> Children.ask {
    if @delays.pop() is some(delay) { _ = tasks.sleep(delay) }
    match call {
      :read(descriptor, count) => {
        expect @open.has((process, descriptor)) and descriptor % 2 == 1
        return :replied(@read(descriptor, count))
      }
      :write(descriptor, bytes) | :resume_write(descriptor, bytes) => {
        expect @open.has((process, descriptor)) and descriptor % 2 == 0
        return :replied(@write(descriptor, bytes))
      }
      :close(descriptor) => @open.retain(held => held.0 != process or held.1 != descriptor)
      :exit => @open.retain(held => held.0 != process)
    }

    :replied(:done)
  }

  fn find_dead(self) -> Text? { none }
}

pub fn FakeChildren.holders(self, descriptor: Int) -> List<Text> {
  @open.filter(held => held.1 == descriptor).map(held => held.0)
}

fn FakeChildren.read(edit self, descriptor: Int, count: Int) -> Reply {
  has_writer = not @holders(descriptor + 1).is_empty()
  edit buffer = @buffers[(descriptor - 3) / 2]
  if buffer.is_empty() {
    return if has_writer { :would_block } else { :end_of_input }
  }

  var bytes = List<u8>()
  while bytes.size < count and not buffer.is_empty() { bytes.push(buffer.remove(0)) }
  :got(bytes)
}

fn FakeChildren.write(edit self, descriptor: Int, bytes: [u8]) -> Reply {
  if @holders(descriptor - 1).is_empty() { return :broken }
  edit buffer = @buffers[(descriptor - 4) / 2]
  fitting = bytes.first_items(fake_capacity - buffer.size)
  buffer.extend(fitting)
  if fitting.is_empty() { :would_block } else { :accepted(fitting.size) }
}
