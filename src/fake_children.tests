// A plain model of processes on pipes, written from pipe(7). It uses none of the board's logic.
import tasks
import ./board { Process, SystemCall }
import ./lab { Children }
import ./orders { End, Number, PipeCount, PipeIndex }
import ./pipe { Reply, Side }

pub const fake_capacity = 64

pub data Open { process: Text, number: Int, end: End }

pub type FakeChildren {
  pub buffers: List<List<u8>> = [],
  pub names: List<Text> = [],
  pub open: List<Open> = [],
  pub delays: List<Duration> = [],        // how long the coming replies take, from last to first
  pub capacities: List<Int> = [],         // one for each buffer
  pub coming_capacities: List<Int> = [],  // the coming pipes' capacities, from last to first
}

pub FakeChildren is Children {
  fn start(edit self, names: [Text], pipe_count: PipeCount) -> Children.start {
    @buffers = List.filled(pipe_count, List<u8>())
    @capacities = []
    for _ in 0..pipe_count { @choose_next_capacity() }
    @names = names
    @open = []
    for name in names {
      for number in 3..3 + 2 * pipe_count {
        end = End {
          pipe: (number - 3) / 2,
          side: if number % 2 == 1 { :reading } else { :writing },
        }

        @open.push(Open { process: name, number, end })
      }
    }

    :started(names.map(name => Process { name, pid: 100 }), fake_capacity, @capacities)
  }

  fn ask(edit self, process: Str, call: SystemCall) -> Children.ask {
    if @delays.pop() is some(delay) { _ = tasks.sleep(delay) }
    match call {
      :read(number, count) => {
        end = @end_at(process, number)
        expect end.side is :reading
        return :replied(@read(end.pipe, count))
      }
      :write(number, bytes) | :resume_write(number, bytes) => {
        end = @end_at(process, number)
        expect end.side is :writing
        return :replied(@write(end.pipe, bytes))
      }
      :close(number) => @close(process, number)
      :exit => @open.retain(held => held.process != process)
      :pipe(reading, writing) => {
        for (number, side) in [(reading, Side.reading), (writing, Side.writing)] {
          expect not @open.any(held => held.process == process and held.number == number)
          @open.push(Open { process, number, end: End { pipe: @buffers.size, side } })
        }

        @buffers.push([])
        @choose_next_capacity()
        return :replied(:made_pipe(@capacities[@buffers.size - 1]))
      }
      :dup2(from, to) => {
        end = @end_at(process, from)
        @close(process, to)
        @open.push(Open { process, number: to, end })
      }
      :fork(_) | :end_stand_in => panic("only real children need a stand-in")
    }

    :replied(:done)
  }

  fn fork(edit self, parent: Str, child: Str, ends: [(Number, End)]) -> Children.fork {
    if @delays.pop() is some(delay) { _ = tasks.sleep(delay) }
    inherited = @open.filter(held => held.process == parent)
    expect ends.size == inherited.size
      and ends.all(((number, end)) => @end_at(parent, number) == end)
    @names.push(child)
    @open += inherited.map(held => Open { ..held, process: child })
    :forked(100)
  }

  fn find_dead(self) -> Text? { none }

  fn stop(edit self) -> Children.stop {
    @open = []
    :stopped
  }
}

pub fn FakeChildren.duplicate(self) -> FakeChildren { self }

// Returns each copy of the end as it should be drawn, in the order of the processes and numbers.
pub fn FakeChildren.copies(self, end: End) -> List<Text> {
  @open
    .filter(held => held.end == end)
    .sorted_by(held => (@names.find(held.process) else panic("a stranger"), held.number))
    .map(held => "{held.process}:{held.number}")
}

fn FakeChildren.choose_next_capacity(edit self) {
  @capacities.push(@coming_capacities.pop() else fake_capacity)
}

fn FakeChildren.end_at(self, process: Str, number: Int) -> End {
  @open.first_where(held => held.process == process and held.number == number)?.end
    else panic("EBADF")
}

fn FakeChildren.close(edit self, process: Str, number: Int) {
  @open.retain(held => held.process != process or held.number != number)
}

fn FakeChildren.read(edit self, pipe: PipeIndex, count: Int) -> Reply {
  has_writer = not @copies(End { pipe, side: :writing }).is_empty()
  edit buffer = @buffers[pipe]
  if buffer.is_empty() {
    return if has_writer { :would_block } else { :end_of_input }
  }

  var bytes = List<u8>()
  while bytes.size < count and not buffer.is_empty() { bytes.push(buffer.remove(0)) }
  :got(bytes)
}

fn FakeChildren.write(edit self, pipe: PipeIndex, bytes: [u8]) -> Reply {
  if @copies(End { pipe, side: :reading }).is_empty() { return :broken }
  edit buffer = @buffers[pipe]
  fitting = bytes.first_items(@capacities[pipe] - buffer.size)
  buffer.extend(fitting)
  if fitting.is_empty() { :would_block } else { :accepted(fitting.size) }
}
