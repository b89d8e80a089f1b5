// What each process has open, under its own numbers.
import ./orders { End, Number, PipeCount, PipeIndex, number_count, reading_end, writing_end }

// `closed` remembers what the process last had there, so that an order on it can be explained.
pub type Slot = unused | terminal | open(End) | closed(End)

// One copy of an end.
pub data Holder { process: Text, number: Number }

pub fn Holder.label(self) -> Text { "{@process}:{@number}" }

pub type Descriptors { tables: Map<Text, [Slot; number_count]> }

// Each process begins with the terminal and every end, as if one parent had just forked them all.
pub fn Descriptors.new(names: [Text], pipe_count: PipeCount) -> Descriptors {
  claim every name: Text, number: Number, end: End {
    (result.end_at(name, number) == end)
      == (names.has(name) and end.pipe < pipe_count and number == end.first_number())
  }

  var slots = [Slot.terminal; number_count]
  for number in 3..number_count {
    pipe = (number - 3) / 2
    end = if number % 2 == 1 { reading_end(pipe) } else { writing_end(pipe) }
    slots[number] = if pipe < pipe_count { :open(end) } else { :unused }
  }

  Descriptors { tables: Map.of(names, name => (copy name, slots)) }
}

pub fn Descriptors.slot(self, process: Str, number: Number) -> Slot {
  if @tables.get(process) is some(slots) { slots[number] } else { :unused }
}

pub fn Descriptors.end_at(self, process: Str, number: Number) -> End? {
  if @slot(process, number) is :open(end) { end } else { none }
}

// Returns the process's open ends, from its lowest number up.
pub fn Descriptors.held_by(self, process: Str) -> List<(Number, End)> {
  claim every number: Number, end: End {
    result.has((number, end)) == (@end_at(process, number) == end)
  }

  claim every i in 1..result.size { result[i - 1].0 < result[i].0 }

  var held = List<(Number, End)>()
  for number in 0..number_count {
    invariant every below: Number, end: End {
      held.has((below, end)) == (below < number and @end_at(process, below) == end)
    }

    if @end_at(process, number) is some(end) { held.push((number, end)) }
  }

  held
}

// Returns the lowest number under which the process has this end.
pub fn Descriptors.number_of(self, process: Str, end: End) -> Number? {
  @held_by(process).first_where(held => held.1 == end)?.0
}

// Returns the copies of an end, in the order of the processes and then of their numbers.
pub fn Descriptors.holders(self, end: End) -> List<Holder> {
  claim every holder: Holder {
    result.count(each => each == holder)
      == if @end_at(holder.process, holder.number) == end { 1 } else { 0 }
  }

  var found = List<Holder>()
  for process, slots in @tables {
    invariant every holder: Holder {
      found.count(each => each == holder)
        == if not _rest.has(holder.process) and @end_at(holder.process, holder.number) == end {
          1
        } else {
          0
        }
    }

    spec before = found
    for number in 0..number_count {
      invariant every holder: Holder {
        found.count(each => each == holder)
          == before.count(each => each == holder)
            + if holder.process == process
                and holder.number < number
                and slots[holder.number] == :open(end) {
                  1
                } else {
                  0
                }
      }

      if slots[number] == :open(end) { found.push(Holder { process, number }) }
    }
  }

  found
}

// Returns each process that has the end, once.
pub fn Descriptors.processes_with(self, end: End) -> List<Text> {
  @tables.filter((_, slots) => slots.has(:open(end))).keys()
}

// Whether every copy of the end is closed.
pub spec fn Descriptors.is_closed(self, end: End) -> Bool {
  every name: Text, number: Number { @end_at(name, number) != end }
}

pub fn Descriptors.is_open(self, end: End) -> Bool {
  claim result == not @is_closed(end)

  @tables.any((_, slots) => slots.has(:open(end)))
}

pub spec fn Descriptors.is_free(self, process: Str, number: Number) -> Bool {
  @slot(process, number) is :unused | :closed(_)
}

// Returns the numbers that pipe() would give the process: its lowest two that are free.
pub fn Descriptors.free_pair(self, process: Str) -> (Number, Number)? {
  claim if result is some((first, second)) {
    first < second and every number in 0..=second {
      @is_free(process, number) == (number == first or number == second)
    }
  } else {
    every a: Number, b: Number {
      a == b or not (@is_free(process, a) and @is_free(process, b))
    }
  }

  var lowest: Number? = none
  for number in 0..number_count {
    invariant every below: Number {
      (below < number and @is_free(process, below)) == (lowest == below)
    }

    if @slot(process, number) is :terminal | :open(_) { continue }
    if lowest is some(first) { return (first, number) }
    lowest = number
  }

  none
}

pub fn Descriptors.open_pipe(edit self, process: Str, pipe: PipeIndex) {
  (reading, writing) = @free_pair(process) else panic("a pipe without two free numbers is refused")
  @tables[process][reading] = :open(reading_end(pipe))
  @tables[process][writing] = :open(writing_end(pipe))
}

pub fn Descriptors.fork(edit self, parent: Str, child: Str) {
  claim every name: Text, number: Number {
    @end_at(name, number) == (old self).end_at(if name == child { parent } else { name }, number)
  }

  // What the parent has closed, the child never had.
  var slots = @tables[parent]
  for edit slot in slots {
    if slot is :closed(_) { slot = :unused }
  }

  @tables[child] = slots
}

pub fn Descriptors.dup2(edit self, process: Str, from: Number, to: Number) {
  @tables[process][to] = @tables[process][from]
}

pub fn Descriptors.close(edit self, process: Str, number: Number) {
  edit slot = @tables[process][number]
  if slot is :open(end) { slot = :closed(end) }
}

pub fn Descriptors.close_all(edit self, process: Str) {
  @tables[process] = [Slot.unused; number_count]
}
