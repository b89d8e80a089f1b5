// Blocking reads and writes, written from pipe(7) and NOTES.md. It uses none of the tutor's logic.
import ./answers { Answer }
import ./orders { Order }
import ./quiz { Question }

data Sleeper { process: Text, is_reading: Bool, count: Int }

// An open descriptor. The terminal has no pipe.
data Entry { process: Text, number: Int, pipe: Size?, is_reading: Bool = false }

pub type Model { capacity: Int, entries: List<Entry> = [], pipes: List<ModelPipe> = [] }

pub fn Model.new(capacity: Int, names: [Text], pipe_count: Int) -> Model {
  var model = Model { capacity }
  for process in names {
    for number in 0..3 { model.entries.push(Entry { process, number, pipe: none }) }
  }

  for _ in 0..pipe_count { model.add_pipe(names) }
  model
}

fn Model.add_pipe(edit self, names: [Text]) {
  for process in names {
    for is_reading in [true, false] {
      var number = 0
      while @entry(process, number) is not none { number += 1 }
      @entries.push(Entry { process, number, pipe: @pipes.size, is_reading })
    }
  }

  @pipes.push(ModelPipe { number: @pipes.size, capacity: @capacity })
}

fn Model.entry(self, process: Str, number: Int) -> Entry? {
  @entries.first_where(entry => entry.process == process and entry.number == number)
}

// Carries out the order, and returns what a student should be asked, with the answers.
pub fn Model.quiz(edit self, order: Order) -> List<(Question, Answer)> {
  process = order.process
  match order.call {
    :transfer(number, transfer) => {
      pipe = @entry(process, number)?.pipe else panic("EBADF")
      @pipes[pipe].sleepers.push(match transfer {
        :read(count) => Sleeper { process, is_reading: true, count }
        :write(payload) => Sleeper { process, is_reading: false, count: payload.size }
      })

      @count_ends()
      @pipes[pipe].wake()
    }
    :close(number) =>
      @after_losing(@remove(entry => entry.process == process and entry.number == number))
    :exit => @after_losing(@remove(entry => entry.process == process))
    :interrupt => {
      for edit pipe in @pipes { pipe.sleepers.retain(sleeper => sleeper.process != process) }
      []
    }
    :pipe => {
      @add_pipe([process])
      []
    }
    :fork(child) => {
      inherited = @entries.filter(entry => entry.process == process)
      @entries += inherited.map(entry => Entry { ..entry, process: child })
      shared_pipes = @pipes.filter(pipe => inherited.any(entry => entry.pipe == pipe.number))
      shared_pipes.map(pipe => @how_many(pipe.number, false))
    }
    :dup2(from, to) => {
      copied = copy (@entry(process, from) else panic("EBADF"))
      pipe = copied.pipe else panic("the terminal isn't copied")
      if from == to { return [@how_many(pipe, copied.is_reading)] }
      closed = @remove(entry => entry.process == process and entry.number == to)
      @entries.push(Entry { ..copied, number: to })
      counted = @how_many(pipe, copied.is_reading)
      [counted] + @after_losing(closed)
    }
  }
}

fn Model.how_many(self, pipe: Size, is_reading: Bool) -> (Question, Answer) {
  count = @entries.count(entry => entry.pipe == pipe and entry.is_reading == is_reading)
  (
    Question { pipe, subject: :open_ends(if is_reading { :reading } else { :writing }) },
    :ends(count),
  )
}

fn Model.remove(edit self, is_closing: fn(Entry) -> Bool) -> List<Entry> {
  closed = @entries.filter(is_closing)
  @entries.retain(entry => not is_closing(entry))
  closed.sorted_by(entry => entry.number)
}

fn Model.count_ends(edit self) {
  for edit pipe in @pipes {
    pipe.readers = @entries.count(entry => entry.pipe == pipe.number and entry.is_reading)
    pipe.writers = @entries.count(entry => entry.pipe == pipe.number and not entry.is_reading)
  }
}

fn Model.after_losing(edit self, closed: [Entry]) -> List<(Question, Answer)> {
  @count_ends()
  var asked = List<(Question, Answer)>(), woken = List<Int>()
  for entry in closed {
    edit pipe = @pipes[entry.pipe else continue]
    if not pipe.sleepers.is_empty() and not woken.has(pipe.number) {
      woken.push(pipe.number)
      asked += pipe.wake()
    }

    if woken.has(pipe.number) { continue }
    asked.push_unique(
      if entry.is_reading {
        pipe.yes_or_no(:is_broken, pipe.readers == 0)
      } else {
        pipe.yes_or_no(:is_at_end, pipe.writers == 0 and pipe.queued == 0)
      }
    )
  }

  asked
}

type ModelPipe {
  number: Size,
  capacity: Int,
  readers: Int = 0,
  writers: Int = 0,
  queued: Int = 0,
  sleepers: List<Sleeper> = [],
}

fn ModelPipe.yes_or_no(self, subject: quiz.Subject, is_so: Bool) -> (Question, Answer) {
  (Question { pipe: @number, subject }, if is_so { :yes } else { :no })
}

// The oldest call that can get anywhere always goes next.
fn ModelPipe.wake(edit self) -> List<(Question, Answer)> {
  var asked = List<(Question, Answer)>()
  while @sleepers.find_where(sleeper => @can_run(sleeper)) is some(at) {
    answer = @run(at) else continue
    finished = @sleepers.remove(at)
    asked.push((@about(finished), answer))
  }

  asked + @sleepers.map(sleeper => (@about(sleeper), Answer.blocks))
}

fn ModelPipe.can_run(self, sleeper: Sleeper) -> Bool {
  if sleeper.is_reading { return @queued > 0 or @writers == 0 }
  @queued < @capacity or @readers == 0
}

// Returns none if the call goes back to sleep.
fn ModelPipe.run(edit self, at: Size) -> Answer? {
  count = @sleepers[at].count
  if @sleepers[at].is_reading {
    taken = min(count, @queued)
    @queued -= taken
    return if taken == 0 { :end_of_input } else { :bytes(taken) }
  }

  if @readers == 0 { return :broken }
  fitting = min(count, @capacity - @queued)
  @queued += fitting
  @sleepers[at].count -= fitting
  if fitting == count { :finishes } else { none }
}

fn ModelPipe.about(self, sleeper: Sleeper) -> Question {
  name = sleeper.process
  Question { pipe: @number, subject: if sleeper.is_reading { :read(name) } else { :write(name) } }
}
