// Blocking reads and writes, written from pipe(7) and NOTES.md. It uses none of the tutor's logic.
import ./orders { Order }
import ./quiz { Answer, Question }

data Sleeper { process: Text, is_reading: Bool, count: Int }

pub type ModelPipe {
  number: Size,
  capacity: Int,
  readers: List<Text>,
  writers: List<Text>,
  queued: Int = 0,
  sleepers: List<Sleeper> = [],
}

pub fn ModelPipe.new(number: Size, capacity: Int, names: [Text]) -> ModelPipe {
  ModelPipe { number, capacity, readers: names, writers: names }
}

// Carries out the order, and returns what a student should be asked about this pipe, with answers.
pub fn ModelPipe.quiz(edit self, order: Order) -> List<(Question, Answer)> {
  process = order.process
  (reader_count, writer_count) = (@readers.size, @writers.size)
  var is_used = false
  match order.call {
    :transfer(descriptor, transfer) if (descriptor - 3) / 2 == @number => {
      is_used = true
      @sleepers.push(match transfer {
        :read(count) => Sleeper { process, is_reading: true, count }
        :write(payload) => Sleeper { process, is_reading: false, count: payload.size }
      })
    }
    :close(descriptor) if descriptor == 3 + 2 * @number => @readers.retain(name => name != process)
    :close(descriptor) if descriptor == 4 + 2 * @number => @writers.retain(name => name != process)
    :exit => {
      @readers.retain(name => name != process)
      @writers.retain(name => name != process)
    }
    :interrupt => @sleepers.retain(sleeper => sleeper.process != process)
    else => {}
  }

  (has_lost_reader, has_lost_writer) = (@readers.size < reader_count, @writers.size < writer_count)
  if not (is_used or has_lost_reader or has_lost_writer) { return [] }
  if not @sleepers.is_empty() { return @wake() }

  var asked = List<(Question, Answer)>()
  if has_lost_reader { asked.push(@yes_or_no(:is_broken, @readers.is_empty())) }
  if has_lost_writer {
    asked.push(@yes_or_no(:is_at_end, @writers.is_empty() and @queued == 0))
  }

  asked
}

fn ModelPipe.yes_or_no(self, subject: quiz.Subject, is_so: Bool) -> (Question, Answer) {
  (Question { pipe: @number, subject }, if is_so { :yes } else { :no })
}

// The oldest call that can get anywhere always goes next.
fn ModelPipe.wake(edit self) -> List<(Question, Answer)> {
  var asked = List<(Question, Answer)>()
  while @sleepers.find_where(sleeper => @can_run(sleeper)) is some(at) {
    answer = @run(at) else continue
    finished = @sleepers.remove(at)
    asked.push((@about(finished), answer))
  }

  asked + @sleepers.map(sleeper => (@about(sleeper), Answer.blocks))
}

fn ModelPipe.can_run(self, sleeper: Sleeper) -> Bool {
  if sleeper.is_reading { return @queued > 0 or @writers.is_empty() }
  @queued < @capacity or @readers.is_empty()
}

// Returns none if the call goes back to sleep.
fn ModelPipe.run(edit self, at: Size) -> Answer? {
  count = @sleepers[at].count
  if @sleepers[at].is_reading {
    taken = min(count, @queued)
    @queued -= taken
    return if taken == 0 { :end_of_input } else { :bytes(taken) }
  }

  if @readers.is_empty() { return :broken }
  fitting = min(count, @capacity - @queued)
  @queued += fitting
  @sleepers[at].count -= fitting
  if fitting == count { :finishes } else { none }
}

fn ModelPipe.about(self, sleeper: Sleeper) -> Question {
  name = sleeper.process
  Question { pipe: @number, subject: if sleeper.is_reading { :read(name) } else { :write(name) } }
}
