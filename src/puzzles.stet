// Generates stuck pipelines. Each begins as a correct one, and is given the fault of its topic.
// A wiring puzzle may leave the student to build one.
import random { Rng }
import ./board { Board }
import ./goals { Goal, Task }
import ./lab
import ./orders { End, Order, Payload, PipeCount, PipeIndex, all_ends, exit, filler, text_payload }
import ./pipe { Side }
import ./syntax
import ./topics { Topic }
import ./wiring { Wiring }

pub data Puzzle {
  story: Text = "",
  names: List<Text>,
  pipe_count: PipeCount,
  kept: List<(Text, End)> = [],  // each process closes every other end that it inherits
  opening: List<Order> = [],     // what happened before the student arrived
  goals: List<Goal> = [],
  challenge: Text = "",  // what a hint suggests in a sandbox, which has no goals
}

// Starts the children, and really plays the opening.
pub fn Puzzle.set_up(self) -> Board {
  var board = lab.start(@names, @pipe_count)
  var closes = List<Order>()
  for name in @names {
    for end in all_ends(@pipe_count) {
      if not @kept.has((name, end)) { closes.push(orders.close(name, end.first_number())) }
    }
  }

  // allow(slow-guard): a board has only a few processes
  for order in closes + @opening { _ = lab.perform(edit board, order) }
  board
}

// `capacity` is how many bytes fill a pipe on this machine.
pub fn generate(topic: Topic, capacity: Int, edit rng: Rng) -> Puzzle {
  too_many = (capacity + rng.between(1, capacity)).round_up(10)
  match topic {
    :spare_writer => spare_writer(edit rng)
    :own_writer => own_writer(edit rng)
    :end_of_input => unfinished_chain(edit rng)
    :leftovers => leftovers(edit rng)
    :byte_stream => pieces(edit rng)
    :full_pipe => match rng.below(3) {
      0 => waiting_parent(too_many)
      1 => unread_errors(too_many, edit rng)
      else => both_writing(too_many)
    }
    :broken_pipe => early_reader(too_many, [], edit rng)
    :spare_reader => early_reader(too_many, some_of(["sh", "seq", "sleep"], edit rng), edit rng)
    :wiring => wiring(edit rng)
  }
}

const sources: List<Text> = ["cat", "echo", "printf", "curl"]
const filters: List<Text> = ["sort", "tr", "rev"]  // each writes as many bytes as it reads
const sinks: List<Text> = ["wc", "tail", "cksum", "less"]
const words: List<Text> = ["fig", "kiwi", "lime", "mango", "melon", "cherry", "papaya", "apricot"]

// In these openings, every end is still under its first number.
fn read(process: Str, pipe: PipeIndex, count: Int) -> Order {
  orders.read(process, orders.reading_end(pipe).first_number(), count)
}

fn write(process: Str, pipe: PipeIndex, payload: Payload) -> Order {
  orders.write(process, orders.writing_end(pipe).first_number(), payload)
}

fn some_of(choices: [Text], edit rng: Rng) -> List<Text> {
  count = rng.between(1, choices.size)
  rng.sample(choices, count)
}

fn Puzzle.keep(edit self, name: Str, pipe: PipeIndex, side: Side) {
  @names.push_unique(name)
  @kept.push((name, End { pipe, side }))
}

// Connects two processes, and sets the goal of reading `size` bytes and then end of input.
fn Puzzle.connect(edit self, writer: Str, pipe: PipeIndex, reader: Str, size: Int) {
  @keep(writer, pipe, :writing)
  @keep(reader, pipe, :reading)
  @goals.push(:task(Task { process: reader, pipe, aim: :read_to_end(size) }))
}

// Returns a sound pipeline, whose first stage has made `writes` writes. Its names are its stages.
fn pipeline(pipe_count: PipeCount, writes: Size, edit rng: Rng) -> Puzzle {
  stages = rng.sample(sources, 1) + rng.sample(filters, pipe_count - 1) + rng.sample(sinks, 1)
  message = rng.sample(words, writes)
  var puzzle = Puzzle {
    story: "The pipeline is {stages.join(" | ")}.\n",
    names: stages,
    pipe_count,
  }

  for pipe in 0..pipe_count {
    puzzle.connect(stages[pipe], pipe, stages[pipe + 1], message.sum(word => word.size))
  }

  puzzle.opening = message.map(word => write(stages[0], 0, text_payload(word)))
  puzzle
}

// The second stage reads all that was written, and then every stage but the first blocks.
fn Puzzle.drain_and_block(edit self) {
  @opening.push(read(@names[1], 0, 100))
  for pipe in 0..@pipe_count { @opening.push(read(@names[pipe + 1], pipe, 100)) }
}

fn spare_writer(edit rng: Rng) -> Puzzle {
  pipe_count = rng.between(1, 2)
  var puzzle = pipeline(pipe_count, 1, edit rng)
  source = puzzle.names[0]

  // The shell, another of its jobs or a later stage may have kept the end.
  spares = some_of(puzzle.names[2..] + ["sh", "sleep"], edit rng)
  for name in spares { puzzle.keep(name, 0, :writing) }

  // At least two ends stay open, so that the student has to predict a close that isn't the last.
  if spares.size >= 2 {
    puzzle.story += "{source} wrote its bytes and exited long ago, but the pipeline hangs."
    puzzle.opening.push(exit(source))
  } else {
    puzzle.story += "{source} has nothing more to write. Is it all that holds the others up?"
  }

  puzzle.drain_and_block()
  if pipe_count == 2 and rng.chance(0.5) { puzzle.keep("sh", 1, :writing) }
  if rng.chance(0.5) { puzzle.keep("sh", 0, :reading) }  // This one is a harmless decoy.
  puzzle
}

fn own_writer(edit rng: Rng) -> Puzzle {
  pipe_count = rng.between(1, 2)
  var puzzle = pipeline(pipe_count, 1, edit rng)
  puzzle.story += "{puzzle.names[0]} has nothing more to write. Is it all that holds the others up?"
  puzzle.drain_and_block()
  pipe = rng.below(pipe_count)
  puzzle.keep(puzzle.names[pipe + 1], pipe, :writing)
  puzzle
}

fn unfinished_chain(edit rng: Rng) -> Puzzle {
  var puzzle = pipeline(2, 1, edit rng)
  puzzle.story += "{puzzle.names[1]} has read every byte, but can't know that, and has passed nothing on."
  puzzle.drain_and_block()
  puzzle.keep("sh", rng.below(2), :reading)  // A spare reading end doesn't delay end of input.
  puzzle
}

fn leftovers(edit rng: Rng) -> Puzzle {
  pipe_count = rng.between(1, 2)
  var puzzle = pipeline(pipe_count, 2, edit rng)
  puzzle.story += "{puzzle.names[0]} exited before {puzzle.names[1]} had read a byte. Is it too late?"
  puzzle.opening.push(exit(puzzle.names[0]))
  puzzle
}

fn pieces(edit rng: Rng) -> Puzzle {
  writes = rng.between(3, 5)
  var puzzle = pipeline(1, writes, edit rng)
  puzzle.story += "{puzzle.names[0]} has made {writes - 1} separate writes, and has one still to make."
  _ = puzzle.opening.pop()
  puzzle.opening.push(read(puzzle.names[1], 0, rng.between(1, 2)))
  puzzle
}

fn waiting_parent(size: Int) -> Puzzle {
  var puzzle = Puzzle {
    story: "python means to read seq's output once seq has exited, but seq never does.",
    names: [],
    pipe_count: 1,
    opening: [write("seq", 0, filler(size))],
  }

  puzzle.connect("seq", 0, "python", size)
  puzzle
}

fn unread_errors(size: Int, edit rng: Rng) -> Puzzle {
  var puzzle = Puzzle {
    story: "python reads all of cc's output from pipe a, and only then its errors from\npipe b. That worked until the day that cc had a great many errors.",
    names: [],
    pipe_count: 2,
    opening: [read("python", 0, 100), write("cc", 1, filler(size))],
  }

  puzzle.connect("cc", 1, "python", size)
  puzzle.connect("cc", 0, "python", rng.between(2, 9))
  puzzle
}

fn both_writing(size: Int) -> Puzzle {
  var puzzle = Puzzle {
    story: "client and server each send everything before they read anything.\nThat worked until both had a lot to send.",
    names: [],
    pipe_count: 2,
    opening: [write("client", 0, filler(size)), write("server", 1, filler(size))],
  }

  puzzle.connect("client", 0, "server", size)
  puzzle.connect("server", 1, "client", size)
  puzzle
}

fn early_reader(size: Int, spare_readers: [Text], edit rng: Rng) -> Puzzle {
  wanted = rng.between(5, 20)
  var puzzle = Puzzle {
    story: "The pipeline is seq | head -c {wanted}.\nseq has far more to say than head wants. Get it to notice.",
    names: [],
    pipe_count: 1,
    opening: [write("seq", 0, filler(1000 * size))],
    goals: [
      :task(Task { process: "head", pipe: 0, aim: :read(wanted) }),
      :task(Task { process: "seq", pipe: 0, aim: :meet_broken_pipe }),
    ],
  }

  puzzle.keep("seq", 0, :writing)
  puzzle.keep("head", 0, :reading)
  for name in spare_readers { puzzle.keep(name, 0, :reading) }
  puzzle
}

fn wiring(edit rng: Rng) -> Puzzle {
  writer = rng.sample(sources, 1)[0]
  reader = rng.sample(sinks, 1)[0]
  message = rng.sample(words, 1)[0]
  var puzzle = Puzzle {
    story: "The pipeline is {writer} | {reader}",
    names: ["sh"],
    pipe_count: 0,
    goals: [:wiring(Wiring { writer, reader, size: message.size })],
  }

  if rng.chance(0.5) {
    puzzle.story += ", and sh has yet to wire it up."
    return puzzle
  }

  puzzle.opening =
    careless_calls(writer, reader, message, some_of(["sh", writer, reader], edit rng))
  puzzle.story += ", and it hangs. These calls built it:"
  for order in puzzle.opening { puzzle.story += "\n  {syntax.spell(order)}" }
  puzzle
}

// Returns the usual calls for a pipeline, except that the careless processes don't close their 4.
fn careless_calls(writer: Str, reader: Str, message: Str, careless: [Text]) -> List<Order> {
  usual: List<Order> = [
    orders.make_pipe("sh"),
    orders.fork("sh", writer),
    orders.fork("sh", reader),
    orders.close("sh", 3),
    orders.close("sh", 4),
    orders.dup2(writer, 4, 1),
    orders.close(writer, 3),
    orders.close(writer, 4),
    orders.dup2(reader, 3, 0),
    orders.close(reader, 3),
    orders.close(reader, 4),
    orders.write(writer, 1, text_payload(message)),
    orders.close(writer, 1),
    orders.read(reader, 0, 100),
    orders.read(reader, 0, 100),
  ]

  usual.filter(order => not (order.call is :close(4) and careless.has(order.process)))
}
