import random
import ./fake_children { FakeChildren }
import ./goals { Stakes, Standing, standing }
import ./lab { Children, perform }
import ./moves
import ./syntax { parse_order }

with Children = FakeChildren {}

fn state(board: Board, size: Count = 5) -> Standing {
  standing([:wiring(Wiring { writer: "cat", reader: "wc", size })], board)
}

// The goal has to stay open until the last of the orders.
fn after(lines: Str) -> Board {
  var board = lab.start(["sh"], 0)
  for line in lines.split(';') {
    expect state(board) is :open(_)
    _ = perform(edit board, parse_order(line, board))
  }

  board
}

fn follow_hints(take start: Board, size: Count = 5) {
  var board = start
  for _ in 0..600 {
    :open(order) = state(board, size) else break
    _ = perform(edit board, order)
  }

  expect state(board, size) == :solved
}

// Carries out the order, and returns the reason that's given if the goal is then lost.
fn reason_for(order: Order, edit board: Board) -> Text? {
  stakes = Stakes.new([:wiring(Wiring { writer: "cat", reader: "wc", size: 5 })], board)
  _ = perform(edit board, order)
  if state(board) is :lost { stakes.why_lost(order, board) } else { none }
}

fn why_lost(lines: Str) -> Text {
  (earlier, last) = lines.cut_last(';')
  var board = if last is none { lab.start(["sh"], 0) } else { after(earlier) }
  expect state(board) is :open(_)
  reason_for(parse_order(last else lines, board), edit board) else "it isn't lost"
}

const forked = "sh pipe; sh fork cat; sh fork wc; sh exit"
const wired = "{forked}; cat dup2 4 1; wc dup2 3 0; cat close 4; wc close 4"

test "the goal takes the bytes and then end of input" {
  expect state(
    after("{wired}; cat write 1 hello!; cat exit; wc read 0 5; wc read 3 5; wc read 0 1")
  ) == :solved
}

test "bytes and end of input count only through the writer's 1 and the reader's 0" {
  expect why_lost("{forked}; wc close 4; cat write 4 hello; cat exit").ends_with("cat has exited.")
  written = "{wired}; cat write 1 hello; cat exit"
  expect why_lost("{written}; wc read 3 1").starts_with("That read took bytes from pipe a")
  expect state(after("{written}; wc read 0 5; wc read 3 1")) == :open(orders.read("wc", 0, 1))
}

test "bytes on two pipes don't add up" {
  first = "sh pipe; {wired}; cat write 1 hey; wc read 0 3; cat dup2 6 1; wc dup2 5 0; wc close 6"
  expect state(after("{first}; cat write 1 ho; cat exit")) is :lost
}

test "a write that didn't finish counts for what it put in" {
  follow_hints(after("{wired}; cat fill 1 99; cat interrupt; cat exit"))
}

test "it's lost when the two can never share a pipe" {
  lines = each("sh fork cat; sh fork wc", "sh pipe; sh fork cat; sh close 3; sh fork wc")
  expect why_lost(lines).ends_with("both have been forked, so they can't share a new one.")
}

test "it's lost when the processes or the pipes run out" {
  expect why_lost("sh exit").ends_with("no process is left to make one.")
  expect why_lost("sh fork wc; wc exit").ends_with("wc has exited.")
  five = "sh fork a; sh fork b; sh fork c; sh fork d; sh fork e; e exit"
  expect why_lost("{five}; sh fork f").ends_with("no room for cat and wc.")
  expect why_lost("{five}; sh fork cat; sh fork f").ends_with("no room for wc.")
  expect why_lost("sh pipe; sh close 3; sh close 4;".repeat(25) + "sh pipe; sh close 3")
    .ends_with("only 26 pipes.")
}

test "a loss after the writer's harmless exit names the end that went" {
  left = "sh pipe; sh dup2 4 1; sh fork cat; cat write 1 hello; cat exit"
  reading = "wc still needed a reading end of pipe a, to read 5 bytes and end of input."
  expect why_lost("{left}; sh close 3") == reading
  expect why_lost("{left}; sh exit") == "{reading}\nThat end is closed because sh has exited."
  expect why_lost("{left}; sh dup2 4 3")
    == "{reading}\nThat end is closed because the dup2 replaced sh's 3."
  expect why_lost("{left}; sh fork a; sh close 3; sh fork wc")
    == "{reading}\nwc was forked without one."
  expect why_lost("{left}; sh read 3 2; sh close 1; sh close 4")
    == "wc is 2 bytes short, and the last writing end of pipe a is gone."
}

const detours: List<Text> = [
  // One of the two has to make the pipe, and fork the other.
  "sh fork cat; sh pipe; sh exit",
  "sh fork wc; sh exit; wc pipe; wc read 3 1",

  // The ends are in different processes, or under each other's numbers.
  "sh pipe; sh fork a; sh close 3; a close 4",
  "sh pipe; sh dup2 3 1; sh dup2 4 0; sh close 3; sh close 4",

  // The writer has come and gone. In the second, its bytes have too, and wc:0 is the last writer.
  "sh pipe; sh dup2 4 1; sh fork cat; cat write 1 hello; cat exit",
  "sh pipe; sh dup2 4 1; sh fork cat; cat write 1 hello; cat exit; sh read 3 5; sh dup2 4 0;"
    + "sh close 1; sh close 4; sh fork wc; sh exit",

  // A bystander keeps the pipe full.
  "sh pipe; sh fork a; a fill 4 999,999,999",
]

test "the hints solve it after a detour" { follow_hints(after(each(detours))) }

test "the hints free two numbers for a pipe" {
  var board = after("sh pipe; sh close 3")
  for number in 0..64 { _ = perform(edit board, orders.dup2("sh", 4, number)) }
  follow_hints(board)
}

test "the hints go on with the pipe that the student has wired" {
  expect state(after("sh pipe; sh pipe; sh fork cat; sh fork wc; cat dup2 6 1"))
    == :open(orders.dup2("wc", 5, 0))
}

// Mixes hints with random orders, since those alone seldom get near the goal. Whenever the goal is
// said to be open the hints solve it, and once it's said to be lost it stays so, whatever is tried.
test "a goal is lost just when it's out of reach" {
  var rng = random.new(each(0..300))
  size = if rng.chance(0.8) { 5 } else { 100 }
  var board = lab.start(["sh"], 0), was_lost = false
  for _ in 0..60 {
    now = state(board, size)
    expect now is :lost or not was_lost
    was_lost = now is :lost
    if now is :open(hint) {
      with Children = Children.duplicate() { follow_hints(board, size) }
      if rng.chance(0.4) {
        _ = perform(edit board, hint)
        continue
      }
    }

    order =
      moves.draw(edit rng).order(board, ["cat", "wc", "a", "b", "c", "d", "e", "f"]) else break
    _ = perform(edit board, order)
  }
}

// Returns phrases that would name what the order takes away, going just by the order.
fn namings(order: Order, before: Board) -> List<Text> {
  closed = match order.call {
    :close(number) | :dup2(_, number) => before.end_used(order.process, number)
    :transfer(number, :read(_)) => {
      pipe = orders.pipe_name(before.end_used(order.process, number).pipe)
      return ["That read took bytes from {pipe} that wc still needed"]
    }
    :exit => return ["{order.process} has exited", "no process is left"]
    :fork(child) => return ["{child} was forked", "both have been forked", "only 8 processes"]
    :pipe => return ["only 26 pipes"]
    :transfer(_, :write(_)) | :interrupt => return []
  }

  ["{closed.side.name} end of {orders.pipe_name(closed.pipe)}"]
}

fn have_bytes_arrived(board: Board) -> Bool {
  received = board.history.filter(event => event.process == "wc" and event.number == 0)
  received.any(event => {
    on_pipe = received.filter(each => each.pipe == event.pipe)
    on_pipe.sum(each => each.outcome.bytes_read()) >= 5
  })
}

// Tries random orders from each point on the way to the goal, since a walk would end at one loss.
test "the reason for a loss names what the losing order took away, and no earlier exit" {
  var rng = random.new(each(0..40))
  var board =
    after(each(detours + ["sh pipe", "sh pipe; sh pipe", "sh pipe;".repeat(24) + "sh pipe"]))
  while state(board) is :open(hint) {
    for _ in 0..6 {
      var trial = copy board
      with Children = Children.duplicate() {
        for _ in 0..4 {
          order = moves.draw(edit rng).order(trial, ["cat", "wc", "a"]) else break
          before = copy trial
          why = reason_for(order, edit trial) else continue
          expect namings(order, before).any(naming => why.contains(naming))
          expect before.processes.all(
            each => not why.contains("{each.name} has exited") or not each.has_exited
          )
          expect not (why.contains("No pipe can take") and have_bytes_arrived(trial))
          expect why.lines().all(line => line.size <= 80)
          break
        }
      }
    }

    // A process that has done its part may leave.
    leaving = orders.exit(rng.choice(["sh", "cat"]) else panic("there are two"))
    var without = copy board
    is_harmless = board.refusal(leaving) is none
      and with Children = Children.duplicate() { reason_for(leaving, edit without) is none }
    _ = perform(edit board, if is_harmless and rng.chance(0.3) { leaving } else { hint })
  }
}
