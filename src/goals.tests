import ./fake_children { FakeChildren }
import ./lab { Children }
import ./syntax { parse_order }

with Children = FakeChildren {}

fn after(lines: Str) -> Board {
  var board = lab.start(["cat", "wc"], 1)
  for line in lines.split(';') { _ = lab.perform(edit board, parse_order(line, board)) }
  board
}

fn standing_after(process: Str, aim: Aim, lines: Str) -> Standing {
  standing([:task(Task { process, pipe: 0, aim })], after(lines))
}

fn reading_five(lines: Str) -> Standing { standing_after("wc", :read_to_end(5), lines) }

test "reading to the end takes all of the bytes, and a read that returns 0" {
  drained = "cat write 4 hello; cat exit; wc close 4; wc read 3 2; wc read 3 9"
  expect reading_five(drained) == :open(orders.read("wc", 3, 1))
  expect reading_five("{drained}; wc read 3 9") == :solved
}

test "closing everything doesn't solve a puzzle" {
  (lines, why) = each(
    ("wc exit", "wc still needed its reading end of pipe a."),
    (
      "cat write 4 hi; cat exit; wc close 4",
      "wc is 3 bytes short, and pipe a has no writing end left.",
    ),
  )
  expect reading_five(lines) == :lost
  expect Task { process: "wc", pipe: 0, aim: :read_to_end(5) }.why_lost(after(lines)) == why
}

test "bytes that another process reads are gone" {
  closed = "cat write 4 hello; cat close 4; wc close 4"
  expect reading_five(closed) is :open(_)
  expect reading_five("{closed}; cat read 3 1") is :lost
}

test "a reader that waits for itself has to be interrupted" {
  expect reading_five("cat write 4 hello; cat exit; wc read 3 5; wc read 3 5")
    == :open(orders.interrupt("wc"))
}

test "a broken pipe counts once a write has met it" {
  broken = "wc exit; cat close 3"
  expect standing_after("cat", :meet_broken_pipe, broken) is :open(_)
  expect standing_after("cat", :meet_broken_pipe, "{broken}; cat write 4 x") == :solved
  expect standing_after("cat", :meet_broken_pipe, "{broken}; cat close 4") is :lost
}

test "a goal is in reach for as long as any copy of its end is" {
  moved = "wc dup2 3 0; wc close 3; cat write 4 hello"
  expect reading_five(moved) == :open(orders.read("wc", 0, 5))
  expect reading_five("{moved}; wc fork kid; wc dup2 4 0") is :lost
  expect reading_five("cat fork kid; cat exit; wc close 4")
    == :open(orders.write("kid", 4, filler(5)))
}
