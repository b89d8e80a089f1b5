import ./fake_children { FakeChildren }
import ./lab { Children, perform }
import ./moves { Move }
import ./orders { close, exit, filler, text_payload, write }

with Children = FakeChildren {}

fn drawn_after(given: [orders.Order]) -> Text {
  var board = lab.start(["cat", "wc", "sh"], 1)
  for order in given { _ = perform(edit board, order) }
  draw(board)
}

test "the picture has the queued bytes, each open end and each process" {
  picture = drawn_after([
    write("cat", 0, text_payload("hello world")),
    exit("cat"),
    close("wc", 0, :writing),
    orders.read("wc", 0, 3),
  ])
  expect picture.lines() == [
    "       writing ends: sh:4 ────────────────────────────────────────────────┐",
    "  ┌── pipe a, which holds up to 64 bytes ─────────────────────────────────▼┐",
    "  │ lo·world                                                               │",
    "  └─┬ 11 written - 3 read = 8 queued ──────────────────────────────────────┘",
    "    └▶ reading ends: wc:3  sh:3",
    "",
    "  cat     pid 100      exited",
    "  wc      pid 100      ready",
    "  sh      pid 100      ready",
  ]
}

test "bytes that don't fit in the picture are counted" {
  picture = drawn_after([write("cat", 0, filler(1000))])
  expect picture.contains("01234567 and 16 more")
  expect picture.contains("blocked writing to pipe a, 64 of 1,000 bytes in")
}

test "written bytes can't control the terminal or pass for end of input" {
  picture = drawn_after([write("cat", 0, text_payload("\u{1b}é(end of input)"))])
  expect picture.contains("│ ▒▒▒(end·of·input) ")
}

test "a write that's broken partway is told apart from one that put nothing in" {
  expect narrate(Event { process: "cat", pipe: 0, outcome: :broken(0) })
    == "cat's write met a broken pipe (EPIPE)."
  expect narrate(Event { process: "cat", pipe: 0, outcome: :broken(64) }).lines() == [
    "cat's write met a broken pipe (EPIPE) after 64 bytes.",
    "A blocking write() would return that count, and the next one would fail.",
  ]
}

test "the picture agrees with the model's pipe" (moves: List<Move>) {
  var board = lab.start(["ann", "bob"], 1)
  for move in moves {
    _ = perform(edit board, move.order(board) else return)
    picture = draw(board)
    shown = match picture.lines()[2].words().list() {
      [_, "(empty)", _] | [_, "(end", "of", "input)", _] => 0
      [_, first, _] => first.size
      [_, first, "and", more, "more", _] => first.size + (more.to_int() else panic("no count"))
      else => panic("the pipe is drawn in an unknown way")
    }

    expect shown == Children.buffers[0].size and picture.contains("= {shown} queued")
    expect picture.contains("end of input") == (shown == 0 and Children.holders(4).is_empty())
  }
}
