import ./fake_children { FakeChildren }
import ./lab { Children, perform }
import ./moves { Move }
import ./orders { PipeCount, close, exit, filler, text_payload, write }

with Children = FakeChildren {}

fn drawn_after(given: [orders.Order]) -> Text {
  var board = lab.start(["cat", "wc", "sh"], 1)
  for order in given { _ = perform(edit board, order) }
  draw(board)
}

test "the picture has the queued bytes, each open end and each process" {
  picture = drawn_after([
    write("cat", 4, text_payload("hello world")),
    exit("cat"),
    close("wc", 4),
    orders.read("wc", 3, 3),
  ])
  expect picture.lines() == [
    "       writing ends: sh:4 ────────────────────────────────────────────────┐",
    "  ┌── pipe a, which holds up to 64 bytes ─────────────────────────────────▼┐",
    "  │ lo·world                                                               │",
    "  └─┬ 11 written - 3 read = 8 queued ──────────────────────────────────────┘",
    "    └▶ reading ends: wc:3  sh:3",
    "",
    "  cat     pid 100      exited",
    "  wc      pid 100      ready",
    "  sh      pid 100      ready",
  ]
}

test "bytes that don't fit in the picture are counted" {
  picture = drawn_after([write("cat", 4, filler(1000))])
  expect picture.contains("01234567 and 16 more")
  expect picture.contains("blocked writing to pipe a, 64 of 1,000 bytes in")
}

test "written bytes can't control the terminal or pass for end of input" {
  picture = drawn_after([write("cat", 4, text_payload("\u{1b}é(end of input)"))])
  expect picture.contains("│ ▒▒▒(end·of·input) ")
}

test "a write that's broken partway is told apart from one that put nothing in" {
  expect narrate(Event { process: "cat", number: 4, pipe: 0, outcome: :broken(0) })
    == "cat's write met a broken pipe (EPIPE)."
  expect narrate(Event { process: "cat", number: 4, pipe: 0, outcome: :broken(64) }).lines() == [
    "cat's write met a broken pipe (EPIPE) after 64 bytes.",
    "A blocking write() would return that count, and the next one would fail.",
  ]
}

test "every copy is drawn, and a long list of them wraps" {
  var given = List<orders.Order>()
  for number in 0..12 { given.push(orders.dup2("cat", 4, 5 + number)) }
  for number in 0..6 { given.push(orders.dup2("wc", 3, 5 + number)) }
  expect drawn_after(given + [orders.dup2("cat", 4, 1)]).lines()[..8] == [
    "       writing ends: cat:1  cat:4  cat:5  cat:6  cat:7  cat:8  cat:9",
    "                     cat:10  cat:11  cat:12  cat:13  cat:14  cat:15",
    "                     cat:16  wc:4  sh:4 ──────────────────────────────────┐",
    "  ┌── pipe a, which holds up to 64 bytes ─────────────────────────────────▼┐",
    "  │ (empty)                                                                │",
    "  └─┬ 0 written - 0 read = 0 queued ───────────────────────────────────────┘",
    "    └▶ reading ends: cat:3  wc:3  wc:5  wc:6  wc:7  wc:8  wc:9  wc:10",
    "                     sh:3",
  ]
}

fn words_inside(picture: Str) -> List<Str> {
  (picture.lines().first_where(line => line.contains("│")) else panic("no pipe")).words().list()
}

test "the picture agrees with the model's pipe" (moves: List<Move>) {
  var board = lab.start(["ann", "bob"], 1)
  for move in moves {
    _ = perform(edit board, move.order(board) else return)
    picture = copy draw(board).cut_text("\n\n").0  // This is pipe a's part.
    shown = match words_inside(picture) {
      [_, "(empty)", _] | [_, "(end", "of", "input)", _] => 0
      [_, first, _] => first.size
      [_, first, "and", more, "more", _] => first.size + (more.to_int() else panic("no count"))
      else => panic("the pipe is drawn in an unknown way")
    }

    expect shown == Children.buffers[0].size and picture.contains("= {shown} queued")
    expect picture.contains("end of input")
      == (shown == 0 and Children.copies(writing_end(0)).is_empty())
  }
}

// Returns the words of one pipe's picture, without its frame.
fn words_of_pipe(picture: Str, index: PipeIndex) -> Text {
  part = picture.split_text("\n\n").get(index) else panic("a pipe isn't drawn")
  part.words().filter(word => word.bytes.is_ascii()).join(" ")
}

fn model_ends(end: orders.End) -> Text {
  ends = Children.copies(end)
  if ends.is_empty() { "all closed" } else { ends.join(" ") }
}

fn model_contents(index: PipeIndex) -> Text {
  bytes = Children.buffers[index]
  if bytes.size > 48 {
    return "{bytes[..48].utf8_lossy()} and {bytes.size - 48} more"
  }

  if bytes.size > 0 { return bytes.utf8_lossy() }
  if Children.copies(writing_end(index)).is_empty() { "(end of input)" } else { "(empty)" }
}

test "each pipe's picture has its own bytes and ends" (pipe_count: PipeCount, moves: List<Move>) {
  var board = lab.start(["ann", "bob", "eve"], pipe_count)

  // No two pipes begin alike.
  for index in 0..pipe_count {
    _ = perform(edit board, write("ann", 4 + 2 * index, filler(index + 1)))
  }

  for move in moves { _ = perform(edit board, move.order(board) else break) }

  picture = draw(board)
  expect picture.lines().all(line => line.char_count() <= 80)
  for index, pipe in board.pipes {
    expect words_of_pipe(picture, index)
      == [
        "writing ends: {model_ends(writing_end(index))}",
        "{pipe_name(index)}, which holds up to 64 bytes",
        model_contents(index),
        "{pipe.written.with_commas()} written - {pipe.consumed.with_commas()} read"
          + " = {Children.buffers[index].size} queued",
        "reading ends: {model_ends(reading_end(index))}",
      ].join(" ")
  }
}
