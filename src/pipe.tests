fn pipe_holding(text: Str) -> Pipe {
  var pipe = Pipe.new()
  if not text.is_empty() { pipe.record_write(text, 8, true, :accepted(text.size)) }
  pipe
}

test "bytes leave in the order that they came" {
  var pipe = pipe_holding("hello")
  pipe.record_write("world", 8, true, :accepted(2))
  pipe.record_read(4, true, :got("hell".bytes))
  expect pipe.queued == "owo".bytes and pipe.written == 7 and pipe.consumed == 4
}

test "end of input needs the last writing end closed and the last byte read" {
  var pipe = pipe_holding("hi")
  expect pipe.record_read(9, false, :end_of_input) fails Contradiction {}
  pipe.record_read(9, false, :got("hi".bytes))
  pipe.record_read(9, false, :end_of_input)
  expect pipe.record_read(9, false, :would_block) fails Contradiction {}
}

test "a spare writing end keeps end of input away" {
  var pipe = pipe_holding("")
  expect pipe.record_read(1, true, :end_of_input) fails Contradiction {}
  pipe.record_read(1, true, :would_block)
}

test "replies that can't be true are refused" {
  var pipe = pipe_holding("hi"), empty = pipe_holding("")
  expect pipe.record_read(2, true, :got(each("", "h", "ho", "hi!").bytes)) fails Contradiction {}
  expect pipe.record_write(
    "x",
    8,
    true,
    each(:accepted(0), :accepted(2), :broken),
  ) fails Contradiction {}
  expect empty.record_write("x", 8, true, :would_block) fails Contradiction {}
}

test "a write can't overfill a pipe, and can only stop short in one that has bytes" {
  var pipe = pipe_holding("hello"), empty = pipe_holding("")
  expect pipe.record_write("world", 8, true, :accepted(4)) fails Contradiction {}
  expect empty.record_write("0123456789", 8, true, :accepted(each(7, 9))) fails Contradiction {}
  pipe.record_write("world", 8, true, :accepted(each(1..=3)))
  empty.record_write("0123456789", 8, true, :accepted(8))
}
