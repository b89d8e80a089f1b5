import system { FakeDisk }
import ./fake_children { FakeChildren }
import ./fake_student { FakeStudent }
import ./lab { Children }
import ./student { Student }

with Children = FakeChildren {},
  Student = FakeStudent {},
  Fs, Disk, FileInfo, FileControl = FakeDisk.new()

fn with_wc_blocked() -> Board {
  var board = lab.start(["cat", "wc", "sh"], 1)
  _ = lab.perform(edit board, orders.close("wc", 4))
  _ = lab.perform(edit board, orders.read("wc", 3, 9))
  board
}

test "a wrong prediction is explained and remembered, and a typo is asked again" {
  var board = with_wc_blocked()
  Student.lines = ["oef", "eof"]
  expect take_turn(edit board, orders.exit("cat"), "progress", _ => {})
  expect Student.screen.lines() == [
    "wc is blocked reading up to 9 bytes from pipe a. What next?",
    "Answer blocks, eof, or the number of bytes that it gets.",
    "predict> oef",
    "Answer blocks, eof, or the number of bytes that it gets, or type back.",
    "predict> eof",
    "wc is blocked reading up to 9 bytes from pipe a.",
    "✗ Wrong about wc. A writing end is still open in sh, so more bytes could come.",
    "  A reader sees end of input only when every writing end is closed.",
  ]
  expect progress.load("progress").misses(:spare_writer) == 1
}

test "an order that's withdrawn with back does nothing" {
  var board = with_wc_blocked()
  Student.lines = ["blocks", "back"]
  expect not take_turn(edit board, orders.write("cat", 4, orders.filler(3)), "progress", _ => {})
  expect board.pipes[0].written == 0 and progress.load("progress").recent.is_empty()
}

test "a right prediction stays right when each reply takes an hour" {
  var board = with_wc_blocked()
  Children.delays = [1h, 1h, 1h]
  Student.lines = ["ok", "3"]
  expect take_turn(edit board, orders.write("cat", 4, orders.filler(3)), "progress", _ => {})
  expect Student.screen.count("✓") == 2 and Children.delays.is_empty()
}

test "late and lost replies never make a right prediction wrong" {
  var board = with_wc_blocked()
  Student.lines = ["ok", "3"]
  order = orders.write("cat", 4, orders.filler(3))
  simulate(() => {
    _ = take_turn(edit board, order, "progress", _ => {}) catch _ {}
  })

  expect not Student.screen.contains("✗")
  expect progress.load("progress").recent.values().all(answers => not answers.has(false))
}
