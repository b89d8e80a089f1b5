import ./orders { close, exit, filler, interrupt, write }

fn two_processes() -> Board {
  Board.new([Process { name: "cat", pid: 1 }, Process { name: "wc", pid: 2 }], 2, 16)
}

test "a blocked process takes no order but interrupt" {
  var board = two_processes()
  expect board.refusal(interrupt("wc")) == :is_not_blocked
  board.record_order(orders.read("wc", 3, 5))
  expect board.refusal(each(exit("wc"), close("wc", 4))) == :is_blocked
  expect board.refusal(interrupt("wc")) is none and board.refusal(exit("cat")) is none
  board.record_order(interrupt("wc"))
  expect board.refusal(exit("wc")) is none
}

test "a closed end, an exited process and a stranger are refused" {
  var board = two_processes()
  board.record_order(close("cat", 6))
  expect board.refusal(write("cat", 6, filler(1))) == :not_open(6)
  expect board.refusal(write("wc", 6, filler(1))) is none
  expect board.ends.processes_with(writing_end(1)) == ["wc"]
  expect board.ends.processes_with(reading_end(1)) == ["cat", "wc"]
  board.record_order(exit("cat"))
  expect board.ends.held_by("cat").is_empty() and board.ends.held_by("wc").size == 4
  expect board.refusal(exit("cat")) == :has_exited
  expect board.refusal(exit("dog")) == :no_such_process
}

test "a write stays pending until its last byte is in" {
  var board = two_processes()
  board.record_order(write("wc", 6, filler(1)))
  board.record_attempt(0, :accepted(1))
  board.record_order(write("cat", 6, filler(5)))
  expect board.pending[0].attempt(16) == :write(6, "01234".bytes)
  board.record_attempt(0, :accepted(3))
  board.record_attempt(0, :would_block)
  expect board.pending[0].attempt(16) == :resume_write(6, "34".bytes) and board.history.size == 1
  board.record_attempt(0, :accepted(2))
  expect board.history[1..] == [Event { process: "cat", number: 6, pipe: 1, outcome: :wrote(5) }]
  expect board.pending.is_empty() and board.pipes[1].queued == "001234".bytes
}
