import ./board { Outcome }
import ./fake_children { FakeChildren, fake_capacity }
import ./moves { Move }
import ./orders { close, exit, filler, text_payload, write }
import ./pipe { Side }

with Children = FakeChildren {}

fn outcomes(edit board: Board, order: Order) -> List<(Text, Outcome)> {
  perform(edit board, order).map(event => (event.process, event.outcome))
}

test "closing the last writing end wakes a blocked reader" {
  var board = start(["cat", "wc", "sh"], 1)
  for order in [close("wc", 4), orders.read("wc", 3, 5), exit("cat")] {
    expect outcomes(edit board, order) == []
  }

  expect outcomes(edit board, close("sh", 4)) == [("wc", :end_of_input)]
}

test "the reader that blocked first gets the bytes" {
  var board = start(["ann", "bob", "eve"], 1)
  for name in ["eve", "bob"] { _ = perform(edit board, orders.read(name, 3, 3)) }
  expect outcomes(edit board, write("ann", 4, text_payload("hello")))
    == [("ann", :wrote(5)), ("eve", :got("hel".bytes, 3)), ("bob", :got("lo".bytes, 3))]
}

test "a blocked write goes on as room appears, and fails when its last reader leaves" {
  var board = start(["yes", "head"], 1)
  _ = perform(edit board, close("yes", 3))
  expect outcomes(edit board, write("yes", 4, filler(Int.max_value()))) == []
  expect outcomes(edit board, orders.read("head", 3, 3)) == [("head", :got("012".bytes, 3))]
  expect outcomes(edit board, exit("head")) == [("yes", :broken(67))]
}

test "a child that doesn't answer is trouble, and not a blocked call" {
  var board = start(["cat", "wc"], 1)
  Children.ask.answer_next(each(:timed_out, :canceled, :malformed))
  expect perform(edit board, orders.read("wc", 3, 5)) fails :no_answer
}

test "the board matches the model's pipes after every order" (moves: List<Move>) {
  var board = start(["ann", "bob", "eve"], 2)
  for move in moves {
    _ = perform(edit board, move.order(board) else return)
    for index, pipe in board.pipes {
      expect pipe.queued == Children.buffers[index]
      for side in Side.all {
        end = orders.End { pipe: index, side }
        expect board.ends.holders(end).map(each => "{each.process}:{each.number}")
          == Children.copies(end)
      }
    }

    for call in board.pending {
      expect ask(call.process, call.attempt(board.capacity)) == :would_block
    }
  }
}

fn make_pipes(at_first: PipeCount) {
  var board = start(["sh"], at_first)
  loop {
    expect Children.capacities == List.filled(board.pipes.size, board.capacity)
    if board.pipes.size == orders.max_pipes { return }
    _ = perform(edit board, orders.make_pipe("sh"))
  }
}

test "whichever pipe has another capacity, it's refused before it's on the board" {
  earlier = each(0..orders.max_pipes)
  odd_capacity = each(fake_capacity / 8, fake_capacity * 2)
  Children.coming_capacities = [odd_capacity] + List.filled(earlier, fake_capacity)
  make_pipes(each(0, 2, orders.max_pipes)) catch Trouble(trouble) {
    expect trouble.message().starts_with("Linux gave a pipe a different size.")
    expect Children.capacities.has(odd_capacity)
  }
}
