import random
import ./answers { Answer, right_answer }
import ./blocking_model { Model }
import ./fake_children { FakeChildren, fake_capacity }
import ./lab { Children, perform }
import ./marking
import ./moves { Move }
import ./reasons
import ./syntax { parse_order }
import ./topics { Topic }

with Children = FakeChildren {}

// Gives the orders, and returns the answer, topic and reason for the last one's last question.
fn outcome(lines: Str, guess: Answer) -> (Answer, Topic?, Text) {
  var board = lab.start(["cat", "wc", "sh"], 1), found: (Answer, Topic?, Text)? = none
  for line in lines.split(';') {
    order = parse_order(line, board)
    asked = questions(order, board)
    _ = perform(edit board, order)
    last = asked.last() else continue
    found = (
      right_answer(last, board),
      marking.mark(last, guess, order, board)?.topic,
      reasons.reason(last, board),
    )
  }

  found else panic("nothing was asked")
}

table Mistake  | lines: Str                                      | guess: Answer | answer: Answer | reason: Str {
  spare_writer | "wc close 4; wc read 3 5; cat exit"             | :end_of_input | :blocks        | "open in sh,"
  own_writer   | "sh exit; cat exit; wc read 3 5"                | :end_of_input | :blocks        | "open in wc,"
  end_of_input | "sh exit; wc close 4; wc read 3 5; cat exit"    | :blocks       | :end_of_input  | "is empty"
  leftovers    | "sh exit; cat write 4 hi; cat exit; wc close 4" | :yes          | :no            | "2 bytes"
  byte_stream  | "cat write 4 a; cat write 4 bc; wc read 3 9"    | :bytes(1)     | :bytes(3)      | "3 bytes"
  full_pipe    | "cat fill 4 65"                                 | :finishes     | :blocks        | "no room"
  broken_pipe  | "sh exit; cat close 3; cat fill 4 65; wc exit"  | :blocks       | :broken        | "SIGPIPE"
  spare_reader | "cat close 3; cat fill 4 65; wc exit"           | :broken       | :blocks        | "open in sh."
  wiring       | "cat exit; wc exit; sh dup2 4 1; sh fork kid"   | :ends(2)      | :ends(4)       | "sh:1, sh:4, kid:1, kid:4."
}

test "each mistake is put down to its own topic, and explained" {
  mistake = each(Mistake.all)
  (answer, topic, reason) = outcome(mistake.lines, mistake.guess)
  expect answer == mistake.answer and topic == Topic.from_name(mistake.name)
  expect reason.contains(mistake.reason)

  // The right answer earns credit in the same topic, so a student can work a mistake off.
  expect outcome(mistake.lines, mistake.answer).1 == topic
}

test "a dup2 that closes a spare reading end is marked as its close would be" {
  lines = "cat close 3; cat fill 4 65; wc dup2 4 3"
  expect outcome(lines, each(Answer.blocks, :broken)).1 == :spare_reader
}

test "a process with several copies is named once" {
  expect outcome("cat dup2 4 1; wc exit; sh exit", :no).2.contains("still open in cat, so")
}

test "an exit asks from the lowest number up, and nothing twice" {
  var board = lab.start(["cat"], 2)
  for line in ["cat dup2 6 0", "cat dup2 3 9"] { _ = perform(edit board, parse_order(line, board)) }
  expect questions(orders.exit("cat"), board).map(question => (question.pipe, question.subject))
    == [(1, :is_at_end), (0, :is_broken), (0, :is_at_end), (1, :is_broken)]
}

test "an ordinary write earns no credit for full pipes" {
  expect outcome("cat write 4 hi", :finishes).1 is none
}

test "a read that left bytes for the next reader isn't said to have run out" {
  var board = lab.start(["cat", "wc", "sh"], 1)
  for line in ["wc read 3 3", "sh read 3 3", "cat write 4 hello"] {
    _ = perform(edit board, parse_order(line, board))
  }

  expect reasons.reason(Question { pipe: 0, subject: :read("wc") }, board)
    == "Bytes were queued, so the read took 3 of them."
}

fn right_answers(moves: [Move]) -> List<Answer> {
  var board = lab.start(["ann", "bob", "eve"], 2), answers = List<Answer>()
  for move in moves {
    order = move.order(board) else break
    asked = questions(order, board)
    _ = perform(edit board, order)
    answers += asked.map(question => right_answer(question, board))
  }

  answers
}

test "slow children change no answer" (moves: List<Move>, seconds: List<u16>) {
  quick = right_answers(moves)
  with Children = FakeChildren { delays: seconds.map(count => Duration.from_seconds(count)) } {
    expect right_answers(moves) == quick
  }
}

// Returns the right answers, having checked each order's questions and answers against the model's.
fn checked_answers(moves: [Move]) -> List<Answer> {
  names: List<Text> = ["ann", "bob", "eve"]
  var board = lab.start(names, 2), answers = List<Answer>(), counts = Map<Text, Int>()
  var model = Model.new(fake_capacity, names, 2)
  for move in moves {
    order = move.order(board) else break
    expected = model.quiz(order)
    asked = questions(order, board)
    _ = perform(edit board, order)
    found = asked.map(question => (question, right_answer(question, board)))
    expect found.size == expected.size and expected.all(pair => found.has(pair))
    expect found.map(pair => pair.0.pipe) == expected.map(pair => pair.0.pipe)
    answers += found.map(pair => pair.1)

    // A read is said to have run out of bytes just when it got fewer than it asked for.
    if order.call is :transfer(_, :read(count)) { counts[order.process] = count }
    for (question, answer) in found {
      (:read(name), :bytes(got)) = (question.subject, answer) else continue
      expect reasons.reason(question, board).contains("didn't wait for more")
        == (counts.get(name) != got)
    }
  }

  answers
}

test "the questions and answers are those of a model of blocking calls" (moves: List<Move>) {
  _ = checked_answers(moves)
}

// Generated moves exit so often that they seldom leave a call blocked on a pipe's last ends.
test "long lessons agree with the model, and reach every kind of answer" {
  var rng = random.new(1), seen = List<Answer>()
  for _ in 0..100 {
    seen += checked_answers(List.filled_by(60, _ => moves.draw(edit rng)))
  }

  for answer in [
    Answer.bytes(3),
    :end_of_input,
    :blocks,
    :finishes,
    :broken,
    :yes,
    :no,
    :ends(0),
    :ends(4),
  ] {
    expect seen.has(answer)
  }
}
