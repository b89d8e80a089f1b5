import ./fake_children { FakeChildren }
import ./lab { Children }
import ./moves { Move }
import ./picture

with Children = FakeChildren {}

fn complaint(line: Str, board: Board) -> Text {
  _ = parse_order(line, board) catch e { return e.message }
  ""
}

test "each kind of order is understood" {
  board = lab.start(["cat", "wc"], 2)
  expect parse_order("wc read 5 10", board) == orders.read("wc", 5, 10)
  expect parse_order(" cat  write\t4  cat  é ", board)
    == orders.write("cat", 4, text_payload("cat  é"))
  expect parse_order("cat fill 6 70000", board) == orders.write("cat", 6, filler(70_000))
  expect parse_order("wc close 4", board) == orders.close("wc", 4)
  expect parse_order("wc exit", board) == orders.exit("wc")
}

test "a count can have commas, and a write's text keeps them" {
  board = lab.start(["ann", "bob"], 1)
  expect parse_order("bob read 3 65,536", board) == orders.read("bob", 3, 65_536)
  expect parse_order("ann fill 4 65,536", board) == orders.write("ann", 4, filler(65_536))
  expect parse_order("ann write 4 65,536", board) == orders.write("ann", 4, text_payload("65,536"))
  expect complaint("bob read 3 {each(",", "0,000")}", board) == complaint("bob read 3 0", board)
}

test "any count that the tutor prints can be typed wherever one is wanted" (count: Count) {
  board = lab.start(["cat"], 1)
  printed = picture.byte_count(count).cut(' ').0
  expect parse_order("cat read 3 {printed}", board) == orders.read("cat", 3, count)
  expect parse_order("cat fill 4 {printed}", board) == orders.write("cat", 4, filler(count))
  expect parse_answer(printed, :read("cat")) == :bytes(count)
}

test "an order takes just the counts that a prediction does" {
  board = lab.start(["cat"], 1)
  keys: List<Text> = ["0", "7", ",", "-", "+", "."]
  word = "{each(keys)}{each(keys)}{each(keys)}"
  if parse_answer(word, :read("cat")) is some(:bytes(count)) {
    expect parse_order("cat read 3 {word}", board) == orders.read("cat", 3, count)
  } else {
    expect complaint("cat read 3 {word}", board).starts_with("A count is")
  }
}

test "a bad order says what's wrong with it" {
  board = lab.start(["cat", "wc"], 1)
  expect complaint("wc read 4 1", board)
    == "4 is the writing end of pipe a, so reading there would fail with EBADF."
  count = each("0", "-1", "x", "9223372036854775808")
  expect complaint("wc read 3 {count}", board).starts_with("A count is")
  expect complaint("wc close {each("-1", "5", "64", "a")}", board).starts_with("An end is")
  expect complaint("wc {each("close 2", "read 2 1", "write 2 x")}", board)
    .starts_with("wc:2 is the terminal")
  expect complaint("cat write 4", board).starts_with("A write looks like")
  expect complaint("dog exit", board) == "The processes here are cat, wc."
  expect complaint("wc interrupt", board).starts_with("wc isn't blocked")
}

test "a closed end is named, and another process's copy is left alone" {
  var board = lab.start(["cat", "wc"], 1)
  _ = lab.perform(edit board, orders.close("cat", 4))
  expect complaint("cat write 4 x", board) == "cat has already closed 4, the writing end of pipe a."
  expect complaint("wc write 4 x", board) == ""
  _ = lab.perform(edit board, orders.fork("cat", "kid"))
  expect complaint("kid write 4 x", board).ends_with("kid:4 isn't open.")
}

test "a pipe needs two free numbers" {
  var board = lab.start(["sh"], 1)
  for number in 5..63 { _ = lab.perform(edit board, orders.dup2("sh", 3, number)) }
  expect complaint("sh pipe", board).starts_with("A pipe needs two free numbers")
  _ = lab.perform(edit board, orders.close("sh", 40))
  _ = lab.perform(edit board, parse_order("sh pipe", board))
  expect picture.narrate_new_pipe("sh", board).contains("40 for reading and 63 for writing")
}

test "a dup2 needs an open end, and a number up to 63" {
  board = lab.start(["sh"], 1)
  expect parse_order("sh dup2 4 63", board) == orders.dup2("sh", 4, 63)
  expect complaint("sh dup2 1 {each(1, 4)}", board).starts_with("sh:1 is the terminal")
  expect complaint("sh dup2 7 1", board).ends_with("sh:7 isn't open.")
  expect complaint("sh dup2 4 {each("64", "-1", "x")}", board).contains("from 0 to 63")
  expect complaint("sh dup2 4", board).starts_with("A dup2 looks like")
}

test "a child needs a new name of one to seven lowercase letters" {
  board = lab.start(["sh"], 1)
  expect complaint("sh fork {each("a", "zzzzzzz")}", board) == ""
  name = each("Cat", "abcdefgh", "cat2", "é", "a-b", "`", "\{")
  expect complaint("sh fork {name}", board).starts_with("A child's name is")
  expect complaint("sh fork sh", board).starts_with("The name sh is taken")
  expect complaint(each("sh fork", "sh fork a b"), board).starts_with("A fork looks like")
}

test "any text can be written" (text: Text) {
  board = lab.start(["cat"], 1)
  if text.trim().is_empty() { return }
  expect parse_order("cat write 4 {text}", board)
    == orders.write("cat", 4, text_payload(text.trim()))
}

test "a spelled order reads back" (moves: List<Move>) {
  var board = lab.start(["ann", "bob"], 3)
  for move in moves {
    order = move.order(board) else return
    expect parse_order(spell(order), board) == order
    _ = lab.perform(edit board, order)
  }
}

test "an answer has to suit its question" {
  expect parse_answer("65,536", :read("wc")) == :bytes(65_536)
  expect parse_answer(each("0", "EOF", "e"), :read("wc")) == :end_of_input
  expect parse_answer(each("", "-1", "yes", "ok"), :read("wc")) is none
  expect parse_answer("e", :write("cat")) == :broken
  expect parse_answer(each("5", "eof"), :write("cat")) is none
  expect parse_answer("blocks", :is_at_end) is none
  expect parse_answer("0", :open_ends(:writing)) == :ends(0)
  expect parse_answer(each("", "-1", "no", "eof"), :open_ends(:writing)) is none
}
