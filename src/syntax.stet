// Orders and predictions as the student types them.
import ./answers { Answer }
import ./board { Board, Refusal }
import ./orders { End, Number, Order, filler, pipe_name, text_payload }
import ./pipe { Count }
import ./quiz { Subject }

pub data BadOrder { message: Text }

// Returns an order that the board allows, or fails with what to tell the student.
pub fn parse_order(line: Str, board: Board) -> Order {
  claim if succeeds { board.refusal(result) is none }

  order = parse(line)
  if board.refusal(order) is some(refusal) {
    fail BadOrder { message: explain(refusal, order.process, board) }
  }

  order
}

fn parse(line: Str) -> Order {
  match line.words().list() {
    [name, "read", number, count] => orders.read(name, parse_end(number), parse_count(count))
    [name, "write", number, _, ..] =>
      orders.write(name, parse_end(number), text_payload(after_words(line, 3)))
    [name, "fill", number, count] =>
      orders.write(name, parse_end(number), filler(parse_count(count)))
    [name, "close", number] => orders.close(name, parse_end(number))
    [name, "exit"] => orders.exit(name)
    [name, "interrupt"] => orders.interrupt(name)
    [name, "pipe"] => orders.make_pipe(name)
    [name, "fork", child] => orders.fork(name, child)
    [name, "dup2", from, to] => orders.dup2(name, parse_end(from), parse_end(to))
    [_, "read", ..] => fail BadOrder { message: "A read looks like: NAME read END COUNT" }
    [_, "write", ..] => fail BadOrder { message: "A write looks like: NAME write END TEXT" }
    [_, "fill", ..] => fail BadOrder { message: "A large write looks like: NAME fill END COUNT" }
    [_, "close", ..] => fail BadOrder { message: "A close looks like: NAME close END" }
    [_, "fork", ..] => fail BadOrder { message: "A fork looks like: NAME fork CHILD" }
    [_, "dup2", ..] => fail BadOrder { message: "A dup2 looks like: NAME dup2 OLD NEW" }
    else => fail BadOrder {
      message: "An order is a process's name and then a call. Type help to see them.",
    }
  }
}

fn after_words(line: Str, count: Int) -> Str {
  var rest = line.trim()
  for word in line.words().list().first_items(count) { rest = rest.trim_prefix(word).trim_start() }
  rest
}

fn parse_count(word: Str) -> Count {
  if orders.parse_number(word) is some(number) and number >= 1 { return number }
  fail BadOrder { message: "A count is a whole number of bytes, from 1 to 2^63 - 1." }
}

fn parse_end(word: Str) -> Number {
  if word.to_int() is some(typed) and Number.of(typed) is some(number) { return number }
  fail BadOrder { message: "An end is a number from 0 to 63, such as the 4 in cat:4." }
}

pub fn describe(end: End) -> Text { "the {end.side.name} end of {pipe_name(end.pipe)}" }

fn explain(refusal: Refusal, name: Str, board: Board) -> Text {
  match refusal {
    :no_such_process =>
      "The processes here are {board.processes.map(each => each.name).join(", ")}."
    :has_exited => "{name} has exited."
    :is_blocked => "{name} is blocked. Free it with another process, or type: {name} interrupt"
    :is_not_blocked => "{name} isn't blocked, so there's nothing to interrupt."
    :not_open(number) => match board.ends.slot(name, number) {
      :terminal => "{name}:{number} is the terminal. All that you can do is replace it with a dup2."
      :closed(end) => "{name} has already closed {number}, {describe(end)}."
      else => "An end is a number from the picture, and {name}:{number} isn't open."
    }
    :wrong_side(number, end) => {
      tried = if end.side is :reading { "writing" } else { "reading" }
      "{number} is {describe(end)}, so {tried} there would fail with EBADF."
    }
    :too_many_pipes => "There can be only {orders.max_pipes} pipes, one for each letter."
    :no_free_numbers => "A pipe needs two free numbers from 0 to 63, and {name} doesn't have two."
    :bad_name => "A child's name is one to seven lowercase letters."
    :name_taken(child) =>
      "The name {child} is taken. Even a process that has exited keeps its name."
    :too_many_processes =>
      "There can be only {orders.max_processes} processes, counting those that have exited."
  }
}

// Returns what the student would type to give this order.
pub fn spell(order: Order) -> Text {
  call = match order.call {
    :transfer(number, :read(count)) => "read {number} {count}"
    :transfer(number, :write(payload)) if payload.size == payload.pattern.size =>
      "write {number} {payload.pattern}"
    :transfer(number, :write(payload)) => "fill {number} {payload.size}"
    :close(number) => "close {number}"
    :exit => "exit"
    :interrupt => "interrupt"
    :pipe => "pipe"
    :fork(child) => "fork {child}"
    :dup2(from, to) => "dup2 {from} {to}"
  }

  "{order.process} {call}"
}

pub table answer_choices(subject: Subject) -> Str {
  :read(_)                 => "blocks, eof, or the number of bytes that it gets"
  :write(_)                => "ok, blocks or epipe"
  :is_at_end or :is_broken => "yes or no"
  :open_ends(_)            => "with a number, counting every copy"
}

pub fn parse_answer(line: Str, subject: Subject) -> Answer? {
  word = line.lower_ascii()
  match subject {
    :read(_) | :write(_) if word is "b" | "block" | "blocks" => :blocks
    :read(_) if word is "e" | "eof" => :end_of_input
    :read(_) => {
      count = try orders.parse_number(word)
      if count > 0 { :bytes(count) } else if count == 0 { :end_of_input } else { none }
    }
    :write(_) if word is "o" | "ok" => :finishes
    :write(_) if word is "e" | "epipe" => :broken
    :is_at_end | :is_broken if word is "y" | "yes" => :yes
    :is_at_end | :is_broken if word is "n" | "no" => :no
    :open_ends(_) if orders.parse_number(word) is some(count) and count >= 0 => :ends(count)
    else => none
  }
}
