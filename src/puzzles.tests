import codec
import sha256
import ./answers { right_answer }
import ./fake_children { FakeChildren, fake_capacity }
import ./goals { standing }
import ./lab { Children, perform }
import ./marking
import ./moves { Move }
import ./picture
import ./quiz

with Children = FakeChildren {}

fn puzzle_for(topic: Topic, seed: Int) -> Puzzle {
  var rng = random.new(seed)
  generate(topic, fake_capacity, edit rng)
}

// Follows the hints to the end, and returns the topics in which right answers would earn credit.
fn solve(puzzle: Puzzle, edit board: Board) -> List<Topic> {
  var practiced = List<Topic>()
  for _ in 0..200 {
    :open(order) = standing(puzzle.goals, board) else break
    asked = quiz.questions(order, board)
    _ = perform(edit board, order)
    practiced += asked.filter_map(
      question => marking.mark(question, right_answer(question, board), order, board)?.topic
    )
  }

  expect standing(puzzle.goals, board) == :solved
  practiced
}

test "a puzzle starts unsolved, can be solved, and asks about its own topic" {
  topic = each(Topic.all)
  puzzle = puzzle_for(topic, each(0..60))
  var board = puzzle.set_up()
  expect standing(puzzle.goals, board) is :open(_)
  practiced = solve(puzzle, edit board)

  // A pipeline that has been wired already needs only closes.
  is_wired = topic is :wiring and not puzzle.opening.is_empty()
  expect practiced.has(if is_wired { :end_of_input } else { topic })
  expect puzzle.story.lines().all(line => line.size <= 80)
}

test "after any orders, a puzzle is declared lost or the hints solve it" (
  topic: Topic,
  seed: u16,
  moves: List<Move>,
) {
  puzzle = puzzle_for(topic, seed)
  var board = puzzle.set_up(), was_lost = false
  for move in moves {
    _ = perform(
      edit board,
      move.order(board, ["kid", "job", "cat", "echo", "wc", "tail"]) else break,
    )

    // A puzzle is only declared lost when nothing can save it.
    is_lost = standing(puzzle.goals, board) is :lost
    expect is_lost or not was_lost
    was_lost = is_lost
  }

  if not was_lost { _ = solve(puzzle, edit board) }
}

// Generated moves exit so often that they seldom leave a puzzle open with many copies of its ends.
test "the hints solve a puzzle from every point of a long detour that hasn't lost it" {
  seed = each(0..40)
  puzzle = puzzle_for(each(Topic.all), seed)
  var board = puzzle.set_up(), rng = random.new(seed), was_lost = false
  for _ in 0..40 {
    _ = perform(edit board, moves.draw(edit rng).order(board) else break)
    is_lost = standing(puzzle.goals, board) is :lost
    expect is_lost or not was_lost
    was_lost = is_lost
    if is_lost { continue }
    var trial = copy board
    with Children = Children.duplicate() { _ = solve(puzzle, edit trial) }
  }
}

test "a topic's puzzles vary, and a seed repeats one" {
  topic = each(Topic.all)
  var different = List<Puzzle>()
  for seed in 0..60 { different.push_unique(puzzle_for(topic, seed)) }
  expect different.size >= 8 and different[0] == puzzle_for(topic, 0)
}

test "wiring puzzles begin with sh alone, or hang on each mix of forgotten closes" {
  var spares = Set<Text>(), alone = 0
  for seed in 0..200 {
    puzzle = puzzle_for(:wiring, seed)
    [:wiring(goal)] = puzzle.goals else panic("a wiring puzzle has one goal")
    board = puzzle.set_up()
    if board.pipes.is_empty() {
      expect board.processes.map(process => process.name) == ["sh"]
      alone += 1
      continue
    }

    expect board.blocked_call(goal.reader)?.number == 0
    holders = board.ends.processes_with(orders.writing_end(0))
    spares.add("{["sh", goal.writer, goal.reader].map(name => holders.has(name))}")

    // The calls that the story lists build the same pipeline.
    var rebuilt = lab.start(["sh"], 0)
    for line in puzzle.story.lines()[1..] {
      _ = perform(edit rebuilt, syntax.parse_order(line, rebuilt))
    }

    expect picture.draw(rebuilt) == picture.draw(board)
  }

  expect 70 < alone < 130 and spares.size == 7 and not spares.has("[false, false, false]")
}

// Teachers hand out seeds, so a later release has to set the same puzzles for them.
fn fingerprint(topic: Topic) -> Text {
  var hash = sha256.Sha256.new()
  for seed in 0..60 {
    puzzle = puzzle_for(topic, seed)
    hash.add(puzzle.story + picture.draw(puzzle.set_up()))
    for goal in puzzle.goals { hash.add(goal.wording()) }
  }

  codec.hex(hash.digest()[..4])
}

test "the first eight topics' seeds give the puzzles that they always have" {
  expect Topic.all[..8].map(fingerprint).join(" ")
    == "5f87220b 8e312402 da997540 033c7dc1 e9a6f709 b76a23c3 623f152e 51962925"
}
