import sim
import system { FakeDisk }
import tasks
import ./fake_children { FakeChildren, fake_capacity }
import ./goals { standing }
import ./lab { Children }
import ./mistaken_student
import ./puzzles
import ./quiz

with Children = FakeChildren {}, Fs, Disk, FileInfo, FileControl = FakeDisk.new()

fn marks(topic: Topic, is_right: Bool, count: Int) -> List<Mark> {
  List.filled(count, Mark { topic, is_right })
}

fn times_chosen_in_1000(topic: Topic) -> Int {
  progress = load("progress")
  var rng = random.new(1), count = 0
  for _ in 0..1000 {
    if progress.choose_topic(edit rng) == topic { count += 1 }
  }

  count
}

test "a repeated mistake takes over the puzzles, until it's worked off" {
  topic = each(Topic.all)
  expect 85 < times_chosen_in_1000(topic) < 165
  save("progress", marks(topic, false, 4))
  expect 700 < times_chosen_in_1000(topic) < 800
  save("progress", marks(topic, true, 8))
  expect 20 < times_chosen_in_1000(topic) < 70
}

test "a student with one wrong belief gets mostly puzzles about it" {
  weakness = each(Topic.all)
  var progress = Progress {}, rng = random.new(1), given = List<Topic>()
  for _ in 0..200 {
    topic = progress.choose_topic(edit rng)
    given.push(topic)
    puzzle = puzzles.generate(topic, fake_capacity, edit rng)
    var board = puzzle.set_up()
    while standing(puzzle.goals, board) is :open(order) {
      asked = quiz.questions(order, board)
      _ = lab.perform(edit board, order)
      for question in asked {
        guess = mistaken_student.guess(weakness, question, puzzle, board)
        if marking.mark(question, guess, order, board) is some(mark) { progress.record(mark) }
      }
    }
  }

  expect given.count(topic => topic == weakness) > 100
}

test "the report begins with the weakest topic" {
  save("progress", marks(:full_pipe, true, 1) + marks(:full_pipe, false, 2))
  expect load("progress").report().lines()[1]
    == "full-pipe     Full pipes                   ✓✗✗       41.5%"
}

test "only the last eight answers count, even if the file has more" {
  answers = "false,false,false,true,true,true,true,true,true,true,true"
  io.save("progress", `{"recent":[["leftovers",[` + answers + "]]]}")
  expect load("progress").misses(:leftovers) == 0 and not load("progress").report().contains("✗")
}

test "a file from before the wiring topic opens, and keeps its marks" {
  io.save("progress", `{"recent":[["spare_reader",[true,false]]]}`)
  save("progress", marks(:wiring, false, 2))
  expect load("progress").misses(:spare_reader) == 1 and load("progress").misses(:wiring) == 2
}

test "a damaged file is reported, and left as it is" {
  io.save("progress", "oops")
  expect load("progress") fails Damaged { .. }
  expect save("progress", marks(:leftovers, true, 1)) fails Damaged { .. }
  expect io.read_text("progress") == "oops"
}

test "lessons that save at the same time lose no mark" {
  _ = tasks.map(Topic.all, topic => save("progress", marks(topic, false, 1)))
  expect Topic.all.all(topic => load("progress").misses(topic) == 1)
}

test "a failing disk leaves the old marks or the new ones" {
  save("progress", marks(:leftovers, false, 1))
  simulate(() => {
    save("progress", marks(:leftovers, false, 2)) catch io.Error(_) {}
  })

  Disk.restart(Sim.below(9))
  expect load("progress").misses(:leftovers) is 1 | 3
}
