// Tests the real wait for a child in simulated time, where a stop can outlast any time limit.
import exec { FakeExec, FakeStreams, Script, ScriptStep, Scripts }
import system { FakeDisk, FakeLog }
import ./fake_student { FakeStudent }
import ./orders { Order, filler }
import ./progress
import ./student { Student }
import ./topics { Topic }
import ./turn

with Exec, Scripts = FakeExec.new(),
  Net = FakeStreams.new(),
  Log = FakeLog.new(),
  Student = FakeStudent {},
  Fs, Disk, FileInfo, FileControl = FakeDisk.new()

fn says(reply: Reply) -> ScriptStep { :stdout("{json.encode(reply)}\n") }

const takes_call = ScriptStep.read_until("\n")

// ann starts and writes 10 bytes, so that the record would believe it if her next write blocked.
fn opening() -> List<ScriptStep> { [says(:done), takes_call, says(:accepted(10)), takes_call] }

fn expect_all_right(steps: [ScriptStep], order: Order, predictions: [Text]) {
  Exec.register_once("/proc/self/exe", Script { steps })
  Student.lines = predictions
  with Children = RealChildren.new() {
    var board = lab.start(["ann"], 1)
    _ = lab.perform(edit board, orders.write("ann", 4, filler(10)))
    expect turn.take_turn(edit board, order, "progress", _ => {})
  }

  expect Student.screen.count("✓") == predictions.size
  expect Topic.all.all(topic => progress.load("progress").misses(topic) == 0)
}

// The long write is too long to hand to a child that's stopped.
table Lesson | order: Order                           | prediction: Str | reply: Reply {
  write      | orders.write("ann", 4, filler(5))      | "ok"            | :accepted(5)
  long_write | orders.write("ann", 4, filler(60_000)) | "ok"            | :accepted(60_000)
  read       | orders.read("ann", 3, 3)               | "3"             | :got(copy "012".bytes)
  dup2       | orders.dup2("ann", 4, 1)               | "2"             | :done
  close      | orders.close("ann", 3)                 | "yes"           | :done
}

test "a right prediction gets its ✓, wherever the child stops and for however long" {
  lesson = each(Lesson.all)
  var steps = opening() + [says(lesson.reply), :read_to_end]

  // Stet takes a limit of `forever` or more for none at all.
  steps.insert(each(0..=opening().size), :sleep(each(12s, forever * 2)))
  expect_all_right(steps, lesson.order, [lesson.prediction])
}

test "a fork gets its ✓, wherever the parent or the child stops and for however long" {
  var parent = opening() + [says(:forked(7)), takes_call, says(:done), :read_to_end]
  var child: List<ScriptStep> = [says(:done), ScriptStep.read_to_end]
  pause = ScriptStep.sleep(each(12s, forever * 2))
  if each(true, false) { parent.insert(each(3..=6), pause) } else { child.insert(0, pause) }
  Exec.register("/proc/self/exe", Script { steps: child }, ["--writing=/proc/7/fd/4"])
  expect_all_right(parent, orders.fork("ann", "kid"), ["2"])
}

// FakeExec's own wait for an exit gives up after a day, unlike the real one.
test "a child that's slow to exit costs no mark" {
  expect_all_right(opening() + [:sleep(each(12s, 23h))], orders.exit("ann"), ["yes", "no"])
}
