import system { FakeDisk }
import ./board { Process }
import ./fake_children { FakeChildren, fake_capacity }
import ./fake_student { FakeStudent }
import ./lab { Children }
import ./student { Student }

with Children = FakeChildren {},
  Student = FakeStudent {},
  Fs, Disk, FileInfo, FileControl = FakeDisk.new()

type Mode = topic(Topic) | any_topic | sandbox | alone

fn Mode.run(self) {
  match self {
    :topic(topic) => run_puzzles(topic, 1, "progress")
    :any_topic => run_puzzles(none, 1, "progress")
    :sandbox => run_sandbox(1, "progress")
    :alone => run_sandbox(0, "progress")
  }
}

// Types the lines, which have semicolons between them, and then leaves. Returns the whole screen.
fn lesson(mode: Mode, lines: Str) -> Text {
  Student.lines = lines.split(';').map(line => copy line.trim())
  expect mode.run() fails student.Left {}
  Student.screen
}

test "a solved puzzle is followed by another" {
  screen = lesson(:topic(:broken_pipe), "head read 3 20; 20; blocks; head exit; epipe;; quit")
  expect screen.contains("Goal [x] seq learns") and screen.contains("Solved!")
  expect screen.contains("--topic broken-pipe --seed 1") and screen.contains("Puzzle 2")
  expect not screen.contains("✗")
}

test "a lost puzzle counts as a mistake, and starts again" {
  screen = lesson(:topic(:broken_pipe), "head exit; epipe;; quit")
  expect screen.contains("can't be finished now.\nhead still needed its reading end of pipe a.")
  expect screen.contains("afresh") and not screen.contains("Puzzle 2")
  expect progress.load("progress").misses(:broken_pipe) == 1
}

test "a child's death marks nothing, and starts the puzzle again" {
  Children.ask.answer_next(:failed(:died("eve")))
  screen = lesson(:sandbox, "ann write 4 hi; epipe;; quit")
  expect screen.contains("eve ended without being told to. Your prediction wasn't marked.")
  expect Children.start.calls.size == 2 and progress.load("progress").recent.is_empty()
}

test "the first hint is the topic's rule, and the second is an order" {
  screen = lesson(:topic(:broken_pipe), "hint; hint")
  expect screen.contains("order> hint\nOnce every reading end is closed")
  expect screen.count("Try: ") == 1 and screen.contains("Try: head read 3 64")
}

test "puzzles concentrate on the mistake that was made in the sandbox" {
  _ = lesson(:sandbox, "bob close 4; yes; bob read 3 1; eof; ann close 4; eof; ann exit; eof")
  screen = lesson(:any_topic, "skip;;".repeat(40))
  expect screen.count("To repeat") == 40 and screen.count("--topic spare-writer") > 20
}

test "a new pipe gets the next letter and the lowest free numbers, and asks nothing" {
  screen = lesson(:alone, "sh pipe; sh pipe; sh close 4; yes; sh pipe")
  expect screen.contains("sh made pipe a, and got 3 for reading and 4 for writing.")
  expect screen.contains("sh made pipe b, and got 5 for reading and 6 for writing.")
  expect screen.contains("sh made pipe c, and got 4 for reading and 7 for writing.")
  expect screen.count("predict> ") == 1
}

test "there are 26 pipes at most" {
  screen = lesson(:alone, "sh pipe;".repeat(27))
  expect screen.count("sh made pipe") == 26
  expect screen.contains("pipe z, and got 53 for reading and 54 for writing.")
  expect screen.contains("There can be only 26 pipes")
}

test "a pipe that the system refuses starts the sandbox again" {
  Children.ask.answer_next(:replied(:failed("too many open files")))
  expect lesson(:alone, "sh pipe;").contains("The pipe couldn't be made: too many open files.")
  expect Children.start.calls.size == 2
}

test "a pipe of another capacity starts the sandbox again, or ends it before the first picture" {
  Children.coming_capacities = [fake_capacity / 8]
  screen = lesson(:alone, "sh pipe;")
  expect screen.contains("order> sh pipe\nLinux gave a pipe a different size. This account may")
  expect screen.count("sh is alone") == 2 and not screen.contains("holds up to")

  Children.coming_capacities = [fake_capacity / 8, fake_capacity]
  expect run_sandbox(2, "progress") fails lab.Trouble.different_capacity
  expect not Student.screen.contains("holds up to")
}

test "a pipe that's made after a fork isn't shared" {
  screen = lesson(
    :alone,
    "sh fork kid; sh pipe; kid pipe; sh write 4 hi; ok; kid read 3 5; blocks; kid fork x",
  )
  expect screen.contains("sh made pipe a, and got 3 for reading and 4 for writing.")
  expect screen.contains("kid made pipe b, and got 3 for reading and 4 for writing.")
  expect screen.count("✓") == 2 and Children.buffers == [copy "hi".bytes, []]
  expect screen.contains("kid fork x\nkid is blocked.") and Children.names == ["sh", "kid"]
}

test "there are eight processes at most, counting those that have exited" {
  forks = ["a", "b", "c", "d", "e", "f", "g", "h"].map(name => "sh fork {name}").join(";")
  screen = lesson(:alone, "{forks}; a exit; sh fork h; sh fork a")
  expect Children.names.size == 8 and screen.count("There can be only 8 processes") == 2
  expect screen.contains("The name a is taken.")
}

test "a child that can't be started marks nothing, and starts the sandbox again" {
  Children.fork.answer_next(each(:failed(:cannot_start("no room")), :timed_out, :malformed))
  screen = lesson(:alone, "sh pipe; sh fork kid; 2;")
  expect screen.contains("Your prediction wasn't marked.") and not screen.contains("kid:4")
  expect Children.start.calls.size == 2 and progress.load("progress").recent.is_empty()
}

// Returns what the tutor said to each line that was typed at `order>`, up to its next prompt.
fn replies(screen: Str, line: Str) -> List<Text> {
  parts = screen.split_text("order> {line}\n").list()
  parts[1..].map(part => copy part.cut_text("order> ").0)
}

test "each hint in a sandbox gives its challenge" {
  (mode, challenge) = each(
    (Mode.sandbox, "Can you get bob's read to return end of input?"),
    (Mode.alone, "Can you wire up cat | wc, so that wc sees end of input?"),
  )
  answer = "There's no goal here. {challenge}\n"
  expect replies(lesson(mode, "hint; hint"), "hint") == [answer, answer]
}

test "a skip in the sandbox brings a new one, with no pause and nothing to undo" {
  screen = lesson(:sandbox, "ann write 4 hi; ok; skip; undo")
  fresh = replies(screen, "skip")[0]
  expect fresh.starts_with("\nSandbox\n") and fresh.contains("(empty)")
  expect replies(screen, "undo") == ["Nothing to undo.\n"] and not screen.contains("next> ")
}

test "a question mark is help in place of an order, but not at a pause" {
  screen = lesson(:topic(:broken_pipe), "?; help; head exit; e; ?")
  expect replies(screen, "?") == ["{help}\n"] and replies(screen, "help") == ["{help}\n"]
  expect screen.count("✓") == 1 and screen.contains("This can't be finished now.")
  expect screen.ends_with("next> ?\nPress Enter for another try, or type undo or quit.\n")
}

test "a prediction can be one letter, in either case" {
  screen = lesson(:sandbox, "ann write 4 hi; O; bob close 3; n; eve read 3 5; 2; eve read 3 5; B")
  expect screen.count("✓") == 4
}

test "an undo takes back the last order, and then there's nothing to undo" {
  screen = lesson(:sandbox, "show; undo; ann read 3 5; blocks; undo; undo")
  first_picture = replies(screen, "show")[0]
  expect replies(screen, "undo")
    == ["Nothing to undo.\n", "Took back: ann read 3 5\n{first_picture}", "Nothing to undo.\n"]
  expect Children.start.calls.size == 2
}

test "undoing an interrupt gives the call back its place in the line" {
  screen = lesson(
    :sandbox,
    "ann read 3 5; blocks; bob read 3 2; blocks; blocks; ann interrupt; undo;"
      + "eve write 4 hello; ok; 5; blocks",
  )
  expect screen.count("✓") == 6 and screen.contains("ann's read returned 5 bytes: hello")
}

test "an undo passes over refused and withdrawn orders, and other words" {
  screen = lesson(
    :sandbox,
    "ann read 3 5; blocks; ann close 4; bob close 4; back; hint; show; help; progress;; oops; undo",
  )
  expect replies(screen, "undo")[0].starts_with("Took back: ann read 3 5\n")
}

test "a mark outlasts its order's undo, and the order is marked again" {
  screen = lesson(:sandbox, "ann read 3 5; eof; progress; undo; progress; ann read 3 5; blocks")
  reports = replies(screen, "progress")
  expect reports[0] == reports[1] and reports[1].count("✗") == 1
  recent = progress.load("progress").recent
  expect recent.keys() == [:own_writer] and recent[:own_writer] == [false, true]
}

test "neither a puzzle's opening nor an order from before a restart can be undone" {
  screen = lesson(:topic(:wiring), "undo; sh fork kid; 2; restart; undo")
  expect screen.contains("These calls built it") and screen.contains("kid:4")
  expect replies(screen, "undo") == ["Nothing to undo.\n", "Nothing to undo.\n"]
}

test "a process can be named undo" {
  screen = lesson(:alone, "sh fork undo; undo pipe; undo")
  expect screen.contains("undo made pipe a") and screen.contains("Took back: undo pipe\n")
}

test "undo isn't a prediction" {
  screen = lesson(:sandbox, "ann write 4 hi; ok; bob read 3 5; undo; 2")
  expect screen.contains("or type back.") and screen.count("✓") == 2
  expect not screen.contains("Took back") and not screen.contains("Nothing to undo")
}

test "an undo names the order as it was typed, but prints no control character" {
  screen = lesson(:sandbox, "ann fill 4 10; ok; ann write 4 a\u{1b}b; ok; undo; undo")
  expect replies(screen, "undo").map(reply => copy reply.cut('\n').0)
    == ["Took back: ann write 4 a\u{fffd}b", "Took back: ann fill 4 10"]
}

test "an undo whose children can't start begins the sandbox again" {
  Children.start.answer_next(:started([Process { name: "sh", pid: 1 }], fake_capacity, []))
  Children.start.answer_next(each(:failed(:cannot_start("no room")), :timed_out, :malformed))
  screen = lesson(:alone, "sh pipe; undo;; undo")
  expect screen.contains("Press Enter for a fresh start") and not screen.contains("Took back")
  expect screen.count("sh is alone") == 2 and screen.contains("Nothing to undo.")
}

test "an undo takes back the order that lost a puzzle, and the mistake stays" {
  screen =
    lesson(:topic(:broken_pipe), "head read 3 1; 1; blocks; show; head exit; epipe; undo; undo")
  expect screen.contains(
    "Press Enter for another try, or type undo or quit.\nnext> undo\n"
      + "Took back: head exit\n{replies(screen, "show")[0]}order> "
  )
  expect replies(screen, "undo")[0].starts_with("Took back: head read 3 1\n")
  expect not screen.contains("afresh") and not screen.contains("✗")
  expect progress.load("progress").misses(:broken_pipe) == 1
}

test "losing again after an undo is another mistake, and Enter leaves nothing to undo" {
  screen = lesson(:topic(:broken_pipe), "head exit; epipe; undo; head exit; epipe;; undo")
  expect screen.contains("afresh") and replies(screen, "undo") == ["Nothing to undo.\n"]
  expect progress.load("progress").recent[:broken_pipe] == [true, false, true, false]
}

test "there's nothing to undo once a puzzle is solved or skipped, and the pause goes on" {
  ending = each("head read 3 20; 20; blocks; head exit; epipe", "head read 3 1; 1; blocks; skip")
  screen = lesson(:topic(:broken_pipe), "{ending}; undo; undo;")
  refusals = "next> undo\nNothing to undo.\n".repeat(2)
  expect screen.contains("another puzzle, or type quit.\n{refusals}next> \n\nPuzzle 2")
}

test "there's nothing to undo at the pause after a child's death" {
  Children.ask.answer_next(:replied(:made_pipe(fake_capacity)))
  Children.ask.answer_next(:failed(:died("sh")))
  screen = lesson(:alone, "sh pipe; sh pipe;undo;")
  expect screen.contains("fresh start, or type quit.\nnext> undo\nNothing to undo.\nnext> \n")
  expect Children.start.calls.size == 2
}

test "only Enter brings the next puzzle" {
  screen =
    lesson(:topic(:broken_pipe), "head read 3 20; 20; blocks; head exit; epipe; progress; skip;")
  offer = "Press Enter for another puzzle, or type quit.\n"
  report = progress.load("progress").report()
  expect screen.contains("{offer}next> progress\n{report}\nnext> skip\n{offer}next> \n\nPuzzle 2")
}

table Pause | lines: Str                                     | offer: Str {
  solved    | "head read 3 20; 20; blocks; head exit; epipe" | "another puzzle, or type quit"
  skipped   | "skip"                                         | "another puzzle, or type quit"
  lost      | "head exit; epipe"                             | "another try, or type undo or quit"
  trouble   | "head fork kid; 1"                             | "a fresh start, or type quit"
}

const slips: List<Text> = ["udno", "Undo", "undo it", "hint", "show", "skip", "restart", "seq exit"]

test "every pause outlasts help, progress and any stray line" (words: List<Text>) {
  reached = each(Pause.all)
  strays = slips + words.map(word => "x{word.replace("\n", "")}x")
  Student.lines = reached.lines.split(';').map(line => copy line.trim())
  Student.lines += strays + ["help", "progress", " "]
  if reached is :trouble { Children.fork.answer_next(:failed(:cannot_start("no room"))) }
  expect run_puzzles(:broken_pipe, 1, "progress") fails student.Left {}

  offer = "Press Enter for {reached.offer}.\n"
  refusals = strays.map(line => "next> {line}\n{offer}").join("")
  answers = "next> help\n{help}\nnext> progress\n{progress.load("progress").report()}\n"
  expect Student.screen.contains("{offer}{refusals}{answers}next>  \n\nPuzzle ")
}

test "the spaces around an order, a prediction or a command are dropped" {
  Student.lines = [" ann close 4 ", " no ", " undo "]
  expect run_sandbox(1, "progress") fails student.Left {}
  expect Student.screen.count("✓") == 1 and Student.screen.contains("Took back: ann close 4\n")
}

// Between them, these reach every prompt.
const entries: List<Text> = ["head read 3 20", "20", "blocks", "head exit", "epipe", "", "quit"]

fn screen_for(lines: [Text], progress_file: Path) -> Text {
  with Student = FakeStudent { lines } {
    expect run_puzzles(:broken_pipe, 1, progress_file) fails student.Left {}
    Student.screen
  }
}

test "at every prompt, two lines are refused and change nothing, but blank ones don't count" {
  at = each(0..entries.size)
  blank = each("\n", "\n \t\n", "\r\n\u{a0}\n")
  usable: List<Text> = ["seq write 4 hi", "20", "back", "undo", "quit"]
  two = "{each(usable)}{blank}{each(usable)}"
  one = "{blank}{entries[at]}{blank}"
  screen = screen_for(entries[..at] + [two, one] + entries[at + 1..], "pasted")

  // Apart from the refusal, it's the lesson of a student who pasted nothing.
  label = ["order> ", "predict> ", "predict> ", "order> ", "predict> ", "next> ", "order> "][at]
  refusal = "{label}{two}\nGive one line at a time.\n{label}{one}\n"
  expect screen.contains(refusal)
  expect screen.replace(refusal, "{label}{entries[at]}\n") == screen_for(entries, "typed")
  expect progress.load("pasted") == progress.load("typed")
}
