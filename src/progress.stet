// What this student has been getting wrong, which decides what their puzzles are about.
import io
import json { Json }
import random
import settings
import ./marking { Mark }
import ./topics { Topic }

// Only this many of a topic's latest answers count, so an old mistake can be worked off.
const remembered = 8

// For each topic, whether each recent answer was right, oldest first.
pub data Progress { recent: Map<Topic, List<Bool>> = Map() }
Progress is Json { is_saved = true }

fn Progress.record(edit self, mark: Mark) {
  // The mark joins its own topic's latest eight answers, and no other topic's change.
  claim @answers(mark.topic) == (old self).answers(mark.topic).last_items(7) + [mark.is_right]
  claim every other: Topic {
    other == mark.topic or @answers(other) == (old self).answers(other)
  }

  // A mistake always counts, and a right answer never counts against the student.
  claim if mark.is_right {
    @misses(mark.topic) <= (old self).misses(mark.topic)
  } else {
    @misses(mark.topic) >= 1
  }

  answers = @answers(mark.topic) + [mark.is_right]
  @recent[mark.topic] = answers.last_items(remembered)
}

fn Progress.answers(self, topic: Topic) -> List<Bool> {
  saved = @recent.get(topic) else return []
  saved.last_items(remembered)
}

pub fn Progress.misses(self, topic: Topic) -> Int {
  claim result <= 8

  @answers(topic).count(is_right => not is_right)
}

// Misses are squared, so that a repeated mistake stands out from a slip. A topic that's new ranks
// between a mastered one and one with a single miss.
fn Progress.weight(self, topic: Topic) -> Int {
  claim result >= 1

  misses = @misses(topic)
  if @answers(topic).is_empty() { 3 } else { 1 + 4 * misses * misses }
}

// Returns the lottery from which the next puzzle's topic is drawn.
fn Progress.tickets(self) -> List<Topic> {
  claim every topic: Topic { result.count(ticket => ticket == topic) == @weight(topic) }

  var tickets = List<Topic>()
  for at, topic in Topic.all {
    invariant every each: Topic {
      tickets.count(ticket => ticket == each) == if Int(each) < at { @weight(each) } else { 0 }
    }

    tickets += List.filled(@weight(topic), topic)
  }

  tickets
}

pub proof fn more_misses_weigh_more(progress: Progress, weak: Topic, strong: Topic) {
  require progress.misses(weak) > progress.misses(strong)
  claim progress.weight(weak) > progress.weight(strong)
}

pub fn Progress.choose_topic(self, edit rng: random.Rng) -> Topic {
  tickets = @tickets()
  tickets[rng.below(tickets.size)]
}

pub fn Progress.report(self) -> Text {
  total = @tickets().size
  var lines: List<Text> = ["{"topic".pad_end(43)}{"recently".pad_end(10)}share of puzzles"]
  for topic in Topic.all.sorted_by(each => -@weight(each)) {
    answers = @answers(topic).map(is_right => if is_right { "✓" } else { "✗" }).join("")
    share = (100.0 * F64(@weight(topic)) / F64(total)).to_fixed(1)
    lines.push("{topic.word().pad_end(14)}{topic.title.pad_end(29)}{answers.pad_end(10)}{share}%")
  }

  lines.join("\n")
}

pub data Damaged { file: Text }

pub fn file() -> Path fails settings.Invalid | io.Error {
  folder = settings.path("XDG_STATE_HOME/pipes-in-slow-motion")
    else settings.path("HOME/.local/state/pipes-in-slow-motion")
    else fail settings.invalid("HOME", "it isn't set")
  io.make_private_folders(folder)
  "{folder}/progress.json"
}

pub fn load(path: Path) -> Progress {
  saved = io.read(path) catch io.Error { reason: :missing, .. } { return Progress {} }
  decode(saved, path)
}

// Adds to what's in the file, since the student may have another lesson open.
pub fn save(path: Path, marks: [Mark]) {
  if marks.is_empty() { return }
  io.update(path, contents => {
    var progress = if contents is some(saved) { decode(saved, path) } else { Progress {} }
    for mark in marks { progress.record(mark) }
    json.encode(progress).into_bytes()
  })
}

fn decode(saved: [u8], path: Path) -> Progress {
  json.decode_saved<Progress>(saved) catch json.Error(_) { fail Damaged { file: path.display() } }
}
