// One attempt at a puzzle, from its first picture until it's solved, given up or left.
import printf
import ./board { Board }
import ./goals { Stakes, standing }
import ./journal { Journal }
import ./lab { Trouble }
import ./marking { Mark }
import ./orders { Order }
import ./picture
import ./progress
import ./prompts { Command, is_paused, nothing_to_undo, pause, undos_typed }
import ./puzzles { Puzzle }
import ./student { say }
import ./syntax
import ./topics { Topic }
import ./turn

type Attempt {
  puzzle: Puzzle,
  topic: Topic?,
  board: Board,
  journal: Journal,
  has_had_hint: Bool = false,
}

pub type Ending = again | move_on

// A lost attempt isn't over, since an undo can bring it back.
type State = open | lost | over(Ending)

// Plays one attempt, with new children. The sandbox is a puzzle with no topic and no goals.
pub fn play(puzzle: Puzzle, topic: Topic?, progress_file: Path) -> Ending {
  // Only an order that the student typed in this attempt, and that was carried out, can be undone.
  claim before Journal.record(_, line, order, _) {
    last understand(typed, _) returned some(understood)
      and typed == line
      and understood == order
      and last turn.take_turn(_, taken, _, _) returned true
      and taken == order
  }

  // No such order is left out, or an undo would take it back along with the one before.
  claim before Attempt.undo(_) {
    Journal.record.calls.size == turn.take_turn.calls.count(call => call.result == true)
  }

  // Nothing is taken back unless the student has just asked for it, and then only once.
  claim before Attempt.undo(_) {
    last student.ask returned "undo" and Attempt.undo.calls.size < undos_typed()
  }

  // It never returns in the middle of a pause, since its caller may set up another attempt.
  claim if succeeds { not is_paused() }

  var attempt = Attempt.begin(puzzle, topic), state = State.open
  loop {
    invariant Attempt.undo.calls.size <= undos_typed()

    command: Command = match state {
      :open => prompts.read_command(progress_file)
      :lost => if pause(:after_loss, progress_file) is :undo { :undo } else { :restart }
      :over(ending) => return ending
    }

    state = attempt.obey(command, progress_file) catch Trouble(trouble) {
      note = if command is :order(_) { " Your prediction wasn't marked." } else { "" }
      say("{trouble.message()}{note}")
      _ = pause(:after_trouble, progress_file)
      return :again
    }
  }
}

fn Attempt.begin(puzzle: Puzzle, topic: Topic?) -> Attempt {
  board = puzzle.set_up()
  say(puzzle.story)
  show(puzzle, board)
  say("Type an order, or else help, hint or quit.")
  Attempt { puzzle, topic, board, journal: Journal.new() }
}

fn Attempt.obey(edit self, command: Command, progress_file: Path) -> State {
  match command {
    :order(line) => return @take_order(line, progress_file)
    :undo => @undo()
    :hint => @give_hint()
    :show => show(@puzzle, @board)
    :restart => return :over(:again)
    :skip => return :over(:move_on)
  }

  :open
}

fn Attempt.take_order(edit self, line: Str, progress_file: Path) -> State {
  order = understand(line, @board) else return :open
  stakes = Stakes.new(@puzzle.goals, @board)
  was_carried_out = turn.take_turn(edit @board, order, progress_file, now => show(@puzzle, now))
  if not was_carried_out { return :open }
  @journal.record(line, order, @board)
  @judge(order, stakes, progress_file)
}

fn understand(line: Str, board: Board) -> Order? {
  syntax.parse_order(line, board) catch syntax.BadOrder(bad) {
    say(bad.message)
    return none
  }
}

// Tells the student if the order has solved the puzzle or lost it.
fn Attempt.judge(self, order: Order, stakes: Stakes, progress_file: Path) -> State {
  topic = @topic else return :open
  match standing(@puzzle.goals, @board) {
    :open(_) => :open
    :solved => {
      say("Solved!", :good)
      say(topic.rule)
      :over(:move_on)
    }
    :lost => {
      say("This can't be finished now.", :bad)
      say(stakes.why_lost(order, @board))

      // Losing counts as a mistake in the puzzle's topic, even if the order is then taken back.
      progress.save(progress_file, [Mark { topic, is_right: false }])
      :lost
    }
  }
}

fn Attempt.undo(edit self) {
  claim Journal.undo.calls.size == 1

  // No mark is saved, and no file is used in any other way, except to start the children.
  claim never uses progress.save
  claim never uses files except [lab.Children]

  line = @journal.undo(@puzzle, edit @board) else return say(nothing_to_undo)
  say("Took back: {printf.replace_control_chars(line)}")
  show(@puzzle, @board)
}

// The first hint gives the topic's rule, and only later ones give an order.
fn Attempt.give_hint(edit self) {
  say(match (@topic, standing(@puzzle.goals, @board)) {
    (some(_), :open(next)) if @has_had_hint => "Try: {syntax.spell(next)}"
    (some(topic), :open(_)) => "{topic.rule}\nType hint again for an order to try."
    else => "There's no goal here. {@puzzle.challenge}"
  })

  @has_had_hint = true
}

fn show(puzzle: Puzzle, board: Board) {
  lab.check_alive()
  say("\n{picture.draw(board)}\n")
  for goal in puzzle.goals { say(goal.status(board)) }
  if not puzzle.goals.is_empty() { say("") }
}
