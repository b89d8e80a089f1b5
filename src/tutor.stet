// The lesson: sets puzzles, and takes the student's orders until each is solved.
import printf
import random
import ./board { Board }
import ./goals { Stakes, standing }
import ./journal { Journal }
import ./lab
import ./orders { Order, PipeCount, all_ends }
import ./picture
import ./progress
import ./prompts { help, nothing_to_undo, pause }
import ./puzzles { Puzzle }
import ./quiz { Mark }
import ./student { say }
import ./syntax
import ./topics { Topic }
import ./turn

// Sets puzzles until the student leaves. Without `only_topic`, their mistakes choose the topics.
pub fn run_puzzles(only_topic: Topic?, first_seed: u32, progress_file: Path) {
  var number = 1, seed = first_seed, lottery = random.stream(first_seed, 1)
  loop {
    record = progress.load(progress_file)
    topic = only_topic else record.choose_topic(edit lottery)
    var rng = random.new(seed)
    puzzle = puzzles.generate(topic, lab.pipe_capacity(), edit rng)
    if number == 1 and record.recent.is_empty() { say(help) }
    say("\nPuzzle {number}", :heading)
    while play(puzzle, topic, progress_file) is :again {
      say("\nPuzzle {number}, afresh", :heading)
    }

    say("To repeat that puzzle: --topic {topic.word()} --seed {seed}")
    _ = pause(:after_puzzle, progress_file)
    number += 1
    seed = u32(lottery.below(short_seeds))
  }
}

// The seeds that the tutor picks are below this, so that they're easy to type.
pub const short_seeds = 100_000

// With no pipes, the sandbox has just a shell.
fn sandbox_with(pipe_count: PipeCount) -> Puzzle {
  if pipe_count == 0 {
    return Puzzle {
      story: "sh is alone, and has nothing open but the terminal.",
      names: ["sh"],
      pipe_count,
      idea: "Can you wire up cat | wc, so that wc sees end of input?",
    }
  }

  names: List<Text> = ["ann", "bob", "eve"]
  Puzzle {
    story: "Three processes have just been forked, so each holds every end.",
    names,
    pipe_count,
    kept: names.flat_map(name => all_ends(pipe_count).map(end => (copy name, end))),
    idea: "Can you get bob's read to return end of input?",
  }
}

pub fn run_sandbox(pipe_count: PipeCount, progress_file: Path) {
  sandbox = sandbox_with(pipe_count)
  if progress.load(progress_file).recent.is_empty() { say(help) }
  loop {
    say("\nSandbox", :heading)
    _ = play(sandbox, none, progress_file)
  }
}

type Ending = again | move_on

// Plays one attempt, with new children. The sandbox is a puzzle with no topic and no goals.
fn play(puzzle: Puzzle, topic: Topic?, progress_file: Path) -> Ending {
  // Only an order that the student typed in this attempt, and that was carried out, can be undone.
  claim before Journal.record(_, line, order, _) {
    last understand(typed, _) returned some(understood)
      and typed == line
      and understood == order
      and last turn.take_turn(_, taken, _, _) returned true
      and taken == order
  }

  // No such order is left out, or an undo would take it back along with the one before.
  claim before undo(_, _, _) {
    Journal.record.calls.size == turn.take_turn.calls.count(call => call.result == true)
  }

  // Nothing is taken back unless the student has just asked for it, and then only once.
  claim before undo(_, _, _) {
    last student.ask returned "undo"
      and undo.calls.size < student.ask.calls.count(call => call.result == "undo")
  }

  var board = puzzle.set_up(), journal = Journal.new(), has_had_hint = false
  say(puzzle.story)
  show(puzzle, board)
  say("Type an order, or else help, hint or quit.")
  loop {
    match prompts.read_command(progress_file) {
      :show => show(puzzle, board) catch lab.Trouble(trouble) {
        return give_up(trouble.message(), progress_file)
      }
      :restart => return :again
      :skip => return :move_on
      :undo => undo(puzzle, edit journal, edit board) catch lab.Trouble(trouble) {
        return give_up(trouble.message(), progress_file)
      }
      :hint => {
        say(hint(puzzle, topic, board, has_had_hint))
        has_had_hint = true
      }
      :order(line) => {
        order = understand(line, board) else continue
        stakes = Stakes.new(puzzle.goals, board)
        was_carried_out = turn.take_turn(
          edit board,
          order,
          progress_file,
          now => show(puzzle, now),
        ) catch lab.Trouble(trouble) {
          return give_up("{trouble.message()} Your prediction wasn't marked.", progress_file)
        }

        if not was_carried_out { continue }
        journal.record(line, order, board)
        about = topic else continue
        match standing(puzzle.goals, board) {
          :open(_) => {}
          :solved => {
            say("Solved!", :good)
            say(about.rule)
            return :move_on
          }
          :lost => {
            lose(stakes.why_lost(order, board), about, progress_file)
            if pause(:after_loss, progress_file) is :go_on { return :again }
            undo(puzzle, edit journal, edit board) catch lab.Trouble(trouble) {
              return give_up(trouble.message(), progress_file)
            }
          }
        }
      }
    }
  }
}

fn undo(puzzle: Puzzle, edit journal: Journal, edit board: Board) {
  claim Journal.undo.calls.size == 1

  // No mark is saved, and no file is used in any other way, except to start the children.
  claim never uses progress.save
  claim never uses files except [lab.Children]

  line = journal.undo(puzzle, edit board) else return say(nothing_to_undo)
  say("Took back: {printf.replace_control_chars(line)}")
  show(puzzle, board)
}

fn give_up(why: Str, progress_file: Path) -> Ending {
  say(why)
  _ = pause(:after_trouble, progress_file)
  :again
}

fn understand(line: Str, board: Board) -> Order? {
  syntax.parse_order(line, board) catch syntax.BadOrder(bad) {
    say(bad.message)
    return none
  }
}

fn show(puzzle: Puzzle, board: Board) {
  lab.check_alive()
  say("\n{picture.draw(board)}\n")
  for goal in puzzle.goals { say(goal.status(board)) }
  if not puzzle.goals.is_empty() { say("") }
}

// The first hint gives the idea, and only later ones give an order.
fn hint(puzzle: Puzzle, topic: Topic?, board: Board, has_had_hint: Bool) -> Text {
  (some(about), :open(next)) =
    (topic, standing(puzzle.goals, board)) else return "There's no goal here. {puzzle.idea}"
  if has_had_hint { return "Try: {syntax.spell(next)}" }
  "{about.rule}\nType hint again for an order to try."
}

// Losing counts as a mistake in the puzzle's topic, even if the order is then taken back.
fn lose(why: Str, topic: Topic, progress_file: Path) {
  say("This can't be finished now.", :bad)
  say(why)
  progress.save(progress_file, [Mark { topic, is_right: false }])
}
