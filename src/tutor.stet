// The lesson: sets one puzzle or sandbox after another, until the student leaves.
import random
import ./attempt { play }
import ./lab
import ./orders { PipeCount, all_ends }
import ./progress
import ./prompts { help, pause }
import ./puzzles { Puzzle }
import ./student { say }
import ./topics { Topic }

// Sets puzzles until the student leaves. Without `only_topic`, their mistakes choose the topics.
pub fn run_puzzles(only_topic: Topic?, first_seed: u32, progress_file: Path) {
  var number = 1, seed = first_seed, lottery = random.stream(first_seed, 1)
  loop {
    record = progress.load(progress_file)
    topic = only_topic else record.choose_topic(edit lottery)
    var rng = random.new(seed)
    puzzle = puzzles.generate(topic, lab.stop_and_measure_capacity(), edit rng)
    if number == 1 and record.recent.is_empty() { say(help) }
    say("\nPuzzle {number}", :heading)
    while play(puzzle, topic, progress_file) is :again {
      say("\nPuzzle {number}, afresh", :heading)
    }

    say("To repeat that puzzle: --topic {topic.word()} --seed {seed}")
    _ = pause(:after_puzzle, progress_file)
    number += 1
    seed = u32(lottery.below(short_seeds))
  }
}

// The seeds that the tutor picks are below this, so that they're easy to type.
pub const short_seeds = 100_000

// With no pipes, the sandbox has just a shell.
fn sandbox_with(pipe_count: PipeCount) -> Puzzle {
  if pipe_count == 0 {
    return Puzzle {
      story: "sh is alone, and has nothing open but the terminal.",
      names: ["sh"],
      pipe_count,
      challenge: "Can you wire up cat | wc, so that wc sees end of input?",
    }
  }

  names: List<Text> = ["ann", "bob", "eve"]
  Puzzle {
    story: "Three processes have just been forked, so each holds every end.",
    names,
    pipe_count,
    kept: names.flat_map(name => all_ends(pipe_count).map(end => (copy name, end))),
    challenge: "Can you get bob's read to return end of input?",
  }
}

pub fn run_sandbox(pipe_count: PipeCount, progress_file: Path) {
  sandbox = sandbox_with(pipe_count)
  if progress.load(progress_file).recent.is_empty() { say(help) }
  loop {
    say("\nSandbox", :heading)
    _ = play(sandbox, none, progress_file)
  }
}
