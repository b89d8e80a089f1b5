import cli
import io
import system
import ./attempt
import ./board
import ./child
import ./lab { Children }
import ./orders { max_pipes }
import ./picture
import ./progress
import ./prompts
import ./real_children { RealChildren }
import ./student { Keyboard, Student }
import ./topics { Topic }
import ./tutor

// Pipes in Slow Motion: move bytes between real processes by hand, and predict what happens.
// With no command, it sets puzzles about the mistakes that you keep making.
data Options {
  topic: Topic?,  // set puzzles about this alone
  seed: u32?,     // repeat a puzzle
  mode: Mode?,
} where mode is none or (topic is none and seed is none), "--topic and --seed are for puzzles"

type Mode =
  | sandbox(Sandbox)   // experiment freely
  | progress           // show which mistakes you keep making
  | child(child.Ends)  // (the tutor starts its children with this)

data Sandbox {
  pipes: Pipes?,  // how many pipes to make, if not just one
  alone: Bool,    // start with just sh, and no pipes
} where not alone or pipes is none, "--alone has no pipes, so it can't go with --pipes"

type Pipes = Int where 1 <= it <= max_pipes

Options is cli.Cli { topic as "--topic", mode as "COMMAND" }
Sandbox is cli.Cli

// No picture is drawn without first looking for a child that has died.
claim before picture.draw(_) inside attempt.show { lab.check_alive returned _ }

// No puzzle or sandbox is set up after a pause whose last line wasn't blank or `undo`.
claim before lab.start(_, _) { not prompts.is_paused() }

// Every prompt goes through `student.ask`, which gives one line at a time.
claim never uses Student.ask except [student.ask]

// A pipe gets on a board only through the two functions whose claims cover its capacity.
claim never uses board.Board.new except [lab.start]
claim never uses board.Board.record_order except [lab.perform]

fn main() -> u8 {
  options = cli.read<Options>("pipes") catch e { return cli.report(e) }
  run(options) catch e {
    message = match e {
      student.Left(_) => return 0
      student.Unreadable(problem) => "can't read your input: {problem.reason}"
      lab.Trouble(trouble) => trouble.message()
      progress.Damaged(damaged) => "{damaged.file} is damaged. Remove it to start afresh."
      child.Failure(:not_started_by_the_tutor) => "only the tutor can start a child"
      else => "{e}"
    }

    return io.report(1, "pipes: {system.unquoted_line(message)}")
  }

  0
}

fn run(options: Options) {
  with Children = RealChildren.new(), Student = Keyboard.new() {
    mode = options.mode else {
      seed = options.seed else u32(Random.below(tutor.short_seeds))
      return tutor.run_puzzles(options.topic, seed, progress.file())
    }

    match mode {
      :sandbox(sandbox) => {
        pipe_count = if sandbox.alone { 0 } else { sandbox.pipes else 1 }
        tutor.run_sandbox(pipe_count, progress.file())
      }
      :progress => Console.print(progress.load(progress.file()).report())
      :child(ends) => child.serve(ends)
    }
  }
}
