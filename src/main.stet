import cli
import io
import system
import ./child
import ./lab { Children }
import ./orders { PipeCount }
import ./progress
import ./real_children { RealChildren }
import ./student { Keyboard, Student }
import ./tutor

// Pipes in Slow Motion: move bytes between real processes by hand, and predict what happens.
type Mode =
  | sandbox(Sandbox)                       // experiment freely
  | progress                               // show which mistakes you keep making
  | child(descriptors: List<cli.Setting>)  // (the tutor starts its children with this)

data Sandbox {
  pipes: PipeCount = 1,  // how many pipes to make
}

Mode is cli.Cli
Sandbox is cli.Cli

fn main() -> u8 {
  mode = cli.read<Mode>("pipes") catch e { return cli.report(e) }
  run(mode) catch e {
    message = match e {
      student.Left(_) => return 0
      student.Unreadable(problem) => "can't read your input: {problem.reason}"
      lab.Trouble(trouble) => trouble.message()
      progress.Damaged(damaged) => "{damaged.file} is damaged. Remove it to start afresh."
      else => "{e}"
    }

    return io.report(1, "pipes: {system.unquoted_line(message)}")
  }

  0
}

fn run(mode: Mode) {
  with Children = RealChildren.new(), Student = Keyboard.new() {
    match mode {
      :sandbox(options) => tutor.run_sandbox(options.pipes, progress.file())
      :progress => Console.print(progress.load(progress.file()).report())
      :child(descriptors) => child.serve(descriptors.map(number => number.setting()))
    }
  }
}
