// The prompts at which the student steers the lesson: `order>`, and `next>` at a pause.
import ./lab
import ./progress
import ./student { say }

pub const help = """
  An order names a process, a call and an end. In the picture, wc:3 is wc's end 3.
    NAME read END COUNT   read up to COUNT bytes         wc read 3 10
    NAME write END TEXT   write the rest of the line     cat write 4 hello
    NAME fill END COUNT   write COUNT bytes in one call  cat fill 4 70000
    NAME close END        close one end                  cat close 4
    NAME exit             exit, which closes every end   cat exit
    NAME interrupt        give up a blocked call         wc interrupt
    NAME pipe             make a new pipe                sh pipe
    NAME fork CHILD       start a child with every end   sh fork cat
    NAME dup2 OLD NEW     close NEW, and copy OLD to it  cat dup2 4 1
  Each process has its own numbers, 0 to 63. At first, 0 to 2 are the terminal.
  When several processes are blocked on one pipe, the first to block goes first.
  A full pipe gets its room back a page at a time, which is usually 4,096 bytes.
  Type undo to take back your last order, and again for the one before.
  You can also type hint, show, restart, skip, progress, help or quit.
  """

pub const nothing_to_undo = "Nothing to undo."

// An `order` is any line that isn't one of the other commands, so it may not make sense.
pub type Command = order(line: Text) | undo | hint | show | restart | skip

// How many times the student has typed `undo`, at any prompt.
pub spec fn undos_typed() -> Int { student.ask.calls.count(call => call.result == "undo") }

pub fn read_command(progress_file: Path) -> Command {
  // The command is an undo just when the student has typed one.
  claim if succeeds and result is :undo { undos_typed() >= 1 }
  claim if succeeds {
    last student.ask(label) returned line
      and label == "order> "
      and (result is :undo) == (line == "undo")
  }

  loop {
    match ask("order> ", progress_file) {
      "" => {}
      "?" => say(help)
      "undo" => return :undo
      "hint" => return :hint
      "show" => return :show
      "restart" => return :restart
      "skip" => return :skip
      line => return :order(line)
    }
  }
}

pub table Pause | can_undo: Bool | offer: Str {
  after_puzzle  | false          | "Press Enter for another puzzle, or type quit."
  after_loss    | true           | "Press Enter for another try, or type undo or quit."
  after_trouble | false          | "Press Enter for a fresh start, or type quit."
}

pub type Choice = go_on | undo

// Whether the latest line was typed at a pause, and wasn't one that leads on from it.
pub spec fn is_paused() -> Bool {
  last student.ask(label) returned line and label == "next> " and line is not "" | "undo"
}

// Lasts until the student has plainly chosen, since going on can't be taken back.
pub fn pause(kind: Pause, progress_file: Path) -> Choice {
  // The choice is the student's own: `undo`, or a blank line to go on.
  claim if succeeds and result is :undo { undos_typed() >= 1 }
  claim if succeeds {
    last student.ask returned line and line == if result is :undo { "undo" } else { "" }
  }

  lab.stop()  // The student may stay away for long, so no child is left waiting.
  say(kind.offer)
  loop {
    match ask("next> ", progress_file) {
      "" => return :go_on
      "undo" => if kind.can_undo { return :undo } else { say(nothing_to_undo) }
      else => say(kind.offer)
    }
  }
}

// Answers `help` and `progress`, which work at both prompts, and returns the first other line.
fn ask(label: Str, progress_file: Path) -> Text {
  loop {
    match student.ask(label) {
      "help" => say(help)
      "progress" => say(progress.load(progress_file).report())
      line => return line
    }
  }
}
