// The conversation with the student, a line at a time.
import io
import printf
import screen_io
import system
import terminal
import extra/prompt

pub table Tone | color_code: Str {
  plain        | "0"
  heading      | "1"
  good         | "32"
  bad          | "31"
}

pub port Student {
  show(text: Str, tone: Tone)
  ask(label: Str) within forever -> typed(Text) | left | failed(Text)
}

// The student quit, or their input ended.
pub data Left {}
pub data Unreadable { reason: Text }

pub fn say(text: Str, tone: Tone = :plain) { Student.show(text, tone) }

pub fn ask(label: Str) -> Text {
  // No caller is given two lines, or a part of an entry that had two.
  claim if succeeds {
    not result.has('\n')
      and last Student.ask returned :typed(entry)
      and entry.lines().count(line => not line.is_blank()) <= 1
  }

  loop {
    entry = match Student.ask(label) {
      :typed(text) => text
      :left | :canceled => fail Left {}
      :failed(reason) => fail Unreadable { reason }
      :timed_out | :malformed => fail Unreadable { reason: "no line arrived" }
    }

    // At a terminal, a paste is one entry however many lines it has.
    match entry.lines().filter(line => not line.is_blank()) {
      [] => return ""
      [line] if line.trim() == "quit" => fail Left {}
      [line] => return line.trim()
      else => say("Give one line at a time.")
    }
  }
}

// Has a line editor at a terminal, and reads plain lines anywhere else.
pub type Keyboard { editor: prompt.Input }

pub fn Keyboard.new() -> Keyboard { Keyboard { editor: prompt.Input.new("", []) } }

pub Keyboard is Student {
  fn show(self, text: Str, tone: Tone) {
    if tone is :plain or terminal.palette(:output) is :plain | :no_color {
      Console.print(text)
    } else {
      Console.print("\u{1b}[{tone.color_code}m{text}\u{1b}[0m")
    }
  }

  fn ask(edit self, label: Str) -> Student.ask {
    if not (Terminal.is_terminal(:input) and Terminal.is_terminal(:output)) {
      return read_plain_line(label)
    }

    line = @edit_line(label) catch e {
      return match e {
        terminal.NoTerminal(_) => read_plain_line(label)
        screen_io.Interrupted(_) => :left
        system.FsError(reason) => :failed("{reason}")
      }
    }

    if line is :text(typed) { :typed(typed) } else { :left }
  }
}

fn Keyboard.edit_line(edit self, label: Str) -> prompt.LineResult {
  @editor.label = prompt.Input.new(label, []).label
  terminal.prompt(screen => with screen_io.ScreenIo = screen { @editor.read() })
}

fn read_plain_line(label: Str) -> Student.ask {
  Stdout.write(label)
  _ = Stdout.flush()
  bytes = io.read_stdin_line(system.no_limit) catch e { return :failed("{e}") }
  line = (bytes else return :left).utf8_lossy()

  // Nothing echoes input that comes from a file, and the transcript needs it.
  if not Terminal.is_terminal(:input) { Console.print(printf.replace_control_chars(line)) }
  :typed(line)
}
