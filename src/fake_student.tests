// A student who types prepared lines, and then leaves.
import ./student { Student, Tone }

pub shared type FakeStudent { pub lines: List<Text> = [], pub screen: Text = "" }

pub FakeStudent is Student {
  fn show(edit self, text: Str, _tone: Tone) { @screen.add("{text}\n") }

  fn ask(edit self, label: Str) -> Student.ask {
    if @lines.is_empty() { return :left }
    line = @lines.remove(0)
    @screen.add("{label}{line}\n")
    :typed(line)
  }
}
