// The things about pipes that students get wrong.

pub table Topic | title: Str                   | rule: Str {
  spare_writer  | "Spare writing ends"         | "A reader sees end of input only when every writing end is closed."
  own_writer    | "A reader's own writing end" | "A reader that holds a writing end of the same pipe waits for itself."
  end_of_input  | "When input ends"            | "Once a pipe is empty and has no writing end, every read returns 0."
  leftovers     | "Bytes outlive their writer" | "Closing a writing end loses nothing. Queued bytes come before end of input."
  byte_stream   | "How much a read returns"    | "A read takes what is queued, up to its count, however it was written."
  full_pipe     | "Full pipes"                 | "A write blocks until all of its bytes fit, and only a read makes room."
  broken_pipe   | "Broken pipes"               | "Once every reading end is closed, a write fails, even one that was blocked."
  spare_reader  | "Spare reading ends"         | "A pipe isn't broken while any reading end is open, even an unused one."
  wiring        | "Copies from fork and dup2"  | "A fork copies every open end, a dup2 copies one, and each copy needs a close."
}

// The name that --topic takes.
pub fn Topic.word(self) -> Text { @name.replace("_", "-") }
