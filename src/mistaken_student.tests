// A student who predicts rightly, but for one fixed wrong belief.
import ./answers { Answer, right_answer }
import ./board { Board }
import ./orders { PipeIndex, reading_end, writing_end }
import ./puzzles { Puzzle }
import ./quiz { Question }
import ./topics { Topic }

// Returns the process that's meant to write to the pipe, and the one that's meant to read it.
fn stages(puzzle: Puzzle, pipe: PipeIndex) -> (Text, Text) {
  for goal in puzzle.goals {
    match goal {
      :task(task) => if task.pipe == pipe { return (puzzle.names[pipe], task.process) }
      :wiring(wiring) => return (wiring.writer, wiring.reader)
    }
  }

  panic("every pipe has a reader with a goal")
}

// `board` is as the order left it.
pub fn guess(weakness: Topic, question: Question, puzzle: Puzzle, board: Board) -> Answer {
  answer = right_answer(question, board)
  pipe = board.pipes[question.pipe]
  readers = board.ends.processes_with(reading_end(question.pipe))
  writers = board.ends.processes_with(writing_end(question.pipe))
  (source, reader) = stages(puzzle, question.pipe)
  is_about_input = question.subject is :read(_) | :is_at_end
  is_empty = is_about_input and pipe.queued.is_empty() and answer is not :bytes(_)
  ended: Answer = if question.subject is :is_at_end { :yes } else { :end_of_input }
  match (weakness, answer) {
    (:spare_writer, _) if is_empty and not writers.has(source) and not writers.has(reader) => ended
    (:own_writer, _) if is_empty and writers == [reader] => ended
    (:leftovers, _) if is_about_input and writers.is_empty() => ended
    (:end_of_input, :end_of_input) | (:broken_pipe, :broken) => :blocks
    (:byte_stream, :bytes(count)) => :bytes(count + 1)
    (:full_pipe, :blocks) if not is_about_input => :finishes
    (:spare_reader, :blocks) if not is_about_input and not readers.has(reader) => :broken
    (:wiring, :ends(count)) => :ends(count - 1)
    else => answer
  }
}
