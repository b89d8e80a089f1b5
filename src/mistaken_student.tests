// A student who predicts rightly, but for one fixed wrong belief.
import ./board { Board }
import ./orders { reading_end, writing_end }
import ./puzzles { Puzzle }
import ./quiz { Answer, Question }
import ./topics { Topic }

// `board` is as the order left it.
pub fn guess(weakness: Topic, question: Question, puzzle: Puzzle, board: Board) -> Answer {
  answer = question.answer(board)
  pipe = board.pipes[question.pipe]
  readers = board.ends.processes_with(reading_end(question.pipe))
  writers = board.ends.processes_with(writing_end(question.pipe))
  goal = puzzle.goals
      .filter_map(each => if each is :task(task) { task } else { none })
      .first_where(each => each.pipe == question.pipe)
    else panic("every pipe has a reader with a goal")
  is_about_input = question.subject is :read(_) | :is_at_end
  is_empty = is_about_input and pipe.queued.is_empty() and answer is not :bytes(_)
  ended: Answer = if question.subject is :is_at_end { :yes } else { :end_of_input }
  match (weakness, answer) {
    (:spare_writer, _)
      if is_empty
        and not writers.has(puzzle.names[question.pipe])
        and not writers.has(goal.process) => ended
    (:own_writer, _) if is_empty and writers == [goal.process] => ended
    (:leftovers, _) if is_about_input and writers.is_empty() => ended
    (:end_of_input, :end_of_input) | (:broken_pipe, :broken) => :blocks
    (:byte_stream, :bytes(count)) => :bytes(count + 1)
    (:full_pipe, :blocks) if not is_about_input => :finishes
    (:spare_reader, :blocks) if not is_about_input and not readers.has(goal.process) => :broken
    else => answer
  }
}
