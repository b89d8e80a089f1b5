// One turn of a lesson: predict, carry out the order, and then see how the prediction did.
import ./board { Board }
import ./lab
import ./orders { Order }
import ./picture
import ./progress
import ./quiz { Answer, Mark, Question }
import ./student { say }

// Returns false if the student took the order back.
pub fn take_turn(edit board: Board, order: Order, progress_file: Path) -> Bool {
  // Nothing is marked or saved unless every child that was asked has answered.
  claim before give_feedback(_, _, _, _) { lab.perform returned _ }
  claim before progress.save(_, _) { lab.perform returned _ }

  var predictions = List<(Question, Answer)>()
  for question in quiz.questions(order, board) {
    predictions.push((question, ask_prediction(question, board) else return false))
  }

  for event in lab.perform(edit board, order) { say(picture.narrate(event)) }
  for question in predictions.map(prediction => prediction.0) {
    if question.subject is :read(name) | :write(name) and board.blocked_call(name) is some(call) {
      say("{name} is {picture.blocked(call)}.")
    }
  }

  marks =
    predictions.filter_map(((question, guess)) => give_feedback(question, guess, order, board))
  progress.save(progress_file, marks)
  true
}

fn ask_prediction(question: Question, board: Board) -> Answer? {
  say(question.wording(board), :heading)
  say("Answer {question.subject.choices()}.")
  loop {
    line = student.ask("predict> ")
    if line == "back" { return none }
    if question.subject.parse_answer(line) is some(guess) { return guess }
    say("Answer {question.subject.choices()}, or type back.")
  }
}

fn give_feedback(question: Question, guess: Answer, order: Order, board: Board) -> Mark? {
  about = match question.subject {
    :read(name) | :write(name) => copy name
    :is_at_end | :is_broken => orders.pipe_name(question.pipe)
  }

  mark = question.mark(guess, order, board)
  if mark is some(miss) and not miss.is_right {
    say("✗ Wrong about {about}. {question.reason(board)}", :bad)
    say("  {miss.topic.rule}")
  } else {
    say("✓ Right about {about}. {question.reason(board)}", :good)
  }

  mark
}
