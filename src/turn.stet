// One turn of a lesson: predict, carry out the order, and then see how the prediction did.
import unicode/wrapping
import ./answers { Answer, right_answer }
import ./board { Board }
import ./lab
import ./marking { Mark }
import ./orders { Order }
import ./picture
import ./progress
import ./quiz { Question }
import ./reasons { reason, why_unmarked }
import ./student { Tone, say }
import ./syntax

// Returns whether the order was carried out. Does nothing if the student withdraws it.
pub fn take_turn(
  edit board: Board,
  order: Order,
  progress_file: Path,
  redraw: fn(Board) fails lab.Trouble,
) -> Bool {
  // Nothing is marked or saved unless every child that was asked has answered.
  claim before give_feedback(_, _, _, _) { lab.perform returned _ }
  claim before progress.save(_, _) { lab.perform returned _ }

  // Marks come from the order that was carried out, and the board as it left it.
  claim before give_feedback(_, _, judged, marked) {
    every lab.perform(left, done) returned _ { judged == done and marked == left }
  }

  // What's marked is the student's own guess at that question, and just those marks are saved.
  claim before give_feedback(asked, guess, _, _) { ask_prediction(asked) returned some(guess) }
  claim before progress.save(_, saved) {
    (every mark in saved { give_feedback returned some(mark) })
      and every give_feedback returned given {
        if given is some(mark) { saved.has(mark) }
      }
  }

  // Once the order is carried out, no prediction is passed over, and the marks do get saved.
  claim before progress.save(_, _) { give_feedback.calls.size == ask_prediction.calls.size }
  claim if succeeds {
    after lab.perform(_, _) returned _ { progress.save returned _ }
  }

  claim if succeeds { result == (lab.perform returned _) }
  claim before lab.perform(_, done) { done == order }

  // It asks for nothing but predictions.
  claim if last student.ask(label) returned _ { label == "predict> " }

  var predictions = List<(Question, Answer)>()
  for question in quiz.questions(order, board) {
    invariant every (asked, guess) in predictions { ask_prediction(asked) returned some(guess) }

    predictions.push((question, ask_prediction(question, board) else return false))
  }

  events = lab.perform(edit board, order)  // allow(slow-guard): a board has only a few processes

  // The picture comes first, or it would push the verdict off a small screen.
  redraw(board)
  if order.call is :pipe { say(picture.narrate_new_pipe(order.process, board)) }
  for event in events { say(picture.narrate(event)) }
  for question in predictions.map(prediction => prediction.0) {
    if question.subject is :read(name) | :write(name) and board.blocked_call(name) is some(call) {
      say("{name} is {picture.blocked(call)}.")
    }
  }

  marks =
    predictions.filter_map(((question, guess)) => give_feedback(question, guess, order, board))
  progress.save(progress_file, marks)
  true
}

fn ask_prediction(question: Question, board: Board) -> Answer? {
  say_wrapped(question.wording(board), :heading)
  say("Answer {syntax.answer_choices(question.subject)}.")
  loop {
    line = student.ask("predict> ")
    if line == "back" { return none }
    if syntax.parse_answer(line, question.subject) is some(guess) { return guess }
    say("Answer {syntax.answer_choices(question.subject)}, or type back.")
  }
}

fn give_feedback(question: Question, guess: Answer, order: Order, board: Board) -> Mark? {
  spec is_right = guess == right_answer(question, board)
  spec is_excused = marking.excuses(question, guess, order, board)

  // The student is told and recorded as wrong just when their guess is neither right nor excused.
  claim before say_wrapped(text, _) { text.starts_with("✗") == not (is_right or is_excused) }
  claim say_wrapped.calls.size == 1
  claim (result is some(given) and not given.is_right) == not (is_right or is_excused)

  // An excused guess gets no credit either.
  claim before say_wrapped(text, _) { text.starts_with("✓") == is_right }
  claim if is_excused { result is none }

  about = match question.subject {
    :read(name) | :write(name) => copy name
    :is_at_end | :is_broken | :open_ends(_) => orders.pipe_name(question.pipe)
  }

  mark = marking.mark(question, guess, order, board)
  if guess == right_answer(question, board) {
    say_wrapped("✓ Right about {about}. {reason(question, board)}", :good)
  } else if mark is some(miss) {
    say_wrapped("✗ Wrong about {about}. {reason(question, board)}", :bad)
    say("  {miss.topic.rule}")
  } else {
    say_wrapped(
      "Your prediction about {about} wasn't marked. {why_unmarked(question, board)}",
      :plain,
    )
  }

  mark
}

fn say_wrapped(text: Str, tone: Tone) {
  say(wrapping.at_spaces(text, 78.0, word => F64(word.char_count())).join("\n  "), tone)
}
