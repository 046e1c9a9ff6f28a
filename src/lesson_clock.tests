// Enter leaves a lesson just when it has been on the screen for half a second. These tests use the
// keys, and keep their own time by what the screen shows.
import ./fixtures { day, having_met, words_of }
import ./learner { Learner, on_first_day }

// She begins with a review of あ, and never runs out of lessons.
fn at_review() -> Learner {
  list = "あ かきくけこさしすせそたちつてとなにぬねのはひふへほまみむめもやゆよ"
  Learner(words_of(list), having_met("あ"), day("03-02"), 1)
}

fn Learner.signs_met(self) -> Int { @app.drill.progress.readings.size }

table Keys     | text: Str {
  enter        | "\r"
  enter_twice  | "\r\r"
  right_answer | "a\r\r"
  wrong_answer | "?\r"
  next_sign    | "+\r"
  chart        | "\t"
  letter       | "x"
}

// Each has a pause before it, in tenths of a second.
type Presses = List<(u8, Keys)> where it.size <= 30

test "whatever she presses and whenever, a sign takes half a second of its lesson and then Enter" (
  presses: Presses,
) {
  var learner = at_review(), seen_for = 0s
  for (pause, keys) in presses {
    is_at_lesson = learner.press().contains("New sign")
    time = 100ms * (pause % 8)
    if time > 0s { learner.look(time) }
    if is_at_lesson { seen_for += time }

    met = learner.signs_met()
    is_leaving = is_at_lesson and keys.text.contains("\r") and seen_for >= 500ms
    _ = learner.press(keys.text)
    expect learner.signs_met() == if is_leaving { met + 1 } else { met }
    if is_leaving { seen_for = 0s }
  }
}

test "two Enters together stop at the lesson that follows a right answer or a correction" {
  var learner = on_first_day(List.filled_by(5, more => "あ".repeat(4 + more)).join("\n") + "\nい")
  _ = learner.leave_lesson()
  _ = learner.press(learner.asked().usual_spelling() + each("", "q\r"))
  learner.look(1s)
  expect learner.press("\r\r").contains("い is i.") and learner.signs_met() == 1
}

test "so do two at a review's card, and + and Enter at a word" {
  var learner = at_review()
  (before, together) = each(("a\r", "\r\r"), ("", "+\r"))
  _ = learner.press(before)
  learner.look(1s)
  expect learner.press(together).contains("New sign") and learner.signs_met() == 1
}

test "an early Enter changes nothing on the screen, but Tab and Esc work at once" {
  var learner = on_first_day("ねこ")
  learner.app.notice = "A notice."
  lesson = learner.press()
  expect learner.press("\r") == lesson
  expect learner.press("\t").contains("due for review")
  _ = learner.press("\t\x1b")
  expect learner.session.has_quit()
}

// Neither a Session nor a simulated machine can suspend and resume, so this reads the clock.
test "Ctrl-Z stops a lesson's clock" {
  var learner = on_first_day("ねこ")
  learner.look(300ms)
  _ = learner.press("\x1a")
  expect learner.app.lesson_clock.time_on(:ko, 1m) == 300ms
}
