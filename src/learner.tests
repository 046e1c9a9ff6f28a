// A learner for tests, who uses the keys and reads the screen. Her dates are in 2027.
import extra/term_ui as ui
import ./app { App }
import ./drill { Drill }
import ./fixtures { day, first_day, having_met }
import ./kana { Kana }
import ./progress { Progress }
import ./schedule { Day }
import ./view
import ./word { Word }
import ./word_list

pub data Learner { app: App, session: ui.Session, today: Day }

pub fn Learner.new(words: List<Word>, progress: Progress, today: Day, seed: Int) -> Learner {
  app = App { drill: Drill.new(words, progress, today, seed) }
  Learner { app, session: ui.Session.new((80, 24)), today }
}

// `list` has a word on each line, as a file would, and she has met the signs in `met`.
pub fn on_first_day(list: Str, met: Str = "", size: (Int, Int) = (80, 24)) -> Learner {
  var learner = Learner(word_list.parse(list).words, having_met(met), first_day, 1)
  learner.session.resize(size)
  learner
}

// Returns the text on the screen after these keys.
pub fn Learner.press(edit self, keys: Str = "") -> Text {
  @session.send_keys(keys)
  @session
    .render((edit provider) => with ui.View = edit provider { view.show(edit @app, @today) })
    .text()
}

// The screen takes a moment to be drawn, and then she looks at it for this long.
pub fn Learner.look(edit self, time: Duration) {
  for step in [1ms, time] {
    _ = @press()
    @session.advance(step)
  }
}

pub fn Learner.leave_lesson(edit self) -> Text {
  @look(500ms)
  @press("\r")
}

pub fn Learner.asked(self) -> Word {
  :reading(word) = @app.drill.stage else panic("no word is being asked")
  word
}

pub fn Learner.answer(edit self) -> Text { @press("{@asked().usual_spelling()}\r") }

// Reads other words right until this one is asked, and then types her answer to it.
pub fn Learner.answer_to(edit self, glyphs: Str, typed: Str) -> Text {
  while "{@asked()}" != glyphs { _ = @answer() }
  @press("{typed}\r")
}

// What follows "Review: " on the screen.
pub fn Learner.count(edit self) -> Text? {
  @press().lines().filter_map(line => "{try line.trim().strip_prefix("Review: ")}").first()
}

pub fn Learner.due_on(self, date: Str) -> Text {
  slots = @app.drill.progress.schedule.slots
  word.glyphs(Kana.all.filter(sign => slots.get(sign)?.due == day(date)))
}

pub fn Learner.signs_set_back(self) -> Text {
  progress = @app.drill.progress
  word.glyphs(progress.readings.keys().filter(sign => progress.streak(sign) == 0))
}
