// A lesson's half second, so that one Enter too many can't introduce a sign that she hasn't seen.
// Each `now` is how long the program has been running.
import extra/term_ui as ui
import ./kana { Kana }

const min_lesson_time = 500ms

// Times the latest lesson that was drawn. No sign has two, so a new sign means a new lesson.
pub type LessonClock { sign: Kana? = none, counted: Duration = 0s, started: Duration? = none }

pub fn LessonClock.new() -> LessonClock { LessonClock {} }

// How long this sign's lesson has been on the screen.
pub fn LessonClock.time_on(self, sign: Kana, now: Duration) -> Duration {
  if @sign != sign { return 0s }
  if @started is some(start) { @counted + (now - start) } else { @counted }
}

pub fn LessonClock.has_seen(self, sign: Kana, now: Duration) -> Bool {
  @time_on(sign, now) >= min_lesson_time
}

// Call this in every pass of the view, with the sign whose lesson is on the screen, if any.
pub fn LessonClock.watch(edit self, on_screen: Kana?, now: Duration) {
  if @started is some(start) {
    if on_screen == @sign { return }
    (@counted, @started) = (@counted + (now - start), none)
  }

  // Choosing a sign and saving can be slow, so the time doesn't start at the key that brings the
  // lesson. It starts at a timer, which only fires once the lesson has been drawn.
  if on_screen is some(sign) and ui.every("drawn {sign}", 1ms) {
    self = LessonClock { sign, counted: @time_on(sign, now), started: now }
  }
}
