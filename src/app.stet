// The state of the interface, and what the keys do to it.
import ./answer { Answer }
import ./drill { Drill }
import ./kana { Kana }
import ./schedule { Day }
import ./stopwatch { Stopwatch }
import ./word { Word }

const min_lesson_time = 500ms

pub data App {
  drill: Drill,
  typed: Answer = "",
  // The word before this one, if she read it right.
  just_read: Word? = none,
  is_chart_open: Bool = false,
  // How long the lesson has been on the screen, if she's at one.
  lesson_time: Stopwatch = Stopwatch.new(),
  // Stays until the next key.
  notice: Text = "",
}

pub fn App.type_char(edit self, char: Char) {
  if @drill.stage is not :reading(_) { return }
  if char.lower_ascii() is 'a'..='z' | '\'' | '?' {
    @typed = "{@typed}{char.lower_ascii()}"
  } else if Int(char) > 127 {
    @notice = "Type the sounds in plain Latin letters, from a to z."
  }
}

pub fn App.erase(edit self) { @typed = @typed.first_bytes(max(@typed.size - 1, 0)) }

// One Enter too many mustn't introduce a sign that she hasn't seen.
pub fn App.is_early_for_enter(self, now: Duration) -> Bool {
  @drill.stage is :meeting(_) and @lesson_time.total(now) < min_lesson_time
}

pub fn App.enter(edit self, today: Day, now: Duration) {
  // A sign is introduced just when its lesson has had half a second.
  claim every sign: Kana {
    @drill.progress.has_met(sign)
      == (old @drill.progress.has_met(sign)
        or (old @drill.stage is :meeting(lesson)
          and lesson.sign == sign
          and old @lesson_time.total(now) >= 500ms))
  }

  claim if old @drill.stage is not :reading(_) or old @typed.is_empty() {
    @drill.progress.keeps(old @drill.progress)
  }

  if @is_early_for_enter(now) { return }
  :reading(word) = copy @drill.stage else {
    @just_read = none
    @lesson_time = Stopwatch.new()
    return @drill.move_on(today)
  }

  // One Enter too many after a lesson mustn't count against every sign of the next word.
  if @typed.is_empty() { return }
  @just_read = if @drill.submit(@typed, today) { word } else { none }
  @typed = ""
}

pub fn App.skip_ahead(edit self) {
  @drill.skip_ahead()
  if @drill.stage is :meeting(_) { @typed = "" }
}
