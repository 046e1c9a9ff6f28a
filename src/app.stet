// The state of the interface, and what each key does to it.
import extra/term_ui as ui
import ./answer { Answer }
import ./drill { Drill }
import ./kana { Kana }
import ./lesson_clock { LessonClock }
import ./schedule { Day }
import ./word { Word }

pub data App {
  drill: Drill,
  typed: Answer = "",
  // The word before this one, if she read it right.
  just_read: Word? = none,
  is_chart_open: Bool = false,
  lesson_clock: LessonClock = LessonClock.new(),
  // Stays until the next key.
  notice: Text = "",
}

// Call this in every pass of the view. The help lists the keys in the order that they're asked for.
pub fn App.handle_keys(edit self, today: Day) {
  now = ui.elapsed()
  var is_suspending = false
  ui.intercept_keys(event => {
    // Enter clears the notice itself, unless it's too early to do anything.
    if event is not :key(:enter, :plain) { @notice.clear() }
    if event is :key(:char(char), :plain) and not @is_chart_open { @type_char(char) }

    // Ctrl-Z gives the screen back to the shell.
    is_suspending = event is :key(:char('z'), :ctrl)
    false
  })

  if @is_chart_open { @handle_chart_keys() } else { @handle_drill_keys(today, now) }
  @lesson_clock.watch(if @is_chart_open or is_suspending { none } else { @new_sign() }, now)
}

fn App.handle_chart_keys(edit self) {
  if ui.is_pressed(:tab, help: "back") or ui.is_pressed(:escape) { @is_chart_open = false }
}

fn App.handle_drill_keys(edit self, today: Day, now: Duration) {
  is_reading = @drill.stage is :reading(_)
  if ui.is_pressed(:enter, help: if is_reading { "check" } else { "go on" }) { @enter(today, now) }

  // Some terminals send Ctrl-H for Backspace.
  if ui.is_pressed(:backspace) or ui.is_pressed(:char('h'), mods: :ctrl) { @erase() }
  if ui.is_pressed(:tab, help: "chart") { @is_chart_open = true }
  if is_reading and @drill.readable_count < @drill.words.size {
    if ui.is_pressed(:char('+'), help: "next sign now") { @skip_ahead() }
  }

  if ui.is_pressed(:escape, help: "quit") { ui.quit() }
}

fn App.new_sign(self) -> Kana? {
  if @drill.stage is :meeting(lesson) { lesson.sign } else { none }
}

fn App.type_char(edit self, char: Char) {
  if @drill.stage is not :reading(_) { return }
  if char.lower_ascii() is 'a'..='z' | '\'' | '?' {
    @typed = "{@typed}{char.lower_ascii()}"
  } else if Int(char) > 127 {
    @notice = "Type the sounds in plain Latin letters, from a to z."
  }
}

fn App.erase(edit self) { @typed = @typed.first_bytes(max(@typed.size - 1, 0)) }

fn App.enter(edit self, today: Day, now: Duration) {
  // A sign is introduced just when its lesson has had half a second.
  claim every sign: Kana {
    @drill.progress.has_met(sign)
      == (old @drill.progress.has_met(sign)
        or (old @drill.stage is :meeting(lesson)
          and lesson.sign == sign
          and old @lesson_clock.time_on(lesson.sign, now) >= 500ms))
  }

  claim if old @drill.stage is not :reading(_) or old @typed.is_empty() {
    @drill.progress.keeps(old @drill.progress)
  }

  if @new_sign() is some(sign) and not @lesson_clock.has_seen(sign, now) { return }
  @notice.clear()
  :reading(word) = copy @drill.stage else {
    @just_read = none
    return @drill.move_on(today)
  }

  // One Enter too many after a lesson mustn't count against every sign of the next word.
  if @typed.is_empty() { return }
  @just_read = if @drill.submit(@typed, today) { word } else { none }
  @typed = ""
}

fn App.skip_ahead(edit self) {
  @drill.skip_ahead()
  if @drill.stage is :meeting(_) { @typed = "" }
}
