// The state of the interface, and what the keys do to it.
import ./drill { Drill }
import ./marking { Answer }
import ./schedule { Day }
import ./word { Word }

pub data App {
  drill: Drill,
  typed: Answer = "",
  // The word before this one, if she read it right.
  just_read: Word? = none,
  is_chart_open: Bool = false,
  // Stays until the next key.
  notice: Text = "",
}

pub fn App.type_char(edit self, char: Char) {
  if @drill.stage is not :reading(_) { return }
  if char.lower_ascii() is 'a'..='z' | '\'' | '?' {
    @typed = "{@typed}{char.lower_ascii()}"
  } else if Int(char) > 127 {
    @notice = "Type the sounds in plain Latin letters, from a to z."
  }
}

pub fn App.erase(edit self) { @typed = @typed.first_bytes(max(@typed.size - 1, 0)) }

pub fn App.enter(edit self, today: Day) {
  claim if old @drill.stage is not :reading(_) or old @typed.is_empty() {
    @drill.progress.keeps(old @drill.progress)
  }

  :reading(word) = copy @drill.stage else {
    @just_read = none
    return @drill.move_on(today)
  }

  // One Enter too many after a lesson mustn't count against every sign of the next word.
  if @typed.is_empty() { return }
  @just_read = if @drill.submit(@typed, today) { word } else { none }
  @typed = ""
}

pub fn App.skip_ahead(edit self) {
  @drill.skip_ahead()
  if @drill.stage is :meeting(_) { @typed = "" }
}
