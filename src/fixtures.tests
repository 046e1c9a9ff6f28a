// The days, lists, progress and screens that tests share.
import time { Date }
import extra/tui
import ./kana { Kana }
import ./marks { Mark, Reading }
import ./progress { Progress }
import ./schedule { Day }
import ./word { Word }
import ./word_list

// The date is in 2027.
pub fn day(date: Str) -> Day {
  (Date.parse("2027-{date}") else panic("not a date")).day_number()
}

pub const first_day = day("03-01")

// The words have spaces between them, and no meanings.
pub fn words_of(list: Str) -> List<Word> { word_list.parse(list.replace(" ", "\n")).words }

// She met these signs on the first day, in this order, and read each of them right this many times.
// Spaces are ignored, so the signs can be a list of words.
pub fn having_met(glyphs: Str, times_right: Int = 0) -> Progress {
  var progress = Progress.new()
  for glyph in Set.of(glyphs.replace(" ", "").char_list()) {
    sign = Kana.of(glyph) else panic("not a sign")
    progress.introduce(sign, first_day)
    add_readings(edit progress, times_right, sign, :right)
  }

  progress
}

// Each reading is an answer of its own.
pub fn add_readings(
  edit progress: Progress,
  times: Int,
  sign: Kana,
  reading: Reading,
  today: Day = first_day,
) {
  for _ in 0..times { progress.record([Mark { sign, reading }], today) }
}

// A screen that's large enough for the drill.
pub data Room { columns: Int where 40 <= it <= 100, rows: Int where 12 <= it <= 30 }

// What a terminal shows after the program's output. Only the cells that change are sent, so a
// sentence may not be whole until it's played.
pub fn played(output: Str) -> Text {
  var pane = tui.Pane.new(80, 24, 0)
  _ = pane.push(output.bytes)
  "{pane.frame(0).text().trim()}"
}
