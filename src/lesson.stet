// The card that introduces a sign.
import extra/term_ui as ui
import extra/tui { Run }
import ./drill { Lesson }
import ./kana { Kana }
import ./lookalikes
import ./progress { Progress }
import ./styles { accent, good, muted, warning }

// A dictionary's meaning can run to many lines.
const max_meaning_width = 30

// If the card doesn't fit, the parts without a fixed height are cut short.
pub fn show(lesson: Lesson, progress: Progress, screen_width: Size) {
  sign = lesson.sign
  ui.label("New sign", style: muted, align: :center)
  ui.column(
    height: :fixed(3),
    () => for line in ["╭──────╮", "│  {sign}  │", "╰──────╯"] {
      ui.label(line, style: accent, align: :center)
    },
  )

  rows = tui.wrap([Run { text: explanation(sign) }], screen_width)
  ui.column(height: :fixed(rows.size), () => ui.text(explanation(sign), align: :center))
  ui.column(() => {
    for tip in tips(sign, progress) { ui.text(tip, style: warning, align: :center) }
    ui.text(reward(lesson), style: good, align: :center)
    var runs = List<Run>()
    for word in lesson.examples {
      gap = if runs.is_empty() { "" } else { "   " }
      meaning = tui.truncate(word.meaning, max_meaning_width)
      runs.extend([Run { text: "{gap}{word} " }, Run { text: meaning, style: muted }])
    }

    ui.styled_text(runs, align: :center)
  })
}

// How the sign is read, with all of its spellings.
pub fn explanation(sign: Kana) -> Text {
  if sign is :small_tsu {
    return "Small っ doubles the next consonant, so きって is kitte."
  }

  if sign.is_glide() {
    (kya, sha) = (Kana.ki.combined_with(sign)[0], Kana.shi.combined_with(sign).join(" or "))
    return "Small {sign} joins the sign before it: き{sign} is {kya}, and し{sign} is {sha}."
  }

  ending = if sign is :n { ", or m before b, p and m" } else { "" }
  "{sign} is {sign.spellings.join(" or ")}{ending}."
}

// Only the lookalikes that she has met are worth a warning. A tip about は and ほ would only
// distract her from ぼ.
fn tips(sign: Kana, progress: Progress) -> List<Text> {
  var found = List<Text>()
  for other in progress.readings.keys() {
    if lookalikes.tip(sign, other) is some(tip) and tip.contains("{sign}") {
      _ = found.push_unique(tip)
    }
  }

  found
}

fn reward(lesson: Lesson) -> Text {
  if lesson.unlocked == 0 { return "Its words need another sign too." }
  count = lesson.unlocked.with_noun("new word", "new words")
  "It lets you read {count}{if lesson.unlocked > lesson.examples.size { ", such as" } else { ":" }}"
}
