// The card after a wrong answer, which lines up the signs with the letters that she typed for them.
import extra/term_ui as ui
import extra/tui { Run }
import ./answer { dont_know }
import ./card
import ./kana { Kana }
import ./lesson { explanation }
import ./lineup
import ./marks { Mark, MixUp, Piece }
import ./progress { Progress }
import ./styles { muted, warning }
import ./word { Word }

// The table has the first claim on the room, and the meaning and the remarks get what it leaves.
pub fn show(word: Word, pieces: [Piece], progress: Progress, width: Size, height: Size) {
  fitted = lineup.fit(word, pieces, width, height)

  // A table that wraps leaves less room for blank lines.
  room = height - (fitted.lines.size - lineup.full_row_height)
  card.stack(room, () => {
    // This stands where the question had its line for praise.
    if card.has_gaps(room) { ui.label("") }
    ui.column(
      height: :fixed(fitted.lines.size),
      () => for line in fitted.lines { ui.styled_text(line, wraps: false, align: :center) },
    )

    if not fitted.is_whole or fitted.lines.size == height { return }
    ui.label(word.meaning, style: muted, align: :center)
    ui.column(
      () => for run in remarks(word, pieces, progress) {
        ui.text(run.text, style: run.style, align: :center)
      }
    )
  })
}

fn remarks(word: Word, pieces: [Piece], progress: Progress) -> List<Run> {
  marked = pieces.filter(piece => piece.mark is not none)
  var found = List<Run>(), is_unknown = false
  for at, piece in marked {
    mark = piece.mark else continue

    // A ? also stands for the rest of its sound, if she typed nothing for that.
    is_unknown = piece.letters == dont_know
      or (is_unknown and piece.letters.is_empty() and word.continues_sound(at))
    opening = if is_unknown { "" } else { complaint(mark, piece.letters) else continue }
    _ = found.push_unique(Run { text: "{opening}{explanation_in(word, at)}" })
    if mark.mix_up() is some(mix_up) {
      _ = found.push_unique(Run { text: mix_up_warning(mix_up, progress), style: warning })
    }
  }

  if pieces.any(piece => piece.mark is none) {
    extra = pieces.filter(piece => piece.mark is none).map(piece => piece.letters).join("")
    found.push(Run { text: "The extra \"{extra}\" counts against no sign." })
  }

  if has_long_vowel_slip(word, marked) {
    found.push(Run { text: "Type every sign, even in a long vowel." })
  }

  found
}

// `marked` has one piece for each sign.
fn has_long_vowel_slip(word: Word, marked: [Piece]) -> Bool {
  var next = 0
  for sound in word.sounds() {
    next += sound.signs.size
    sign = word.signs.get(next) else break
    vowel = sound.spellings[0].last_bytes(1)
    if is_book_spelling(vowel, sign, marked[next].letters) { return true }
  }

  false
}

// How books print a sign that lengthens the vowel before it, as in arigato and sensee.
table is_book_spelling(vowel: Str, sign: Kana, letters: Str) -> Bool {
  "o" | :u | "" or "o" => true
  "u" | :u | ""        => true
  "e" | :i | "" or "e" => true
  _   | _  | _         => false
}

fn explanation_in(word: Word, at: Size) -> Text {
  if word.is_said_wa(at) {
    return "は is usually ha, but at the end of this word it's said wa."
  }

  explanation(word.signs[at])
}

fn complaint(mark: Mark, letters: Str) -> Text? {
  match mark.reading {
    :right => none
    :skipped => "You left out {mark.sign}. "
    :garbled => "You typed \"{letters}\" for {mark.sign}. "
    :mistaken_for(other) => "You read {mark.sign} as {other}. "
  }
}

fn mix_up_warning(mix_up: MixUp, progress: Progress) -> Text {
  (tip, times) = (mix_up.tip(), progress.times_made(mix_up))
  if times > 1 { "Mixed up {times} times lately: {tip}" } else { "They look alike: {tip}" }
}
