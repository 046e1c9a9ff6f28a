// The card after a wrong answer, which lines up the signs with the letters that she typed for them.
import unicode
import extra/term_ui as ui
import extra/tui { Run }
import ./kana { Kana }
import ./lesson { explanation }
import ./lookalikes
import ./marking { Mark, Piece, dont_know }
import ./progress { Progress }
import ./styles { bad, good, muted, warning }
import ./word { Word }

// One sound, or letters that were left over between two.
data Column {
  signs: List<Run> = [],
  typed: List<Run> = [],
  spelling: List<Run> = [],
  has_mistake: Bool = false,
}

const column_gap = 2

const heading = Column {
  typed: [Run { text: "you typed", style: muted }],
  spelling: [Run { text: "it reads", style: muted }],
}

pub fn show(word: Word, pieces: [Piece], progress: Progress, screen_width: Int) {
  // If the word takes several rows, those that were all right are left out, to save room.
  for row in wrap(columns(word, pieces), screen_width) {
    if row.any(column => column.has_mistake) { show_row(row) }
  }

  ui.label(word.meaning, style: muted, align: :center)
  ui.column(
    () => for run in remarks(word, pieces, progress) {
      ui.text(run.text, style: run.style, align: :center)
    }
  )
}

fn width_of(runs: [Run]) -> Int { runs.sum(run => unicode.display_width(run.text)) }

fn Column.lines(self) -> List<List<Run>> { [@signs, @typed, @spelling] }

fn Column.width(self) -> Int {
  max(width_of(@signs), max(width_of(@typed), width_of(@spelling))) + column_gap
}

// Each row begins with the heading.
fn wrap(all: [Column], screen_width: Int) -> List<List<Column>> {
  var rows = List<List<Column>>(), row: List<Column> = [heading]
  for column in all {
    if row.size > 1 and row.sum(placed => placed.width()) + column.width() > screen_width {
      rows.push(replace(edit row, [heading]))
    }

    row.push(column)
  }

  rows + [row]
}

// Its height is fixed, so that a short screen cuts the remarks and not the right answer.
fn show_row(row: [Column]) {
  ui.column(
    height: :fixed(3),
    () => for line in 0..3 {
      runs = row.flat_map(column => {
        cell = column.lines()[line]
        cell + [Run { text: " ".repeat(column.width() - width_of(cell)) }]
      })

      ui.styled_text(runs, wraps: false, align: :center)
    },
  )
}

fn columns(word: Word, pieces: [Piece]) -> List<Column> {
  var found = List<Column>(), next = 0
  for sound in word.sounds() {
    var leftovers = Column {}
    while pieces[next].mark is none {
      leftovers.add(pieces[next])
      next += 1
    }

    if not leftovers.typed.is_empty() { found.push(leftovers) }
    var column = Column { spelling: [Run { text: sound.spellings[0] }] }
    while column.signs.size < sound.signs.size {
      column.add(pieces[next])
      next += 1
    }

    found.push(column)
  }

  var leftovers = Column {}
  for piece in pieces[next..] { leftovers.add(piece) }
  if not leftovers.typed.is_empty() { found.push(leftovers) }
  found
}

fn Column.add(edit self, piece: Piece) {
  if piece.mark?.reading != :right { @has_mistake = true }
  mark = piece.mark else return @typed.push(Run { text: piece.letters, style: warning })
  style = if mark.reading is :right { good } else { bad }
  @signs.push(Run { text: "{mark.sign}", style })
  @typed.push(Run { text: if piece.letters.is_empty() { "·" } else { piece.letters }, style })
}

fn remarks(word: Word, pieces: [Piece], progress: Progress) -> List<Run> {
  marked = pieces.filter(piece => piece.mark is not none)
  var found = List<Run>(), is_unknown = false
  for at, piece in marked {
    mark = piece.mark else continue

    // A ? also stands for the rest of its sound, if she typed nothing for that.
    is_unknown = piece.letters == dont_know
      or (is_unknown and piece.letters.is_empty() and word.continues_sound(at))
    opening = if is_unknown { "" } else { complaint(mark, piece.letters) else continue }
    _ = found.push_unique(Run { text: "{opening}{explanation_in(word, at)}" })
    if mix_up_warning(mark, progress) is some(text) {
      _ = found.push_unique(Run { text, style: warning })
    }
  }

  if pieces.any(piece => piece.mark is none) {
    extra = pieces.filter(piece => piece.mark is none).map(piece => piece.letters).join("")
    found.push(Run { text: "The extra \"{extra}\" counts against no sign." })
  }

  if has_long_vowel_slip(word, marked) {
    found.push(Run { text: "Type every sign, even in a long vowel." })
  }

  found
}

// `marked` has one piece for each sign.
fn has_long_vowel_slip(word: Word, marked: [Piece]) -> Bool {
  var next = 0
  for sound in word.sounds() {
    next += sound.signs.size
    sign = word.signs.get(next) else break
    vowel = sound.spellings[0].last_bytes(1)
    if is_book_spelling(vowel, sign, marked[next].letters) { return true }
  }

  false
}

// How books print a sign that lengthens the vowel before it, as in arigato and sensee.
table is_book_spelling(vowel: Str, sign: Kana, letters: Str) -> Bool {
  "o" | :u | "" or "o" => true
  "u" | :u | ""        => true
  "e" | :i | "" or "e" => true
  _   | _  | _         => false
}

fn explanation_in(word: Word, at: Size) -> Text {
  if word.is_said_wa(at) {
    return "は is usually ha, but at the end of this word it's said wa."
  }

  explanation(word.signs[at])
}

fn complaint(mark: Mark, letters: Str) -> Text? {
  match mark.reading {
    :right => none
    :skipped => "You left out {mark.sign}. "
    :garbled => "You typed \"{letters}\" for {mark.sign}. "
    :mistaken_for(other) => "You read {mark.sign} as {other}. "
  }
}

fn mix_up_warning(mark: Mark, progress: Progress) -> Text? {
  :mistaken_for(other) = mark.reading else return none
  tip = try lookalikes.tip(mark.sign, other)
  times = progress.times_mistaken(mark.sign, other)
  if times > 1 { "Mixed up {times} times lately: {tip}" } else { "They look alike: {tip}" }
}
