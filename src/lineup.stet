// The table in a correction, which lines up each sound with the letters that she typed for it.
import unicode
import extra/tui { Run, Style }
import ./marks { Piece }
import ./styles { bad, good, muted, warning }
import ./word { Word }

// The lines are equally wide. It's whole if it has all of the word and all of her answer.
pub data Lineup { lines: List<List<Run>>, is_whole: Bool }

// One sound, or letters that were left over between two. `typed` has a run for each letter.
data Column {
  signs: List<Run> = [],
  typed: List<Run> = [],
  spelling: List<Run> = [],
  has_mistake: Bool = false,
}

// The flags say whether rows are left out just before and after it.
data Row {
  columns: List<Column> = [],
  follows_omission: Bool = false,
  precedes_omission: Bool = false,
}

const column_gap = 2
const heading_width = "you typed".size + column_gap
pub const full_row_height = 3
const ellipsis = Run { text: "…" }

// This is enough for one sound that's typed in place of another, or between two.
const extra_letters_in_excerpt = 3

// If there isn't room for it all, her answer gives way first, and then the word.
pub fn fit(word: Word, pieces: [Piece], width: Size, height: Size) -> Lineup {
  all = columns(word, pieces)
  whole = wrap(all, width)
  if height_of(whole) <= height { return Lineup { lines: draw(whole), is_whole: true } }

  rows = if most_extra_letters(all, width, height) is some(extra) {
    wrap(narrowed(all, extra), width)
  } else {
    excerpt(wrap(narrowed(all, extra_letters_in_excerpt), width), height)
  }

  Lineup { lines: draw(rows), is_whole: false }
}

// Searches for the most letters that each column can keep beyond its sound's width, with the table
// still fitting. Returns none if it doesn't fit even with no extra letters.
fn most_extra_letters(all: [Column], width: Size, height: Size) -> Size? {
  // The screen can't show more letters than it has cells. Rarely, a wider column wraps into fewer
  // lines, so the answer depends on which counts are tried. `Int.partition_point` needs no list,
  // but it tries others, and would change what she sees.
  counts = List.filled_by(width * height, extra => extra)
  too_many = counts.partition_point(extra => height_of(wrap(narrowed(all, extra), width)) <= height)
  Size.of(too_many - 1)
}

// A piece that's inside a sound goes in that sound's column, even if it's left over.
fn columns(word: Word, pieces: [Piece]) -> List<Column> {
  sounds = word.sounds()
  var found = List<Column>(), next_sign = 0, next_sound = 0
  for piece in pieces {
    if not word.continues_sound(next_sign) {
      if piece.mark is not none {
        found.push(Column { spelling: [Run { text: sounds[next_sound].spellings[0] }] })
        next_sound += 1
      } else if not (found.last() is some(last) and last.is_leftover()) {
        found.push(Column {})
      }
    }

    found[found.size - 1].add(piece)
    if piece.mark is not none { next_sign += 1 }
  }

  found
}

fn Column.is_leftover(self) -> Bool { @signs.is_empty() }

fn Column.add(edit self, piece: Piece) {
  if piece.mark?.reading != :right { @has_mistake = true }
  mark = piece.mark else return @add_letters(piece.letters, warning)
  style = if mark.reading is :right { good } else { bad }
  @signs.push(Run { text: "{mark.sign}", style })
  @add_letters(if piece.letters.is_empty() { "·" } else { piece.letters }, style)
}

fn Column.add_letters(edit self, letters: Str, style: Style) {
  for letter in letters.chars { @typed.push(Run { text: "{letter}", style }) }
}

fn width_of(runs: [Run]) -> Int { runs.sum(run => unicode.display_width(run.text)) }

fn Column.sound_width(self) -> Int { max(width_of(@signs), width_of(@spelling)) }

fn Column.width(self) -> Int { max(@sound_width(), @typed.size) + column_gap }

fn Row.width(self) -> Int { heading_width + @columns.sum(column => column.width()) }

fn Row.has_signs(self) -> Bool { @columns.any(column => not column.is_leftover()) }

fn height_of(rows: [Row]) -> Int {
  rows.sum(row => if row.has_signs() { full_row_height } else { 1 })
}

// No column is then more than `extra` wider than its sound. Leftovers have no sound, so at 0 they
// have no room for a column of their own.
fn narrowed(all: [Column], extra: Size) -> List<Column> {
  shorten(if extra == 0 { merge_leftovers(all) } else { copy all }, extra)
}

// Leftovers share a neighbor's column, so that her answer takes no room from the word.
fn merge_leftovers(all: [Column]) -> List<Column> {
  var merged = List<Column>()
  for column in all {
    if edit merged.last() is some(last) and (last.is_leftover() or column.is_leftover()) {
      last.signs += column.signs
      last.typed += column.typed
      last.spelling += column.spelling
      last.has_mistake = true
    } else {
      merged.push(column)
    }
  }

  merged
}

// Ends her letters with … wherever they're more than `extra` wider than their sound.
fn shorten(take all: List<Column>, extra: Size) -> List<Column> {
  for edit column in all {
    room = column.sound_width() + extra
    if column.typed.size > room { column.typed = column.typed[..room - 1] + [ellipsis] }
  }

  all
}

// Letters that are too many for one row go on to the next.
fn wrap(all: [Column], width: Size) -> List<Row> {
  letters_per_row = max(width - heading_width - column_gap, 1)
  var rows = List<Row>(), row = Row {}
  for column in all {
    for at, typed in column.typed.chunks(letters_per_row) {
      var part = Column { typed }
      if at == 0 { part = Column { ..column, typed } }
      if not row.columns.is_empty() and row.width() + part.width() > width {
        rows.push(replace(edit row, Row {}))
      }

      row.columns.push(part)
    }
  }

  rows + [row]
}

// Keeps the rows that fit. Those with a mistake come first, and then those nearest the first one.
fn excerpt(rows: [Row], height: Size) -> List<Row> {
  is_right = rows.map(row => row.columns.all(column => not column.has_mistake))
  first = is_right.find(false) else panic("a wrong answer has a mistake")
  kept = List
    .filled_by(rows.size, at => at)
    .sorted_by(at => (is_right[at], (at - first).abs()))
    .first_items(max(height / full_row_height, 1))
    .sorted()

  kept.map(at => Row {
    columns: rows[at].columns,
    follows_omission: at > 0 and not kept.has(at - 1),
    precedes_omission: at < rows.size - 1 and not kept.has(at + 1),
  })
}

fn padded(runs: [Run], width: Int) -> List<Run> {
  runs + [Run { text: " ".repeat(width - width_of(runs)) }]
}

// The … for an omission goes in a gap, so it makes the row no wider.
fn Row.line(self, heading: Str, cell: fn(Column) -> List<Run>) -> List<Run> {
  var line = padded([Run { text: heading, style: muted }], heading_width - 1), edge = heading_width
  if @follows_omission { line.push(ellipsis) }
  for column in @columns {
    line = padded(line, edge) + cell(column)
    edge += column.width()
  }

  if @precedes_omission { padded(line, edge - 1) + [ellipsis] } else { line }
}

fn Row.lines(self) -> List<List<Run>> {
  typed = @line("you typed", column => column.typed)
  if not @has_signs() { return [typed] }
  [@line("", column => column.signs), typed, @line("it reads", column => column.spelling)]
}

fn draw(rows: [Row]) -> List<List<Run>> {
  width = rows.map(row => row.width()).max() else panic("there's always a row")
  rows.flat_map(row => row.lines()).map(line => padded(line, width))
}
