// The table in a correction, which lines up each sound with the letters that she typed for it.
import unicode
import extra/tui { Run, Style }
import ./marks { Piece }
import ./styles { bad, good, muted, warning }
import ./word { Word }

// The lines are equally wide. It's whole if it has all of the word and all of her answer.
pub data Lineup { lines: List<List<Run>>, is_whole: Bool }

// One sound, or letters that were left over between two. `typed` has a run for each letter.
data Column {
  signs: List<Run> = [],
  typed: List<Run> = [],
  spelling: List<Run> = [],
  has_mistake: Bool = false,
}

// The flags say whether rows are left out just before and after it.
data Row { columns: List<Column> = [], follows_cut: Bool = false, precedes_cut: Bool = false }

const column_gap = 2
const heading_width = "you typed".size + column_gap
pub const full_row_height = 3
const ellipsis = Run { text: "…" }

// This is enough for one sound that's typed in place of another, or between two.
const extra_letters_in_excerpt = 3

// If there isn't room for it all, her answer gives way first, and then the word.
pub fn fit(word: Word, pieces: [Piece], width: Size, height: Size) -> Lineup {
  all = columns(word, pieces)
  whole = wrap(all, width)
  if height_of(whole) <= height { return Lineup { lines: draw(whole), is_whole: true } }

  allowances = List.filled_by(width * height, extra => extra)
  fitting =
    allowances.partition_point(extra => { height_of(wrap(shorten(all, extra), width)) <= height })

  rows = if fitting > 0 {
    wrap(shorten(all, fitting - 1), width)
  } else {
    excerpt(wrap(shorten(all, extra_letters_in_excerpt), width), height)
  }

  Lineup { lines: draw(rows), is_whole: false }
}

fn columns(word: Word, pieces: [Piece]) -> List<Column> {
  var found = List<Column>(), next = 0
  for sound in word.sounds() {
    var leftovers = Column {}
    while pieces[next].mark is none {
      leftovers.add(pieces[next])
      next += 1
    }

    if not leftovers.typed.is_empty() { found.push(leftovers) }
    var column = Column { spelling: [Run { text: sound.spellings[0] }] }
    while column.signs.size < sound.signs.size {
      column.add(pieces[next])
      next += 1
    }

    found.push(column)
  }

  var leftovers = Column {}
  for piece in pieces[next..] { leftovers.add(piece) }
  if not leftovers.typed.is_empty() { found.push(leftovers) }
  found
}

fn Column.add(edit self, piece: Piece) {
  if piece.mark?.reading != :right { @has_mistake = true }
  mark = piece.mark else return @add_letters(piece.letters, warning)
  style = if mark.reading is :right { good } else { bad }
  @signs.push(Run { text: "{mark.sign}", style })
  @add_letters(if piece.letters.is_empty() { "·" } else { piece.letters }, style)
}

fn Column.add_letters(edit self, letters: Str, style: Style) {
  for letter in letters.chars { @typed.push(Run { text: "{letter}", style }) }
}

fn width_of(runs: [Run]) -> Int { runs.sum(run => unicode.display_width(run.text)) }

fn Column.sound_width(self) -> Int { max(width_of(@signs), width_of(@spelling)) }

fn Column.width(self) -> Int { max(@sound_width(), @typed.size) + column_gap }

fn Row.width(self) -> Int { heading_width + @columns.sum(column => column.width()) }

fn Row.has_signs(self) -> Bool { @columns.any(column => not column.signs.is_empty()) }

fn height_of(rows: [Row]) -> Int {
  rows.sum(row => if row.has_signs() { full_row_height } else { 1 })
}

// Cuts her letters short wherever they're more than `extra` wider than their sound. At 0, leftovers
// share a neighbor's column, so that her answer takes no room from the word.
fn shorten(all: [Column], extra: Size) -> List<Column> {
  var kept = List<Column>()
  for column in all {
    if extra == 0
        and edit kept.last() is some(last)
        and (last.signs.is_empty() or column.signs.is_empty()) {
      last.signs += column.signs
      last.typed += column.typed
      last.spelling += column.spelling
      last.has_mistake = true
    } else {
      kept.push(column)
    }
  }

  for edit column in kept {
    room = column.sound_width() + extra
    if column.typed.size > room { column.typed = column.typed[..room - 1] + [ellipsis] }
  }

  kept
}

// Letters that are too many for one row go on to the next.
fn wrap(all: [Column], width: Size) -> List<Row> {
  letters_per_row = max(width - heading_width - column_gap, 1)
  var rows = List<Row>(), row = Row {}
  for column in all {
    for at, typed in column.typed.chunks(letters_per_row) {
      var part = Column { typed }
      if at == 0 { part = Column { ..column, typed } }
      if not row.columns.is_empty() and row.width() + part.width() > width {
        rows.push(replace(edit row, Row {}))
      }

      row.columns.push(part)
    }
  }

  rows + [row]
}

// Keeps the rows that fit. Those with a mistake come first, and then those nearest the first one.
fn excerpt(rows: [Row], height: Size) -> List<Row> {
  is_right = rows.map(row => row.columns.all(column => not column.has_mistake))
  first = is_right.find(false) else panic("a wrong answer has a mistake")
  kept = List
    .filled_by(rows.size, at => at)
    .sorted_by(at => (is_right[at], (at - first).abs()))
    .first_items(max(height / full_row_height, 1))
    .sorted()

  kept.map(at => Row {
    columns: rows[at].columns,
    follows_cut: at > 0 and not kept.has(at - 1),
    precedes_cut: at < rows.size - 1 and not kept.has(at + 1),
  })
}

fn padded(runs: [Run], width: Int) -> List<Run> {
  runs + [Run { text: " ".repeat(width - width_of(runs)) }]
}

// The marks for a cut go in the gaps, so they make the row no wider.
fn Row.line(self, heading: Str, cell: fn(Column) -> List<Run>) -> List<Run> {
  var line = padded([Run { text: heading, style: muted }], heading_width - 1), edge = heading_width
  if @follows_cut { line.push(ellipsis) }
  for column in @columns {
    line = padded(line, edge) + cell(column)
    edge += column.width()
  }

  if @precedes_cut { padded(line, edge - 1) + [ellipsis] } else { line }
}

fn Row.lines(self) -> List<List<Run>> {
  typed = @line("you typed", column => column.typed)
  if not @has_signs() { return [typed] }
  [@line("", column => column.signs), typed, @line("it reads", column => column.spelling)]
}

fn draw(rows: [Row]) -> List<List<Run>> {
  width = rows.map(row => row.width()).max() else panic("there's always a row")
  rows.flat_map(row => row.lines()).map(line => padded(line, width))
}
