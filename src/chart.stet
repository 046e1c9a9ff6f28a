// The chart of signs, in the traditional rows of five.
import extra/term_ui as ui
import extra/tui { Run, Style }
import ./kana { Kana }

// A space is a gap in the row.
const plain_rows: [Str] = [
  "あいうえお", "かきくけこ", "さしすせそ", "たちつてと", "なにぬねの", "はひふへほ", "まみむめも",
  "や ゆ よ", "らりるれろ", "わ を ん",
]

const derived_rows: [Str] = [
  "がぎぐげご", "ざじずぜぞ", "だぢづでど", "ばびぶべぼ", "ぱぴぷぺぽ", "ゃゅょ っ",
]

const cell_width = 7

pub fn show() {
  ui.row(gap: 3, () => {
    grid(plain_rows)
    grid(derived_rows)
  })
}

fn grid(rows: [Str]) {
  ui.column(
    width: :fixed(5 * cell_width),
    () => for row in rows {
      ui.row(
        () => for glyph in row.chars {
          runs: List<Run> = if Kana.of(glyph) is some(sign) { cell(sign) } else { [] }
          ui.styled_text(runs, wraps: false, width: :fixed(cell_width))
        }
      )
    },
  )
}

fn cell(sign: Kana) -> List<Run> {
  [
    Run { text: "{sign} " },
    Run { text: sign.spellings.first() else "", style: Style { dim: true } },
  ]
}
