// The signs that she has met, in the traditional rows of five, and the ones that she mixes up.
import extra/term_ui as ui
import extra/tui { Run, Style }
import ./kana { Kana }
import ./progress { Progress }
import ./schedule { Day }
import ./styles { accent, good, muted, strong, warning }

// A space is a gap in the row.
const plain_rows: [Str] = [
  "あいうえお", "かきくけこ", "さしすせそ", "たちつてと", "なにぬねの", "はひふへほ", "まみむめも",
  "や ゆ よ", "らりるれろ", "わ を ん",
]

const derived_rows: [Str] = [
  "がぎぐげご", "ざじずぜぞ", "だぢづでど", "ばびぶべぼ", "ぱぴぷぺぽ", "ゃゅょ っ",
]

const cell_width = 7
const due_mark = "*"
const mix_ups_shown = 4
const learning = Style { ..warning, underline: true }

pub fn show(progress: Progress, today: Day) {
  ui.row(gap: 3, () => {
    grid(plain_rows, progress, today)
    ui.column(gap: 1, () => {
      grid(derived_rows, progress, today)
      legend()
    })
  })

  other_spellings(progress)
  mix_ups(progress)
}

fn grid(rows: [Str], progress: Progress, today: Day) {
  ui.column(width: :fixed(5 * cell_width), () => {
    for row in rows {
      ui.row(() => for glyph in row.chars { cell(Kana.of(glyph), progress, today) })
    }
  })
}

fn cell(sign: Kana?, progress: Progress, today: Day) {
  runs: List<Run> = match sign {
    none => []
    some(unmet) if not progress.has_met(unmet) => [Run { text: "・", style: muted }]
    some(met) => [
      Run { text: "{met}", style: if progress.has_learned(met) { good } else { learning } },
      Run { text: " {met.spellings.first() else ""}" },
      Run { text: if progress.is_due(met, today) { due_mark } else { "" }, style: accent },
    ]
  }

  ui.styled_text(runs, wraps: false, width: :fixed(cell_width))
}

fn legend() {
  ui.styled_text([
    Run { text: "learned", style: good },
    Run { text: "  " },
    Run { text: "learning", style: learning },
    Run { text: "  ・to come", style: muted },
    Run { text: "\n{due_mark}", style: accent },
    Run { text: " due for review" },
  ])
}

fn other_spellings(progress: Progress) {
  signs = Kana.all.filter(sign => progress.has_met(sign) and sign.spellings.size > 1)
  if signs.is_empty() { return }
  ui.text("Also: {signs.map(sign => "{sign} {sign.spellings[1..].join("/")}").join(", ")}")
}

fn mix_ups(progress: Progress) {
  found = progress.mix_ups()
  if found.is_empty() { return }
  ui.column(() => {
    ui.label("Lookalikes that you've mixed up lately", style: strong)
    for mix_up in found.first_items(mix_ups_shown) {
      times = progress.times_made(mix_up)
      ui.styled_text([
        Run { text: "{mix_up.shown} as {mix_up.read_as} ×{times}  ", style: warning },
        Run { text: mix_up.tip() },
      ])
    }
  })
}
