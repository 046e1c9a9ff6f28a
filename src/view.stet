// What the screen shows.
import extra/term_ui as ui
import extra/tui { Run }
import ./app { App }
import ./chart
import ./correction
import ./lesson
import ./schedule { Day }
import ./styles { accent, good, muted, strong, warning }
import ./summary
import ./word { Word }

// With fewer rows than this, a card can't spare any for blank lines.
const min_height_for_gaps = 18
const max_notice_height = 3
const margin = 2

// This runs several times for each key. It lets the app take the key, and then only draws.
pub fn show(edit app: App, today: Day) {
  app.handle_keys(today)
  ui.column(height: :fill, () => {
    ui.column(padding: (margin, 0), () => header(app))

    // The first sentence of a review's card needs the whole width of a narrow screen.
    is_wide = app.drill.stage is :reviewed(_) and not app.is_chart_open
    ui.column(height: :fill, padding: (if is_wide { 0 } else { margin }, 0), () => body(app, today))
    ui.column(padding: (margin, 0), () => footer(app))
  })
}

fn header(app: App) {
  (readable, total) = (app.drill.readable_count, app.drill.words.size)
  signs = app.drill.progress.readings.size.with_noun("sign", "signs")
  ui.row(() => {
    ui.label("Read Kana From Day One", style: strong, width: :fill)
    ui.label("{signs}, {readable.with_commas()} of {total.with_noun("word", "words")}")
  })

  ui.progress_bar(readable, total, style: good)
}

fn body(app: App, today: Day) {
  ui.with_size((width, height) => {
    ui.spacer()
    gap = if height < min_height_for_gaps { 0 } else { 1 }
    ui.column(gap: gap, () => if app.is_chart_open {
      chart.show(app.drill.progress, today)
    } else {
      stage(app, width, height)
    })

    ui.spacer()
  })
}

fn footer(app: App) {
  if not app.notice.is_empty() {
    ui.column(height: :at_most(max_notice_height), () => ui.text(app.notice, style: warning))
  }

  ui.key_help()
}

fn stage(app: App, width: Size, height: Size) {
  match app.just_read {
    // A correction may need every row.
    none if app.drill.stage is :correcting(_, _) => {}
    none => ui.label("")
    // A list's only word is asked again at once, so this mustn't give it away.
    some(word) if app.drill.stage == :reading(word) => ui.label("✓", style: good, align: :center)
    some(word) => praise(word)
  }

  match app.drill.stage {
    :meeting(offer) => lesson.show(offer, app.drill.progress, width)
    :reading(word) => question(word, app.typed, app.drill.left_to_review)
    :correcting(word, pieces) => correction.show(word, pieces, app.drill.progress, width, height)
    :reviewed(done) => summary.show(done)
  }
}

fn praise(word: Word) {
  runs: List<Run> = [
    Run { text: "✓ {word}  {word.usual_spelling()}", style: good },
    Run { text: "  {word.meaning}", style: muted },
  ]
  ui.styled_text(runs, wraps: false, align: :center)
}

fn question(word: Word, typed: Str, left_to_review: Size) {
  count = "Review: {left_to_review.with_noun("sign", "signs")} left"
  ui.label(if left_to_review > 0 { count } else { "" }, style: muted, align: :center)
  ui.text(word.signs.map(sign => "{sign}").join(" "), style: strong, align: :center)
  ui.text("{typed}_", style: accent, align: :center)
  ui.text("Type how it sounds. Put ? for a sign that you don't know.", style: muted, align: :center)
}
