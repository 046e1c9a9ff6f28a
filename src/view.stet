// What the screen shows.
import extra/term_ui as ui
import extra/tui { Run }
import ./app { App }
import ./card { margin }
import ./chart
import ./correction
import ./lesson
import ./schedule { Day }
import ./styles { accent, good, muted, strong, warning }
import ./summary
import ./word { Word }

const max_notice_height = 3

// This runs several times for each key. It lets the app take the key, and then only draws.
pub fn show(edit app: App, today: Day) {
  app.handle_keys(today)
  ui.column(height: :fill, () => {
    ui.column(padding: (margin, 0), () => header(app))
    body(app, today)
    ui.column(padding: (margin, 0), () => footer(app))
  })
}

fn header(app: App) {
  (readable, total) = (app.drill.readable_count, app.drill.words.size)
  signs = app.drill.progress.readings.size.with_noun("sign", "signs")
  ui.row(() => {
    ui.label("Read Kana From Day One", style: strong, width: :fill)
    ui.label("{signs}, {readable.with_commas()} of {total.with_noun("word", "words")}")
  })

  ui.progress_bar(readable, total, style: good)
}

fn body(app: App, today: Day) {
  progress = app.drill.progress
  if app.is_chart_open {
    return card.frame((_, height) => card.stack(height, () => chart.show(progress, today)))
  }

  match app.drill.stage {
    :meeting(offer) => under_praise(app, width => lesson.show(offer, progress, width))
    :reading(word) => under_praise(app, _ => question(word, app.typed, app.drill.left_to_review))
    :reviewed(done) => under_praise(app, summary.margins, _ => summary.show(done))
    :correcting(word, pieces) => {
      card.frame((width, height) => correction.show(word, pieces, progress, width, height))
    }
  }
}

fn footer(app: App) {
  if not app.notice.is_empty() {
    ui.column(height: :at_most(max_notice_height), () => ui.text(app.notice, style: warning))
  }

  ui.key_help()
}

// Any card that can follow a right answer begins with a line for its praise.
fn under_praise(app: App, margins: Size = margin, contents: fn(Size)) {
  card.frame(margins, (width, height) => card.stack(height, () => {
    praise(app)
    contents(width)
  }))
}

fn praise(app: App) {
  word = app.just_read else return ui.label("")

  // A list's only word is asked again at once, so this mustn't give it away.
  if app.drill.stage == :reading(word) { return ui.label("✓", style: good, align: :center) }

  runs: List<Run> = [
    Run { text: "✓ {word}  {word.usual_spelling()}", style: good },
    Run { text: "  {word.meaning}", style: muted },
  ]
  ui.styled_text(runs, wraps: false, align: :center)
}

fn question(word: Word, typed: Str, left_to_review: Size) {
  count = "Review: {left_to_review.with_noun("sign", "signs")} left"
  ui.label(if left_to_review > 0 { count } else { "" }, style: muted, align: :center)
  ui.text(word.signs.map(sign => "{sign}").join(" "), style: strong, align: :center)
  ui.text("{typed}_", style: accent, align: :center)
  ui.text("Type how it sounds. Put ? for a sign that you don't know.", style: muted, align: :center)
}
