// What the screen shows, and what each key does.
import extra/term_ui as ui
import extra/tui { Run }
import ./app { App }
import ./chart
import ./correction
import ./lesson
import ./schedule { Day }
import ./styles { accent, good, muted, strong, warning }
import ./summary
import ./word { Word }

// With fewer rows than this, a card can't spare any for blank lines.
const min_height_for_gaps = 18
const max_notice_height = 3
const margin = 2

// This runs several times for each key, so it changes the state only inside a handler.
pub fn show(edit app: App, today: Day) {
  handle_keys(edit app, today, ui.elapsed())
  time_lesson(edit app, ui.elapsed())
  ui.column(height: :fill, () => {
    ui.column(padding: (margin, 0), () => header(app))

    // The first sentence of a review's card needs the whole width of a narrow screen.
    is_wide = app.drill.stage is :reviewed(_) and not app.is_chart_open
    ui.column(height: :fill, padding: (if is_wide { 0 } else { margin }, 0), () => body(app, today))
    ui.column(padding: (margin, 0), () => footer(app))
  })
}

fn handle_keys(edit app: App, today: Day, now: Duration) {
  ui.intercept_keys(event => {
    // An early Enter does nothing, so it leaves the notice too.
    if event is :key(:enter, :plain) and app.is_early_for_enter(now) { return true }

    // Ctrl-Z gives the screen back to the shell.
    if event is :key(:char('z'), :ctrl) { app.lesson_time.stop(now) }
    app.notice.clear()
    if event is :key(:char(char), :plain) and not app.is_chart_open { app.type_char(char) }
    false
  })

  if app.is_chart_open {
    if ui.is_pressed(:tab, help: "back") or ui.is_pressed(:escape) { app.is_chart_open = false }
    return
  }

  is_reading = app.drill.stage is :reading(_)
  if ui.is_pressed(:enter, help: if is_reading { "check" } else { "go on" }) {
    app.enter(today, now)
  }

  // Some terminals send Ctrl-H for Backspace.
  if ui.is_pressed(:backspace) or ui.is_pressed(:char('h'), mods: :ctrl) { app.erase() }
  if ui.is_pressed(:tab, help: "chart") {
    app.is_chart_open = true
    app.lesson_time.stop(now)
  }

  if is_reading and app.drill.readable_count < app.drill.words.size {
    if ui.is_pressed(:char('+'), help: "next sign now") { app.skip_ahead() }
  }

  if ui.is_pressed(:escape, help: "quit") { ui.quit() }
}

// Choosing a sign and saving can be slow, so a lesson's time doesn't start at the key that brings
// it. It starts at a timer, which only fires once the lesson has been drawn.
fn time_lesson(edit app: App, now: Duration) {
  if app.is_chart_open or app.lesson_time.is_running() { return }
  if app.drill.stage is :meeting(offer) and ui.every("drawn {offer.sign}", 1ms) {
    app.lesson_time.start(now)
  }
}

fn header(app: App) {
  (readable, total) = (app.drill.readable_count, app.drill.words.size)
  signs = app.drill.progress.readings.size.with_noun("sign", "signs")
  ui.row(() => {
    ui.label("Read Kana From Day One", style: strong, width: :fill)
    ui.label("{signs}, {readable.with_commas()} of {total.with_noun("word", "words")}")
  })

  ui.progress_bar(readable, total, style: good)
}

fn body(app: App, today: Day) {
  ui.with_size((width, height) => {
    ui.spacer()
    gap = if height < min_height_for_gaps { 0 } else { 1 }
    ui.column(gap: gap, () => if app.is_chart_open {
      chart.show(app.drill.progress, today)
    } else {
      stage(app, width, height)
    })

    ui.spacer()
  })
}

fn footer(app: App) {
  if not app.notice.is_empty() {
    ui.column(height: :at_most(max_notice_height), () => ui.text(app.notice, style: warning))
  }

  ui.key_help()
}

fn stage(app: App, width: Size, height: Size) {
  match app.just_read {
    // A correction may need every row.
    none if app.drill.stage is :correcting(_, _) => {}
    none => ui.label("")
    // A list's only word is asked again at once, so this mustn't give it away.
    some(word) if app.drill.stage == :reading(word) => ui.label("✓", style: good, align: :center)
    some(word) => praise(word)
  }

  match app.drill.stage {
    :meeting(offer) => lesson.show(offer, app.drill.progress, width)
    :reading(word) => question(word, app.typed, app.drill.left_to_review)
    :correcting(word, pieces) => correction.show(word, pieces, app.drill.progress, width, height)
    :reviewed(done) => summary.show(done)
  }
}

fn praise(word: Word) {
  runs: List<Run> = [
    Run { text: "✓ {word}  {word.usual_spelling()}", style: good },
    Run { text: "  {word.meaning}", style: muted },
  ]
  ui.styled_text(runs, wraps: false, align: :center)
}

fn question(word: Word, typed: Str, left_to_review: Size) {
  count = "Review: {left_to_review.with_noun("sign", "signs")} left"
  ui.label(if left_to_review > 0 { count } else { "" }, style: muted, align: :center)
  ui.text(word.signs.map(sign => "{sign}").join(" "), style: strong, align: :center)
  ui.text("{typed}_", style: accent, align: :center)
  ui.text("Type how it sounds. Put ? for a sign that you don't know.", style: muted, align: :center)
}
