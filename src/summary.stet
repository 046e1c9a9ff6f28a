// The card at the end of a review.
import extra/term_ui as ui
import ./review { Summary }
import ./styles { good, warning }

// The first sentence needs the whole width of a narrow screen.
pub const margins = 0

// If the card doesn't fit, only the forgotten signs are cut short.
pub fn show(summary: Summary) {
  remembered = summary.answered - summary.forgotten.size
  total = summary.answered.with_noun("sign", "signs")
  ui.column(height: :fixed(2), () => {
    ui.label("Review done: {remembered} of {total} remembered.", style: good, align: :center)
    ui.label("{summary.next}", align: :center)
  })

  if summary.forgotten.is_empty() { return }
  names = summary.forgotten.map(sign => "{sign}").join(" ")
  ui.column(() => ui.text("Forgotten: {names}", style: warning, align: :center))
}
