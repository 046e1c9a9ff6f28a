// What the screen shows, and what each key does.
import extra/term_ui as ui
import ./chart

pub fn show() {
  ui.column(height: :fill, padding: (2, 1), () => chart.show())
  if ui.is_pressed(:escape, help: "quit") { ui.quit() }
  ui.key_help()
}
