// A Session runs the view with no terminal.
import ./kana { Kana }

test "the chart has every sign" {
  var session = ui.Session.new((80, 24))
  screen = session.render((edit provider) => with ui.View = edit provider { show() }).text()
  expect Kana.all.all(sign => screen.contains("{sign}"))
  expect screen.contains("さ sa  し shi す su")
}
