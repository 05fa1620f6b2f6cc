// A Session runs the view with no terminal.

// Types the keys, and returns the text that's then on the screen.
fn play(edit app: App, keys: Str) -> Text {
  var session = ui.Session.new((80, 24))
  session.send_keys(keys, uses_alt: false)
  frame = session.render((edit provider) => with ui.View = edit provider { show(edit app) })
  frame.text()
}

test "the cursor moves over the plan, and stops at its edges" {
  var app = App.new()
  screen = play(edit app, "h".repeat(30) + "\x1b[A".repeat(30))
  expect app.cursor.x == 0 and app.cursor.y == 0
  expect screen.lines()[2].starts_with("≈ []")
}
