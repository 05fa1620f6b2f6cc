// Helpers that play the game with no terminal, by running the view in a Session.
import extra/term_ui as ui
import extra/tui { Frame }
import ./app { App }
import ./view

// Handles whatever the session has been sent, and returns the screen.
pub fn next_frame(edit session: ui.Session, edit app: App) -> Frame {
  session.render((edit provider) => with ui.View = edit provider { _ = view.show(edit app) })
}

// Types the keys, and returns the screen with its colors.
pub fn render(edit app: App, keys: Str, size: (Int, Int) = (80, 24)) -> Frame {
  var session = ui.Session.new(size)
  session.send_keys(keys, uses_alt: false)
  next_frame(edit session, edit app)
}

// Types the keys, and returns the text that's then on the screen.
pub fn play(edit app: App, keys: Str, size: (Int, Int) = (80, 24)) -> Text {
  render(edit app, keys, size).text()
}

// Single keys, and runs of them that get random play as far as the deeper screens.
pub const moves: List<Text> = [
  "h", "j", "k", "l", "hhhhh", "kkkkk", "lllll", "jjjjj", "\t", "\r", "\x1b[3~", "t", "tlll\r",
  "tjjj\r", "d", "DDDDDD", " ", "n", "x", "s", "ey", "a", "a1", "a4v", "a5lv", "a0", "v", "K", "J",
  "H", "L", "+", "-", "u", "o", "c", "r", "S", "?", "é", "m", "m\r", "mj\rm", "w",
]
