// Joins the keys and the screens to the terminal.
import extra/term_ui as ui
import ./app { App }
import ./controls
import ./screens/plan

// This runs several times for each key or timer, so it changes the state only inside a handler.
pub fn show(edit app: App) {
  ui.intercept_keys(event => {
    :key(key, :plain | :shift) = event else return false
    if key == :char('q') { ui.quit() } else { controls.press(edit app, key) }
    true
  })

  ui.canvas((edit frame) => plan.draw(edit frame, app))
}
