// Joins the keys and the screens to the terminal.
import extra/term_ui as ui
import ./app { App }
import ./controls
import ./screens/screens

// This runs several times for each key or timer, so it changes the state only inside a handler.
pub fn show(edit app: App) {
  ui.with_size((columns, rows) => {
    fits = columns >= screens.min_columns and rows >= screens.min_rows
    ui.intercept_keys(event => {
      :key(key, :plain | :shift) = event else return false
      if key == :char('q') { ui.quit() } else if fits { controls.press(edit app, key) }
      true
    })

    if fits {
      ui.canvas((edit frame) => screens.draw(edit frame, app))
    } else {
      ui.text(
        "Make the window at least {screens.min_columns} by {screens.min_rows}, or press q to quit."
      )
    }
  })
}
