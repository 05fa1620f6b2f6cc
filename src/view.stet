// Joins the keys and the screens to the terminal.
import extra/term_ui as ui
import ./app { App }
import ./controls
import ./screens/screens

const replay_step = 2500ms

// This runs several times for each key or timer, so it changes the state only inside a handler.
// Returns true if it may have changed it. A `warning` is shown in place of the town's name.
pub fn show(edit app: App, warning: Text? = none) -> Bool {
  claim if (old app).is_fair() { app.is_fair() }

  // A change that wasn't reported would never be saved.
  claim result or identical(app, old app)

  var has_changed = false
  ui.with_size((columns, rows) => {
    fits = columns >= screens.min_columns and rows >= screens.min_rows
    ui.intercept_keys(event => {
      :key(key, :plain | :shift) = event else return false
      if key == :char('q') {
        ui.quit()
      } else if fits {
        controls.press(edit app, key)
        has_changed = true
      }

      true
    })

    is_in_view = fits and app.handbook is none
    if is_in_view and app.screen is :replay(event, true) and ui.every("replay", replay_step) {
      app.show_event(event + 1, is_playing: true)
      has_changed = true
    }

    if fits {
      ui.canvas((edit frame) => screens.draw(edit frame, app, warning))
    } else {
      ui.text(
        "Make the window at least {screens.min_columns} by {screens.min_rows}, or press q to quit."
      )
    }
  })

  has_changed
}
