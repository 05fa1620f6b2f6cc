// Digs that tests share, chiefly three trenches of one square in town 206, and the keys that work
// on their layers by label.
import ./app { App }
import ./controls
import ./dig { Context }
import ./keyboard { play }

const down_to_gravel: Text = "t\r" + "d".repeat(25)
pub const dig_three_trenches: Text = down_to_gravel + ("\thh" + down_to_gravel).repeat(2)

pub fn one_trench() -> App {
  var app = App.new(206)
  _ = play(edit app, down_to_gravel)
  app
}

pub fn three_trenches() -> App {
  var app = App.new(206)
  _ = play(edit app, dig_three_trenches)
  expect app.dig.funds == 93
  app
}

// Digs one more, two squares west of the last.
pub fn add_trench(edit app: App) { _ = play(edit app, "\thh" + down_to_gravel) }

// Samples those layers of the three trenches. The results aren't back yet.
pub fn sampled(labels: [Str]) -> App {
  var app = three_trenches()
  for label in labels { _ = on(edit app, label, "s") }
  expect app.dig.funds == 93 - 8 * labels.size
  app
}

// Digs a trench of four squares down to the gravel, in any town.
pub fn dug_out(seed: Int) -> App {
  var app = App.new(seed)
  _ = play(edit app, "tlll\r" + "D".repeat(30))
  expect app.dig.trenches[0].area.squares().all(square => app.dig.is_bottomed(square))
  app
}

pub fn layer(app: App, label: Str) -> Context {
  app.dig.contexts().first_where(context => app.dig.label(context) == label)
    else panic("{label} hasn't been dug")
}

// Goes back to the site, puts the cursor on a layer, types the keys, and returns the screen.
pub fn on(edit app: App, label: Str, keys: Str = "") -> Text {
  for _ in 0..3 { controls.press(edit app, :escape) }
  app.cursor = app.dig.spots(layer(app, label))[0]
  app.trench = layer(app, label).trench
  play(edit app, keys)
}

// Presses Enter on `chosen` in the list for `label`, and returns the screen.
pub fn toggle(edit app: App, label: Str, chosen: Str) -> Text {
  row = app.dig.look_alikes(layer(app, label)).find(layer(app, chosen))
    else panic("{chosen} isn't like {label}")
  on(edit app, label, "m" + "j".repeat(row) + "\r")
}
