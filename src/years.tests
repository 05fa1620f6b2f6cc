import random
import ./app { App }
import ./keyboard { play }
import ./model { Model }
import ./sample_dig { on, sampled, three_trenches, toggle }

// Returns the line about a layer's years, from the notes on the site.
fn line_for(edit app: App, label: Str) -> Text {
  notes = on(edit app, label).lines()[13..22].map(line => "{line.cut('.').0}.")
  notes.first_where(line => line.starts_with("Laid") or line.starts_with("The dates")) else ""
}

test "the first year comes from the finds in a layer's group and under it, outside burrows" {
  var app = three_trenches()
  expect line_for(edit app, "A6") == "Laid between 144 and 600."
  _ = toggle(edit app, "A6", "B6")
  for label in ["A6", "A2"] {
    expect line_for(edit app, label) == "Laid between 326 and 600."
  }

  for label in ["A1", "A11"] { expect line_for(edit app, label) == "" }

  expect on(edit app, "A2", "a").contains("Laid between 326 and 600.")
  expect play(edit app, "9").contains("Laid between 326 and 600.")
  expect not on(edit app, "A1", "a").contains("Laid")
}

const four_samples: [Str; 4] = ["A9", "B6", "B8", "C4"]

test "a sample changes no years until it's back" {
  var app = sampled(four_samples), unsampled = three_trenches()
  for context in app.dig.contexts() {
    label = app.dig.label(context)
    expect line_for(edit app, label) == line_for(edit unsampled, label)
  }
}

test "lab dates bound the layers around them, but one from ash sets no last year" {
  var app = sampled(four_samples)
  expect play(edit app, "ey").contains("A9 c. 167, B6 c. 369, B8 c. 182, C4 c. 395.")
  expect line_for(edit app, "A9") == "Laid between 144 and 197."
  expect line_for(edit app, "B6") == "Laid between 339 and 399."
  expect line_for(edit app, "C5") == "Laid between 326 and 425."
  expect line_for(edit app, "B8") == "Laid between 242 and 399."

  for chosen in ["A6", "C5"] { _ = toggle(edit app, "B6", chosen) }
  for label in ["A6", "B6", "C5"] {
    expect line_for(edit app, label) == "Laid between 339 and 399."
  }

  expect line_for(edit app, "A8") == "Laid between 144 and 399."

  for chosen in ["A6", "C5"] { _ = toggle(edit app, "B6", chosen) }
  expect toggle(edit app, "B3", "A10").contains("= A10")
  for label in ["A9", "B6"] {
    expect line_for(edit app, label) == "The dates contradict your matches."
  }
}

test "while there's a loop, the years ignore all matches" {
  var app = three_trenches()
  _ = toggle(edit app, "A6", "B6")
  _ = toggle(edit app, "A10", "B3")
  expect line_for(edit app, "A6") == "Laid between 144 and 600."
  _ = toggle(edit app, "A10", "B3")
  expect line_for(edit app, "A6") == "Laid between 326 and 600."
}

test "a new date moves up to the first of its layer's years" {
  var app = three_trenches()
  _ = toggle(edit app, "A6", "B6")
  expect on(edit app, "A2", "a9" + each("\x1b[C", "H", "+")).contains("Town deserted    326 ±50")

  // A date that's been set goes where it's put.
  expect play(edit app, "H").contains("276 ±50")
}

test "a new date moves down to the last, and stays put if it's inside them or there are none" {
  var app = sampled(four_samples)
  _ = play(edit app, "ey")
  expect line_for(edit app, "A10") == "Laid between 0 and 197."
  expect on(edit app, "A10", "a4l").contains("197 ±50   A10")
  expect on(edit app, "A9", "a4l").contains("165 ±50   A9")
  expect on(edit app, "A11", "a4l").contains("300 ±50   A11")

  _ = toggle(edit app, "B3", "A10")
  expect on(edit app, "B6", "a4l").contains("365 ±50   B6")
}

test "the longest notes all fit in a small window" {
  var app = three_trenches()
  _ = toggle(edit app, "A6", "B6")
  _ = on(edit app, "A6", "a7l")
  lines = on(edit app, "A6").lines().map(line => "{line}")
  starts = [
    "stone below?",
    "A6 pale silt",
    "Fine and banded",
    "it.",
    "A burrow runs",
    "1 find",
    "Lab:",
    "Laid between 326 and 600.",
    "Matched with B6.",
    "Timeline: Old stone robbed, 480 ±50",
  ]
  for row, start in starts { expect lines[12 + row].contains(start) }
  expect lines[22] == ""
}

test "the years agree with the model, with right matches, wrong ones and loops" {
  var contradictions = 0
  for seed in 0..40 {
    var app = model.random_dig(seed), rng = random.new(seed)
    model.match_carelessly(edit app, edit rng, mistakes: seed % 4)
    (layer_years, expected) = (app.chronology().years, Model.new(app))
    for context in app.dig.contexts() {
      years = layer_years.of_layer(context)
      expect years.map(span => (span.first, span.last)) == expected.years(app.dig, context)
      if years is some(span) and span.is_contradictory() { contradictions += 1 }
    }
  }

  expect contradictions > 0
}

test "if the matches are right, every layer was laid within its years" {
  set_time_limit(120s)
  for seed in 0..200 {
    var app = model.random_dig(seed), rng = random.new(seed)
    model.match_rightly(edit app, edit rng, odds: 1 + seed % 4)
    layer_years = app.chronology().years
    for context in app.dig.contexts() {
      years = layer_years.of_layer(context) else continue
      expect years.first <= app.dig.town.events[app.dig.layer(context).laid_by].year <= years.last
    }
  }
}
