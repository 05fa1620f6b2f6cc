// Matching layers, by the keys and on the screen.
import ./app { App }
import ./controls
import ./keyboard { play }
import ./sample_dig { layer, on, three_trenches, toggle }
import ./screen_text { match_rows }
import ./timeline { Entry }

test "m lists the layers of the same name in other trenches, with their finds and lab notes" {
  var app = three_trenches()
  _ = on(edit app, "B6", "s")
  screen = on(edit app, "A6", "m")
  expect match_rows(screen) == ["B6", "C5"]
  expect screen.lines().any(line => {
    line.starts_with("  B6    1 find, the newest from 326-") and line.ends_with("the season ends.")
  })

  controls.press(edit app, :escape)
  expect app.screen == :site
  expect on(edit app, "A9", "m").contains("no other trench has one like it") and app.screen == :site
  expect play(edit app, "jm").contains("Put the cursor on a layer that you've dug.")
}

test "matching is free, and unmatching takes out only the chosen layer" {
  var app = three_trenches()
  expect match_rows(on(edit app, "A6", "m\r")) == ["= B6", "C5"]
  expect match_rows(play(edit app, "\x1b[B\r")) == ["= B6", "= C5"]
  screen = on(edit app, "B6")
  expect screen.contains("Matched with A6, C5.") and screen.contains("93 crowns")
  expect on(edit app, "C5", "a").contains("Matched with A6, B6.")
  expect play(edit app, "4").contains("Matched with A6, B6.")

  expect match_rows(toggle(edit app, "A6", "B6")) == ["B6", "= C5"]
  expect not on(edit app, "B6").contains("Matched with")
  expect on(edit app, "A6").contains("Matched with C5.")
}

test "a group can't have two layers from one trench" {
  var app = three_trenches()
  expect match_rows(on(edit app, "B3", "m")) == ["A3", "A10"]
  _ = toggle(edit app, "B3", "A3")
  screen = toggle(edit app, "B3", "A10")
  expect screen.contains("The group already has a layer from trench A.")
  expect match_rows(screen) == ["= A3", "A10"]

  // Nor can it come in with the chosen layer's group.
  expect toggle(edit app, "A10", "B3").contains("already has a layer from trench A.")
}

test "a long list scrolls, and a long line of matches is cut short" {
  var app = App.new(206)
  _ = play(edit app, "h".repeat(9) + "t\rd\tl".repeat(18) + "m")
  screen = play(edit app, "\rj".repeat(17))
  expect screen.contains("17 of 17") and match_rows(screen).last() == "= Q1"
  expect screen.contains("Matched with A1, B1, ") and screen.contains("…")
  expect on(edit app, "R1").contains("\nMatched with A1, B1, C1, D1, E1, F1, …")
}

test "a group shares one entry, which goes on citing the layer where it was made" {
  var app = three_trenches()
  _ = on(edit app, "A6", "a4")
  _ = toggle(edit app, "A6", "B6")
  expect on(edit app, "B6").contains("Timeline: Flood, undated")
  expect play(edit app, "a5").contains(" 1 Fire             undated   A6")
  expect app.timeline.entries == [Entry { context: layer(app, "A6"), kind: :fire }]

  // Unmatched, it stays with that layer.
  var apart = copy app
  _ = toggle(edit apart, "B6", "A6")
  expect on(edit apart, "A6").contains("Timeline: Fire")
  expect not on(edit apart, "B6").contains("Timeline:")
}

test "a match that would give a group two entries is refused until one is removed" {
  var app = three_trenches()
  _ = on(edit app, "A6", "a5")
  _ = toggle(edit app, "A6", "B6")
  _ = on(edit app, "C5", "a4")
  screen = toggle(edit app, "C5", each("A6", "B6"))
  expect screen.contains("can't have two timeline entries. Remove C5's or A6's first.")
  expect match_rows(screen) == ["A6", "B6"]

  _ = on(edit app, each("A6", "C5"), "vr")
  expect match_rows(toggle(edit app, "C5", "A6")) == ["= A6", "= B6"]
}

test "from any member, the timeline opens on the group's entry" {
  var app = three_trenches()
  for label in ["A2", "A6"] { _ = on(edit app, label, "a4") }
  _ = toggle(edit app, "A6", "B6")
  expect on(edit app, "B6", "v").contains("2 of 2")
  _ = on(edit app, "B6", "a")
  controls.press(edit app, :escape)
  expect app.screen == :timeline(1)
}

test "once the timeline is in, the list says which matches are right, and they're fixed" {
  var app = three_trenches()
  for (label, chosen) in [("A6", "B6"), ("A6", "C5"), ("A10", "B3")] {
    _ = toggle(edit app, label, chosen)
  }

  _ = on(edit app, "A6", "vSy")
  expect match_rows(on(edit app, "A6", "m")) == ["✓ B6", "✓ C5"]
  expect match_rows(on(edit app, "A10", "m")) == ["✗ B3"]
  expect match_rows(on(edit app, "B3", "m")) == ["A3", "✗ A10"]

  _ = on(edit app, each("A3", "A6", "A10"), "m")
  before = copy app
  _ = play(edit app, "\r")
  expect app == before
}

test "matches make no difference to the score" {
  var app = three_trenches()
  for (label, keys) in [("A6", "a4l"), ("A10", "a5"), ("A8", "a1")] {
    _ = on(edit app, label, keys)
  }

  var matched = copy app
  for (label, chosen) in [("B6", "A6"), ("B3", "A10")] { _ = toggle(edit matched, label, chosen) }
  expect matched.matches.groups.size == 2
  expect on(edit matched, "A6", "vSy") == on(edit app, "A6", "vSy")
}

// These layers have names in common, so that the steps often meet.
const labels: List<Text> = ["A3", "A10", "B3", "A6", "B6", "C5"]
type Pick = Int where 0 <= it < 6
type Step = toggle(Pick, row: Bool) | name(Pick) | remove(Pick)

test "no group ever has two entries, and matching changes no entry" (steps: List<Step>) {
  set_time_limit(120s)
  var app = three_trenches()
  for step in steps {
    before = copy app
    match step {
      :toggle(pick, row) => _ = on(edit app, labels[pick], if row { "mj\r" } else { "m\r" })
      :name(pick) => _ = on(edit app, labels[pick], "a4")
      :remove(pick) => _ = on(edit app, labels[pick], "vr")
    }

    if step is :toggle(_, _) {
      expect app.timeline == before.timeline and app.dig == before.dig
    }

    for group in app.matches.groups {
      expect app.timeline.entries.count(entry => group.has(entry.context)) <= 1
    }
  }
}
