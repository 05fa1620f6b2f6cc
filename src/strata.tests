import random
import ./app { App }
import ./keyboard { play }
import ./model { Model }
import ./sample_dig { on, three_trenches, toggle }
import ./site
import ./town { Layer, Material, Town }

test "what's under what agrees with the model, with right matches, wrong ones and loops" {
  var loops = 0
  for seed in 0..60 {
    var app = model.random_dig(seed), rng = random.new(seed)
    model.match_carelessly(edit app, edit rng, mistakes: seed % 4)
    (strata, expected) = (Strata.new(app.dig, app.matches), Model.new(app))
    expect strata.looped == expected.looped
    if strata.looped is not none { loops += 1 }
    for lower in app.dig.contexts() {
      for upper in app.dig.contexts() {
        expect strata.is_under(lower, upper) == expected.under.has((lower, upper))
      }
    }
  }

  expect 10 <= loops <= 40
}

const warning = "Your matches put A6 under itself."

test "matches that make a loop are kept, and the list and the timeline warn of it" {
  var app = three_trenches()
  expect not toggle(edit app, "A6", "B6").contains("under itself")
  expect toggle(edit app, "A10", "B3").contains(warning) and app.matches.groups.size == 2
  expect on(edit app, "C5", "m").contains(warning)
  expect on(edit app, "A6", "v").contains(warning)
  expect on(edit app, "A2", "a9").contains(warning)

  expect not toggle(edit app, "A10", "B3").contains("under itself")
  expect not on(edit app, "A6", "v").contains("under itself")
}

// Along the north of the site, the first square has silt, the second has ash on that silt, and all
// the rest have the silt on an older ash.
fn town_with_two_fires() -> Town {
  var town = Town.new(App.new(1).dig.town.culture)
  laid_by = town.begin(0, none, "")
  for material in [Material.gravel, :ash, :silt, :ash] {
    _ = town.add_layer(Layer {
      material,
      shade: :pale,
      laid_by,
      evidence_of: none,
      carbon_year: none,
    })
  }

  for index, square in site.whole.squares() {
    layers: List<Size> = match index {
      0 => [0, 2]
      1 => [0, 2, 3]
      else => [0, 1, 2]
    }

    for layer in layers { town.change(:lay(square, layer)) }
  }

  town
}

test "more digging can close a loop" {
  town = town_with_two_fires()
  var app = App { dig: Dig.new(1, town), cursor: town.ground.surface(site.whole.first) }
  _ = play(edit app, "tl\rdld\tlt\rdd")
  _ = toggle(edit app, "A1", "B1")
  expect not toggle(edit app, "A2", "B2").contains("under itself")
  expect on(edit app, "A2", "dv").contains("Your matches put A1 under itself.")
  expect app.matches.groups.size == 2
}
