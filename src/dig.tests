import ./simulation/simulation

fn row(y: site.Southing, from: site.Easting, to: site.Easting) -> Area {
  Area.between(Square { x: from, y }, Square { x: to, y })
}

fn dig_with_trench() -> Dig {
  var dig = Dig.new(1, simulation.run(1))
  _ = dig.open_trench(row(4, 2, 9)) catch _ { panic("the site is empty") }
  dig
}

const in_trench = Square { x: 3, y: 4 }

test "a trench is a straight line that crosses no other" {
  var dig = dig_with_trench()
  expect dig.open_trench(row(0, 0, 8)) fails :bad_shape
  expect dig.open_trench(
    Area.between(Square { x: 0, y: 0 }, Square { x: 1, y: 1 })
  ) fails :bad_shape
  expect dig.open_trench(row(4, 9, 10)) fails :crosses_trench
  expect dig.open_trench(Area.between(Square { x: 10, y: 2 }, Square { x: 10, y: 9 })) == 1
  expect dig.funds == 140
}

test "a square is dug from the grass to the gravel, and only what's dug is seen" {
  var dig = dig_with_trench()
  expect dig.dig_spit(Square { x: 0, y: 0 }) fails :outside_trench

  var spot = dig.town.ground.surface(in_trench)
  while not dig.is_bottomed(in_trench) {
    expect dig.seen(spot) is none and dig.context_at(spot) is none
    expect dig.dig_spit(in_trench) == spot and dig.seen(spot) == dig.town.ground.at(spot)
    spot.level -= 1
  }

  expect dig.dig_spit(in_trench) fails :at_bottom
  expect dig.funds == 145 - dig.depth(in_trench) and dig.depth(in_trench) > 8
  expect dig.label(Context { trench: 0, layer: dig.town.layers.size - 1 }) == "A1"
}

test "the finds of a trench's contexts are those of the spits that were dug" {
  var dig = dig_with_trench(), dug_up = List<FindId>()
  for _ in 0..12 {
    for square in dig.highest_squares(0) {
      dug_up.extend(dig.town.ground.at(dig.dig_spit(square)).finds)
    }
  }

  listed = dig.trenches[0].layers.flat_map(layer => dig.finds(Context { trench: 0, layer }))
  expect dug_up.size > 10 and listed.map(((find, _)) => find).sorted() == dug_up.sorted()
}

test "digging across a trench pays only for its highest squares" {
  var dig = dig_with_trench()
  squares = dig.trenches[0].area.squares()
  for _ in 0..4 { _ = dig.dig_spit(in_trench) }
  for _ in 0..4 {
    highest = dig.highest_squares(0)
    for square in squares {
      expect highest.has(square) == squares.all(other => dig.floor(other) <= dig.floor(square))
    }

    for square in highest { _ = dig.dig_spit(square) }
  }
}

test "the money runs out, and so do the seasons" {
  var dig = Dig.new(1, simulation.run(1))
  for season in 0..4 {
    for index in 0..30 {
      square = site.whole.squares()[season * 30 + index]
      _ = dig.open_trench(Area.between(square, square))
    }

    expect dig.funds == 0 and dig.dig_spit(Square { x: 0, y: 0 }) fails :no_money
    dig.end_season()
  }

  expect dig.is_over() and dig.dig_spit(Square { x: 0, y: 0 }) fails :fieldwork_over
  expect dig.end_season() fails :fieldwork_over
}

test "a layer is sampled once, and its rough date comes back next season" {
  var dig = dig_with_trench()
  grass = dig.town.ground.surface(in_trench)
  expect dig.send_sample(grass) fails :not_dug

  var spot = dig.dig_spit(in_trench)
  expect dig.send_sample(spot) fails :no_carbon
  while dig.town.layer_at(spot).material != :soil { spot = dig.dig_spit(in_trench) }
  context = dig.context_at(spot) else panic("it was just dug")
  expect dig.lab_report(context) == :not_sent

  funds = dig.funds
  dig.send_sample(spot)
  expect dig.send_sample(spot) fails :already_sent
  expect dig.funds == funds - 8
  expect dig.lab_report(context) == :waiting and dig.fresh_results().is_empty()

  dig.end_season()
  laid = dig.town.events[dig.layer(context).laid_by].year
  :dated(year) = dig.lab_report(context) else panic("it should be back")
  expect (year - laid).abs() <= 30 and dig.fresh_results() == [(context, year)]
}

expect [0, 25, 26, 27, 52].map(trench => trench_name(trench)) == ["A", "Z", "AA", "AB", "BA"]

// The same work on another town, for disguise.tests. `layers` has each context's layer there.
// The seed changes, and so do the results of the samples that were sent from `season` on.
pub fn moved(dig: Dig, town: Frozen<Town>, layers: Map<Context, LayerId>, season: Int) -> Dig {
  trenches = List.filled_by(dig.trenches.size, trench => Trench {
    area: dig.trenches[trench].area,
    layers: dig.trenches[trench].layers.map(layer => layers[Context { trench, layer }]),
  })

  samples = dig.samples.map(sample => Sample {
    context: Context { ..sample.context, layer: layers[sample.context] },
    sent: sample.sent,
    reading: if sample.sent < season { sample.reading } else { 600 - sample.reading },
  })

  Dig { ..dig, seed: dig.seed + 1, town, trenches, samples }
}
