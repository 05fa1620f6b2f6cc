import random
import ./dig { Dig }
import ./model { true_timeline }
import ./simulation/simulation
import ./site { Area, Square }
import ./timeline { Margin }
import ./town { Layer }

// Every layer that a player could find, by digging the whole site.
fn surviving_layers(town: Town) -> List<Context> {
  layers =
    site.whole.squares().flat_map(square => town.ground.spits(square).map(spit => spit.layer))
  Set.of(layers).keys().sorted().map(layer => Context { trench: 0, layer })
}

test "full points can be had from what's in the ground, even if some events left nothing" {
  town = simulation.run(each(0..20))
  score = judge(town, true_timeline(town, surviving_layers(town), :close))
  expect score.tally.total() == score.possible and score.missed.is_empty()
}

test "an event that left no evidence changes nobody's score" {
  var town = simulation.run(2)
  entries = true_timeline(town, surviving_layers(town), :loose)[3..9]
  before = judge(town, entries)

  _ = town.begin(1500, :flood, "It leaves no silt.")
  fire = town.begin(1501, :fire, "Its ash is dug away again.")
  ash = town.add_layer(Layer {
    material: :ash,
    shade: :dark,
    laid_by: fire,
    evidence_of: fire,
    carbon_year: none,
  })

  town.change(:lay(site.whole.first, ash))
  expect judge(town, entries).possible == before.possible + 30
  town.change(:strip(site.whole.first))
  expect judge(town, entries) == before
}

test "the right order earns in full with loose dates, wrong ones or none" {
  town = simulation.run(each(0..5))
  date: Date? = each(none, Date { year: 300, margin: :vague }, Date { year: 0, margin: :close })
  entries = true_timeline(town, surviving_layers(town)).map(entry => Entry { ..entry, date })
  expect judge(town, entries).tally.order() == 10 * entries.size
  expect judge(town, entries.reversed()).tally.order() == 0
}

fn tally_of(years: [Int]) -> Tally {
  Tally { found: years.map(year => Fact { event: year, kind: :flood, year }) }
}

test "a small slip in the order costs less than a large one" {
  expect tally_of([1, 2, 3, 4, 5]).order() == 50
  expect tally_of([2, 1, 3, 4, 5]).order() == 40
  expect tally_of([2, 3, 4, 5, 1]).order() == 20
  expect tally_of([1]).order() == 0 and tally_of([]).total() == 0
}

test "the shares for order are added exactly, and none is negative" {
  expect tally_of([2, 1, 3, 4]).order() == 26
  expect tally_of([4, 3, 2, 1]).order() == 0
  expect tally_of([3, 4, 1, 2]).order() == 0
}

test "a date earns by how bold it is, up to the very edge of its margin" {
  (margin, years, points) = each(
    (Margin.close, 10, 10),
    (Margin.fair, 25, 7),
    (Margin.loose, 50, 4),
    (Margin.vague, 100, 2),
  )
  date = Date { year: 300, margin }
  expect date_points(date, 300 - years) == points and date_points(date, 300 + years) == points
  expect date_points(date, 299 - years) == -3 and date_points(date, 301 + years) == -3
  expect date_points(none, 300) == 0
}

test "a wrong or repeated entry costs the same wherever it's put" {
  town = simulation.run(3)
  entries = true_timeline(town, surviving_layers(town), :fair)
  total = judge(town, entries).tally.total()
  at = each(1..entries.size)
  gravel = Context { trench: 0, layer: 0 }
  for (extra, cost) in [
    (Entry { context: gravel, kind: :flood }, 15),
    (Entry { ..entries[0], kind: :desertion }, 15),
    (Entry { ..entries[0], context: Context { ..entries[0].context, trench: 1 } }, 5),
  ] {
    expect judge(town, entries[..at] + [extra] + entries[at..]).tally.total() == total - cost
  }
}

// Returns some of the entries, in an order that's anything from perfect to shuffled.
fn muddled(edit rng: random.Rng, entries: [Entry]) -> List<Entry> {
  var some_entries = copy entries[..rng.below(entries.size + 1)]
  for _ in 0..rng.below(some_entries.size + 1) {
    some_entries.swap(rng.below(some_entries.size), rng.below(some_entries.size))
  }

  some_entries
}

test "adding a real event never costs as much as a made-up one, wherever it's put" (
  seed: u32,
  date: Date?,
) {
  town = simulation.run(seed)
  var rng = random.new(seed), others = true_timeline(town, surviving_layers(town), :fair)
  real = Entry { ..others.remove(rng.below(others.size)), date }
  made_up = Entry { context: Context { trench: 0, layer: 0 }, kind: :flood }

  // The player may have made mistakes already, and repeated an event.
  entries = muddled(edit rng, others + [made_up, others[0]])
  for at in 0..=entries.size {
    expect judge(town, entries[..at] + [real] + entries[at..]).tally.total()
      > judge(town, entries[..at] + [made_up] + entries[at..]).tally.total()
  }
}

test "naming every layer at random, or all the same, scores below an empty timeline" {
  seed = each(0..10)
  town = simulation.run(seed)
  var rng = random.new(seed)
  layers = surviving_layers(town)
  wild = layers.map(context => {
    date = Date { year: rng.below(600), margin: Margin.all[rng.below(4)] }
    Entry { context, kind: Kind.all[rng.below(9)], date }
  })

  judged = judge(town, wild)
  expect judged.outcomes.sum(outcome => outcome.points()) + judged.tally.order()
    == judged.tally.total()
  expect judged.tally.total() < 0 and judge(town, []).tally.total() == 0
  for kind in Kind.all {
    expect judge(town, layers.map(context => Entry { context, kind })).tally.total() < 0
  }
}

test "no one date pays if it's put on every event" {
  towns = List.filled_by(10, seed => simulation.run(seed))
  years = towns.flat_map(town => town.events_with_evidence().map(id => town.events[id].year))
  for margin in Margin.all {
    for year in 0..=600 by 5 {
      expect years.sum(real => date_points(Date { year, margin }, real)) < 0
    }
  }
}

// Digs six short trenches to the bottom, with no regard for the crop marks.
fn plain_dig(seed: Int) -> Dig {
  var dig = Dig.new(seed, simulation.run(seed))
  for (x, y) in [(1, 2), (7, 1), (12, 2), (1, 7), (7, 6), (12, 7)] {
    if dig.funds < 5 { dig.end_season() }
    area = Area.between(Square { x, y }, Square { x: x + 4, y })
    _ = dig.open_trench(area)
    for square in area.squares() {
      while not dig.is_bottomed(square) {
        if dig.funds == 0 { dig.end_season() }
        _ = dig.dig_spit(square)
      }
    }
  }

  dig
}

test "the grants pay for enough digging to see most of what happened" {
  dig = plain_dig(each(0..10))
  layers = dig.trenches.flat_map(trench => trench.layers)
  seen = Set.of(layers.filter_map(layer => dig.town.layers[layer].evidence_of))
  expect 2 * seen.size > dig.town.events_with_evidence().size
}
