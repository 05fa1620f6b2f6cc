// Makes up a second town, which agrees with a real one only on what the player may know of it:
// - the handbook's rulers and styles;
// - each square's height and crop mark;
// - of each spit that's dug, its material, its shade, any burrow, and whether it can be sampled;
// - of each find in those spits, its form and its style.
//
// All the rest is different. It has other events in other years, other ground below the trenches,
// and other numbers for its layers and finds, and no layer is in two trenches. Each spit's finds
// were buried in the opposite order, and a trench's layers were laid in another one, wherever its
// wall allows that.
import ./app { App }
import ./culture { Thing }
import ./dig { Context, Dig }
import ./ground { LayerId, Spot }
import ./keyboard { play }
import ./matches { Matches }
import ./site { Square }
import ./timeline { Timeline }
import ./town { Kind, Layer, Material, Town }

pub type Disguise { town: Frozen<Town>, layers: Map<Context, LayerId> }

// The made-up ground that hasn't been dug is of these layers.
const hidden_materials: List<Material> = [:ash, :stone, :fill]

// No one order can turn round every pair of layers that the wall leaves open. So a test can choose
// a layer to be `earliest`, which is then laid before all but those that it's seen to lie over.
pub fn Disguise.new(known: Dig, earliest: Context? = none) -> Disguise {
  var town = Town.new(known.town.culture), layers = Map<Context, LayerId>()
  for material in hidden_materials {
    event = town.begin(-1000, :hoard, "A secret.")
    _ = town.add_layer(Layer {
      material,
      shade: :pale,
      laid_by: event,
      evidence_of: event,
      carbon_year: -1000,
    })
  }

  for context in another_order(known, earliest) {
    layers[context] = add_look_alike(edit town, known.town, context.layer)
  }

  for square in site.whole.squares() {
    bury_secrets(edit town, known, square)
    for level in known.floor(square)..known.town.ground.height(square) {
      spot = Spot { square, level }
      context = known.context_at(spot) else panic("it's above the floor")
      town.change(:lay(square, layers[context]))
      copy_contents(edit town, known.town, spot)
    }
  }

  Disguise { town: Frozen.of(town), layers }
}

// Lists the contexts in an order that they could have been laid in, for all that the walls show.
// Wherever there's a choice, it takes the last trench, and the layer that's really the youngest.
fn another_order(known: Dig, earliest: Context?) -> List<Context> {
  var order = List<Context>()
  if earliest is some(context) { add_over_those_below(edit order, known, context) }
  for trench in reverse 0..known.trenches.size {
    for layer in known.trenches[trench].layers.sorted().reversed() {
      add_over_those_below(edit order, known, Context { trench, layer })
    }
  }

  order
}

fn add_over_those_below(edit order: List<Context>, known: Dig, context: Context) {
  if order.has(context) { return }
  for below in known.neighbors(context, -1).sorted_by(other => -other.layer) {
    add_over_those_below(edit order, known, below)
  }

  order.push(context)
}

// Adds a layer that looks like a real one, but is from another kind of event, in another year.
fn add_look_alike(edit town: Town, real: Town, id: LayerId) -> LayerId {
  layer = real.layers[id]
  kind = if layer.evidence_of is some(event) and real.events[event].kind is some(real_kind) {
    Kind.all[(Int(real_kind) + 1) % Kind.all.size]
  } else {
    Kind.all[id % Kind.all.size]
  }

  event = town.begin(another_year(real.events[layer.laid_by].year), kind, "A secret.")
  carbon_year = layer.carbon_year.map(year => another_year(year))
  town.add_layer(Layer { ..layer, laid_by: event, evidence_of: event, carbon_year })
}

// It stays on the scale of years, so that a screen which clamps it would still show the difference.
// It's at least 200 years out. The years run backward, so a list that's sorted by them would
// differ.
fn another_year(year: Int) -> Int {
  mirrored = (599 - year).floor_mod(600)
  if mirrored < 300 { mirrored / 3 } else { 400 + mirrored / 3 }
}

// Fills a square up to its trench's floor, with a coin and a burrow in every spit.
fn bury_secrets(edit town: Town, known: Dig, square: Square) {
  layer = match known.crop_mark(square) {
    :grass => 0
    :parched => 1
    :lush => 2
  }

  for level in 0..known.floor(square) {
    coin = town.add_find(Thing { form: :coin, made: -1000, style: none })
    town.change(:lay(square, layer))
    town.change(:put(Spot { square, level }, coin, :hoarded))
    town.change(:burrow(Spot { square, level }))
  }
}

fn copy_contents(edit town: Town, real: Town, spot: Spot) {
  spit = real.ground.at(spot)
  if spit.is_burrowed { town.change(:burrow(spot)) }
  for id in spit.finds.reversed() {
    thing = real.finds[id]
    find = town.add_find(Thing { ..thing, made: another_year(thing.made) })
    town.change(:put(spot, find, :reused))
  }
}

fn Disguise.context(self, context: Context) -> Context {
  Context { ..context, layer: @layers[context] }
}

// Moves a game to the made-up town. It also changes each result that isn't back from the lab by
// `season`.
pub fn Disguise.of(self, real: App, season: Int) -> App {
  var timeline = Timeline.new()
  for entry in real.timeline.entries {
    index = timeline.name(@context(entry.context), entry.kind)
    timeline.set_date(index, entry.date)
  }

  var matches = Matches.new()
  for group in real.matches.groups {
    for member in group[1..] { matches.join(@context(group[0]), @context(member)) }
  }

  screen = if real.screen is :naming(context) {
    app.Screen.naming(@context(context))
  } else {
    real.screen
  }

  App { ..real, dig: dig.moved(real.dig, @town, @layers, season), timeline, matches, screen }
}

// Whether the wall shows that one layer is under the other, directly or by way of those between.
fn is_seen_under(known: Dig, lower: Context, upper: Context) -> Bool {
  var reached: List<Context> = [upper], next = 0
  while next < reached.size {
    for below in known.neighbors(reached[next], -1) { reached.push_unique(below) }
    next += 1
  }

  reached[1..].has(lower)
}

test "a disguise can turn round any two layers whose order the wall doesn't show" {
  var game = App.new(each(0..4)), turned = 0
  _ = play(edit game, "tlllll\r" + "D".repeat(30))
  contexts = game.dig.trenches[0].layers.map(layer => Context { trench: 0, layer })
  for earliest in contexts {
    layers = Disguise.new(game.dig, earliest).layers
    for other in contexts {
      expect (layers[other] < layers[earliest]) == is_seen_under(game.dig, other, earliest)
      if other.layer < earliest.layer and layers[other] > layers[earliest] { turned += 1 }
    }
  }

  expect turned > 0
}
