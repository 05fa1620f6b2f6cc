// The excavation: its trenches, its seasons and its money. Digging never changes the town's ground.
// It only records how far down the player has seen.
part dig_proofs

import bytes { Bytes }
import random
import ./culture { Period, Year }
import ./ground { FindId, LayerId, Spit, Spot }
import ./site { Area, Square }
import ./town { Layer, Town }

pub const seasons = 4
pub const grant = 150
pub const trench_cost = 5
pub const spit_cost = 1
pub const sample_cost = 8
pub const max_trench_length = 8

// A date from the lab is never out by more than this many years.
pub const lab_margin = 30

pub type Crowns = Int where 0 <= it <= grant

// The one after the last is for writing up, and has no grant.
pub type Season = Int where 1 <= it <= seasons + 1

pub type TrenchId = Size

// `layers` are the ones that have been uncovered here, in the order that they were met.
pub data Trench { area: Area, layers: List<LayerId> = [] }

// A layer as it's seen in one trench. Whether two contexts are one layer is for the player to say.
pub data Context { trench: TrenchId, layer: LayerId }

data Sample { context: Context, sent: Season, reading: Year }

pub table Refusal | message: Str {
  fieldwork_over  | "The last season is over. Press v for your timeline."
  no_money        | "This season's money won't cover that. Press e to end the season."
  bad_shape       | "A trench is one square wide, and up to 8 long."
  crosses_trench  | "That would cross another trench."
  outside_trench  | "There's no trench here. Press t to lay one out."
  at_bottom       | "That's natural gravel. There's nothing below it."
  not_dug         | "Put the cursor on a layer that you've dug."
  no_carbon       | "There's nothing in this layer that the lab can date."
  already_sent    | "You've already sent a sample of this layer."
}

pub type Dig {
  pub readonly seed: Int,
  pub readonly town: Frozen<Town>,
  pub readonly season: Season = 1,
  pub readonly funds: Crowns = grant,
  pub readonly trenches: List<Trench> = [],
  // How many spits have been dug from each square.
  depths: List<Size>,
  samples: List<Sample> = [],
} where depths.size == site.width * site.height
  // Nothing that the player does alters the buried town.
  claim every method { identical(@town, old @town) }
  // Within a season, each crown that's gone has bought its worth of work.
  claim every method {
    if @season == old @season <= seasons {
      @funds + @work_done() == old @funds + (old self).work_done()
    }
  }

// What all the trenches, spits and samples so far are worth.
spec fn Dig.work_done(self) -> Int {
  trench_cost * @trenches.size + spit_cost * @depths.sum() + sample_cost * @samples.size
}

spec fn Dig.can_afford(self, cost: Int) -> Bool { @season <= seasons and @funds >= cost }

pub Dig is Bytes

pub fn Dig.new(seed: Int, take town: Town) -> Dig {
  Dig { seed, town: Frozen.of(town), depths: List.filled(site.width * site.height, 0) }
}

pub fn Dig.is_over(self) -> Bool { @season > seasons }

fn Dig.funds_after(self, cost: Crowns) -> Crowns {
  if @is_over() { fail Refusal.fieldwork_over }
  if @funds < cost { fail Refusal.no_money }
  @funds - cost
}

// What's left of a grant goes back to the sponsor.
pub fn Dig.end_season(edit self) {
  claim fails == (old @season > seasons)
  claim if fails { identical(self, old self) }
  claim if succeeds {
    @season == old @season + 1 and @funds == if @season > seasons { 0 } else { grant }
  }

  claim identical(self, Dig { ..old self, season: @season, funds: @funds })

  if @is_over() { fail Refusal.fieldwork_over }
  @season += 1
  @funds = if @is_over() { 0 } else { grant }
}

// Gives up any seasons that are left.
pub fn Dig.close(edit self) {
  claim identical(self, Dig { ..old self, season: seasons + 1, funds: 0 })

  (@season, @funds) = (seasons + 1, 0)
}

pub fn Dig.open_trench(edit self, area: Area) -> TrenchId {
  spec east = area.last.x - area.first.x
  spec south = area.last.y - area.first.y
  spec is_short_line = (east == 0 or south == 0) and east + south < max_trench_length
  spec is_clear = every trench in old @trenches { not trench.area.overlaps(area) }
  claim succeeds == (is_short_line and is_clear and (old self).can_afford(trench_cost))
  claim if fails { identical(self, old self) } else { @funds == old @funds - trench_cost }

  // The player gets the trench that was asked for, and nothing else changes.
  claim if succeeds {
    @trenches == old @trenches + [Trench { area }] and result == old @trenches.size
  }

  claim identical(self, Dig { ..old self, funds: @funds, trenches: @trenches })

  if min(area.columns(), area.rows()) > 1 or max(area.columns(), area.rows()) > max_trench_length {
    fail Refusal.bad_shape
  }

  if @trenches.any(trench => trench.area.overlaps(area)) { fail Refusal.crosses_trench }
  @funds = @funds_after(trench_cost)
  @trenches.push(Trench { area })
  @trenches.size - 1
}

pub fn Dig.trench_at(self, square: Square) -> TrenchId? {
  @trenches.find_where(trench => trench.area.has(square))
}

pub fn Dig.depth(self, square: Square) -> Size { @depths[square.index()] }

// Returns the lowest level that has been dug, or the level above the grass if none has.
pub fn Dig.floor(self, square: Square) -> Size { @town.ground.height(square) - @depth(square) }

pub fn Dig.is_dug(self, spot: Spot) -> Bool {
  @floor(spot.square) <= spot.level < @town.ground.height(spot.square)
}

// Whether it's among the spits that have been taken off the top of its square.
spec fn Dig.is_uncovered(self, spot: Spot) -> Bool {
  0 < @town.ground.spits(spot.square).size - spot.level <= @depths[spot.square.index()]
}

spec fn Dig.is_in_trench(self, square: Square) -> Bool {
  any trench in @trenches { trench.area.has(square) }
}

// This is how the screens look into the ground, so that they show only what has been dug.
pub fn Dig.seen(self, spot: Spot) -> Spit? {
  claim (result is not none) == @is_uncovered(spot)
  claim if result is some(spit) { spit == @town.ground.spits(spot.square)[spot.level] }

  if @is_dug(spot) { @town.ground.at(spot) } else { none }
}

pub fn Dig.context_at(self, spot: Spot) -> Context? {
  claim (result is not none) == (@is_in_trench(spot.square) and @is_uncovered(spot))
  claim if result is some(context) {
    @trenches[context.trench].area.has(spot.square)
      and context.layer == @town.ground.spits(spot.square)[spot.level].layer
  }

  Context { trench: try @trench_at(spot.square), layer: (try @seen(spot)).layer }
}

pub fn Dig.layer(self, context: Context) -> Layer { @town.layers[context.layer] }

pub fn Dig.is_bottomed(self, square: Square) -> Bool {
  @depth(square) > 0 and @town.layer_at(Spot { square, level: @floor(square) }).material == :gravel
}

// Digs out the next spit of a square, and returns where that was.
pub fn Dig.dig_spit(edit self, square: Square) -> Spot {
  spec spits = (old @town).ground.spits(square)
  spec depth = old @depths[square.index()]
  spec has_struck_gravel =
    depth > 0 and (old @town).layers[spits[spits.size - depth].layer].material == :gravel
  claim succeeds
    == ((old self).is_in_trench(square)
      and not has_struck_gravel
      and (old self).can_afford(spit_cost))
  claim if fails { identical(self, old self) } else { @funds == old @funds - spit_cost }

  // The player gets to see the highest spit that was still hidden there, and no other.
  claim if succeeds {
    result.square == square and result.level == spits.size - depth - 1
  }

  claim if succeeds {
    every spot: Spot {
      @is_uncovered(spot) == ((old self).is_uncovered(spot) or spot == result)
    }
  }

  // If its layer is new to that trench, it gets the next number there.
  claim @trenches.size == old @trenches.size
  claim if succeeds {
    every id, was in old @trenches {
      met = spits[result.level].layer
      is_new = (old self).trench_at(square) == id and not was.layers.has(met)
      @trenches[id].area == was.area
        and @trenches[id].layers == if is_new { was.layers + [met] } else { was.layers }
    }
  }

  claim identical(self, Dig { ..old self, funds: @funds, depths: @depths, trenches: @trenches })

  trench = @trench_at(square) else fail Refusal.outside_trench
  if @is_bottomed(square) { fail Refusal.at_bottom }
  spot = Spot { square, level: @floor(square) - 1 }
  layer = @town.ground.at(spot).layer
  @funds = @funds_after(spit_cost)
  @depths[square.index()] += 1
  @trenches[trench].layers.push_unique(layer)
  spot
}

// Lists the squares that have to be dug next to keep a trench's floor level.
pub fn Dig.highest_squares(self, trench: TrenchId) -> List<Square> {
  open = @trenches[trench].area.squares().filter(square => not @is_bottomed(square))
  highest = open.map(square => @floor(square)).max()
  open.filter(square => @floor(square) == highest)
}

// Lists the spits of a context that have been dug so far.
pub fn Dig.spots(self, context: Context) -> List<Spot> {
  claim every spot in result {
    @town.ground.spits(spot.square).get(spot.level)?.layer == context.layer
  }

  var spots = List<Spot>()
  for square in @trenches[context.trench].area.squares() {
    for level in reverse @floor(square)..@town.ground.height(square) {
      spot = Spot { square, level }
      if @town.ground.at(spot).layer == context.layer { spots.push(spot) }
    }
  }

  spots
}

// Lists what has come out of a context so far, with where each thing lay, in the tray's order.
// Finds that look alike keep the order of their spits.
pub fn Dig.finds(self, context: Context) -> List<(FindId, Spot)> {
  finds = @spots(context).flat_map(spot => @town.ground.at(spot).finds.map(find => (find, spot)))
  finds.sorted_by(((find, _)) => @town.finds[find].listing_key())
}

// Lists every layer that has been dug, by trench and then number.
pub fn Dig.contexts(self) -> List<Context> {
  var contexts = List<Context>()
  for id, trench in @trenches {
    for layer in trench.layers { contexts.push(Context { trench: id, layer }) }
  }

  contexts
}

// Lists the layers in other trenches that have the same name, in that same order.
pub fn Dig.look_alikes(self, context: Context) -> List<Context> {
  name = @layer(context).name()
  @contexts().filter(other => other.trench != context.trench and @layer(other).name() == name)
}

// Returns everything that has been found, with the context that it came from.
pub fn Dig.all_finds(self) -> Map<FindId, Context> {
  var found = Map<FindId, Context>()
  for context in @contexts() {
    for (find, _) in @finds(context) { found[find] = context }
  }

  found
}

// Lists the contexts that have been seen just above this one, or with -1 just below it.
pub fn Dig.neighbors(self, context: Context, up: Int) -> List<Context> {
  claim if up == -1 {
    every lower in result { lower.layer < context.layer }
  }

  var neighbors = List<Context>()
  for spot in @spots(context) {
    level = Size.of(spot.level + up) else continue
    other = @context_at(Spot { ..spot, level }) else continue
    if other.layer != context.layer { neighbors.push_unique(other) }
  }

  neighbors
}

// Returns the style of the first dated find in a context's tray, which is one that began last.
pub fn Dig.newest_style(self, context: Context) -> Period? {
  styles = @finds(context).filter_map(((find, _)) => @town.finds[find].style)
  styles.first()
}

// The error depends only on the town and the context, so reopening an old save doesn't change it.
fn lab_reading(seed: Int, context: Context, carbon_year: Year) -> Year {
  claim carbon_year - lab_margin <= result <= carbon_year + lab_margin

  var rng = random.stream(seed, context.layer * site.width * site.height + context.trench)
  half = lab_margin / 2
  carbon_year + rng.between(-half, half) + rng.between(-half, half)
}

pub fn Dig.send_sample(edit self, spot: Spot) {
  spec is_new_and_datable = (old self).context_at(spot) is some(context)
    and (old @town).layers[context.layer].carbon_year is not none
    and (old self).lab_report(context) == :not_sent
  claim succeeds == (is_new_and_datable and (old self).can_afford(sample_cost))
  claim if fails { identical(self, old self) } else { @funds == old @funds - sample_cost }

  // That layer is now at the lab, which will date it to within its margin.
  claim if succeeds {
    @context_at(spot) is some(context)
      and @town.layers[context.layer].carbon_year is some(year)
      and @samples.last() is some(sample)
      and @samples == old @samples + [sample]
      and sample.context == context
      and sample.sent == @season
      and year - lab_margin <= sample.reading <= year + lab_margin
  }

  claim identical(self, Dig { ..old self, funds: @funds, samples: @samples })

  context = @context_at(spot) else fail Refusal.not_dug
  carbon_year = @layer(context).carbon_year else fail Refusal.no_carbon
  if @samples.any(sample => sample.context == context) { fail Refusal.already_sent }
  reading = lab_reading(@seed, context, carbon_year)
  @funds = @funds_after(sample_cost)
  @samples.push(Sample { context, sent: @season, reading })
}

pub type LabReport = not_sent | waiting | dated(Year)

// Results come back between seasons.
pub fn Dig.lab_report(self, context: Context) -> LabReport {
  sample = @samples.first_where(sample => sample.context == context) else return :not_sent
  if sample.sent < @season { :dated(sample.reading) } else { :waiting }
}

// Lists the results that came back at the start of this season.
pub fn Dig.fresh_results(self) -> List<(Context, Year)> {
  fresh = @samples.filter(sample => sample.sent == @season - 1)
  fresh.map(sample => (sample.context, sample.reading))
}

pub type CropMark = grass | parched | lush

// Roots reach this many spits down.
const root_depth = 9

// The grass is lush over a filled hole, and parched over stone.
pub fn Dig.crop_mark(self, square: Square) -> CropMark {
  spits = @town.ground.spits(square).last_items(root_depth)
  materials = spits.map(spit => @town.layers[spit.layer].material)
  if materials.has(:fill) { :lush } else if materials.has(:stone) { :parched } else { :grass }
}

// Trenches are named A to Z, and then AA, AB and so on.
pub fn trench_name(trench: TrenchId) -> Text {
  letter = "{Char(u8('A' + trench % 26))}"
  if trench < 26 { letter } else { trench_name(trench / 26 - 1) + letter }
}

// A trench's layers are numbered from 1, in the order that they were met.
pub fn Dig.number(self, context: Context) -> Int {
  index = @trenches[context.trench].layers.find(context.layer)
    else panic("a context comes from a spit that was dug")
  index + 1
}

// Returns a name such as B4.
pub fn Dig.label(self, context: Context) -> Text {
  "{trench_name(context.trench)}{@number(context)}"
}
