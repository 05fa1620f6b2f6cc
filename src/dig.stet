// The excavation: its trenches, its seasons and its money. Digging never changes the town's ground.
// It only records how far down the player has seen.
import bytes { Bytes }
import random
import ./culture { Period, Year }
import ./ground { FindId, LayerId, Spit, Spot }
import ./site { Area, Square }
import ./town { Layer, Town }

pub const seasons = 4
pub const grant = 150
pub const trench_cost = 5
pub const spit_cost = 1
pub const sample_cost = 8
pub const max_trench_length = 8

// A date from the lab is never out by more than this many years.
pub const lab_margin = 30

pub type Crowns = Int where 0 <= it <= grant

// The one after the last is for writing up, and has no grant.
pub type Season = Int where 1 <= it <= seasons + 1

pub type TrenchId = Size

// `layers` are the ones that have been uncovered here, in the order that they were met.
pub data Trench { area: Area, layers: List<LayerId> = [] }

// A layer as it's seen in one trench. Whether two contexts are one layer is for the player to say.
pub data Context { trench: TrenchId, layer: LayerId }

data Sample { context: Context, sent: Season, reading: Year }

pub table Refusal | message: Str {
  fieldwork_over  | "The last season is over. Press v for your timeline."
  no_money        | "This season's money won't cover that. Press e to end the season."
  bad_shape       | "A trench is one square wide, and up to 8 long."
  crosses_trench  | "That would cross another trench."
  outside_trench  | "There's no trench here. Press t to lay one out."
  at_bottom       | "That's natural gravel. There's nothing below it."
  not_dug         | "Put the cursor on a layer that you've dug."
  no_carbon       | "There's nothing in this layer that the lab can date."
  already_sent    | "You've already sent a sample of this layer."
}

pub type Dig {
  pub readonly seed: Int,
  pub readonly town: Frozen<Town>,
  pub readonly season: Season = 1,
  pub readonly funds: Crowns = grant,
  pub readonly trenches: List<Trench> = [],
  // How many spits have been dug from each square.
  depths: List<Size>,
  samples: List<Sample> = [],
} where depths.size == site.width * site.height

pub Dig is Bytes

pub fn Dig.new(seed: Int, take town: Town) -> Dig {
  Dig { seed, town: Frozen.of(town), depths: List.filled(site.width * site.height, 0) }
}

pub fn Dig.is_over(self) -> Bool { @season > seasons }

fn Dig.pay(edit self, cost: Crowns) {
  if @is_over() { fail Refusal.fieldwork_over }
  if @funds < cost { fail Refusal.no_money }
  @funds -= cost
}

// What's left of a grant goes back to the sponsor.
pub fn Dig.end_season(edit self) {
  claim fails == (old @season > seasons)
  claim if fails { identical(self, old self) }
  claim if succeeds {
    @season == old @season + 1 and @funds == if @is_over() { 0 } else { grant }
  }

  if @is_over() { fail Refusal.fieldwork_over }
  @season += 1
  @funds = if @is_over() { 0 } else { grant }
}

// Gives up any seasons that are left.
pub fn Dig.close(edit self) { (@season, @funds) = (seasons + 1, 0) }

pub fn Dig.open_trench(edit self, area: Area) -> TrenchId {
  claim if fails { identical(self, old self) } else { @funds == old @funds - trench_cost }

  if min(area.columns(), area.rows()) > 1 or max(area.columns(), area.rows()) > max_trench_length {
    fail Refusal.bad_shape
  }

  if @trenches.any(trench => trench.area.overlaps(area)) { fail Refusal.crosses_trench }
  @pay(trench_cost)
  @trenches.push(Trench { area })
  @trenches.size - 1
}

pub fn Dig.trench_at(self, square: Square) -> TrenchId? {
  @trenches.find_where(trench => trench.area.has(square))
}

pub fn Dig.depth(self, square: Square) -> Size { @depths[square.index()] }

// Returns the lowest level that has been dug, or the level above the grass if none has.
pub fn Dig.floor(self, square: Square) -> Size { @town.ground.height(square) - @depth(square) }

pub fn Dig.is_dug(self, spot: Spot) -> Bool {
  @floor(spot.square) <= spot.level < @town.ground.height(spot.square)
}

// This is how the screens look into the ground, so that they show only what has been dug.
pub fn Dig.seen(self, spot: Spot) -> Spit? {
  if @is_dug(spot) { @town.ground.at(spot) } else { none }
}

pub fn Dig.context_at(self, spot: Spot) -> Context? {
  Context { trench: try @trench_at(spot.square), layer: (try @seen(spot)).layer }
}

pub fn Dig.layer(self, context: Context) -> Layer { @town.layers[context.layer] }

pub fn Dig.is_bottomed(self, square: Square) -> Bool {
  @depth(square) > 0 and @town.layer_at(Spot { square, level: @floor(square) }).material == :gravel
}

// Digs out the next spit of a square, and returns where that was.
pub fn Dig.dig_spit(edit self, square: Square) -> Spot {
  claim if fails { identical(self, old self) } else { @funds == old @funds - spit_cost }
  claim identical(@town, old @town)

  trench = @trench_at(square) else fail Refusal.outside_trench
  if @is_bottomed(square) { fail Refusal.at_bottom }
  spot = Spot { square, level: @floor(square) - 1 }
  layer = @town.ground.at(spot).layer
  @pay(spit_cost)
  @depths[square.index()] += 1
  @trenches[trench].layers.push_unique(layer)
  spot
}

// Lists the squares that have to be dug next to keep a trench's floor level.
pub fn Dig.highest_squares(self, trench: TrenchId) -> List<Square> {
  open = @trenches[trench].area.squares().filter(square => not @is_bottomed(square))
  highest = open.map(square => @floor(square)).max()
  open.filter(square => @floor(square) == highest)
}

// Lists the spits of a context that have been dug so far.
pub fn Dig.spots(self, context: Context) -> List<Spot> {
  var spots = List<Spot>()
  for square in @trenches[context.trench].area.squares() {
    for level in reverse @floor(square)..@town.ground.height(square) {
      spot = Spot { square, level }
      if @town.ground.at(spot).layer == context.layer { spots.push(spot) }
    }
  }

  spots
}

// Lists what has come out of a context so far, with where each thing lay.
pub fn Dig.finds(self, context: Context) -> List<(FindId, Spot)> {
  @spots(context).flat_map(spot => @town.ground.at(spot).finds.map(find => (find, spot)))
}

// Returns everything that has been found, with the context that it came from.
pub fn Dig.all_finds(self) -> Map<FindId, Context> {
  var found = Map<FindId, Context>()
  for id, trench in @trenches {
    for layer in trench.layers {
      context = Context { trench: id, layer }
      for (find, _) in @finds(context) { found[find] = context }
    }
  }

  found
}

// Lists the contexts that have been seen just above this one, or with -1 just below it.
pub fn Dig.neighbors(self, context: Context, up: Int) -> List<Context> {
  var neighbors = List<Context>()
  for spot in @spots(context) {
    level = Size.of(spot.level + up) else continue
    other = @context_at(Spot { ..spot, level }) else continue
    if other != context { neighbors.push_unique(other) }
  }

  neighbors
}

// Returns the reign or fashion that began last, of those that a context's finds show.
pub fn Dig.newest_style(self, context: Context) -> Period? {
  styles = @finds(context).filter_map(((find, _)) => @town.finds[find].style)
  styles.max_by(style => style.from)
}

// The error depends only on the town and the context, so reopening an old save doesn't change it.
fn lab_reading(seed: Int, context: Context, carbon_year: Year) -> Year {
  claim carbon_year - lab_margin <= result <= carbon_year + lab_margin

  var rng = random.stream(seed, context.layer * site.width * site.height + context.trench)
  half = lab_margin / 2
  carbon_year + rng.between(-half, half) + rng.between(-half, half)
}

pub fn Dig.send_sample(edit self, spot: Spot) {
  claim if fails { identical(self, old self) } else { @funds == old @funds - sample_cost }

  context = @context_at(spot) else fail Refusal.not_dug
  carbon_year = @layer(context).carbon_year else fail Refusal.no_carbon
  if @samples.any(sample => sample.context == context) { fail Refusal.already_sent }
  reading = lab_reading(@seed, context, carbon_year)
  @pay(sample_cost)
  @samples.push(Sample { context, sent: @season, reading })
}

pub type LabReport = not_sent | waiting | dated(Year)

// Results come back between seasons.
pub fn Dig.lab_report(self, context: Context) -> LabReport {
  sample = @samples.first_where(sample => sample.context == context) else return :not_sent
  if sample.sent < @season { :dated(sample.reading) } else { :waiting }
}

// Lists the results that came back at the start of this season.
pub fn Dig.fresh_results(self) -> List<(Context, Year)> {
  fresh = @samples.filter(sample => sample.sent == @season - 1)
  fresh.map(sample => (sample.context, sample.reading))
}

pub type CropMark = grass | parched | lush

// Roots reach this many spits down.
const root_depth = 9

// The grass is lush over a filled hole, and parched over stone.
pub fn Dig.crop_mark(self, square: Square) -> CropMark {
  spits = @town.ground.spits(square).last_items(root_depth)
  materials = spits.map(spit => @town.layers[spit.layer].material)
  if materials.has(:fill) { :lush } else if materials.has(:stone) { :parched } else { :grass }
}

// Trenches are named A to Z, and then AA, AB and so on.
pub fn trench_name(trench: TrenchId) -> Text {
  letter = "{Char(u8('A' + trench % 26))}"
  if trench < 26 { letter } else { trench_name(trench / 26 - 1) + letter }
}

// A trench's layers are numbered from 1, in the order that they were met.
pub fn Dig.number(self, context: Context) -> Int {
  index = @trenches[context.trench].layers.find(context.layer)
    else panic("a context comes from a spit that was dug")
  index + 1
}

// Returns a name such as B4.
pub fn Dig.label(self, context: Context) -> Text {
  "{trench_name(context.trench)}{@number(context)}"
}
