// Lives through a town's centuries, a year at a time. The people make things, keep them for a while
// and throw them out, and each event can bury only what's in use or already in the ground.
part buildings, disasters, disturbances, earthworks

import random { Rng }
import /src/culture { Culture, Form, Thing, Year }
import /src/ground { Cause, FindId, LayerId, Spot }
import /src/site { Area, Square }
import /src/town { Building, EventId, Kind, Layer, Material, Shade, Town }

// The site lies under grass until about this year.
const present_year = 1400

// One coin or brooch in this many is handed down for generations.
const heirloom_odds = 25
const heirloom_life = 150

type Possession { thing: Thing, kept_until: Year }

type Simulation {
  rng: Rng,
  town: Town,
  year: Year,
  in_use: List<Possession> = [],
  standing: List<Standing> = [],
  // The carvings among the robbed stone that's waiting to be used, if there is any such stone.
  salvage: List<FindId>? = none,
  quiet_until: Year = 0,
  // The years from which each of these is due.
  next_soil: Year,
  next_building: Year,
  next_flood: Year,
  next_fire: Year,
  next_pit: Year,
  next_hoard: Year,
  next_robbing: Year,
}
  claim @town.is_explained()
  claim @town.has_true_layers()
  claim every building in @town.buildings {
    building.kind is :house | :shrine | :pottery
      and @town.events.get(building.built)?.kind == building.kind
  }

pub fn run(seed: Int) -> Town {
  claim result.is_explained() and result.has_true_layers()

  var rng = random.new(seed)
  town = Town.new(Culture.new(edit rng))
  founded = rng.between(40, 90)
  deserted = rng.between(490, 560)
  first_flood = rng.between(20, 110)
  first_fire = rng.between(40, 140)
  first_pit = rng.between(30, 120)
  first_hoard = rng.between(150, 480)

  // The settlers bring older things with them.
  var simulation = Simulation {
    rng,
    town,
    year: founded - 40,
    next_soil: founded + 25,
    next_building: founded,
    next_flood: founded + first_flood,
    next_fire: founded + first_fire,
    next_pit: founded + first_pit,
    next_hoard: founded + first_hoard,
    next_robbing: founded,
  }

  simulation.lay_terrace()
  while simulation.year < max(deserted, simulation.quiet_until) {
    if simulation.year >= founded { simulation.live_a_year() }
    simulation.year += 1
    simulation.make_and_wear_out()
  }

  simulation.desert()
  simulation.burrow()
  simulation.grow_turf()
  simulation.town
}

fn Simulation.live_a_year(edit self) {
  @let_old_buildings_fall()
  if @year >= @next_soil { @build_up_soil() }
  if @is_due(@next_flood) { @flood() }
  if @is_due(@next_fire) { @fire() }
  if @is_due(@next_building) { @build() }
  if @is_due(@next_robbing) and @salvage is none and @one_in(15) { @rob_stone() }
  if @is_due(@next_pit) { @dig_pit() }
  if @is_due(@next_hoard) { @bury_hoard() }
}

fn Simulation.is_due(self, from: Year) -> Bool { @year >= max(from, @quiet_until) }

// Begins an event that a timeline can list. No two of those share a year, so they have one order.
fn Simulation.begin_notable(edit self, kind: Kind, story: Str, scene: [Square]) -> EventId {
  @quiet_until = @year + @rng.between(6, 10)
  @town.begin(@year, kind, story, scene)
}

fn Simulation.one_in(edit self, odds: Int) -> Bool { @rng.below(odds) == 0 }

const yearly_output: List<Form> = [:sherd, :sherd, :sherd, :sherd, :sherd, :bone, :bone, :coin]

fn Simulation.make_and_wear_out(edit self) {
  year = @year
  @in_use.retain(possession => possession.kept_until >= year)
  for form in yearly_output { @make(form) }
  if @one_in(2) { @make(:brooch) }
}

fn Simulation.make(edit self, form: Form) {
  is_heirloom = form is :coin | :brooch and @one_in(heirloom_odds)
  life = if is_heirloom { heirloom_life } else { @rng.between(form.life / 2, form.life) }
  thing = @town.culture.make(edit @rng, form, @year)
  @in_use.push(Possession { thing, kept_until: @year + life })
}

fn Simulation.lay_terrace(edit self) {
  _ = @town.begin(@year, none, "A bare gravel terrace slopes down to the river.")
  gravel = @new_layer(:gravel, evidence_of: none, carbon_year: none)
  for y in 0..site.height {
    bend = @rng.below(2)
    for x in 0..site.width { _ = @fill_to(Square { x, y }, 4 + (x + bend) / 5, gravel) }
  }
}

// Soil gathers in the open, and fastest in the hollows.
fn Simulation.build_up_soil(edit self) {
  @next_soil = @year + @rng.between(55, 80)
  _ = @town.begin(@year, none, "Mud, dung and sweepings have built up in the lanes and yards.")
  soil = @new_layer(:soil, evidence_of: none, carbon_year: @year)
  spots = @drift(@open_squares(), soil)
  @lose(spots, spots.size / 2, :dropped)
  @dump_kiln_ash()
}

fn Simulation.desert(edit self) {
  story = "The river shifts its bed, and the last families leave. Sand blows over the town."
  event = @begin_notable(:desertion, story, [])
  for building in copy @standing { @collapse(building.id) }
  sand = @new_layer(:sand, evidence_of: event, carbon_year: none)
  _ = @drift(site.whole.squares(), sand)
}

fn Simulation.grow_turf(edit self) {
  @year = present_year
  _ = @town.begin(@year, none, "Grass covers the mound, and its name is all but forgotten.")
  turf = @new_layer(:turf, evidence_of: none, carbon_year: none)
  _ = @drift(site.whole.squares(), turf)
  for square in site.whole.squares() {
    if @material_on_top(square) != :turf { _ = @lay(square, turf) }
  }
}
