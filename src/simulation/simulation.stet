// Lives through a town's centuries, a year at a time. The people make things, keep them for a while
// and throw them out, and each event can bury only what's in use or already in the ground.
part earthworks

import random { Rng }
import /src/culture { Culture, Form, Thing, Year }
import /src/ground { Cause, FindId, LayerId, Spot }
import /src/site { Square }
import /src/town { EventId, Layer, Material, Shade, Town }

// The site lies under grass until about this year.
const present_year = 1400

// One coin or brooch in this many is handed down for generations.
const heirloom_odds = 25
const heirloom_life = 150

type Possession { thing: Thing, kept_until: Year }

type Simulation { rng: Rng, town: Town, year: Year, in_use: List<Possession> = [], next_soil: Year }

pub fn run(seed: Int) -> Town {
  var rng = random.new(seed)
  town = Town.new(Culture.new(edit rng))
  founded = rng.between(40, 90)
  deserted = rng.between(490, 560)

  // The settlers bring older things with them.
  var simulation = Simulation { rng, town, year: founded - 40, next_soil: founded + 25 }
  simulation.lay_terrace()
  while simulation.year < deserted {
    simulation.make_and_wear_out()
    if simulation.year >= founded { simulation.live_a_year() }
    simulation.year += 1
  }

  simulation.desert()
  simulation.grow_turf()
  simulation.town
}

fn Simulation.live_a_year(edit self) {
  if @year >= @next_soil { @build_up_soil() }
}

fn Simulation.one_in(edit self, odds: Int) -> Bool { @rng.below(odds) == 0 }

const yearly_output: List<Form> = [:sherd, :sherd, :sherd, :sherd, :sherd, :bone, :bone, :coin]

fn Simulation.make_and_wear_out(edit self) {
  year = @year
  @in_use.retain(possession => possession.kept_until >= year)
  for form in yearly_output { @make(form) }
  if @one_in(2) { @make(:brooch) }
}

fn Simulation.make(edit self, form: Form) {
  is_heirloom = form is :coin | :brooch and @one_in(heirloom_odds)
  life = if is_heirloom { heirloom_life } else { @rng.between(form.life / 2, form.life) }
  thing = @town.culture.make(edit @rng, form, @year)
  @in_use.push(Possession { thing, kept_until: @year + life })
}

fn Simulation.lay_terrace(edit self) {
  _ = @town.begin(@year, none, "A bare gravel terrace slopes down to the river.")
  gravel = @new_layer(:gravel, evidence_of: none, carbon_year: none)
  for y in 0..site.height {
    bend = @rng.below(2)
    for x in 0..site.width { _ = @fill_to(Square { x, y }, 4 + (x + bend) / 5, gravel) }
  }
}

// Soil gathers in the open, and fastest in the hollows.
fn Simulation.build_up_soil(edit self) {
  @next_soil = @year + @rng.between(55, 80)
  _ = @town.begin(@year, none, "Mud, dung and sweepings have built up in the lanes and yards.")
  soil = @new_layer(:soil, evidence_of: none, carbon_year: @year)
  spots = @drift(site.whole.squares(), soil)
  @lose(spots, spots.size / 2, :dropped)
}

fn Simulation.desert(edit self) {
  story = "The river shifts its bed, and the last families leave. Sand blows over the town."
  event = @town.begin(@year, :desertion, story)
  sand = @new_layer(:sand, evidence_of: event, carbon_year: none)
  _ = @drift(site.whole.squares(), sand)
}

fn Simulation.grow_turf(edit self) {
  @year = present_year
  _ = @town.begin(@year, none, "Grass covers the mound, and its name is all but forgotten.")
  turf = @new_layer(:turf, evidence_of: none, carbon_year: none)
  _ = @drift(site.whole.squares(), turf)
  for square in site.whole.squares() {
    if @material_on_top(square) != :turf { _ = @lay(square, turf) }
  }
}
