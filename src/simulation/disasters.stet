// Floods and fires. Most leave a layer, but some leave nothing for anyone to find.
part of simulation

fn Simulation.flood(edit self) {
  @next_flood = @year + @rng.between(70, 150)
  reach = @rng.between(5, site.width + 2)
  shore = List.filled_by(site.height, _ => reach + @rng.between(-1, 1))
  heights = site.whole.squares().map(square => @height(square)).sorted()
  crest = heights[heights.size / 2] + reach / 5
  flooded = site.whole.squares()
    .filter(square => { square.x < shore[square.y] and @height(square) <= crest })
  if flooded.is_empty() { return }

  if @one_in(6) {
    story = "The river spills into the lanes, but drains away in a day and leaves no silt."
    _ = @begin_notable(:flood, story, flooded)
    return
  }

  // Mud brick melts where the water is deep.
  melted = @standing.filter(standing => {
    building = @town.buildings[standing.id]
    @town.layers[building.walls].material == :brick
      and building.area.first.x < reach / 2
      and flooded.any(square => building.area.has(square))
  })

  extent = if 2 * flooded.size <= site.width * site.height {
    "the low town"
  } else if flooded.size < site.width * site.height {
    "most of the town"
  } else {
    "it all"
  }

  story = "The river bursts its banks, and covers {extent}. {@losses(melted, "washed down")}"
  event = @begin_notable(:flood, story.trim(), flooded)
  for building in melted { @collapse(building.id) }

  // The current scours the bank, and drops what it picks up farther in.
  var washed_out = List<FindId>()
  for square in flooded {
    if square.x < 2 and not @is_built_on(square) and not @material_on_top(square).is_wall() {
      washed_out.append(@cut_to(square, @height(square) - 1))
    }
  }

  silt = @new_layer(:silt, evidence_of: event, carbon_year: @year)
  var spots = List<Spot>()
  for square in flooded.filter(square => not @is_standing_wall(square)) {
    depth = if square.x < reach / 3 and @height(square) < crest - 1 { 2 } else { 1 }
    spots.append(@fill_to(square, @height(square) + depth, silt))
  }

  @lose(spots, spots.size / 3, :swept)
  @scatter(washed_out, spots, :washed_out)
}

// A fire starts in a building, and most often in a pottery.
fn Simulation.fire(edit self) {
  potteries = @standing.filter(standing => @town.buildings[standing.id].kind == :pottery)
  source = @rng.choice(@standing + potteries) else return
  origin = @town.buildings[source.id]
  @next_fire = @year + @rng.between(80, 170)

  radius = @rng.between(3, 7)
  center = Square { x: origin.area.first.x + 2, y: origin.area.first.y + 2 }
  scorched = site.whole.squares().filter(square => {
    (square.x - center.x).pow(2) + (square.y - center.y).pow(2) <= radius * radius
  })

  start = "Fire breaks out in the {origin.kind.name} {origin.area.bearing()}"
  if @one_in(6) {
    story = "{start}. It's beaten out, and the ash is carted off to the fields."
    _ = @begin_notable(:fire, story, origin.area.squares())
    return
  }

  burnt = @standing.filter(standing => {
    @town.buildings[standing.id].area.squares().count(square => scorched.has(square)) >= 4
  })

  event = @begin_notable(:fire, "{start}. {@losses(burnt, "burned down")}", scorched)

  // The charcoal is from roof timbers, which are as old as the building.
  ash = @new_layer(:ash, evidence_of: event, carbon_year: @town.events[origin.built].year)
  var spots = List<Spot>()
  for square in scorched {
    is_gutted = burnt.any(standing => @town.buildings[standing.id].area.has(square))
    if not @is_standing_wall(square) and (is_gutted or not @is_built_on(square)) {
      spots.push(@lay(square, ash))
    }
  }

  @lose(spots, spots.size / 2, :burnt)
  for building in burnt { @collapse(building.id) }
  @next_building = min(@next_building, @year + 15)
}

fn Simulation.is_standing_wall(self, square: Square) -> Bool {
  @standing.any(standing => @town.buildings[standing.id].area.is_edge(square))
}

// Returns a sentence such as "A house and a shrine are burned down.", or nothing.
fn Simulation.losses(self, lost: [Standing], fate: Str) -> Text {
  names = lost.map(standing => @town.buildings[standing.id].kind.name)
  match names {
    [] => ""
    [only] => "A {only} is {fate}."
    [first, second] if first != second => "A {first} and a {second} are {fate}."
    else => "In all, {names.size} buildings are {fate}."
  }
}
