// Buildings go up on leveled ground, stand for a few generations, and fall.
part of simulation

type Standing { id: Size, until: Year }

fn Simulation.is_built_on(self, square: Square) -> Bool {
  @standing.any(standing => @town.buildings[standing.id].area.has(square))
}

fn Simulation.open_squares(self) -> List<Square> {
  site.whole.squares().filter(square => not @is_built_on(square))
}

fn Simulation.random_area(edit self, columns: Int, rows: Int) -> Area {
  x = @rng.below(site.width - columns + 1)
  y = @rng.below(site.height - rows + 1)
  Area { first: Square { x, y }, last: Square { x: x + columns - 1, y: y + rows - 1 } }
}

// Looks for open ground of this size. It's none if the town is too crowded this year.
fn Simulation.find_plot(edit self, columns: Int, rows: Int) -> Area? {
  for _ in 0..12 {
    area = @random_area(columns, rows)
    if @standing.all(other => not @town.buildings[other.id].area.overlaps(area)) { return area }
  }

  none
}

// Homes come first. A town that has them wants one shrine, and perhaps a pottery.
fn Simulation.wanted_building(edit self) -> Kind {
  kinds = @standing.map(standing => @town.buildings[standing.id].kind)
  if not kinds.has(:house) { return :house }
  if not kinds.has(:shrine) and not @one_in(3) { return :shrine }
  if not kinds.has(:pottery) and @one_in(2) { :pottery } else { :house }
}

// A token of what the building is for goes under its floor.
table token(kind: Kind) -> Form {
  :shrine  => :figurine
  :pottery => :waster
  else     => :loom_weight
}

fn Simulation.build(edit self) {
  kind = @wanted_building()
  columns = @rng.between(4, 5)
  area = @find_plot(columns, 4) else return
  is_stone = kind == :shrine or @salvage is not none or @one_in(4)
  made_of = if @salvage is not none {
    "robbed stone"
  } else if is_stone {
    "stone"
  } else {
    "mud brick"
  }

  story = "A {kind.name} of {made_of} goes up {area.bearing()}."
  event = @begin_notable(kind, story, area.squares())
  @next_building = @year + @rng.between(25, 60)

  // The builders cut the plot down to its middle height, and sink the footings a spit deeper.
  heights = area.squares().map(square => @height(square)).sorted()
  level = heights[heights.size / 2]
  var spoil = List<FindId>()
  for square in area.squares() {
    spoil.append(@cut_to(square, if area.is_edge(square) { level - 1 } else { level }))
  }

  walls = if is_stone {
    @new_layer(:stone, evidence_of: event, carbon_year: none)
  } else {
    @new_layer(:brick, evidence_of: event, carbon_year: @year)
  }

  is_plastered = kind == :shrine or (kind == :house and @one_in(3))
  floor = @new_layer(if is_plastered { :plaster } else { :clay }, event, @year)
  var wall_spots = List<Spot>(), floor_spots = List<Spot>()
  for square in area.squares() {
    if area.is_edge(square) {
      wall_spots.append(@fill_to(square, level + 2, walls))
    } else {
      floor_spots.append(@fill_to(square, level + 1, floor))
      @bury_new(token(kind), [@town.ground.surface(square)], :offered)
    }
  }

  @lose(floor_spots, floor_spots.size + 2, :offered)
  @scatter(spoil.first_items(3), floor_spots, :leveled)
  if @salvage.take() is some(carvings) { @scatter(carvings, wall_spots, :reused) }
  if kind == :shrine {
    for _ in 0..8 { @bury_new(:carving, wall_spots, :built_in) }
  }

  @standing.push(Standing { id: @town.buildings.size, until: @year + @rng.between(70, 150) })
  @town.buildings.push(Building { kind, area, walls, built: event })
}

fn Simulation.let_old_buildings_fall(edit self) {
  for due in @standing.filter(standing => standing.until <= @year) {
    building = @town.buildings[due.id]
    story = "The old {building.kind.name} {building.area.bearing()} is left to fall down."
    _ = @town.begin(@year, none, story)
    @collapse(due.id)
  }
}

// Fills a building with its own rubble, as part of the current event.
fn Simulation.collapse(edit self, id: Size) {
  building = @town.buildings[id]
  @town.buildings[id].fell = @town.current_event()
  @standing.retain(other => other.id != id)

  rubble = @new_layer(:rubble, evidence_of: building.built, carbon_year: none)
  var spots = List<Spot>()
  for square in building.area.squares() {
    if not building.area.is_edge(square) { spots.push(@lay(square, rubble)) }
  }

  @bury_new(token(building.kind), spots, :left_behind)
  @lose(spots, spots.size / 2, :left_behind)
}
