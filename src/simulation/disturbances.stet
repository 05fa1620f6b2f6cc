// Digging by the townspeople and by badgers, which is what moves finds out of their own time.
part of simulation

// Robbers don't know of walls that are buried deeper than this many spits.
const robbers_reach = 3

// Digs a hole and fills it again with its own earth. Returns the spits of the fill.
fn Simulation.dig_and_fill(edit self, hole: [(Square, Int)], event: EventId) -> List<Spot> {
  proved require event == @town.events.size - 1 and @town.events[event].year == @year
  proved require @town.events[event].kind is some(:pit | :robbing | :hoard)

  fill = @new_layer(:fill, evidence_of: event, carbon_year: @year)
  var spots = List<Spot>(), spoil = List<FindId>()
  for (square, bottom) in hole {
    surface = @height(square)
    spoil.append(@cut_to(square, bottom))
    spots.append(@fill_to(square, surface, fill))
  }

  @scatter(spoil, spots, :dug_up)
  spots
}

// Returns the height at which a spade stops, which is higher if it strikes stone.
fn Simulation.spade_limit(self, square: Square, depth: Int) -> Int {
  var bottom = @height(square)
  while bottom > max(@height(square) - depth, 1)
      and @town.layer_at(Spot { square, level: bottom - 1 }).material != :stone {
    bottom -= 1
  }

  bottom
}

fn Simulation.dig_pit(edit self) {
  columns = @rng.between(2, 3)
  area = @find_plot(columns, 2) else return
  depth = @rng.between(3, 5)
  hole = area.squares().map(square => {
    (square, @spade_limit(square, if square.x == area.first.x + 1 { depth } else { depth - 1 }))
  })

  if hole.any(((square, bottom)) => @height(square) - bottom < 2) { return }

  @next_pit = @year + @rng.between(80, 170)
  story = "A pit is dug {area.bearing()}, and filled with kitchen rubbish and its own earth."
  event = @begin_notable(:pit, story, area.squares())
  spots = @dig_and_fill(hole, event)
  @lose(spots, spots.size * 2 / 3, :discarded)
  for _ in 0..spots.size / 2 { @bury_new(:bone, spots, :discarded) }
}

fn Simulation.bury_hoard(edit self) {
  area = @find_plot(1, 1) else return
  bottom = @spade_limit(area.first, 3)
  coins = @in_use.filter(possession => possession.thing.form == :coin)
  if @height(area.first) - bottom < 3 or coins.size < 6 { return }

  @next_hoard = @year + @rng.between(250, 450)
  story =
    "Raiders are on the river. Someone buries their savings {area.bearing()}, and never returns."
  event = @begin_notable(:hoard, story, [area.first])
  spots = @dig_and_fill([(area.first, bottom)], event)
  for coin in coins.last_items(9) {
    _ = @in_use.swap_remove(@in_use.find(coin) else panic("it was just picked from those in use"))
    @scatter([@town.add_find(coin.thing)], spots[..1], :hoarded)
  }
}

// Lists the parts of a ruin's walls that can be got at, each with the level of its footing.
fn Simulation.robbable_walls(self, ruin: Building) -> List<(Square, Int)> {
  ruin.area.squares().filter_map(square => {
    spits = @town.ground.spits(square)
    footing = try spits.find_where(spit => spit.layer == ruin.walls)
    is_near = spits.last_items(robbers_reach + 1).any(spit => spit.layer == ruin.walls)
    if is_near and not @is_built_on(square) { some((square, Int(footing))) } else { none }
  })
}

// Masons follow a ruin's walls down to the footings, and keep the stone for the next building.
fn Simulation.rob_stone(edit self) {
  ruins = @town.buildings.filter(building => {
    @town.layers[building.walls].material == :stone and @robbable_walls(building).size >= 10
  })

  ruin = @rng.choice(ruins) else return
  walls = @robbable_walls(ruin)
  hole = walls.first_items(walls.size * 2 / 3)

  @next_robbing = @year + @rng.between(100, 180)
  story =
    "Masons dig out the walls of the ruined {ruin.kind.name} {ruin.area.bearing()}, for stone."
  event = @begin_notable(:robbing, story, hole.map(((square, _)) => square))
  var carvings = List<FindId>()
  for (square, footing) in hole {
    for level in footing..@height(square) {
      spot = Spot { square, level }
      for find in @town.ground.at(spot).finds.filter(find => @town.finds[find].form == :carving) {
        @town.change(:lift(spot, find))
        carvings.push(find)
      }
    }
  }

  spots = @dig_and_fill(hole, event)
  for _ in 0..spots.size / 2 { @bury_new(:chippings, spots, :discarded) }
  @lose(spots, spots.size / 4, :discarded)
  @salvage = carvings
  @next_building = @year
}

// A working pottery rakes its kiln out along one wall, which is easily mistaken for a fire.
fn Simulation.dump_kiln_ash(edit self) {
  for standing in copy @standing {
    pottery = @town.buildings[standing.id]
    if pottery.kind != :pottery { continue }
    heap = @open_squares()
      .filter(square => { square.moved(-1, 0) is some(west) and pottery.area.has(west) })
    if heap.is_empty() { continue }

    _ = @town.begin(@year, none, "The potters rake their kiln's ash out into the lane.", heap)
    ash = @new_layer(:ash, evidence_of: pottery.built, carbon_year: @year)
    for square in heap {
      spot = @lay(square, ash)
      @bury_new(:waster, [spot], :discarded)
    }
  }
}

// A burrow is the only thing that takes a find down into an older layer.
fn Simulation.burrow(edit self) {
  @year += 100
  _ = @town.begin(@year, none, "Badgers move in, and their tunnels carry things down.")
  for square in @rng.sample(site.whole.squares(), 24) {
    spits = @town.ground.spits(square)
    top = spits.find_last_where(spit => not spit.finds.is_empty()) else continue
    find = spits[top].finds[0]
    depth = @rng.between(5, 8)

    // Unlike a spade, a badger stops at the gravel.
    gravel_top = spits.count(spit => @town.layers[spit.layer].material == :gravel)
    bottom = max(@spade_limit(square, depth), gravel_top)
    if bottom + 2 > top { continue }

    for level in bottom..@height(square) { @town.change(:burrow(Spot { square, level })) }
    @town.change(:lift(Spot { square, level: top }, find))
    @scatter([find], [Spot { square, level: bottom }], :burrowed)
  }
}
