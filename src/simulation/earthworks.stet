// The ways of moving earth and finds that all the events share.
part of simulation

// Adds a layer to the current event, in one of the shades that its material has had least.
fn Simulation.new_layer(
  edit self,
  material: Material,
  evidence_of: EventId?,
  carbon_year: Year?,
) -> LayerId {
  proved require @town.events.size > 0
  proved require town.is_true_layer(
    Layer { material, shade: :pale, laid_by: @town.events.size - 1, evidence_of, carbon_year },
    @town.events,
  )

  var shades = copy Shade.all[..]
  @rng.shuffle(edit shades)
  shades.sort_by(shade => @town.layers.count(old_layer => {
    old_layer.material == material and old_layer.shade == shade
  }))

  laid_by = @town.current_event()
  @town.add_layer(Layer { material, shade: shades[0], laid_by, evidence_of, carbon_year })
}

fn Simulation.height(self, square: Square) -> Size { @town.ground.height(square) }

fn Simulation.material_on_top(self, square: Square) -> Material {
  @town.layer_at(@town.ground.surface(square)).material
}

fn Simulation.lay(edit self, square: Square, layer: LayerId) -> Spot {
  @town.change(:lay(square, layer))
  @town.ground.surface(square)
}

// Returns the new spits.
fn Simulation.fill_to(edit self, square: Square, height: Int, layer: LayerId) -> List<Spot> {
  var spots = List<Spot>()
  while @height(square) < height { spots.push(@lay(square, layer)) }
  spots
}

// Digs down to that height, and returns the finds that come out. The lowest spit is never dug.
fn Simulation.cut_to(edit self, square: Square, height: Int) -> List<FindId> {
  var spoil = List<FindId>()
  while @height(square) > max(height, 1) {
    spoil.extend(@town.ground.at(@town.ground.surface(square)).finds)
    @town.change(:strip(square))
  }

  spoil
}

// Spreads a layer that settles: none on what sticks up, and two spits in a hollow.
fn Simulation.drift(edit self, squares: [Square], layer: LayerId) -> List<Spot> {
  depths = squares.map(square => @drift_depth(square))
  var spots = List<Spot>()
  for index, square in squares {
    spots.append(@fill_to(square, @height(square) + depths[index], layer))
  }

  spots
}

fn Simulation.drift_depth(self, square: Square) -> Int {
  var total = 0, count = 0
  for south in -2..=2 {
    for east in -2..=2 {
      total += @height(square.moved(east, south) else continue)
      count += 1
    }
  }

  tenths_above_average = 10 * @height(square) - 10 * total / count
  if tenths_above_average >= 8 { 0 } else if tenths_above_average > -8 { 1 } else { 2 }
}

// Puts each find into one of the spits. With no spits to take them, they leave the site.
fn Simulation.scatter(edit self, finds: [FindId], spots: [Spot], cause: Cause) {
  for find in finds {
    spot = @rng.choice(spots) else return
    @town.change(:put(spot, find, cause))
  }
}

// Takes up to `count` of the things that are in use, and buries them.
fn Simulation.lose(edit self, spots: [Spot], count: Int, cause: Cause) {
  if spots.is_empty() { return }
  for _ in 0..min(count, @in_use.size) {
    lost = @in_use.swap_remove(@rng.below(@in_use.size))
    @scatter([@town.add_find(lost.thing)], spots, cause)
  }
}

// Buries a thing that's made for the occasion.
fn Simulation.bury_new(edit self, form: Form, spots: [Spot], cause: Cause) {
  thing = @town.culture.make(edit @rng, form, @year)
  @scatter([@town.add_find(thing)], spots, cause)
}
