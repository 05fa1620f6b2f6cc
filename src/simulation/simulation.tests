import /src/town { Move }

fn buried_finds(town: Town) -> List<(FindId, Spot)> {
  var finds = List<(FindId, Spot)>()
  for square in site.whole.squares() {
    for level, spit in town.ground.spits(square) {
      for find in spit.finds { finds.push((find, Spot { square, level })) }
    }
  }

  finds
}

// The same as `Town.moves` gives for each find, but in one pass.
fn last_moves(town: Town) -> Map<FindId, Move> {
  var moves = Map<FindId, Move>()
  for id, event in town.events {
    for change in event.changes {
      if change is :put(to, find, cause) { moves[find] = Move { event: id, cause, to } }
    }
  }

  moves
}

test "a seed always gives the same town, and another seed a different one" {
  expect run(7) == run(7) and run(7).ground != run(8).ground
}

test "replaying the events gives the very ground that's dug" {
  town = run(each(0..40))
  expect town.ground_after(town.current_event()) == town.ground
  expect town.events.map(event => event.year).is_sorted()
}

// The proofs about a layer's years and the timeline's marks take this for granted.
test "layers are numbered as they're laid, and no find's style is later, outside a burrow" {
  town = run(each(0..40))
  years = town.layers.map(layer => town.events[layer.laid_by].year)
  expect town.layers.map(layer => layer.laid_by).is_sorted() and years.is_sorted()
  for id, layer in town.layers {
    expect layer.material is :gravel | :turf or 0 <= years[id] <= 600
  }

  for (find, spot) in buried_finds(town) {
    style = town.finds[find].style else continue
    expect town.ground.at(spot).is_burrowed or style.from <= years[town.ground.at(spot).layer]
  }
}

test "every square runs from natural gravel up to topsoil" {
  town = run(each(0..40))
  for square in site.whole.squares() {
    expect town.layer_at(Spot { square, level: 0 }).material == :gravel
    expect town.layer_at(town.ground.surface(square)).material == :turf
  }
}

test "each find lies in one place, where an event put it after it was made" {
  town = run(each(0..40))
  finds = buried_finds(town)
  moves = last_moves(town)
  expect finds.size > 200 and Set.of(finds.map(((find, _)) => find)).size == finds.size
  for (find, spot) in finds {
    expect moves[find].to == spot
    expect town.finds[find].made <= town.events[moves[find].event].year
  }

  expect town.moves(finds[0].0).last() == moves[finds[0].0]
}

test "events that a timeline can list never share a year" {
  town = run(each(0..40))
  years = town.events.filter(event => event.kind is not none).map(event => event.year)
  expect Set.of(years).size == years.size and years.all(year => 0 <= year <= culture.last_year)
}

test "buildings never stand on one another, and all of them fall" {
  town = run(each(0..40))
  expect town.buildings.size >= 5
  for index, earlier in town.buildings {
    fell = earlier.fell else panic("it's still standing")
    for later in town.buildings[index + 1..] {
      expect fell < later.built or not earlier.area.overlaps(later.area)
    }
  }
}

test "a new floor holds a token of what its building is for" {
  town = run(each(0..10))
  for building in town.buildings {
    ground = town.ground_after(building.built)
    for square in building.area.squares().filter(square => not building.area.is_edge(square)) {
      finds = ground.at(ground.surface(square)).finds
      expect finds.any(find => town.finds[find].form == token(building.kind))
    }
  }
}

// The kinds of event that can leave each material. It's written from the player's handbook.
table left_by(material: Material) -> List<Kind> {
  :gravel or :soil or :turf            => []
  :stone or :brick or :clay or :rubble => [:house, :shrine, :pottery]
  :plaster                             => [:house, :shrine]
  :ash                                 => [:fire, :pottery]
  :silt                                => [:flood]
  :fill                                => [:pit, :robbing, :hoard]
  :sand                                => [:desertion]
}

test "a layer is evidence of the kind of event that leaves such layers" {
  town = run(each(0..40))
  for layer in town.layers {
    if layer.evidence_of is some(event) {
      expect town.events[event].kind is some(kind) and left_by(layer.material).has(kind)
    } else {
      expect left_by(layer.material).is_empty()
    }
  }
}

test "a layer's carbon is from the year it was laid, or for a fire, from the roof where it began" {
  town = run(each(0..40))
  for layer in town.layers {
    laid = town.events[layer.laid_by]
    if layer.material is :gravel | :stone | :rubble | :sand | :turf {
      expect layer.carbon_year is none
    } else if laid.kind == :fire {
      expect town.buildings.any(building => {
        building.built < layer.laid_by
          and building.fell is some(fell)
          and fell >= layer.laid_by
          and laid.story.starts_with(
            "Fire breaks out in the {building.kind.name} {building.area.bearing()}."
          )
          and layer.carbon_year == town.events[building.built].year
      })
    } else {
      expect layer.carbon_year == laid.year
    }
  }
}

test "town 47 loses no house to a flood that stops short of it" {
  flood = run(47).events.first_where(event => event.year == 464 and event.kind == :flood)
    else panic("there's a flood in 464")
  house = Area { first: Square { x: 2, y: 2 }, last: Square { x: 5, y: 5 } }
  expect not flood.scene.any(square => house.has(square))
  expect flood.story == "The river bursts its banks, and covers the low town."
}

// Town 4136's river rises when even the bank is higher than its crest.
fn many_seeds() -> List<Int> { List.filled_by(300, seed => seed) + [4136] }

test "a flood or a fire happens somewhere, and harms only what it reaches" {
  for seed in many_seeds() {
    town = run(seed)
    for id, event in town.events {
      if event.kind is not some(:flood | :fire) { continue }
      expect not event.scene.is_empty()
      for building in town.buildings.filter(building => building.fell == id) {
        expect event.scene.any(square => building.area.has(square))
      }

      for change in event.changes {
        if change is :lay(square, layer) and town.layers[layer].material != :rubble {
          expect event.scene.has(square)
        }
      }
    }
  }
}

test "a flood's story says how much of the town the replay shows under water" {
  squares = site.width * site.height
  for seed in many_seeds() {
    for event in run(seed).events.filter(event => event.story.contains("bursts its banks")) {
      covered = event.scene.size
      expect event.story.contains("covers it all") == (covered == squares)
      expect event.story.contains("covers the low town") == (2 * covered <= squares)
    }
  }
}

fn has_clean_gravel(town: Town) -> Bool {
  site.whole.squares().all(square => town.ground.spits(square).all(spit => {
    town.layers[spit.layer].material != :gravel or (spit.finds.is_empty() and not spit.is_burrowed)
  }))
}

// Gravel is within a badger's reach in fewer than one town in 100, so this takes a lot of them.
test "gravel never holds a burrow or a find" {
  set_time_limit(120s)
  expect List.filled_by(1000, seed => seed).filter(seed => not has_clean_gravel(run(seed))) == []
}

test "some floods and fires leave evidence, and some leave none" {
  kind = each(Kind.flood, Kind.fire)
  var with_evidence = 0, without = 0
  for seed in 0..20 {
    town = run(seed)
    evident = town.events_with_evidence()
    for id, event in town.events {
      if event.kind != kind { continue }
      if evident.has(id) { with_evidence += 1 } else { without += 1 }
    }
  }

  expect with_evidence >= 40 and without >= 3
}

test "a find that's out of its time was brought there by something" {
  town = run(each(0..40))
  moves = last_moves(town)
  for (find, spot) in buried_finds(town) {
    thing = town.finds[find]
    cause = moves[find].cause
    age = town.events[town.layer_at(spot).laid_by].year - thing.made
    if age < 0 {
      expect cause == :burrowed and town.ground.at(spot).is_burrowed
    }

    if age > thing.form.life {
      is_heirloom = thing.form is :coin | :brooch and age <= heirloom_life
      expect is_heirloom or cause is :leveled | :washed_out | :dug_up | :reused | :burrowed
    }

    // Only a burrow puts a find into a layer that's already there.
    expect (moves[find].event == town.layer_at(spot).laid_by) == (cause != :burrowed)
  }
}

test "a find that's moved comes out of the ground first" {
  town = run(each(0..40))
  var ground = Town.new(town.culture).ground, buried = Set<FindId>(), ever_buried = Set<FindId>()
  for event in town.events {
    for change in event.changes {
      match change {
        :put(_, find, cause) => {
          is_moved = cause is :leveled | :washed_out | :dug_up | :reused | :burrowed
          expect not buried.has(find) and ever_buried.has(find) == is_moved
          buried.extend([find])
          ever_buried.extend([find])
        }
        :lift(spot, find) => {
          expect ground.at(spot).finds.has(find)
          _ = buried.swap_remove(find)
        }
        :strip(square) => for find in ground.at(ground.surface(square)).finds {
          _ = buried.swap_remove(find)
        }
        :lay(_, _) | :burrow(_) => {}
      }

      ground.apply(change)
    }
  }
}

test "every kind of event and every cause turns up in some town" {
  var kinds = Set<Kind>(), causes = Set<Cause>()
  for seed in 0..10 {
    town = run(seed)
    kinds.extend(town.events_with_evidence().filter_map(id => town.events[id].kind))
    causes.extend(last_moves(town).map((_, move) => move.cause))
  }

  expect kinds == Set.of(Kind.all) and causes == Set.of(Cause.all)
}

test "any seed gives a town that's worth digging" (seed: Int) {
  town = run(seed)
  expect town.events_with_evidence().size >= 12 and has_clean_gravel(town)
}
