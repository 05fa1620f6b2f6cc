// What really happened, and the ground that it left. The ground changes only through `change`,
// which writes each change into the current event, so nothing is there without a cause.
import bytes { Bytes }
import ./culture { Culture, Thing, Year }
import ./ground { Cause, Change, FindId, Ground, LayerId, Spit, Spot }
import ./site { Area, Square }

pub type EventId = Size

// The kinds of event that a timeline can list.
pub table Kind | label: Str {
  house        | "House built"
  shrine       | "Shrine built"
  pottery      | "Pottery built"
  flood        | "Flood"
  fire         | "Fire"
  pit          | "Rubbish pit dug"
  robbing      | "Old stone robbed"
  hoard        | "Hoard buried"
  desertion    | "Town deserted"
}

pub data Event {
  year: Year,
  // This is none for the slow or small things that no timeline lists, such as soil building up.
  kind: Kind?,
  story: Text,
  // Where an onlooker would have seen it, whether or not it left a mark there.
  scene: List<Square>,
  changes: List<Change> = [],
}

pub table Material | noun: Str        | texture: Str {
  gravel           | "natural gravel" | "Clean river gravel. Nobody has ever disturbed it."
  soil             | "yard soil"      | "Trodden and crumbly. It built up slowly."
  stone            | "stone wall"     | "Squared blocks, laid in courses."
  brick            | "mud-brick wall" | "Sun-dried bricks, tempered with straw."
  clay             | "clay floor"     | "Beaten hard and level."
  plaster          | "plaster floor"  | "Lime, smoothed over a packed bed."
  rubble           | "rubble"         | "Tumbled walling and rotted thatch."
  ash              | "ash"            | "Soft, and flecked with charcoal."
  silt             | "silt"           | "Fine and banded, with river snails in it."
  fill             | "mixed fill"     | "Jumbled earth, shoveled into a hole."
  sand             | "blown sand"     | "Clean, with no sign of people."
  turf             | "topsoil"        | "Modern roots and plow marks."
}

pub fn Material.is_wall(self) -> Bool { self is :stone | :brick }

pub fn Material.has_shades(self) -> Bool { self is not :gravel | :sand | :turf }

// Layers of one material differ in shade, which helps to follow one from trench to trench.
pub type Shade = pale | dark | yellowish | reddish | greenish | gray

pub data Layer {
  material: Material,
  shade: Shade,
  laid_by: EventId,
  // The event that this is evidence of. Rubble is evidence of the building that it fell from.
  evidence_of: EventId?,
  // When the seeds, straw or timber in it grew, if it has any that can be dated.
  carbon_year: Year?,
}

pub fn Layer.name(self) -> Text {
  if @material.has_shades() { "{@shade.name} {@material.noun}" } else { @material.noun }
}

pub data Building { kind: Kind, area: Area, walls: LayerId, built: EventId, fell: EventId? = none }

pub type Town {
  pub readonly culture: Culture,
  pub readonly events: List<Event> = [],
  pub readonly layers: List<Layer> = [],
  pub readonly finds: List<Thing> = [],
  pub readonly ground: Ground,
  pub buildings: List<Building> = [],
}
  claim every method {
    if replayed(old @events) == old @ground { replayed(@events) == @ground }
  }

// Whether the ground is just what the events' changes make of a bare site.
pub spec fn Town.is_explained(self) -> Bool { replayed(@events) == @ground }

spec fn replayed(events: [Event]) -> Ground? {
  last = events.last() else return Ground.new()
  (try replayed(events[..events.size - 1])).after_all(last.changes)
}

pub Town is Bytes

// Whether the layer's carbon grew in the year that it was laid. A fire's charcoal is the exception,
// since it's as old as one of the buildings that went up before the fire.
spec fn is_truly_dated(layer: Layer, events: [Event]) -> Bool {
  laid = events.get(layer.laid_by) else return false
  year = layer.carbon_year else return layer.material is :gravel | :stone | :rubble | :sand | :turf
  if layer.material == :ash and laid.kind == :fire {
    any earlier in 0..layer.laid_by {
      events[earlier].kind is some(:house | :shrine | :pottery) and events[earlier].year == year
    }
  } else {
    year == laid.year
  }
}

// Whether the layer is evidence of the event that laid it, and of the kind that its material
// suggests. Rubble and kiln ash come later than the building that they're evidence of.
spec fn is_true_evidence(layer: Layer, events: [Event]) -> Bool {
  shown = layer.evidence_of else return layer.material is :gravel | :soil | :turf
  event = events.get(shown) else return false
  kind = event.kind else return false
  is_its_own = shown == layer.laid_by
  match layer.material {
    :gravel | :soil | :turf => false
    :stone | :brick | :clay | :plaster => is_its_own and kind is :house | :shrine | :pottery
    :rubble => shown <= layer.laid_by and kind is :house | :shrine | :pottery
    :ash => if is_its_own { kind == :fire } else { shown < layer.laid_by and kind == :pottery }
    :silt => is_its_own and kind == :flood
    :fill => is_its_own and kind is :pit | :robbing | :hoard
    :sand => is_its_own and kind == :desertion
  }
}

pub spec fn is_true_layer(layer: Layer, events: [Event]) -> Bool {
  is_truly_dated(layer, events) and is_true_evidence(layer, events)
}

pub spec fn Town.has_true_layers(self) -> Bool {
  every layer in @layers { is_true_layer(layer, @events) }
}

pub spec fn Town.year_laid(self, layer: LayerId) -> Year {
  event = @layers.get(layer)?.laid_by else return 0
  @events.get(event)?.year else 0
}

// Whether the layers are numbered as they were laid.
pub spec fn Town.has_layers_in_order(self) -> Bool {
  every later in 0..@layers.size {
    every earlier in 0..later {
      @layers[earlier].laid_by <= @layers[later].laid_by
        and @year_laid(earlier) <= @year_laid(later)
    }
  }
}

pub fn Town.new(take culture: Culture) -> Town {
  claim result.is_explained()

  Town { culture, ground: Ground.new() }
}

pub fn Town.begin(edit self, year: Year, kind: Kind?, story: Str, scene: [Square] = []) -> EventId {
  @events.push(Event { year, kind, story, scene })
  @current_event()
}

pub fn Town.current_event(self) -> EventId { @events.size - 1 }

pub fn Town.add_layer(edit self, layer: Layer) -> LayerId {
  @layers.push(layer)
  @layers.size - 1
}

pub fn Town.add_find(edit self, thing: Thing) -> FindId {
  @finds.push(thing)
  @finds.size - 1
}

pub fn Town.change(edit self, change: Change) {
  @ground.apply(change)
  @events[@events.size - 1].changes.push(change)
}

// Returns these finds in the order that they're shown in.
pub fn Town.listed(self, finds: [FindId]) -> List<FindId> {
  finds.sorted_by(find => @finds[find].listing_key())
}

pub fn Town.layer_at(self, spot: Spot) -> Layer { @layers[@ground.at(spot).layer] }

// Rebuilds the ground as it was just after that event.
pub fn Town.ground_after(self, last: EventId) -> Ground {
  claim replayed(@events[..last + 1]) == result
  claim if @is_explained() and last == @events.size - 1 { result == @ground }

  var ground = Ground.new()
  for id, event in @events[..last + 1] {
    invariant replayed(@events[..id]) == ground

    spec earlier = ground
    for done, change in event.changes {
      invariant earlier.after_all(event.changes[..done]) == ground

      ground.apply(change)
    }
  }

  ground
}

// Whether some spit that's still in the ground is of a layer that's evidence of the event.
pub spec fn Town.has_evidence_of(self, event: EventId) -> Bool {
  any square: Square { @shows(@ground.spits(square), event) }
}

spec fn Town.shows(self, spits: [Spit], event: EventId) -> Bool {
  any spit in spits {
    spit.layer < @layers.size and @layers[spit.layer].evidence_of == event
  }
}

// Lists the events that still have a layer somewhere in the ground, in the order they happened.
pub fn Town.events_with_evidence(self) -> List<EventId> {
  claim every event: EventId { result.has(event) == @has_evidence_of(event) }
  claim every at in 1..result.size { result[at - 1] < result[at] }

  var found = Set<EventId>()
  squares = site.whole.squares()
  for done, square in squares {
    invariant every event: EventId {
      found.has(event) == any other in squares[..done] { @shows(@ground.spits(other), event) }
    }

    spec earlier = found
    for level, spit in @ground.spits(square) {
      invariant every event: EventId {
        found.has(event) == (earlier.has(event) or @shows(@ground.spits(square)[..level], event))
      }

      if @layers[spit.layer].evidence_of is some(event) { _ = found.add(event) }
    }
  }

  found.keys().sorted()
}

pub data Move { event: EventId, cause: Cause, to: Spot }

// Lists each time that a find was put into the ground, from the first.
pub fn Town.moves(self, find: FindId) -> List<Move> {
  var moves = List<Move>()
  for id, event in @events {
    for change in event.changes {
      if change is :put(to, moved, cause) and moved == find {
        moves.push(Move { event: id, cause, to })
      }
    }
  }

  moves
}

// Each find that's in the ground was put at that very spot by some event.
pub proof fn events_explain_finds(events: [Event], spot: Spot, find: FindId) {
  claim if replayed(events) is some(end) and end.holds(spot, find) {
    any event in events {
      any change in event.changes { change.puts(spot, find) }
    }
  }

  if events.last() is some(last) and replayed(events[..events.size - 1]) is some(earlier) {
    events_explain_finds(events[..events.size - 1], spot, find)
    ground.changes_explain_finds(earlier, last.changes, spot, find)
  }
}

// Each layer that's in the ground was laid in that square by some event.
pub proof fn events_explain_layers(events: [Event], square: Square, layer: LayerId) {
  claim if replayed(events) is some(end) and end.has_layer(square, layer) {
    any event in events { event.changes.has(:lay(square, layer)) }
  }

  if events.last() is some(last) and replayed(events[..events.size - 1]) is some(earlier) {
    events_explain_layers(events[..events.size - 1], square, layer)
    ground.changes_explain_layers(earlier, last.changes, square, layer)
  }
}
