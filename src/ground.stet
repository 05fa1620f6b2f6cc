// The earth under the site. Each square has a column of spits, which are slices one spade deep.
// The only way to alter the ground is to apply a Change, so a list of changes rebuilds it exactly.
import bytes { Bytes }
import ./site { Square }

// Positions in a history's lists of layers and finds. Layers are numbered as they're laid.
pub type LayerId = Size
pub type FindId = Size

// A spit's position in its column, counted from the bottom.
pub type Level = Size

pub data Spit { layer: LayerId, finds: List<FindId> = [], is_burrowed: Bool = false }

pub data Spot { square: Square, level: Level }

// Why a find came to lie where it does.
pub table Cause | phrase: Str {
  dropped       | "dropped in the yards"
  offered       | "buried under a new floor, for luck"
  leveled       | "dug up by builders, and packed into their floor"
  built_in      | "built into a wall"
  left_behind   | "left in a building when it fell"
  swept         | "swept out of a home by a flood"
  washed_out    | "scoured from older ground by a flood, and dropped in its silt"
  burnt         | "lost in a fire"
  discarded     | "thrown away"
  hoarded       | "hidden in a hoard"
  dug_up        | "dug up by accident, and shoveled back with the fill"
  reused        | "robbed from a ruin, and built into a newer wall"
  burrowed      | "dragged down a badger's burrow"
}

// Whether it moves a find that was already in the ground.
pub fn Cause.is_disturbance(self) -> Bool {
  self is :leveled | :washed_out | :dug_up | :reused | :burrowed
}

pub type Change =
  | lay(Square, LayerId)  // adds a spit on top
  | strip(Square)         // removes the top spit, and the finds in it
  | put(Spot, FindId, Cause)
  | lift(Spot, FindId)
  | burrow(Spot)

pub type Column { pub readonly spits: List<Spit> }
  // A layer never lies beneath one that was laid before it.
  claim every level in 1..@spits.size { @spits[level - 1].layer <= @spits[level].layer }

pub Column is Bytes

fn Column.lay(edit self, layer: LayerId) {
  require @spits.is_empty() or @spits[@spits.size - 1].layer <= layer

  @spits.push(Spit { layer })
}

fn Column.strip(edit self) {
  require not @spits.is_empty()

  _ = @spits.pop()
}

fn Column.put(edit self, level: Level, find: FindId) { @spits[level].finds.push(find) }

fn Column.lift(edit self, level: Level, find: FindId) {
  @spits[level].finds.retain(other => other != find)
}

fn Column.burrow(edit self, level: Level) { @spits[level].is_burrowed = true }

pub type Ground { columns: List<Column> } where columns.size == site.width * site.height

pub Ground is Bytes

pub fn Ground.new() -> Ground {
  Ground { columns: List.filled(site.width * site.height, Column { spits: [] }) }
}

// Returns a square's spits, from the bottom up.
pub fn Ground.spits(self, square: Square) -> [Spit] { @columns[square.index()].spits }

pub fn Ground.height(self, square: Square) -> Size { @spits(square).size }

pub fn Ground.at(self, spot: Spot) -> read Spit { @spits(spot.square)[spot.level] }

pub fn Ground.surface(self, square: Square) -> Spot { Spot { square, level: @height(square) - 1 } }

// Whether that find lies at that spot.
pub spec fn Ground.holds(self, spot: Spot, find: FindId) -> Bool {
  @spits(spot.square).get(spot.level) is some(spit) and spit.finds.has(find)
}

pub spec fn Ground.has_layer(self, square: Square, layer: LayerId) -> Bool {
  any spit in @spits(square) { spit.layer == layer }
}

spec fn Change.square(self) -> Square {
  match self {
    :lay(square, _) | :strip(square) => square
    :put(spot, _, _) | :lift(spot, _) | :burrow(spot) => spot.square
  }
}

pub spec fn Change.puts(self, spot: Spot, find: FindId) -> Bool {
  self is :put(to, moved, _) and to == spot and moved == find
}

pub fn Ground.apply(edit self, change: Change) {
  // Each change does what it says, and only in its own square.
  claim match change {
    :lay(square, layer) => @spits(square) == (old self).spits(square) + [Spit { layer }]
    :strip(square) => @spits(square) == (old self).spits(square)[..(old self).height(square) - 1]
    :put(spot, find, _) => @holds(spot, find)
    :lift(spot, find) => not @holds(spot, find)
    :burrow(spot) => @spits(spot.square)[spot.level].is_burrowed
  }

  claim every square: Square {
    square == change.square() or @spits(square) == (old self).spits(square)
  }

  // Nothing appears in the ground but what the change puts there.
  claim every spot: Spot {
    every find: FindId {
      if @holds(spot, find) { (old self).holds(spot, find) or change.puts(spot, find) }
    }
  }

  claim every square: Square {
    every layer: LayerId {
      if @has_layer(square, layer) {
        (old self).has_layer(square, layer) or change == :lay(square, layer)
      }
    }
  }

  match change {
    :lay(square, layer) => @columns[square.index()].lay(layer)
    :strip(square) => @columns[square.index()].strip()
    :put(spot, find, _) => @columns[spot.square.index()].put(spot.level, find)
    :lift(spot, find) => @columns[spot.square.index()].lift(spot.level, find)
    :burrow(spot) => @columns[spot.square.index()].burrow(spot.level)
  }
}

// This is `apply` for claims, which can't edit. It's none if the change is impossible.
fn Ground.after(self, change: Change) -> Ground? {
  is_possible = match change {
    :lay(square, layer) => @spits(square).last() is not some(top) or top.layer <= layer
    :strip(square) => @height(square) > 0
    :put(spot, _, _) | :lift(spot, _) | :burrow(spot) => spot.level < @height(spot.square)
  }

  if not is_possible { return none }
  var ground = copy self
  ground.apply(change)
  ground
}

pub spec fn Ground.after_all(self, changes: [Change]) -> Ground? {
  last = changes.last() else return self
  (try @after_all(changes[..changes.size - 1])).after(last)
}

pub proof fn changes_explain_finds(start: Ground, changes: [Change], spot: Spot, find: FindId) {
  claim if start.after_all(changes) is some(end) and end.holds(spot, find) {
    start.holds(spot, find) or any change in changes { change.puts(spot, find) }
  }
}

pub proof fn changes_explain_layers(
  start: Ground,
  changes: [Change],
  square: Square,
  layer: LayerId,
) {
  claim if start.after_all(changes) is some(end) and end.has_layer(square, layer) {
    start.has_layer(square, layer) or changes.has(:lay(square, layer))
  }
}
