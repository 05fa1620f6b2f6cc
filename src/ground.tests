const corner = Square { x: 0, y: 0 }
const bottom = Spot { square: corner, level: 0 }
const top = Spot { square: corner, level: 1 }

fn ground_after(changes: [Change]) -> Ground {
  var ground = Ground.new()
  for change in changes { ground.apply(change) }
  ground
}

test "layers pile up in their own square" {
  ground = ground_after([:lay(corner, 0), :lay(corner, 3)])
  expect ground.spits(corner).map(spit => spit.layer) == [0, 3]
  expect ground.surface(corner) == top and ground.height(Square { x: 1, y: 0 }) == 0
}

test "stripping a spit takes its finds away" {
  ground = ground_after([
    :lay(corner, 0),
    :lay(corner, 1),
    :put(top, 7, :dropped),
    :strip(corner),
    :lay(corner, 2),
  ])
  expect ground.at(top) == Spit { layer: 2 }
}

test "a find can be moved without disturbing the others" {
  ground = ground_after([
    :lay(corner, 0),
    :lay(corner, 1),
    :put(top, 7, :dropped),
    :put(top, 8, :dropped),
    :lift(top, 7),
    :burrow(bottom),
    :put(bottom, 7, :dropped),
  ])
  expect ground.at(top) == Spit { layer: 1, finds: [8] }
  expect ground.at(bottom) == Spit { layer: 0, finds: [7], is_burrowed: true }
}
