// The layers' numbers on the wall. One that would hide a burrow moves elsewhere in its layer.
part of wall

// A layer's number, at its usual place.
data Number { layer: LayerId, sign: Sign }

// The characters of the spits that are dug and in view, by column and row.
type Face = Map<(Int, Int), (LayerId, Sight)>

// Somewhere that a number could move to. `signs` are all that would be drawn to put it there.
data Place { signs: List<Sign>, cost: Cost }

// What's wrong with a place. Each field counts only if those before it tie.
data Cost { finds_hidden: Int, pushes_burrow: Bool, is_in_margin: Bool, distance: Int }

Cost is Ordered

// Returns what to draw over the wall's `signs` to number its layers.
fn place_numbers(layout: Layout, dig: Dig, signs: [Sign]) -> List<Sign> {
  burrows = signs.filter(sign => sign.sight == :burrow)
  var placed = List<Sign>(), waiting = List<Number>()
  for number in take numbers_on(layout, dig) {
    is_in_the_way = burrows.any(sign => sign.overlaps(number.sign))
    if is_in_the_way { waiting.push(number) } else { placed.push(number.sign) }
  }

  if waiting.is_empty() { return placed }
  var face = bare_face(layout, dig)
  cover(edit face, signs)
  cover(edit face, placed)
  while waiting.pop() is some(number) {
    // One whose only room is under the cursor is left out, since half of it would mislead.
    place = number.best_place(face, waiting) else continue
    cover(edit face, place.signs)
    placed.extend(place.signs)
  }

  placed
}

fn numbers_on(layout: Layout, dig: Dig) -> List<Number> {
  layout.cells().filter_map(((spot, left, row)) => {
    context = try dig.context_at(spot)
    if not needs_label(dig, layout, spot, context) { return none }
    (text, style) = ("{dig.number(context)}", ink(dig.layer(context)))
    sign = Sign { sight: :number, text, style, column: left + 1, row }
    Number { layer: context.layer, sign }
  })
}

// A layer is numbered at its top, wherever it doesn't carry on from the square before.
fn needs_label(dig: Dig, layout: Layout, spot: Spot, context: Context) -> Bool {
  if dig.context_at(Spot { ..spot, level: spot.level + 1 }) == context { return false }
  index = layout.squares.find(spot.square) else panic("the spot is in this trench")
  before = layout.squares.get(index - 1) else return true
  dig.context_at(Spot { ..spot, square: before }) != context
}

fn Sign.overlaps(self, other: Sign) -> Bool {
  @row == other.row and @column < other.end() and other.column < @end()
}

fn bare_face(layout: Layout, dig: Dig) -> Face {
  var face: Face = Map()
  for (spot, left, first_row) in layout.cells() {
    spit = dig.seen(spot) else continue
    for row in first_row..first_row + layout.cell_height {
      face[(left, row)] = (spit.layer, :margin)
      for column in left + 1..left + layout.cell_width {
        face[(column, row)] = (spit.layer, :earth)
      }
    }
  }

  face
}

// The cursor can be on ground that hasn't been dug, which is no part of the face.
fn cover(edit face: Face, signs: [Sign]) {
  for sign in signs {
    for column in sign.column..sign.end() {
      if edit face.get((column, sign.row)) is some(shown) { shown.1 = sign.sight }
    }
  }
}

fn Number.best_place(self, face: Face, waiting: [Number]) -> Place? {
  places = face.filter_map(((column, row), (layer, _)) => {
    if layer == @layer { @place_at(column, row, face, waiting) } else { none }
  })

  places.min_by(place => place.cost)
}

// Returns none if there's no room for it there.
fn Number.place_at(self, column: Int, row: Int, face: Face, waiting: [Number]) -> Place? {
  moved = Sign { ..@sign, column, row }
  if is_crowding(moved, face, waiting) { return none }
  var signs: List<Sign> = [moved]
  var needed = List.filled_by(moved.text.size, index => column + index)

  // A narrow spit can't hold two digits beside a burrow in its middle. So a number may end where a
  // burrow starts, and push that one column to the right. It then needs the column past the burrow.
  last = moved.end() - 1
  pushes_burrow = [last, last + 1].all(at => @sight_at(face, at, row) == :burrow)
  if pushes_burrow {
    signs.push(burrow_at(last + 1, row))
    needed[needed.size - 1] += burrow.size
  }

  hidden = needed.map(at => @sight_at(face, at, row))
  if not hidden.all(sight => sight is some(:earth | :margin | :find)) { return none }
  cost = Cost {
    finds_hidden: hidden.count(sight => sight == :find),
    pushes_burrow,
    is_in_margin: hidden.has(:margin),
    distance: (column - @sign.column).abs() + (row - @sign.row).abs(),
  }

  Place { signs, cost }
}

// Returns none for a character that's outside the number's own layer.
fn Number.sight_at(self, face: Face, column: Int, row: Int) -> Sight? {
  (layer, sight) = try face.get((column, row))
  if layer == @layer { sight } else { none }
}

// Two numbers that touch read as one. A long one that's still waiting may need its spit's margin.
fn is_crowding(number: Sign, face: Face, waiting: [Number]) -> Bool {
  sides = [number.column - 1, number.end()]
  touches = sides.any(side => face.get((side, number.row)) is some((_, :number)))
  touches or waiting.any(other => {
    other.sign.text.size > 1
      and other.sign.row == number.row
      and number.column < other.sign.column <= number.end() + 1
  })
}
