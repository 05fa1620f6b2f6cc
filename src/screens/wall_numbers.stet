// The layers' numbers on the wall. One that would hide a burrow moves elsewhere in its layer.
part of wall

data Number { context: Context, digits: Text, column: Int, row: Int }

// What a character of the wall shows. A spit's `margin` is its first column, where the cursor goes.
type Sight = earth | margin | find | cursor | burrow_start | burrow_end | digit

// The characters of the spits that are dug and in view, by column and row.
type Face = Map<(Int, Int), (LayerId, Sight)>

fn draw_numbers(edit frame: Frame, layout: Layout, app: App) {
  var in_place = List<Number>(), waiting = List<Number>()
  for (spot, left, row) in layout.cells() {
    (some(spit), some(context)) = (app.dig.seen(spot), app.dig.context_at(spot)) else continue
    if not needs_label(app.dig, layout, spot, context) { continue }
    number = Number { context, digits: "{app.dig.number(context)}", column: left + 1, row }
    if spit.is_burrowed and number.end() > left + layout.burrow_offset() {
      waiting.push(number)
    } else {
      number.draw(edit frame, app.dig)
      in_place.push(number)
    }
  }

  if waiting.is_empty() { return }
  var face = survey(layout, app)
  for number in in_place { number.occupy(edit face) }
  while waiting.pop() is some(number) {
    // One whose only room is under the cursor is left out, since half of it would mislead.
    moved = number.best_place(face, waiting) else continue
    moved.draw(edit frame, app.dig)
    if moved.pushes_burrow(face) { frame.put(moved.end(), moved.row, burrow, undug) }
    moved.occupy(edit face)
  }
}

// A layer is numbered at its top, wherever it doesn't carry on from the square before.
fn needs_label(dig: Dig, layout: Layout, spot: Spot, context: Context) -> Bool {
  if dig.context_at(Spot { ..spot, level: spot.level + 1 }) == context { return false }
  index = layout.squares.find(spot.square) else panic("the spot is in this trench")
  before = layout.squares.get(index - 1) else return true
  dig.context_at(Spot { ..spot, square: before }) != context
}

fn survey(layout: Layout, app: App) -> Face {
  var face: Face = Map()
  for (spot, left, first_row) in layout.cells() {
    spit = app.dig.seen(spot) else continue
    right = left + layout.cell_width
    for row in first_row..first_row + layout.cell_height {
      face[(left, row)] = (spit.layer, :margin)
      for column in left + 1..right { face[(column, row)] = (spit.layer, :earth) }
      if spit.is_burrowed {
        face[(left + layout.burrow_offset(), row)] = (spit.layer, :burrow_start)
        face[(left + layout.burrow_offset() + 1, row)] = (spit.layer, :burrow_end)
      }
    }

    marks = min(spit.finds.size, layout.max_marks())
    for column in right - marks..right { face[(column, first_row)] = (spit.layer, :find) }
    if spot == app.cursor { face[(left, first_row)] = (spit.layer, :cursor) }
  }

  face
}

fn Number.best_place(self, face: Face, waiting: [Number]) -> Number? {
  in_layer = face.filter_map(((column, row), (layer, _)) => {
    if layer == @context.layer { some(Number { ..self, column, row }) } else { none }
  })

  places = in_layer.filter(place => place.fits(face) and not place.crowds(face, waiting))
  places.min_by(
    place => (
      place.covered(face).count(sight => sight == :find),
      place.pushes_burrow(face),
      place.covered(face).has(:margin),
      (place.column - @column).abs() + (place.row - @row).abs(),
    )
  )
}

fn Number.end(self) -> Int { @column + @digits.size }

// A narrow spit can't hold two digits beside a burrow in its middle. So a number may end where a
// burrow starts, and that then goes one column to the right.
fn Number.pushes_burrow(self, face: Face) -> Bool {
  face.get((@end() - 1, @row)) is some((_, :burrow_start))
}

// Lists what it would hide of its own layer, together with any burrow that it pushes.
fn Number.covered(self, face: Face) -> List<Sight> {
  var columns = List.filled_by(@digits.size, index => @column + index)
  if @pushes_burrow(face) { columns[columns.size - 1] += burrow.size }
  columns.filter_map(column => {
    (layer, sight) = try face.get((column, @row))
    if layer == @context.layer { some(sight) } else { none }
  })
}

fn Number.fits(self, face: Face) -> Bool {
  @covered(face).count(sight => sight is :earth | :margin | :find) == @digits.size
}

// Two numbers that touch read as one. A long one that's still waiting may need its spit's margin.
fn Number.crowds(self, face: Face, waiting: [Number]) -> Bool {
  touches = [@column - 1, @end()].any(side => face.get((side, @row)) is some((_, :digit)))
  touches or waiting.any(other => {
    other.digits.size > 1 and other.row == @row and @column < other.column <= @end() + 1
  })
}

fn Number.occupy(self, edit face: Face) {
  if @pushes_burrow(face) {
    face[(@end(), @row)] = (@context.layer, :burrow_start)
    face[(@end() + 1, @row)] = (@context.layer, :burrow_end)
  }

  for column in @column..@end() { face[(column, @row)] = (@context.layer, :digit) }
}

fn Number.draw(self, edit frame: Frame, dig: Dig) {
  frame.put(@column, @row, @digits, Style { ..look.earth(dig.layer(@context), 200), bold: true })
}
