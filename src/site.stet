// The grid of squares that the town stood on. The river runs down its west side.

pub const width = 18
pub const height = 10

pub type Easting = Int where 0 <= it < width
pub type Southing = Int where 0 <= it < height

pub data Square { x: Easting, y: Southing }

// Returns none for a place that's off the site.
pub fn square_at(x: Int, y: Int) -> Square? {
  Square { x: try Easting.of(x), y: try Southing.of(y) }
}

// Returns the square's position in a list of all squares, row by row.
pub fn Square.index(self) -> Size { @y * width + @x }

pub fn Square.moved(self, east: Int, south: Int) -> Square? { square_at(@x + east, @y + south) }

// A rectangle of squares, which includes both of its corners.
pub data Area { first: Square, last: Square } where first.x <= last.x and first.y <= last.y

pub const whole = Area {
  first: Square { x: 0, y: 0 },
  last: Square { x: width - 1, y: height - 1 },
}

pub const middle_line = Area { first: Square { x: 5, y: 5 }, last: Square { x: 12, y: 5 } }

pub fn Area.between(a: Square, b: Square) -> Area {
  Area {
    first: Square { x: min(a.x, b.x), y: min(a.y, b.y) },
    last: Square { x: max(a.x, b.x), y: max(a.y, b.y) },
  }
}

pub fn Area.columns(self) -> Size { @last.x - @first.x + 1 }

pub fn Area.rows(self) -> Size { @last.y - @first.y + 1 }

pub fn Area.has(self, square: Square) -> Bool {
  @first.x <= square.x <= @last.x and @first.y <= square.y <= @last.y
}

pub fn Area.is_edge(self, square: Square) -> Bool {
  @has(square)
    and (square.x == @first.x or square.x == @last.x or square.y == @first.y or square.y == @last.y)
}

// Says roughly where it is, as in "in the north-east".
pub fn Area.bearing(self) -> Str {
  bearings = [
    ["in the north-west", "in the north", "in the north-east"],
    ["by the river", "in the middle of town", "in the east"],
    ["in the south-west", "in the south", "in the south-east"],
  ]
  bearings[3 * (@first.y + @last.y + 1) / (2 * height)][3 * (@first.x + @last.x + 1) / (2 * width)]
}

pub fn Area.overlaps(self, other: Area) -> Bool {
  // They overlap if they share any square, and then they share this one.
  spec corner = Square { x: max(@first.x, other.first.x), y: max(@first.y, other.first.y) }
  claim result == (@has(corner) and other.has(corner))
  claim every square: Square {
    if @has(square) and other.has(square) { result }
  }

  @first.x <= other.last.x
    and other.first.x <= @last.x
    and @first.y <= other.last.y
    and other.first.y <= @last.y
}

// Lists the squares row by row, from the north-west.
pub fn Area.squares(self) -> List<Square> {
  claim every square: Square { result.has(square) == @has(square) }

  // The ranges are open at the end, since the proof doesn't follow a `..=` past its last turn.
  var squares = List<Square>()
  for y in @first.y..@last.y + 1 {
    for x in @first.x..@last.x + 1 { squares.push(Square { x, y }) }
  }

  squares
}

test "the whole site lists each square at its index" {
  expect whole.squares().size == width * height
  for index, square in whole.squares() { expect square.index() == index }
}

test "areas overlap when they share a square" (a: Square, b: Square, c: Square, d: Square) {
  (one, other) = (Area.between(a, b), Area.between(c, d))
  expect one.overlaps(other) == one.squares().any(square => other.has(square))
}
