// The wall's burrows, and the layers' numbers that have to make way for them.
import random { Rng }
import extra/tui { Frame }
import ./app { App }
import ./culture { Form }
import ./dig { Context, Dig }
import ./ground { Spot }
import ./keyboard { play }
import ./sample_dig { on }
import ./screens/look
import ./screens/plan
import ./screens/screens
import ./screens/wall { Layout }
import ./site { Area, Square }

test "town 0's long trench shows all of its burrow, and the numbers beside it" {
  var app = App.new(0)
  _ = play(edit app, "hk".repeat(9) + "jtlllllll\r" + "D".repeat(30))
  expect app.dig.funds == 24
  expect on(edit app, "A13").contains("Laid between 96 and 600.")

  for spot in app.dig.contexts().flat_map(context => app.dig.spots(context)) {
    var moved = App { ..app, cursor: spot }
    lines = play(edit moved, "").lines()[3..14].map(line => (line + " ".repeat(80)).char_list())
    east = lines.map(line => line[72..76].map(char => "{char}").join(""))
    for down, spit in east { expect spit.contains("()") == (1 <= down <= 8) }
    if spot.square.x != 7 { expect east[2].ends_with("()5") and east[9] == "┬13─" }
  }
}

// Digs a line of a town to the gravel, with burrows in just the spits that `is_burrowed` picks.
fn burrowed_trench(start: App, line: Area, is_burrowed: fn(Spot) -> Bool) -> App {
  var town = copy start.dig.town.value
  for square in line.squares() {
    spits = start.dig.town.ground.spits(square)
    for _ in spits { town.change(:strip(square)) }
    for level, spit in spits {
      spot = Spot { square, level }
      town.change(:lay(square, spit.layer))
      for find in spit.finds { town.change(:put(spot, find, :dropped)) }
      if is_burrowed(spot) { town.change(:burrow(spot)) }
    }
  }

  var dig = Dig.new(start.dig.seed, town)
  trench = dig.open_trench(line)
  for square in line.squares() {
    while not dig.is_bottomed(square) {
      if dig.funds == 0 { dig.end_season() }
      _ = dig.dig_spit(square)
    }
  }

  App { ..start, dig, trench }
}

// One character of the wall, and the spit that it's in. `context` is none if that isn't dug.
data Cell { char: Char, spot: Spot, context: Context? }

fn Cell.is_mark(self) -> Bool { Form.all.any(form => look.find_mark(form) == "{@char}") }

fn Cell.is_bare(self) -> Bool { @char is not '0'..='9' | '(' | ')' | '▶' and not @is_mark() }

data Number { row: Size, column: Size, digits: Text, context: Context? }
data Wall { rows: List<List<Cell>>, numbers: List<Number> }

fn Wall.new(app: App, size: (Int, Int)) -> Wall {
  var frame = Frame.new(size)
  screens.draw(edit frame, app, none)
  lines = frame.text().lines().map(line => (line + " ".repeat(size.0)).char_list())
  area = app.dig.trenches[0].area
  layout = Layout.new(frame, plan.width(frame) + 2, app.dig.town, area, app.cursor.level)

  var rows = List.filled(frame.rows, List<Cell>()), numbers = List<Number>()
  for (spot, left, top) in layout.cells() {
    context = app.dig.context_at(spot)
    for row in top..top + layout.cell_height {
      for char in lines[row][left..left + layout.cell_width] {
        rows[row].push(Cell { char, spot, context })
      }
    }
  }

  for row, cells in rows {
    var column = 0
    for run in cells.chunks_by(cell => cell.char.is_digit()) {
      if run[0].char.is_digit() {
        digits = run.map(cell => "{cell.char}").join("")
        numbers.push(Number { row, column, digits, context: run[0].context })
      }

      column += run.size
    }
  }

  Wall { rows, numbers }
}

fn Wall.cells_of(self, number: Number) -> [Cell] {
  @rows[number.row][number.column..number.column + number.digits.size]
}

// Looks for bare earth in a layer that would hold that many digits, and touch no other number.
fn Wall.has_room(self, context: Context, digits: Size) -> Bool {
  for cells in @rows {
    for at in 0..=cells.size - digits {
      if cells[at..at + digits].all(cell => cell.context == context and cell.is_bare())
          and [at - 1, at + digits].all(side => cells.get(side)?.char.is_digit() != true) {
        return true
      }
    }
  }

  false
}

// `undisturbed` is the same dig with no burrows.
fn check_wall(app: App, undisturbed: App, size: (Int, Int)) {
  (shown, plain) = (Wall.new(app, size), Wall.new(undisturbed, size))
  var crowded = List<Context?>()
  for row, cells in shown.rows {
    for spit in cells.chunks_by(cell => cell.spot) {
      text = spit.map(cell => "{cell.char}").join("")
      expect text.contains("()") == (app.dig.seen(spit[0].spot)?.is_burrowed == true)
    }

    for column, cell in plain.rows[row] {
      if cells[column] == cell { continue }
      expect cell.char != '▶'
      if cell.is_mark() { crowded.push(cell.context) }
    }
  }

  // Each number is whole, is on its own layer, and doesn't run into another.
  for number in shown.numbers {
    expect number.digits == number.context.map(context => "{app.dig.number(context)}")
    expect shown.cells_of(number).all(cell => cell.context == number.context)
  }

  // Only a burrow moves one.
  for number in plain.numbers {
    expect shown.numbers.has(number)
      or app.dig.town.ground.at(plain.cells_of(number)[0].spot).is_burrowed
  }

  for context in app.dig.contexts() {
    // With no burrow, a layer's first spit has a number, beside where the cursor would go.
    first = app.dig.spots(context)[0]
    for row, cells in plain.rows {
      left = cells.find_where(cell => cell.spot == first) else continue
      expect plain.numbers.has(Number {
        row,
        column: left + 1,
        digits: "{app.dig.number(context)}",
        context,
      })

      break
    }

    hidden = plain.numbers.count(number => number.context == context)
      - shown.numbers.count(number => number.context == context)
    expect hidden == 0 or (hidden == 1 and app.context() == context)
    if hidden == 1 or crowded.has(context) {
      expect not shown.has_room(context, "{app.dig.number(context)}".size)
    }
  }
}

// In trenches of 6 to 8 squares, these give spits of every width from 4 to 10, and of both heights.
const sizes: List<(Int, Int)> = [(80, 24), (80, 40), (86, 30), (109, 24), (110, 44)]

test "every burrow shows whole, and the numbers hide something only if they have no other room" {
  set_time_limit(120s)
  seed = each(0..24)
  var rng = random.new(seed)
  start = App.new(seed)
  first = Square { x: rng.below(10), y: rng.below(site.height) }
  length = min(seed + 1, dig.max_trench_length)
  line = Area { first, last: Square { ..first, x: first.x + length - 1 } }

  // Badgers are rarer than this, but then they'd seldom crowd the numbers.
  odds = 1 + seed % 3
  var app = burrowed_trench(start, line, _ => rng.below(odds) == 0)
  var undisturbed = burrowed_trench(start, line, _ => false)
  for context in rng.sample(app.dig.contexts(), 4) {
    (app.cursor, undisturbed.cursor) = (app.dig.spots(context)[0], app.dig.spots(context)[0])
    for size in sizes { check_wall(app, undisturbed, size) }
  }
}
