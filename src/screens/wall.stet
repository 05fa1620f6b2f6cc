// The side of the current trench, with a cell for each spit.
part wall_numbers

import extra/tui { Frame, Style }
import /src/app { App }
import /src/dig { Context, Dig, TrenchId }
import /src/ground { LayerId, Spit, Spot }
import /src/site { Area, Square }
import /src/town { Layer, Town }
import ./look

const top = 2
const scale_width = 4
const spit_centimeters = 20

const burrow = "()"
const hatching = "\u{2571}"
const undug = Style { color: :rgb(58, 50, 44), background: :rgb(24, 20, 18) }

// Where a trench's spits go on the screen. `levels` of them fit, from `top_level` down.
pub data Layout {
  left: Size,
  cell_width: Size,
  cell_height: Size,
  levels: Size,
  top_level: Int,
  squares: List<Square>,
}

// Starts at the grass, unless the wall has to scroll to show the level `showing`.
pub fn Layout.new(frame: Frame, left: Size, town: Town, line: Area, showing: Int) -> Layout {
  squares = line.squares()
  levels = (look.footer_top(frame) - top) / look.zoom(frame)
  Layout {
    left: left + scale_width,
    cell_width: min((frame.columns - left - scale_width) / squares.size, 12),
    cell_height: look.zoom(frame),
    levels,
    top_level: min(grass_level(town, squares), showing + levels - 1),
    squares,
  }
}

fn grass_level(town: Town, squares: [Square]) -> Int {
  squares.map(square => town.ground.surface(square).level).max() else panic("a trench has a square")
}

// Lists the spots that are in view, each with its column and row on the screen.
pub fn Layout.cells(self) -> List<(Spot, Int, Int)> {
  var cells = List<(Spot, Int, Int)>()
  for index, square in @squares {
    for down in 0..min(@levels, @top_level + 1) {
      spot = Spot { square, level: @top_level - down }
      cells.push((spot, @left + index * @cell_width, top + down * @cell_height))
    }
  }

  cells
}

// What a character of the wall shows. A spit's `margin` is its first column, where the cursor goes.
type Sight = earth | margin | find | cursor | burrow | number

// Something that's drawn over the earth.
data Sign { sight: Sight, text: Text, style: Style, column: Int, row: Int }

fn Sign.end(self) -> Int { @column + @text.char_count() }

fn Sign.draw(self, edit frame: Frame) { frame.put(@column, @row, @text, @style) }

fn burrow_at(column: Int, row: Int) -> Sign {
  Sign { sight: :burrow, text: burrow, style: undug, column, row }
}

// The style of a find or a number that's on this layer.
fn ink(layer: Layer) -> Style { Style { ..look.earth(layer, 200), bold: true } }

// Places any burrow in the middle of a spit, and its finds at the right-hand end. A spit is at
// least 4 columns wide, so they never overlap each other or the cursor.
fn Layout.signs_of(self, town: Town, spit: Spit, column: Int, row: Int) -> List<Sign> {
  var signs = List<Sign>()
  if spit.is_burrowed {
    middle = column + @cell_width / 2 - 1
    for line in row..row + @cell_height { signs.push(burrow_at(middle, line)) }
  }

  max_finds = max((@cell_width - 2) / 2, 1)
  for index, find in town.listed(spit.finds).first_items(max_finds) {
    signs.push(Sign {
      sight: :find,
      text: look.find_mark(town.finds[find].form),
      style: ink(town.layers[spit.layer]),
      column: column + @cell_width - 1 - index,
      row,
    })
  }

  signs
}

pub fn draw_heading(edit frame: Frame, layout: Layout, town: Town, title: Str) {
  is_east_west = layout.squares.all(square => square.y == layout.squares[0].y)
  frame.put(layout.left - scale_width, 1, title, look.heading)
  frame.append(if is_east_west { "  west → east" } else { "  north → south" }, look.faint)

  grass = grass_level(town, layout.squares)
  for down in 0..min(layout.levels, layout.top_level + 1) {
    row = (down + 1) * layout.cell_height - 1
    depth = (grass - layout.top_level + down + 1) * spit_centimeters
    if depth % 100 == 0 {
      frame.put(layout.left - scale_width, top + row, "{depth / 100}m ╴", look.faint)
    }
  }
}

fn Layout.draw_earth(self, edit frame: Frame, layer: Layer, style: Style, column: Int, row: Int) {
  for line in row..row + @cell_height {
    frame.put(column, line, look.pattern(layer.material, column, line, @cell_width), style)
  }
}

// Draws a spit as the replay shows it, with no cursor and no number.
pub fn draw_spit(edit frame: Frame, column: Int, row: Int, layout: Layout, town: Town, spit: Spit) {
  layer = town.layers[spit.layer]
  layout.draw_earth(edit frame, layer, look.earth(layer), column, row)
  for sign in layout.signs_of(town, spit, column, row) { sign.draw(edit frame) }
}

pub fn draw(edit frame: Frame, left: Size, app: App, id: TrenchId) {
  town = app.dig.town
  trench = app.dig.trenches[id]
  is_cursor_here = trench.area.has(app.cursor.square)
  showing = if is_cursor_here {
    Int(app.cursor.level)
  } else {
    Int(town.ground.height(trench.area.first))
  }

  layout = Layout.new(frame, left, town, trench.area, showing)
  draw_heading(
    edit frame,
    layout,
    town,
    "{if app.focus == :wall { "▶ " } else { "" }}TRENCH {dig.trench_name(id)}",
  )

  selected = app.context()
  var signs = List<Sign>()
  for (spot, column, row) in layout.cells() {
    if app.dig.seen(spot) is some(spit) {
      layer = town.layers[spit.layer]
      is_selected = Context { trench: id, layer: spit.layer } == selected
      style = if is_selected { look.earth(layer, 130) } else { look.earth(layer) }
      layout.draw_earth(edit frame, layer, style, column, row)
      signs.append(layout.signs_of(town, spit, column, row))
    } else if spot.level < town.ground.height(spot.square) {
      for line in row..row + layout.cell_height {
        frame.put(column, line, hatching.repeat(layout.cell_width), undug)
      }
    }

    if spot == app.cursor {
      signs.push(Sign { sight: :cursor, text: "▶", style: look.pointer, column, row })
    }
  }

  for sign in signs { sign.draw(edit frame) }
  for sign in place_numbers(layout, app.dig, signs) { sign.draw(edit frame) }
}
