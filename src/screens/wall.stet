// The side of the current trench, with a cell for each spit.
part wall_numbers

import extra/tui { Frame, Style }
import /src/app { App }
import /src/dig { Context, Dig, TrenchId }
import /src/ground { LayerId, Spit, Spot }
import /src/site { Area, Square }
import /src/town { Town }
import ./look

const top = 2
const scale_width = 4
const spit_centimeters = 20

const burrow = "()"
const hatching = "\u{2571}"
const undug = Style { color: :rgb(58, 50, 44), background: :rgb(24, 20, 18) }

// Where a trench's spits go on the screen. `levels` of them fit, from `top_level` down.
pub data Layout {
  left: Size,
  cell_width: Size,
  cell_height: Size,
  levels: Size,
  top_level: Int,
  squares: List<Square>,
}

// Starts at the grass, unless the wall has to scroll to show the level `showing`.
pub fn Layout.new(frame: Frame, left: Size, town: Town, line: Area, showing: Int) -> Layout {
  squares = line.squares()
  levels = (look.footer_top(frame) - top) / look.zoom(frame)
  Layout {
    left: left + scale_width,
    cell_width: min((frame.columns - left - scale_width) / squares.size, 12),
    cell_height: look.zoom(frame),
    levels,
    top_level: min(grass_level(town, squares), showing + levels - 1),
    squares,
  }
}

fn grass_level(town: Town, squares: [Square]) -> Int {
  squares.map(square => town.ground.surface(square).level).max() else panic("a trench has a square")
}

// Lists the spots that are in view, each with its column and row on the screen.
pub fn Layout.cells(self) -> List<(Spot, Int, Int)> {
  var cells = List<(Spot, Int, Int)>()
  for index, square in @squares {
    for down in 0..min(@levels, @top_level + 1) {
      spot = Spot { square, level: @top_level - down }
      cells.push((spot, @left + index * @cell_width, top + down * @cell_height))
    }
  }

  cells
}

// A spit is at least 4 columns wide, so the cursor, a burrow and the marks for finds never overlap.
fn Layout.burrow_offset(self) -> Int { @cell_width / 2 - 1 }

fn Layout.max_marks(self) -> Int { max((@cell_width - 2) / 2, 1) }

pub fn draw_heading(edit frame: Frame, layout: Layout, town: Town, title: Str) {
  is_east_west = layout.squares.all(square => square.y == layout.squares[0].y)
  frame.put(layout.left - scale_width, 1, title, look.heading)
  frame.append(if is_east_west { "  west → east" } else { "  north → south" }, look.faint)

  grass = grass_level(town, layout.squares)
  for down in 0..min(layout.levels, layout.top_level + 1) {
    row = (down + 1) * layout.cell_height - 1
    depth = (grass - layout.top_level + down + 1) * spit_centimeters
    if depth % 100 == 0 {
      frame.put(layout.left - scale_width, top + row, "{depth / 100}m ╴", look.faint)
    }
  }
}

// Draws a spit's earth, with a mark for each find at its right-hand end.
pub fn draw_spit(
  edit frame: Frame,
  column: Int,
  row: Int,
  layout: Layout,
  town: Town,
  spit: Spit,
  contrast: Int = 45,
) {
  layer = town.layers[spit.layer]
  style = look.earth(layer, contrast)
  width = layout.cell_width
  for line in row..row + layout.cell_height {
    frame.put(column, line, look.pattern(layer.material, column, line, width), style)
    if spit.is_burrowed {
      frame.put(column + layout.burrow_offset(), line, burrow, undug)
    }
  }

  for index, find in town.listed(spit.finds).first_items(layout.max_marks()) {
    mark = look.find_mark(town.finds[find].form)
    frame.put(column + width - 1 - index, row, mark, Style { ..look.earth(layer, 200), bold: true })
  }
}

pub fn draw(edit frame: Frame, left: Size, app: App, id: TrenchId) {
  town = app.dig.town
  trench = app.dig.trenches[id]
  is_cursor_here = trench.area.has(app.cursor.square)
  showing = if is_cursor_here {
    Int(app.cursor.level)
  } else {
    Int(town.ground.height(trench.area.first))
  }

  layout = Layout.new(frame, left, town, trench.area, showing)
  draw_heading(
    edit frame,
    layout,
    town,
    "{if app.focus == :wall { "▶ " } else { "" }}TRENCH {dig.trench_name(id)}",
  )

  selected = app.context()
  for (spot, column, row) in layout.cells() {
    if app.dig.seen(spot) is some(spit) {
      context = Context { trench: id, layer: spit.layer }
      contrast = if context == selected { 130 } else { 45 }
      draw_spit(edit frame, column, row, layout, town, spit, contrast)
    } else if spot.level < town.ground.height(spot.square) {
      for line in row..row + layout.cell_height {
        frame.put(column, line, hatching.repeat(layout.cell_width), undug)
      }
    }

    if spot == app.cursor { frame.put(column, row, "▶", look.pointer) }
  }

  draw_numbers(edit frame, layout, app)
}
