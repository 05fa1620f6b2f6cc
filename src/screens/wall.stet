// The side of the current trench, with a cell for each spit.
import extra/tui { Frame, Style }
import /src/app { App }
import /src/dig { Context, Dig, TrenchId }
import /src/ground { Spit, Spot }
import /src/site { Area, Square }
import /src/town { Town }
import ./look

const top = 2
const scale_width = 4
const spit_centimeters = 20

const hatching = "\u{2571}"
const undug = Style { color: :rgb(58, 50, 44), background: :rgb(24, 20, 18) }

// Where a trench's spits go on the screen. `levels` of them fit, from `top_level` down.
pub data Layout {
  left: Size,
  cell_width: Size,
  cell_height: Size,
  levels: Size,
  top_level: Int,
  squares: List<Square>,
}

// Starts at the grass, unless the wall has to scroll to show the level `showing`.
pub fn Layout.new(frame: Frame, left: Size, town: Town, line: Area, showing: Int) -> Layout {
  squares = line.squares()
  levels = (frame.rows - top - 2) / look.zoom(frame)
  Layout {
    left: left + scale_width,
    cell_width: min((frame.columns - left - scale_width) / squares.size, 12),
    cell_height: look.zoom(frame),
    levels,
    top_level: min(grass_level(town, squares), showing + levels - 1),
    squares,
  }
}

fn grass_level(town: Town, squares: [Square]) -> Int {
  squares.map(square => town.ground.surface(square).level).max() else panic("a trench has a square")
}

// Lists the spots that are in view, each with its column and row on the screen.
pub fn Layout.cells(self) -> List<(Spot, Int, Int)> {
  var cells = List<(Spot, Int, Int)>()
  for index, square in @squares {
    for down in 0..min(@levels, @top_level + 1) {
      spot = Spot { square, level: @top_level - down }
      cells.push((spot, @left + index * @cell_width, top + down * @cell_height))
    }
  }

  cells
}

pub fn draw_heading(edit frame: Frame, layout: Layout, town: Town, title: Str) {
  is_east_west = layout.squares.all(square => square.y == layout.squares[0].y)
  frame.put(layout.left - scale_width, 1, title, look.heading)
  frame.append(if is_east_west { "  west → east" } else { "  north → south" }, look.faint)

  grass = grass_level(town, layout.squares)
  for down in 0..min(layout.levels, layout.top_level + 1) {
    row = (down + 1) * layout.cell_height - 1
    depth = (grass - layout.top_level + down + 1) * spit_centimeters
    if depth % 100 == 0 {
      frame.put(layout.left - scale_width, top + row, "{depth / 100}m ╴", look.faint)
    }
  }
}

// Draws a spit's earth, with a mark for each find at its right-hand end.
pub fn draw_spit(
  edit frame: Frame,
  column: Int,
  row: Int,
  layout: Layout,
  town: Town,
  spit: Spit,
  contrast: Int = 45,
) {
  layer = town.layers[spit.layer]
  style = look.earth(layer, contrast)
  width = layout.cell_width
  for line in row..row + layout.cell_height {
    frame.put(column, line, look.pattern(layer.material, column, line, width), style)
    if spit.is_burrowed { frame.put(column + width / 2 - 1, line, "()", undug) }
  }

  for index, find in town.listed(spit.finds).first_items(max((width - 2) / 2, 1)) {
    mark = look.find_mark(town.finds[find].form)
    frame.put(column + width - 1 - index, row, mark, Style { ..look.earth(layer, 200), bold: true })
  }
}

pub fn draw(edit frame: Frame, left: Size, app: App, id: TrenchId) {
  town = app.dig.town
  trench = app.dig.trenches[id]
  is_cursor_here = trench.area.has(app.cursor.square)
  showing = if is_cursor_here {
    Int(app.cursor.level)
  } else {
    Int(town.ground.height(trench.area.first))
  }

  layout = Layout.new(frame, left, town, trench.area, showing)
  draw_heading(
    edit frame,
    layout,
    town,
    "{if app.focus == :wall { "▶ " } else { "" }}TRENCH {dig.trench_name(id)}",
  )

  selected = app.context()
  for (spot, column, row) in layout.cells() {
    if app.dig.seen(spot) is some(spit) {
      context = Context { trench: id, layer: spit.layer }
      contrast = if context == selected { 130 } else { 45 }
      draw_spit(edit frame, column, row, layout, town, spit, contrast)
      if needs_label(app.dig, layout, spot, context) {
        style = Style { ..look.earth(app.dig.layer(context), 200), bold: true }
        frame.put(column + 1, row, "{app.dig.number(context)}", style)
      }
    } else if spot.level < town.ground.height(spot.square) {
      for line in row..row + layout.cell_height {
        frame.put(column, line, hatching.repeat(layout.cell_width), undug)
      }
    }

    if spot == app.cursor { frame.put(column, row, "▶", look.pointer) }
  }
}

// A layer is numbered at its top, wherever it doesn't carry on from the square before.
fn needs_label(dig: Dig, layout: Layout, spot: Spot, context: Context) -> Bool {
  if dig.context_at(Spot { ..spot, level: spot.level + 1 }) == context { return false }
  index = layout.squares.find(spot.square) else panic("the spot is in this trench")
  before = layout.squares.get(index - 1) else return true
  dig.context_at(Spot { ..spot, square: before }) != context
}
