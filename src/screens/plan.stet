// The site from above, with its crop marks and trenches.
import extra/tui { Frame, Style }
import /src/app { App }
import /src/dig { CropMark }
import /src/ground { Spot }
import /src/site { Area, Square }
import /src/town { Layer }
import ./look

const top = 2
const river_width = 2

// The first row that's free below the plan.
pub fn bottom(frame: Frame) -> Size { top + site.height * look.zoom(frame) }

fn square_width(frame: Frame) -> Size {
  if frame.columns >= 110 { 3 } else { 2 }
}

pub fn width(frame: Frame) -> Size { river_width + site.width * square_width(frame) }

table crop(mark: CropMark) -> (Str, Style) {
  :grass   => ("   ", Style { background: :rgb(66, 98, 48) })
  :parched => ("░░░", Style { color: :rgb(170, 165, 100), background: :rgb(92, 112, 58) })
  :lush    => ("ψψψ", Style { color: :rgb(96, 170, 84), background: :rgb(40, 80, 38) })
}

const string_line = Style { color: :rgb(30, 24, 16), background: :rgb(236, 228, 208) }

pub fn draw_river(edit frame: Frame) {
  for y in 0..site.height * look.zoom(frame) {
    frame.put(0, top + y, if y % 2 == 0 { "≈ " } else { " ≈" }, look.water)
  }
}

// Fills a square with the text, cut or padded to fit.
pub fn put_square(edit frame: Frame, square: Square, text: Str, style: Style) {
  size = square_width(frame)
  var cell = ""
  for char in text.pad_end(size).char_list().first_items(size) { cell.push_char(char) }
  zoom = look.zoom(frame)
  for row in 0..zoom {
    frame.put(river_width + size * square.x, top + zoom * square.y + row, cell, style)
  }
}

pub fn draw(edit frame: Frame, app: App) {
  frame.put(0, 1, if app.focus == :plan { "▶ SITE PLAN" } else { "SITE PLAN" }, look.heading)
  draw_river(edit frame)
  for square in site.whole.squares() {
    (text, style) = crop(app.dig.crop_mark(square))
    put_square(edit frame, square, text, style)
  }

  for id, trench in app.dig.trenches {
    for square in trench.area.squares() { draw_trench_floor(edit frame, app, square) }
    put_square(edit frame, trench.area.first, dig.trench_name(id), Style {
      ..string_line,
      bold: true,
    })
  }

  if app.screen is :staking(from) {
    for square in app.staked_line(from).squares() {
      put_square(edit frame, square, "+++", string_line)
    }
  }

  put_square(
    edit frame,
    app.cursor.square,
    if square_width(frame) == 2 { "[]" } else { "[ ]" },
    look.pointer,
  )
  draw_key(edit frame)
}

fn draw_trench_floor(edit frame: Frame, app: App, square: Square) {
  context = app.dig.context_at(Spot { square, level: app.dig.floor(square) })
    else return put_square(edit frame, square, "···", string_line)
  put_earth(edit frame, square, app.dig.layer(context))
}

pub fn put_earth(edit frame: Frame, square: Square, layer: Layer) {
  size = square_width(frame)
  put_square(
    edit frame,
    square,
    look.pattern(layer.material, size * square.x, square.y, size),
    look.earth(layer),
  )
}

// Centers a word on an area's second row.
pub fn put_label(edit frame: Frame, area: Area, word: Str, style: Style) {
  size = square_width(frame)
  left = river_width + size * area.first.x + (size * area.columns() - word.size) / 2
  frame.put(left, top + look.zoom(frame) * (area.first.y + 1), word, style)
}

fn draw_key(edit frame: Frame) {
  frame.put(2, bottom(frame), "░░", crop(:parched).1)
  frame.append(" stone below?  ", look.faint)
  frame.append("ψψ", crop(:lush).1)
  frame.append(" soft fill?", look.faint)
}
