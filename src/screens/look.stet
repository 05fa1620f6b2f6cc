// The colors and patterns that the screens share. Each material has a pattern as well as a color,
// so the ground can be read on a terminal that has no colors.
import extra/tui { Color, Frame, Run, Style }
import /src/culture { Form, Year }
import /src/town { Layer, Material, Shade }

pub const plain = Style {}
pub const faint = Style { dim: true }
pub const heading = Style { color: :yellow, bold: true }
pub const selected = Style { reverse: true }
pub const good = Style { color: :green }
pub const bad = Style { color: :red }
pub const evidence = Style { color: :cyan }
pub const bar = Style { color: :rgb(250, 235, 200), background: :rgb(96, 56, 32), bold: true }
pub const alarm = Style { ..bar, background: :rgb(190, 24, 24) }
pub const pointer = Style { color: :rgb(0, 0, 0), background: :rgb(255, 225, 70), bold: true }
pub const water = Style { color: :rgb(150, 200, 235), background: :rgb(36, 84, 134) }

// The last two rows are kept for a message and the keys, and every screen stops above them.
pub fn footer_top(frame: Frame) -> Int { frame.rows - 2 }

// How many rows a square of the plan or a spit of the wall takes up.
pub fn zoom(frame: Frame) -> Size {
  if frame.rows >= 40 { 2 } else { 1 }
}

type Rgb = (Int, Int, Int)

table appearance(material: Material) -> (Rgb, Str) {
  :gravel  => ((170, 130, 64), "∘°.∘°∘.")
  :soil    => ((104, 76, 52), ".   ,  ")
  :stone   => ((150, 152, 160), "╤═╧═")
  :brick   => ((164, 100, 62), "┬─┴─")
  :clay    => ((194, 134, 84), "=")
  :plaster => ((222, 214, 196), "≡")
  :rubble  => ((132, 112, 100), "▞ ▖▚ ▗ ")
  :ash     => ((44, 40, 42), "*  · *  ")
  :silt    => ((88, 124, 138), "~~~ ~~ ")
  :fill    => ((92, 66, 88), "%;:%,;:")
  :sand    => ((212, 190, 128), "·˙ · ˙·")
  :turf    => ((66, 98, 48), "\"',\"'")
}

table tint(shade: Shade) -> Rgb {
  :pale      => (14, 14, 14)
  :dark      => (-14, -14, -14)
  :yellowish => (10, 8, -6)
  :reddish   => (12, -3, -3)
  :greenish  => (-6, 5, -2)
  :gray      => (-4, 1, 8)
}

pub table find_mark(form: Form) -> Str {
  :sherd or :waster => "▾"
  :coin             => "●"
  :brooch           => "♦"
  :bone             => "¬"
  :loom_weight      => "▲"
  :figurine         => "§"
  :carving          => "■"
  :chippings        => "∴"
}

fn color(base: Rgb, brighter: Int) -> Color {
  :rgb(
    u8((base.0 + brighter).clamp(0, 255)),
    u8((base.1 + brighter).clamp(0, 255)),
    u8((base.2 + brighter).clamp(0, 255)),
  )
}

// `contrast` is how far the ink stands out from the earth, from 0 to 255.
pub fn earth(layer: Layer, contrast: Int = 45) -> Style {
  (base, _) = appearance(layer.material)
  shift = if layer.material.has_shades() { tint(layer.shade) } else { (0, 0, 0) }
  mixed = (base.0 + shift.0, base.1 + shift.1, base.2 + shift.2)
  is_light = mixed.0 + mixed.1 + mixed.2 > 400
  Style {
    color: color(mixed, if is_light { -contrast } else { contrast }),
    background: color(mixed, 0),
  }
}

// Returns a stretch of a material's pattern, which lines up from one cell to the next.
pub fn pattern(material: Material, column: Int, row: Int, width: Int) -> Text {
  marks = appearance(material).1.char_list()
  var text = ""
  for offset in 0..width {
    text.push_char(marks[(column + offset + 2 * row).floor_mod(marks.size)])
  }

  text
}

pub fn wrap(text: Str, width: Size, style: Style = plain) -> List<List<Run>> {
  tui.wrap([Run { text, style }], width)
}

// Wraps the text to that width, and returns the row below it.
pub fn paragraph(
  edit frame: Frame,
  column: Int,
  row: Int,
  width: Size,
  text: Str,
  style: Style = plain,
) -> Int {
  rows = wrap(text, width, style)
  for index, runs in rows { frame.put_row(column, row + index, runs) }
  row + rows.size
}

// The scale of years runs from `left` to the edge of the screen. Years off the scale go at its
// ends.
pub fn year_column(frame: Frame, left: Size, year: Year) -> Int {
  left + year.clamp(0, culture.last_year) * (frame.columns - left - 1) / culture.last_year
}

pub fn year_scale(edit frame: Frame, left: Size, row: Int) {
  for year in 0..culture.last_year by 100 {
    frame.put(year_column(frame, left, year), row, "╷{year}", faint)
  }
}

pub fn year_bar(edit frame: Frame, left: Size, row: Int, from: Year, to: Year, style: Style) {
  for year in 0..culture.last_year by 100 {
    frame.put(year_column(frame, left, year), row, "·", faint)
  }

  for column in year_column(frame, left, from)..=year_column(frame, left, to) {
    frame.put(column, row, "━", style)
  }
}
