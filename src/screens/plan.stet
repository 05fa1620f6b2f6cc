// The site from above.
import extra/tui { Frame, Style }
import /src/app { App }
import /src/site

const grass = Style { color: :rgb(104, 132, 74), background: :rgb(58, 84, 44) }
const water = Style { color: :rgb(150, 200, 235), background: :rgb(36, 84, 134) }

pub fn draw(edit frame: Frame, app: App) {
  for y in 0..site.height {
    frame.put(0, 2 + y, if y % 2 == 0 { "≈ " } else { " ≈" }, water)
  }

  for square in site.whole.squares() {
    frame.put(2 + 2 * square.x, 2 + square.y, if square == app.cursor { "[]" } else { ". " }, grass)
  }
}
