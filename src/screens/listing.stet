// What the screens that have a list share: which of its items are in view, and the rule beside it.
import extra/tui { Frame, Style }
import ./look

// A list of `count` items, one of which is selected.
pub data Listing { count: Size, selected: Size }

// The item at `index` goes on `row` of the screen. Its style shows whether it's selected.
pub data Line { index: Size, row: Int, style: Style }

// Lists the lines that fit from `top` to just above `bottom`, with the selection near the middle.
pub fn Listing.lines(self, top: Int, bottom: Int) -> List<Line> {
  rows = bottom - top
  first = max(min(@selected - rows / 2, @count - rows), 0)
  List.filled_by(min(rows, @count), offset => {
    index = first + offset
    style = if index == @selected { look.selected } else { look.plain }
    Line { index, row: top + offset, style }
  })
}

// The rule parts the list from the notes, and says which item is selected.
pub fn Listing.draw_rule(self, edit frame: Frame, row: Int) {
  frame.put(0, row, "─".repeat(frame.columns), look.faint)
  frame.put(2, row, " {@selected + 1} of {@count} ", look.faint)
}
