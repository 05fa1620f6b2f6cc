// The layers in other trenches that could be the one under the cursor, to match it with.
import extra/tui { Frame, Style }
import /src/app { App }
import /src/dig { Context }
import /src/score
import ./listing { Line, Listing }
import ./look
import ./notebook

const notes_top = 3
const list_top = notes_top + notebook.evidence_rows + 1

pub fn draw(edit frame: Frame, app: App, selected: Size) {
  context = app.context() else panic("the list opens only on a layer that has been dug")
  frame.put(0, 1, "LAYERS LIKE {app.dig.label(context)}", look.heading)
  chronology = app.chronology()
  notebook.append_loop_warning(edit frame, app.dig, chronology.strata)
  notebook.draw_evidence(edit frame, notes_top, app, chronology.years, context)

  layers = app.dig.look_alikes(context)
  list = Listing { count: layers.size, selected }
  list.draw_rule(edit frame, list_top - 1)
  group = app.matches.group(context)
  for Line { index, row, style } in list.lines(list_top, look.footer_top(frame)) {
    other = layers[index]
    if group.has(other) {
      (sign, color) = match_sign(app, context, other)
      frame.put(0, row, sign, color)
    }

    finds = notebook.finds_note(app.dig, other)
    lab = notebook.lab_note(app.dig, other)
    frame.put(2, row, "{app.dig.label(other).pad_end(6)}{finds.pad_end(37)}{lab}", style)
  }
}

fn match_sign(app: App, context: Context, other: Context) -> (Str, Style) {
  if not app.is_submitted { return ("=", look.heading) }
  if score.is_same_layer(context, other) { ("✓", look.good) } else { ("✗", look.bad) }
}
