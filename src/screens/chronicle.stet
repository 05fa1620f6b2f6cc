// The timeline editor, and the menu that names an event.
import extra/tui { Frame, Style }
import /src/app { App }
import /src/dig { Context }
import /src/timeline { date_text }
import /src/town { Kind }
import /src/years { Dating }
import ./look
import ./notebook

const list_top = 3
const menu_top = list_top + notebook.evidence_rows + 1
const detail_rows = notebook.evidence_rows + 2
const scale_left = 44

pub table sign_of(kind: Kind) -> Str {
  :house     => "walls, a floor or rubble, with loom weights"
  :shrine    => "stone walls and plaster, with heron figurines"
  :pottery   => "walls, a floor, rubble or kiln ash, with wasters"
  :flood     => "silt"
  :fire      => "ash, with household things in it"
  :pit       => "mixed fill, full of bone"
  :robbing   => "mixed fill where a wall was, with chippings"
  :hoard     => "a small hole, with coins at the bottom"
  :desertion => "blown sand"
}

pub fn draw_naming(edit frame: Frame, app: App, context: Context) {
  frame.put(0, 1, "WHAT IS {app.dig.label(context)} EVIDENCE OF?", look.heading)
  notebook.draw_evidence(edit frame, list_top, app, app.dating(), context)
  for index, kind in Kind.all {
    frame.put(2, menu_top + index, "{index + 1}  ", look.heading)
    frame.append(kind.label.pad_end(19), Style { bold: true })
    frame.append(sign_of(kind), look.faint)
  }

  advice = "List each event once, however many layers show it. Yard soil, topsoil and gravel aren't events. For rubble, date the building and not its fall."
  _ = look.paragraph(edit frame, 2, menu_top + Kind.all.size + 1, frame.columns - 4, advice)
}

pub fn draw(edit frame: Frame, app: App, selected: Size) {
  frame.put(0, 1, "YOUR TIMELINE", look.heading)
  frame.append("  oldest first", look.faint)
  strata = app.strata()
  notebook.append_loop_warning(edit frame, app.dig, strata)
  entries = app.timeline.entries
  if entries.is_empty() {
    advice = "It's empty. Put the cursor on a layer in a trench wall, and press a to say what happened there."
    _ = look.paragraph(edit frame, 0, list_top, frame.columns, advice)
    return
  }

  dating = Dating.new(app.dig, strata)
  if app.timeline.has_marks(app.dig, strata, dating) {
    frame.put(0, 2, "! is out of order. Press w to mend that.", look.faint)
  }

  look.year_scale(edit frame, scale_left, 2)
  detail_top = frame.rows - 2 - detail_rows
  for row, index in look.window(entries.size, selected, detail_top - list_top) {
    entry = entries[index]
    layer = app.dig.layer(entry.context)
    number = "{index + 1}".pad_start(2)
    label = app.dig.label(entry.context).pad_end(4)
    style = if index == selected { look.selected } else { look.plain }
    frame.put(
      0,
      list_top + row,
      "{number} {entry.kind.label.pad_end(17)}{date_text(entry.date).pad_end(10)}{label}",
      style,
    )
    is_marked = not app.timeline.overtaken_by(index, app.dig, strata, dating).is_empty()
    if is_marked { frame.append("!", look.alarm) } else { frame.append(" ", style) }
    frame.append(" ", look.plain)
    frame.append(look.pattern(layer.material, 0, 0, 6), look.earth(layer))
    if entry.date is some(date) {
      (from, to) = (date.year - date.margin.years, date.year + date.margin.years)
      look.year_bar(edit frame, scale_left, list_top + row, from, to, look.heading)
    }
  }

  frame.put(0, detail_top, "─".repeat(frame.columns), look.faint)
  frame.put(2, detail_top, " {selected + 1} of {entries.size} ", look.faint)
  context = entries[selected].context
  notebook.draw_evidence(edit frame, detail_top + 1, app, dating, context)
  overtaken = app.timeline.overtaken_by(selected, app.dig, strata, dating)
  if not overtaken.is_empty() {
    labels = overtaken.map(entry => {
      label = app.dig.label(entry.context)
      if strata.is_under(entry.context, context) { label } else { "{label} (years)" }
    })

    note = "Must follow {labels.join(", ")}."
    frame.put(5, detail_top + detail_rows - 1, tui.truncate(note, frame.columns - 5), look.bad)
  }
}
