// The timeline editor, and the menu that names an event.
import extra/tui { Frame, Style }
import /src/app { App }
import /src/chronology { Chronology }
import /src/dig { Context }
import /src/timeline { date_text }
import /src/town { Kind }
import ./listing { Line, Listing }
import ./look
import ./must_follow
import ./notebook

const list_top = 3
const menu_top = list_top + notebook.evidence_rows + 1
const note_left = 5
const scale_left = 44

pub table sign_of(kind: Kind) -> Str {
  :house     => "walls, a floor or rubble, with loom weights"
  :shrine    => "stone walls and plaster, with heron figurines"
  :pottery   => "walls, a floor, rubble or kiln ash, with wasters"
  :flood     => "silt"
  :fire      => "ash, with household things in it"
  :pit       => "mixed fill, full of bone"
  :robbing   => "mixed fill where a wall was, with chippings"
  :hoard     => "a small hole, with coins at the bottom"
  :desertion => "blown sand"
}

pub fn draw_naming(edit frame: Frame, app: App, context: Context) {
  frame.put(0, 1, "WHAT IS {app.dig.label(context)} EVIDENCE OF?", look.heading)
  notebook.draw_evidence(edit frame, list_top, app, app.chronology().years, context)
  for index, kind in Kind.all {
    frame.put(2, menu_top + index, "{index + 1}  ", look.heading)
    frame.append(kind.label.pad_end(19), Style { bold: true })
    frame.append(sign_of(kind), look.faint)
  }

  advice = "List each event once, however many layers show it. Yard soil, topsoil and gravel aren't events. For rubble, date the building and not its fall."
  _ = look.paragraph(edit frame, 2, menu_top + Kind.all.size + 1, frame.columns - 4, advice)
}

pub fn draw(edit frame: Frame, app: App, selected: Size) {
  frame.put(0, 1, "YOUR TIMELINE", look.heading)
  frame.append("  oldest first", look.faint)
  if app.timeline.entries.is_empty() {
    notebook.append_loop_warning(edit frame, app.dig, app.strata())
    advice = "It's empty. Put the cursor on a layer in a trench wall, and press a to say what happened there."
    _ = look.paragraph(edit frame, 0, list_top, frame.columns, advice)
    return
  }

  chronology = app.chronology()
  notebook.append_loop_warning(edit frame, app.dig, chronology.strata)
  if app.timeline.has_marks(chronology) {
    frame.put(0, 2, "! is out of order. Press w to mend that.", look.faint)
  }

  // A long note takes its rows from the list.
  note = must_follow.note(app, chronology, selected, frame.columns - note_left)
  note_top = look.footer_top(frame) - max(note.size, 1)
  rule_row = note_top - notebook.evidence_rows - 1

  look.year_scale(edit frame, scale_left, 2)
  list = Listing { count: app.timeline.entries.size, selected }
  for line in list.lines(list_top, rule_row) { draw_entry(edit frame, app, chronology, line) }
  list.draw_rule(edit frame, rule_row)

  context = app.timeline.entries[selected].context
  notebook.draw_evidence(edit frame, rule_row + 1, app, chronology.years, context)
  for row, text in note { frame.put(note_left, note_top + row, text, look.bad) }
}

fn draw_entry(edit frame: Frame, app: App, chronology: Chronology, line: Line) {
  entry = app.timeline.entries[line.index]
  number = "{line.index + 1}".pad_start(2)
  label = app.dig.label(entry.context).pad_end(4)
  text = "{number} {entry.kind.label.pad_end(17)}{date_text(entry.date).pad_end(10)}{label}"
  frame.put(0, line.row, text, line.style)

  is_marked = not app.timeline.overtaken_by(line.index, chronology).is_empty()
  if is_marked { frame.append("!", look.alarm) } else { frame.append(" ", line.style) }

  layer = app.dig.layer(entry.context)
  frame.append(" ", look.plain)
  frame.append(look.pattern(layer.material, 0, 0, 6), look.earth(layer))
  if entry.date is some(date) {
    (from, to) = (date.year - date.margin.years, date.year + date.margin.years)
    look.year_bar(edit frame, scale_left, line.row, from, to, look.heading)
  }
}
