// The timeline editor, and the menu that names an event.
import extra/tui { Frame, Style }
import /src/app { App }
import /src/dig { Context }
import /src/timeline { date_text }
import /src/town { Kind }
import ./listing { Line, Listing }
import ./look
import ./notebook

const list_top = 3
const menu_top = list_top + notebook.evidence_rows + 1
const note_left = 5
const max_note_rows = 3
const scale_left = 44

pub table sign_of(kind: Kind) -> Str {
  :house     => "walls, a floor or rubble, with loom weights"
  :shrine    => "stone walls and plaster, with heron figurines"
  :pottery   => "walls, a floor, rubble or kiln ash, with wasters"
  :flood     => "silt"
  :fire      => "ash, with household things in it"
  :pit       => "mixed fill, full of bone"
  :robbing   => "mixed fill where a wall was, with chippings"
  :hoard     => "a small hole, with coins at the bottom"
  :desertion => "blown sand"
}

pub fn draw_naming(edit frame: Frame, app: App, context: Context) {
  frame.put(0, 1, "WHAT IS {app.dig.label(context)} EVIDENCE OF?", look.heading)
  notebook.draw_evidence(edit frame, list_top, app, app.chronology().years, context)
  for index, kind in Kind.all {
    frame.put(2, menu_top + index, "{index + 1}  ", look.heading)
    frame.append(kind.label.pad_end(19), Style { bold: true })
    frame.append(sign_of(kind), look.faint)
  }

  advice = "List each event once, however many layers show it. Yard soil, topsoil and gravel aren't events. For rubble, date the building and not its fall."
  _ = look.paragraph(edit frame, 2, menu_top + Kind.all.size + 1, frame.columns - 4, advice)
}

pub fn draw(edit frame: Frame, app: App, selected: Size) {
  frame.put(0, 1, "YOUR TIMELINE", look.heading)
  frame.append("  oldest first", look.faint)
  entries = app.timeline.entries
  if entries.is_empty() {
    notebook.append_loop_warning(edit frame, app.dig, app.strata())
    advice = "It's empty. Put the cursor on a layer in a trench wall, and press a to say what happened there."
    _ = look.paragraph(edit frame, 0, list_top, frame.columns, advice)
    return
  }

  chronology = app.chronology()
  notebook.append_loop_warning(edit frame, app.dig, chronology.strata)
  if app.timeline.has_marks(chronology) {
    frame.put(0, 2, "! is out of order. Press w to mend that.", look.faint)
  }

  look.year_scale(edit frame, scale_left, 2)
  context = entries[selected].context
  labels = app.timeline.overtaken_by(selected, chronology).map(entry => {
    label = app.dig.label(entry.context)
    if chronology.why_older(entry.context, context) == :walls { label } else { "{label} (years)" }
  })

  // A long note takes its rows from the list.
  note = must_follow_note(labels, frame.columns - note_left)
  note_top = look.footer_top(frame) - max(note.size, 1)
  detail_top = note_top - notebook.evidence_rows - 1
  list = Listing { count: entries.size, selected }
  for Line { index, row, style } in list.lines(list_top, detail_top) {
    entry = entries[index]
    layer = app.dig.layer(entry.context)
    number = "{index + 1}".pad_start(2)
    label = app.dig.label(entry.context).pad_end(4)
    frame.put(
      0,
      row,
      "{number} {entry.kind.label.pad_end(17)}{date_text(entry.date).pad_end(10)}{label}",
      style,
    )
    is_marked = not app.timeline.overtaken_by(index, chronology).is_empty()
    if is_marked { frame.append("!", look.alarm) } else { frame.append(" ", style) }
    frame.append(" ", look.plain)
    frame.append(look.pattern(layer.material, 0, 0, 6), look.earth(layer))
    if entry.date is some(date) {
      (from, to) = (date.year - date.margin.years, date.year + date.margin.years)
      look.year_bar(edit frame, scale_left, row, from, to, look.heading)
    }
  }

  list.draw_rule(edit frame, detail_top)
  notebook.draw_evidence(edit frame, detail_top + 1, app, chronology.years, context)
  for row, line in note { frame.put(note_left, note_top + row, line, look.bad) }
}

// Returns the note's lines, which break only between labels. It counts those that don't fit.
fn must_follow_note(labels: [Text], width: Size) -> List<Text> {
  if labels.is_empty() { return [] }
  var lines = List<Text>(), line = "Must follow"
  for index, label in labels {
    if line.size + " {label},".size > width {
      if lines.size + 1 == max_note_rows {
        lines.push(with_count(line, labels.size - index, width))
        return lines
      }

      lines.push(replace(edit line, ""))
    }

    if not line.is_empty() { line.add(" ") }
    line.add(if index + 1 < labels.size { "{label}," } else { "{label}." })
  }

  lines.push(line)
  lines
}

// Ends a full line with the number of labels that are left out, dropping more to make room for it.
fn with_count(line: Str, left_out: Size, width: Size) -> Text {
  var named = line.trim_suffix(","), count = left_out
  while named.size + " and {count} more.".size > width {
    named = named.cut_last(',').0
    count += 1
  }

  "{named} and {count} more."
}
