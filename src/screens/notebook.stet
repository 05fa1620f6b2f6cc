// The notes about a layer: under the plan for the one that the cursor is on, and on other screens.
import extra/tui { Frame, Style }
import /src/app { App }
import /src/dig { Context, Dig, lab_margin, sample_cost }
import /src/strata { Strata }
import /src/timeline
import /src/years { LayerYears }
import ./look
import ./plan

pub fn draw(edit frame: Frame, app: App) {
  (top, width) = (plan.bottom(frame) + 2, plan.width(frame))
  context = app.context() else {
    _ = look.paragraph(edit frame, 0, top, width, advice(app), look.faint)
    return
  }

  // In a small window, the longest notes need the blank row above them too.
  rows = site_notes(app, context, width).flat_map(((note, style)) => look.wrap(note, width, style))
  name_row = min(top, look.footer_top(frame) - rows.size - 1)
  draw_name(edit frame, name_row, app.dig, context)
  for index, runs in rows { frame.put_row(0, name_row + 1 + index, runs) }
}

fn site_notes(app: App, context: Context, width: Size) -> List<(Text, Style)> {
  var notes: List<(Text, Style)> = [(app.dig.layer(context).material.texture, look.plain)]
  if app.dig.seen(app.cursor) is some(spit) and spit.is_burrowed {
    notes.push(("A burrow runs through it here.", look.plain))
  }

  notes.push((finds_note(app.dig, context), look.evidence))
  notes.push((lab_note(app.dig, context), look.evidence))
  if years_note(app.chronology().years, context) is some(note) { notes.push(note) }
  if matches_note(app, context) is some(note) {
    notes.push((tui.truncate(note, width), look.plain))
  }

  if app.entry_for(context) is some(index) {
    entry = app.timeline.entries[index]
    notes.push(("Timeline: {entry.kind.label}, {timeline.date_text(entry.date)}", look.heading))
  }

  notes
}

pub const evidence_rows = 4

// The same notes, laid out across the whole screen.
pub fn draw_evidence(edit frame: Frame, row: Int, app: App, years: LayerYears, context: Context) {
  width = frame.columns - 5
  draw_name(edit frame, row, app.dig, context)
  frame.append("  {finds_note(app.dig, context)}", look.evidence)
  frame.put(5, row + 1, lab_note(app.dig, context), look.evidence)
  if years_note(years, context) is some((note, style)) { frame.append("  {note}", style) }
  frame.put(5, row + 2, tui.truncate(neighbors_note(app.dig, context), width), look.plain)
  if matches_note(app, context) is some(note) {
    frame.put(5, row + 3, tui.truncate(note, width), look.plain)
  }
}

// This goes on from the end of a heading.
pub fn append_loop_warning(edit frame: Frame, dig: Dig, strata: Strata) {
  looped = strata.looped else return
  frame.append("  Your matches put {dig.label(looped)} under itself.", look.bad)
}

fn draw_name(edit frame: Frame, row: Int, dig: Dig, context: Context) {
  layer = dig.layer(context)
  frame.put(0, row, look.pattern(layer.material, 0, 0, 4), look.earth(layer))
  frame.append(" {dig.label(context)} ", look.heading)
  frame.append(layer.name(), Style { bold: true })
}

fn years_note(years: LayerYears, context: Context) -> (Text, Style)? {
  span = try years.of_layer(context)
  if span.is_contradictory() { return ("The dates contradict your matches.", look.bad) }
  ("Laid between {span.first} and {span.last}.", look.evidence)
}

fn matches_note(app: App, context: Context) -> Text? {
  others = app.matches.others(context).map(other => app.dig.label(other))
  if others.is_empty() { none } else { "Matched with {others.join(", ")}." }
}

fn neighbors_note(dig: Dig, context: Context) -> Text {
  above = dig.neighbors(context, 1).map(other => dig.label(other))
  below = dig.neighbors(context, -1).map(other => dig.label(other))
  var note = ""
  if not above.is_empty() { note.add("Older than {above.join(", ")}. ") }
  if not below.is_empty() { note.add("Younger than {below.join(", ")}.") }
  note
}

// A layer can't be older than the newest thing in it.
pub fn finds_note(dig: Dig, context: Context) -> Text {
  finds = dig.finds(context)
  if finds.is_empty() { return "No finds." }
  count = finds.size.with_noun("find", "finds")
  newest = dig.newest_style(context) else return "{count}, with no date."
  "{count}, the newest from {newest.from}-{newest.to}."
}

pub fn lab_note(dig: Dig, context: Context) -> Text {
  match dig.lab_report(context) {
    :dated(year) => "Lab: year {year} ± {lab_margin}."
    :waiting => "Lab: due when the season ends."
    :not_sent if dig.layer(context).carbon_year is none => "Lab: nothing here to sample."
    :not_sent => "Lab: a sample costs {sample_cost} crowns."
  }
}

fn advice(app: App) -> Str {
  if app.dig.trench_at(app.cursor.square) is not none {
    return "Nothing is dug here yet. Press d to dig this square, or D for the whole trench."
  }

  match app.dig.crop_mark(app.cursor.square) {
    :grass => "Plain grass. Press t to start a trench."
    :parched => "The grass is parched, as it is over buried stone. Press t to start a trench."
    :lush => "The grass is lush, as it is over a filled hole. Press t to start a trench."
  }
}
