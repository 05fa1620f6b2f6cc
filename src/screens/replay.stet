// What really happened, an event at a time, on the plan and in the player's own trench.
import extra/tui { Frame, Style }
import /src/app { App }
import /src/dig
import /src/ground { Ground }
import /src/site
import /src/timeline
import /src/town { EventId, Town }
import ./look
import ./plan
import ./wall

const thatch = Style { color: :rgb(60, 36, 10), background: :rgb(226, 186, 96), bold: true }
const flames = Style { color: :rgb(255, 225, 80), background: :rgb(196, 52, 20) }

pub fn draw(edit frame: Frame, app: App, event: EventId) {
  town = app.dig.town
  ground = town.ground_after(event)
  frame.put(0, 1, "WHAT REALLY HAPPENED", look.heading)
  draw_town(edit frame, town, ground, event)
  draw_section(edit frame, app, ground)

  (top, width) = (plan.bottom(frame), plan.width(frame))
  done = width * (event + 1) / town.events.size
  frame.put(0, top, "━".repeat(done), look.heading)
  frame.append("─".repeat(width - done), look.faint)
  frame.put(0, top + 1, "Year {town.events[event].year}", look.heading)
  row = look.paragraph(edit frame, 0, top + 2, width, town.events[event].story)
  if disturbance_note(app, event) is some(note) {
    _ = look.paragraph(edit frame, 0, row, width, note, look.evidence)
  }
}

fn draw_town(edit frame: Frame, town: Town, ground: Ground, event: EventId) {
  plan.draw_river(edit frame)
  for square in site.whole.squares() {
    plan.put_earth(edit frame, square, town.layers[ground.at(ground.surface(square)).layer])
  }

  standing = town.buildings.filter(building => {
    building.built <= event and (building.fell is not some(fell) or event < fell)
  })

  for building in standing {
    for square in building.area.squares() {
      if not building.area.is_edge(square) { plan.put_square(edit frame, square, "", thatch) }
    }
  }

  kind = town.events[event].kind
  for square in town.events[event].scene {
    if kind == :flood and standing.all(building => not building.area.has(square)) {
      plan.put_square(edit frame, square, if square.y % 2 == 0 { "≈" } else { " ≈" }, look.water)
    }

    if kind == :fire {
      plan.put_square(edit frame, square, if square.y % 2 == 0 { "▲" } else { " ▲" }, flames)
    }
  }

  for building in standing {
    plan.put_label(edit frame, building.area, building.kind.name, thatch)
  }
}

// A player who dug nothing is shown a line through the middle of the site.
fn draw_section(edit frame: Frame, app: App, ground: Ground) {
  town = app.dig.town
  (area, title) = if app.trench is some(id) {
    (app.dig.trenches[id].area, "TRENCH {dig.trench_name(id)}")
  } else {
    (site.middle_line, "THE MIDDLE OF TOWN")
  }

  lowest = area.squares().map(square => ground.surface(square).level).min()
    else panic("a line has a square")
  layout = wall.Layout.new(frame, plan.width(frame) + 2, town, area, lowest)
  wall.draw_heading(edit frame, layout, town, title)
  for (spot, column, row) in layout.cells() {
    if spot.level < ground.height(spot.square) {
      wall.draw_spit(edit frame, column, row, layout, town, ground.at(spot))
    }
  }

  plan.put_square(edit frame, area.first, "×", look.pointer)
  plan.put_square(edit frame, area.last, "×", look.pointer)
}

// Tells of the oldest of the player's own finds that this event moved, if it moved any.
fn disturbance_note(app: App, event: EventId) -> Text? {
  town = app.dig.town
  dug_up = app.dig.all_finds()
  moved = town.events[event].changes.filter_map(change => {
    :put(_, find, cause) = change else return none
    context = try dug_up.get(find)
    if cause.is_disturbance() { some((town.finds[find], context, cause)) } else { none }
  })

  (thing, context, cause) =
    try moved.min_by(((candidate, _, _)) => (candidate.style is none, candidate.made))
  "Your {thing.name()} from {app.dig.label(context)}, made in {thing.made}, is {cause.phrase}."
}

// Says how the player did on this event.
pub fn verdict(app: App, event: EventId) -> Text {
  if app.dig.town.events[event].kind is none { return "" }
  result = app.score()
  if result.missed.any(fact => fact.event == event) {
    return "✗ This left evidence, and you missed it."
  }

  for index, outcome in result.outcomes {
    if outcome is :right(fact, _) and fact.event == event {
      entry = app.timeline.entries[index]
      return "✓ You found this in {app.dig.label(entry.context)}: {entry.kind.label}, {timeline.date_text(entry.date)}."
    }
  }

  "No layer from this survives, so it doesn't count."
}
