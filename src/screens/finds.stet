// The finds tray for one layer: each find's possible years on one scale, and a close look at one.
import extra/tui { Frame, Style }
import /src/app { App }
import /src/culture { Form, Thing }
import /src/dig { Dig, lab_margin }
import /src/ground { FindId, Spot }
import /src/town { Town }
import ./listing { Line, Listing }
import ./look
import ./notebook

const list_top = 4
const min_detail_rows = 7
const scale_left = 39
const notes_left = 15

table portrait(form: Form) -> [Str; 5] {
  :sherd       => [`   ______    `, `  /\/\/\/\_  `, ` /  . . .  \ `, ` \__     __/ `, `    \___/    `]
  :coin        => [`    .---.    `, `  / \^^^/ \  `, ` |  (o o)  | `, `  \  \-/  /  `, `    '---'    `]
  :brooch      => [`    .-o-.    `, `   o  *  o   `, ` --|--+--|-> `, `   o  *  o   `, `    '-o-'    `]
  :bone        => [`             `, `  .-.   .-.  `, ` (   '-'   ) `, ` (   /-/   ) `, `  '-'   '-'  `]
  :loom_weight => [`     ___     `, `    / O \    `, `   /     \   `, `  /       \  `, `  '-------'  `]
  :figurine    => [`   <--o      `, `      )__    `, `     (___\   `, `       |     `, `     __|__   `]
  :waster      => [`   __.--,    `, `   \  o (    `, `   / O   \_  `, `  (  o  O  ) `, `   '-._.--'  `]
  :carving     => [`  _________  `, ` | <-o  == | `, ` |   )\ == | `, ` |   |  == | `, ` |_________| `]
  :chippings   => [`             `, `    /\   _   `, `   /_/  /_\  `, `  _   /\   . `, ` /_| |__\ /\ `]
}

table meaning(form: Form) -> Str {
  :sherd       => "A piece of an everyday pot. Pots broke within about 15 years of being made."
  :coin        => "A bronze penny with the ruler's head. Coins passed from hand to hand for up to 40 years, and a few were kept far longer."
  :brooch      => "A cloak pin, worn for up to 30 years unless it became an heirloom."
  :bone        => "Kitchen waste. There's a little everywhere, and a great deal in a rubbish pit."
  :loom_weight => "Every household wove. The Orrun put these under the floor of a new house."
  :figurine    => "The heron was the river's messenger. These went under the floor of a new shrine."
  :waster      => "A pot that slumped in the kiln. These went under a pottery's floor, and out with its ash."
  :carving     => "A dedication from a shrine's wall, naming the ruler of the day. Good stone was often used again."
  :chippings   => "Flakes knocked off old blocks, by masons who were robbing a wall."
}

pub fn draw(edit frame: Frame, app: App, selected: Size) {
  context = app.context() else panic("the tray opens only on a layer that has been dug")
  finds = app.dig.finds(context)
  frame.put(0, 1, "FINDS FROM {app.dig.label(context)}  ", look.heading)
  frame.append(app.dig.layer(context).name(), look.plain)
  look.year_scale(edit frame, scale_left, 2)

  frame.put(2, 3, notebook.lab_note(app.dig, context), look.evidence)
  if app.dig.lab_report(context) is :dated(year) {
    look.year_bar(edit frame, scale_left, 3, year - lab_margin, year + lab_margin, look.evidence)
  }

  (find, spot) = finds[selected]
  chosen = app.dig.town.finds[find]
  notes = if app.is_submitted {
    true_story(app.dig.town, find)
  } else {
    field_notes(app.dig, chosen, spot)
  }

  // A long story takes rows from the list, which keeps at least one.
  notes_width = frame.columns - notes_left
  detail_rows = max(min_detail_rows, 2 + look.wrap(notes, notes_width).size)
  detail_top = max(look.footer_top(frame) - detail_rows, list_top + 1)
  list = Listing { count: finds.size, selected }
  for Line { index, row, style } in list.lines(list_top, detail_top) {
    thing = app.dig.town.finds[finds[index].0]
    frame.put(
      0,
      row,
      "{look.find_mark(thing.form)} {thing.name().pad_end(27)}{years(thing).pad_start(8)} ",
      style,
    )
    if thing.style is some(period) {
      look.year_bar(edit frame, scale_left, row, period.from, period.to, look.heading)
    }
  }

  list.draw_rule(edit frame, detail_top)
  for row, line in portrait(chosen.form) { frame.put(0, detail_top + 1 + row, line, look.heading) }
  frame.put(notes_left, detail_top + 1, chosen.name(), Style { bold: true })
  _ = look.paragraph(edit frame, notes_left, detail_top + 2, notes_width, notes)
}

fn field_notes(dig: Dig, thing: Thing, spot: Spot) -> Text {
  var notes: Text = meaning(thing.form)
  if dig.seen(spot) is some(spit) and spit.is_burrowed {
    notes.add(" This one lay by a burrow, so it may have come down from a later layer.")
  }

  notes
}

fn true_story(town: Town, find: FindId) -> Text {
  thing = town.finds[find]
  moves = town.moves(find)
  is_heirloom = town.events[moves[0].event].year - thing.made > thing.form.life
  var story =
    "Made in {thing.made}{if is_heirloom { ", and handed down as an heirloom" } else { "" }}."
  for move in moves {
    story.add(" In {town.events[move.event].year} it was {move.cause.phrase}.")
  }

  story
}

fn years(thing: Thing) -> Text {
  if thing.style is some(period) { "{period.from}-{period.to}" } else { "no date" }
}
