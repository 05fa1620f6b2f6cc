// The handbook's pages, and the letter that greets a new player.
import extra/tui { Frame, Style }
import /src/app { App, Page }
import /src/culture { Period }
import /src/dig
import /src/score
import /src/timeline { Margin }
import /src/town { Layer, Material }
import ./look

pub fn draw_letter(edit frame: Frame, left: Size, app: App) {
  frame.put(left, 1, "A LETTER FROM YOUR SPONSOR", look.heading)
  paragraphs: List<Text> = [
    "Under this field lies {app.dig.town.culture.town_name}, a river town of the Orrun. Their chronicles list their rulers, and say nothing else.",
    "I'll pay for {dig.seasons} seasons, at {dig.grant} crowns each. Find out what was built there, what befell it, and in what order. I want no fairy tales.",
    "Move with the arrows, and press t to lay out a trench. Press ? for the handbook, and q to rest. Your work is always saved.",
  ]
  draw_paragraphs(edit frame, left, min(frame.columns - left, 60), paragraphs)
}

fn draw_paragraphs(edit frame: Frame, left: Size, width: Size, paragraphs: [Text]) {
  var row = 3
  for text in paragraphs { row = look.paragraph(edit frame, left, row, width, text) + 1 }
}

pub fn draw(edit frame: Frame, app: App, page: Page) {
  frame.put(0, 1, "HANDBOOK  ", look.heading)
  for tab in Page.all {
    frame.append(" {tab.title} ", if tab == page { look.selected } else { look.faint })
  }

  match page {
    :keys => draw_keys(edit frame)
    :layers => draw_layers(edit frame)
    :dating => draw_paragraphs(edit frame, 1, 78, dating_advice())
    :styles => draw_styles(edit frame, app)
    :scoring => draw_paragraphs(edit frame, 1, 78, scoring_rules())
    :matching => draw_paragraphs(edit frame, 1, 78, matching_rules())
  }
}

fn draw_keys(edit frame: Frame) {
  keys: List<(Str, Text)> = [
    ("arrows, hjkl", "Move over the plan, or over the trench wall."),
    ("Tab", "Switch between the plan and the wall."),
    ("n", "Go to the next trench."),
    (
      "t",
      "Lay out a trench, up to {dig.max_trench_length} squares long. It costs {dig.trench_cost} crowns.",
    ),
    ("d", "Dig one spit, a spade's depth, from this square: {dig.spit_cost} crown."),
    ("D, Space", "Dig a spit from each of the trench's highest squares."),
    ("x", "Examine this layer's finds. That's free."),
    ("s", "Send a sample of this layer to the lab: {dig.sample_cost} crowns."),
    ("e", "End the season. The lab reports, and unspent money is lost."),
    ("m", "Match this layer with those like it in other trenches."),
    ("a", "Add the event that left this layer to your timeline."),
    ("v", "View the timeline, to order it, date it and submit it."),
    ("w", "In the timeline, reorder the entries to fit the layers and years."),
    ("Enter", "In the timeline, go back to the entry's layer."),
    ("q", "Quit. The dig reopens just as you left it."),
  ]
  for row, (key, action) in keys {
    frame.put(1, 3 + row, key.pad_end(14), look.heading)
    frame.append(action, look.plain)
  }

  advice = "A square is about 14 spits deep, so you can dig only a fifth of the site. Spread your trenches out, and cut across the marks in the grass."
  _ = look.paragraph(edit frame, 1, 4 + keys.size, 78, advice)
}

table reading(material: Material) -> Str {
  :turf    => "Not an event."
  :sand    => "The town was deserted."
  :soil    => "Not an event, but it dates what's above and below."
  :silt    => "A flood."
  :ash     => "A fire, or with wasters in it, a pottery's kiln."
  :fill    => "A pit (bone), robbing (chippings) or a hoard (coins)."
  :rubble  => "What's left of the building that's under it."
  :plaster => "A shrine (figurines) or a house (loom weights)."
  :clay    => "A house (loom weights) or a pottery (wasters)."
  :brick   => "A house or a pottery. Find its floor to tell."
  :stone   => "Any building. Its carvings may be from an older one."
  :gravel  => "The bottom."
}

fn draw_layers(edit frame: Frame) {
  for row, material in Material.all.reversed() {
    sample = Layer { material, shade: :gray, laid_by: 0, evidence_of: none, carbon_year: none }
    frame.put(1, 3 + row, look.pattern(material, 0, row, 6), look.earth(sample))
    frame.append(" {material.noun.pad_end(16)}", Style { bold: true })
    frame.append(reading(material), look.plain)
  }

  advice = "Each trench numbers its own layers. One flood or fire has the same shade in every trench, which helps you to match them. () is a badger's burrow."
  row = look.paragraph(edit frame, 1, 4 + Material.all.size, 78, advice)
  for index, form in culture.Form.all {
    frame.put(
      1 + index % 4 * 20,
      row + 1 + index / 4,
      "{look.find_mark(form)} {form.noun}",
      look.evidence,
    )
  }
}

fn dating_advice() -> List<Text> {
  [
    "Years are in the Orrun's own count, which runs from 0 to {culture.last_year}.",
    "A layer is younger than what it lies on, and than anything that it cuts through. Pits and wall footings reach down beside much older layers.",
    "A layer can't be older than the newest find in it. Old finds prove little: heirlooms are kept for generations, and diggers, floods and stone robbers all bring old things up.",
    "The one exception is a burrow, which can take a young find down.",
    "The lab is within {dig.lab_margin} years, and is usually closer. But it dates the seeds or the wood, and a fire's charcoal is as old as the roof that burned.",
    "A layer's notes give its years. The first is the latest of each find's first year and each lab date less {dig.lab_margin}, from its group and all layers under it, leaving out finds in a burrowed spit. The last is the earliest lab date plus {dig.lab_margin}, from its group and all layers over it, leaving out ash. A new date starts within them. If they cross, the dates contradict your matches.",
  ]
}

fn draw_styles(edit frame: Frame, app: App) {
  orrun = app.dig.town.culture
  draw_periods(edit frame, 1, "Rulers", orrun.rulers)
  draw_periods(edit frame, 28, "Pottery", orrun.wares)
  draw_periods(edit frame, 55, "Brooches", orrun.brooches)
}

fn draw_periods(edit frame: Frame, left: Size, title: Str, periods: [Period]) {
  frame.put(left, 3, title, look.heading)
  for row, period in periods {
    frame.put(left, 4 + row, "{period.name.pad_end(12)}{period.from}-{period.to}", look.plain)
  }
}

fn scoring_rules() -> List<Text> {
  margins = Margin.all.map(margin => "+{margin.points} within ±{margin.years}").join(", ")
  [
    "You're judged on the events that left a layer anywhere on the site. Those that left none don't count.",
    "EVENTS  +{score.event_points} for each that you name rightly.",
    "ORDER  Each of those is paired with each of the others. Its share is {score.order_points} × (pairs the right way round − pairs the wrong way round) ÷ the number of others, or nothing if that's negative. The shares are added, and the sum is rounded down. One event alone earns nothing. It goes by the order of your list, and ignores your dates.",
    "DATES  You choose each margin: {margins}. A date that misses costs {score.missed_date_penalty}, and no date costs nothing.",
    "MISTAKES  -{score.wrong_penalty} for an entry that names the wrong event, or a layer that's no event. -{score.repeat_penalty} for listing an event again, from another layer or trench.",
  ]
}

fn matching_rules() -> List<Text> {
  [
    "MATCHES  m lists the layers of the same name in other trenches. Enter joins the chosen layer's group to this one's, or takes that layer out of it. A group has at most one layer from each trench, and shares one timeline entry. Matches are free, and never affect the score. Once you submit they're fixed, and the list shows ✓ if a matched layer is really this one, or else ✗.",
    "ORDER  One layer is under another if a dug square shows it lower, or a chain of such steps and matches does. An entry must follow every entry whose layer is under its own. The years count too: it must follow every entry whose layer's last year is before its own layer's first. But one on rubble, or a pottery named from ash, needn't follow any, since the building is older than that layer.",
    "The timeline marks with ! each entry that's listed before one that it must follow. w mends that, by repeatedly taking the first remaining entry that needn't follow any remaining one. Matches narrow the years too: see Dating.",
    "LOOPS  If your matches put a layer under itself, one of them is wrong. Until you mend that, order and years ignore them all.",
  ]
}
