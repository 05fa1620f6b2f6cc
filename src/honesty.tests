// The proofs stop short of the screen. These tests check that what it tells the player is true of
// the town, by working that out again from the ground and the events.
import extra/tui { Color, Frame }
import ./app { App }
import ./culture { Thing }
import ./dig { Context, Dig }
import ./ground { FindId, Ground, Spit, Spot }
import ./keyboard { play, render }
import ./model
import ./sample_dig { dug_out }
import ./screen_text { tray_notes }
import ./screens/look
import ./site { Square }
import ./timeline { Entry }
import ./town { Town }

// The whole wall fits in this window, with a row for each spit.
const tall = (80, 39)

fn trench_squares(app: App) -> List<Square> { app.dig.trenches[0].area.squares() }

// Lists the colors of the earth that the wall shows for one of those squares, from the top down.
fn wall_colors(frame: Frame, index: Int) -> List<Color> {
  column = 44 + 9 * index + 8
  rows = frame.runs()[2..frame.rows - 2]
    .map(runs => runs.flat_map(run => List.filled(run.text.char_count(), run.style.background)))
  rows.filter_map(cells => cells.get(column)).filter(color => color != :usual)
}

fn colors_of(town: Town, spits: [Spit]) -> List<Color> {
  spits.reversed().map(spit => look.earth(town.layers[spit.layer]).background)
}

test "the replay shows the ground after each event, and ends with the wall that was dug" {
  var app = dug_out(each(0..3))
  town = app.dig.town
  dug = render(edit app, "", tall)
  var ground = Ground.new(), frame = render(edit app, "vSyr ", tall)
  for event in town.events {
    for change in event.changes { ground.apply(change) }
    for index, square in trench_squares(app) {
      expect wall_colors(frame, index) == colors_of(town, ground.spits(square))
    }

    frame = render(edit app, "l", tall)
  }

  for index, square in trench_squares(app) {
    depth = app.dig.depth(square)
    expect wall_colors(frame, index)[..depth] == wall_colors(dug, index)[..depth]
  }
}

// Lists every spit of the trench that has been dug.
fn dug_spots(app: App) -> List<Spot> {
  trench_squares(app).flat_map(square => {
    List.filled_by(app.dig.depth(square), up => Spot { square, level: app.dig.floor(square) + up })
  })
}

// Groups those by layer.
fn dug_layers(app: App) -> Map<Size, List<Spot>> {
  dug_spots(app).group_by(spot => app.dig.town.ground.at(spot).layer)
}

fn expected_story(town: Town, find: FindId) -> Text {
  thing = town.finds[find]
  var story = ""
  for event in town.events {
    for change in event.changes {
      :put(_, moved, cause) = change else continue
      if moved != find { continue }
      if story.is_empty() {
        is_heirloom = event.year > thing.made + thing.form.life
        story =
          "Made in {thing.made}{if is_heirloom { ", and handed down as an heirloom" } else { "" }}."
      }

      story.add(" In {event.year} it was {cause.phrase}.")
    }
  }

  story
}

test "the tray tells each find's whole story, with the true years" {
  var stories = List<Text>()
  for seed in 0..6 {
    var app = dug_out(seed)
    _ = play(edit app, "vSyv")
    for layer, spots in dug_layers(app) {
      var tray = App { ..app, cursor: spots[0] }
      for index, (find, _) in app.dig.finds(Context { trench: 0, layer }) {
        story = tray_notes(play(edit tray, if index == 0 { "x" } else { "j" }))
        expect story == expected_story(app.dig.town, find)
        stories.push(story)
      }
    }
  }

  expect stories.any(story => story.contains("heirloom"))
  expect stories.any(story => story.count(" it was ") >= 2)
}

test "the tray has room for the end of a brooch's long story" {
  var app = App.new(88677)
  screen = play(edit app, "hhhhhjt\rdddvSyvxjj")
  expect screen.contains("Made in 208.") and screen.contains("their floor.\n\n")
}

// No story in the first million towns takes more than 8 rows, and the last of these takes 13.
test "the tray tells the whole story, however often the find was moved" {
  var app = App.new(1), town = copy app.dig.town.value
  find = town.add_find(Thing { form: :coin, made: 1, style: none })
  for _ in 0..each(1..=10) {
    town.change(:lift(app.cursor, find))
    town.change(:put(app.cursor, find, :washed_out))
  }

  app.dig = Dig.new(1, town)
  screen = play(edit app, "t\rdvSyvx")
  expect tray_notes(screen) == expected_story(town, find)
  expect screen.lines()[4].starts_with("● coin")
}

// Returns the layers that a note such as "Older than A3, A4." lists.
fn listed_after(screen: Str, words: Str) -> Set<Text> {
  rest = screen.cut_text(words).1 else return Set()
  Set.of(rest.cut('.').0.split(',').map(label => "{label.trim()}"))
}

// Returns the labels of the other layers that lie just above these spits, or with -1 just below.
fn touching(app: App, spots: [Spot], up: Int) -> Set<Text> {
  others = dug_spots(app).filter(other => {
    not spots.has(other)
      and spots.any(spot => spot.square == other.square and spot.level + up == other.level)
  })

  Set.of(others.map(spot => app.dig.label(Context {
    trench: 0,
    layer: app.dig.town.ground.at(spot).layer,
  })))
}

test "the clues to a layer's age are true" {
  app = dug_out(each(0..5))
  town = app.dig.town
  for _, spots in dug_layers(app) {
    var naming = App { ..app, cursor: spots[0] }
    screen = play(edit naming, "a", (120, 24))
    expect listed_after(screen, "Older than") == touching(app, spots, 1)
    expect listed_after(screen, "Younger than") == touching(app, spots, -1)

    finds = spots.flat_map(spot => town.ground.at(spot).finds)
    if finds.filter_map(find => town.finds[find].style?.from).max() is some(newest) {
      expect screen.contains("{finds.size.with_noun("find", "finds")}, the newest from {newest}-")
    } else {
      expect not screen.contains("the newest")
    }
  }
}

test "the lab's date on the screen is near the layer's own, but is rough" {
  var errors = Set<Int>()
  for seed in 0..3 {
    app = dug_out(seed)
    for layer, spots in dug_layers(app) {
      carbon_year = app.dig.town.layers[layer].carbon_year else continue
      var sampling = App { ..app, cursor: spots[0] }
      screen = play(edit sampling, "eysey")
      shown = screen.cut_text("Lab: year ").1?.cut(' ').0.to_int() else panic("there's no date")
      expect (shown - carbon_year).abs() <= 30 and screen.contains(" c. {shown}.")
      _ = errors.add(shown - carbon_year)
    }
  }

  expect errors.size >= 10
}

test "the score on the screen is for the list as it was ordered, whatever its dates" {
  var app = dug_out(1)
  entries = model.true_timeline(app.dig.town, app.dig.contexts())

  // The order is right, but the dates run backward and all miss. Then comes one wrong entry.
  for entry in entries {
    index = app.timeline.name(entry.context, entry.kind)
    app.timeline.set_date(index, timeline.Date { year: 20 - index, margin: :close })
  }

  _ = app.timeline.name(Context { trench: 0, layer: 0 }, :flood)
  screen = play(edit app, "vSy")
  (named, evident) = (entries.size, app.dig.town.events_with_evidence().size)
  expect named >= 4 and screen.contains("\n{17 * named - 15} POINTS OUT OF {30 * evident} ")
  expect screen.contains(
    "Events +{10 * named}   Order +{10 * named}   Dates -{3 * named}   Mistakes -15"
  )
  expect screen.contains("You named {named} of the {evident} events")
}

test "the oldest event, added at the end, costs less than a made-up one" {
  var app = App.new(8)
  _ = play(edit app, "tlllllll\r" + "D".repeat(30))
  entries = model.true_timeline(app.dig.town, app.dig.contexts())
  made_up = Entry { context: Context { trench: 0, layer: 0 }, kind: :flood }
  (added, total, parts): (List<Entry>, Int, Str) = each(
    ([], 200, "Events +100   Order +100   Dates 0   Mistakes 0"),
    ([entries[0]], 190, "Events +110   Order +80   Dates 0   Mistakes 0"),
    ([made_up], 185, "Events +100   Order +100   Dates 0   Mistakes -15"),
  )
  for entry in entries[1..11] + added { _ = app.timeline.name(entry.context, entry.kind) }
  screen = play(edit app, "vSy")
  expect screen.lines()[3] == parts and screen.contains("\n{total} POINTS OUT OF")
}
