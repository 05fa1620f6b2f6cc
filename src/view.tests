// What each key does, and what the screen then shows.
import random
import extra/tui
import ./culture
import ./dig
import ./ground
import ./keyboard { moves, next_frame, play }
import ./sample_dig { on, one_trench, three_trenches }
import ./save
import ./screen_text { rule_row, squeezed, tray_notes, tray_rows }
import ./site

test "the cursor moves over the plan, and stops at its edges" {
  var app = App.new(1)
  screen = play(edit app, "h".repeat(30) + "\x1b[A".repeat(30))
  expect app.cursor.square.x == 0 and app.cursor.square.y == 0
  expect screen.lines()[2].starts_with("≈ []")
}

test "the note under the plan says what the grass hints at" {
  var app = App.new(206)
  for (keys, note) in [
    ("", "The grass is parched, as it is over buried stone."),
    ("j", "Plain grass."),
    ("j", "The grass is lush, as it is over a filled hole."),
  ] {
    under_plan = play(edit app, keys).lines()[14..16].map(line => line.first_bytes(38))
    expect squeezed(under_plan.join(" ")).starts_with(note)
  }
}

test "a trench is laid out, and dug a spit at a time" {
  var app = App.new(1)
  expect play(edit app, "d").contains("There's no trench here")
  expect play(edit app, "tlllk").contains("A trench of 4 squares")
  expect play(edit app, "\r").contains("Trench A is laid out")
  expect play(edit app, "d").contains("New: A1, topsoil.") and app.dig.funds == 144
}

test "t also finishes a trench, and Space digs only its highest squares" {
  var app = App.new(206)
  laid_out = play(edit app, "tllt")
  expect laid_out.contains("Trench A is laid out.") and laid_out.contains("145 crowns")

  squares = app.dig.trenches[0].area.squares()
  highest = squares.max_by(square => app.dig.town.ground.height(square))
  dug = play(edit app, " ")
  expect dug.contains("New: A1, topsoil.") and dug.contains("144 crowns") and squares.size == 3
  for square in squares {
    expect app.dig.depth(square) == if square == highest { 1 } else { 0 }
  }
}

test "a trench that's canceled or refused costs nothing" {
  var app = App.new(1)
  expect play(edit app, "t" + "h".repeat(8) + "\r").contains("up to 8 long")
  controls.press(edit app, :escape)
  expect app.screen == :site and app.dig.funds == 150 and app.dig.trenches.is_empty()
}

test "a dig across that the money only partly covers says how far it got" {
  var app = App.new(1)
  _ = play(edit app, "hhhhhhhhhtlllllll\r" + "D".repeat(30) + "\tjjtlllllll\r")
  while app.dig.funds > 3 { _ = play(edit app, "D") }
  expect app.dig.funds == 3 and app.dig.highest_squares(1).size == 8

  expect play(edit app, "D").contains("The money ran out after 3 of 8 squares. New: B3, yard soil.")
  expect app.dig.funds == 0
  expect play(edit app, "D").contains("This season's money won't cover that.")
}

test "a season ends only when that's confirmed" {
  var app = App.new(1)
  expect play(edit app, "e").contains("give back the 150 crowns")
  expect play(edit app, "n").contains("Season 1 of 4")
  expect play(edit app, "ey").contains("Season 2 of 4")
  expect play(edit app, "eyeyeyt").contains("The last season is over")
}

test "a window that's too small says so, and keys do nothing unseen" {
  var app = App.new(1)
  expect play(edit app, "t\rd", size: (79, 24)).contains("at least 80 by 24")
  expect app == App.new(1)
}

test "the wall shows the layers that have been dug, and the cursor moves over them" {
  var app = App.new(1)
  screen = play(edit app, "tlll\r" + "D".repeat(30))
  expect screen.contains("▶ TRENCH A  west → east") and screen.contains("natural gravel")
  expect play(edit app, "k".repeat(30)).contains("A1 topsoil")

  _ = play(edit app, "l".repeat(9))
  expect app.cursor.square.x == 12 and app.context() is not none
}

test "Tab and n go back to the trenches" {
  var app = App.new(1)
  expect play(edit app, "\t").contains("no trench here") and app.focus == :plan
  expect play(edit app, "tl\r\tkktk\r\thhh\t").contains("▶ TRENCH B  north → south")
  expect play(edit app, "n").contains("▶ TRENCH A")
}

test "the wall scrolls to keep the cursor in view" {
  var app = App.new(10)
  tallest = site.whole.squares().max_by(square => app.dig.town.ground.height(square))
  app.cursor = app.dig.town.ground.surface(tallest else panic("the site has squares"))
  screen = play(edit app, "t\r" + "d".repeat(40))
  expect app.dig.depth(app.cursor.square) > 20 and screen.lines()[21].contains("▶")
}

// Digs trench A to the gravel, and leaves the cursor on a layer of yard soil.
fn app_on_soil() -> App {
  var app = sample_dig.dug_out(1)
  while app.dig.town.layer_at(app.cursor).material != :soil { controls.press(edit app, :up) }
  app
}

test "the gravel in town 106's north-east corner is as undisturbed as it's said to be" {
  var app = App.new(106)
  screen = play(edit app, "l".repeat(9) + "k".repeat(5) + "t\r" + "d".repeat(30))
  expect screen.contains("A9 natural gravel") and screen.contains("Nobody has ever")
  expect screen.contains("No finds.") and not screen.contains("A burrow runs")
}

test "a dig that was saved with a burrow in its gravel reopens with it" {
  var town = copy App.new(106).dig.town.value
  square = site.Square { x: 17, y: 0 }
  spot = ground.Spot { square, level: 6 }
  bone = town.add_find(culture.Thing { form: :bone, made: 1, style: none })
  town.change(:burrow(spot))
  town.change(:put(spot, bone, :burrowed))

  var app = App { dig: dig.Dig.new(106, town), cursor: town.ground.surface(square) }
  screen = play(edit app, "t\r" + "d".repeat(30))
  expect screen.contains("A9 natural gravel") and screen.contains("A burrow runs")
  expect save.decode(save.encode(app)) == app
}

test "a sample's date shows only once the season has ended" {
  var app = app_on_soil()
  expect play(edit app, "s").contains("Lab: due when the season ends")
  screen = play(edit app, "ey")
  expect screen.contains("From the lab: A") and screen.contains("Lab: year ")
}

test "the tray lists a layer's finds, with the years that each could be from" {
  var app = app_on_soil()
  context = app.context() else panic("the cursor is on soil")
  things = app.dig.finds(context).map(((find, _)) => app.dig.town.finds[find])
  screen = play(edit app, "x")
  expect things.size > 0 and screen.contains("1 of {things.size}")
  for thing in things {
    expect screen.contains(thing.name())
    if thing.style is some(period) { expect screen.contains("{period.from}-{period.to}") }
  }

  expect play(edit app, "j".repeat(50)).contains("{things.size} of {things.size}")
  expect play(edit app, "x" + "k".repeat(30) + "x").contains("Nothing has come out of A1")
}

test "the tray warns of a find that lay by a burrow, and of no other" {
  var app = one_trench()
  silt = on(edit app, "A6", "x")
  expect silt.contains(" 1 of 1 ") and tray_rows(silt) == ["Eel-band sherd 445-517"]
  expect tray_notes(silt)
    .ends_with("This one lay by a burrow, so it may have come down from a later layer.")

  undisturbed = on(edit app, "A9", "x")
  expect undisturbed.contains(" 1 of 2 ") and not undisturbed.contains("burrow")
}

test "an entry is added from the wall, and then dated, moved, changed and removed" {
  var app = app_on_soil()
  expect play(edit app, "v").contains("It's empty")
  expect play(edit app, "va").contains("EVIDENCE OF?")
  expect play(edit app, "4").contains(" 1 Flood            undated")
  expect play(edit app, "l" + "H".repeat(20) + "Lll-").contains(" 1 Flood            60 ±25")
  expect play(edit app, "\r").contains("Timeline: Flood, 60 ±25")

  expect play(edit app, "k".repeat(30) + "a5l" + "L".repeat(20))
    .contains(" 2 Fire             600 ±50")
  expect play(edit app, "K").contains(" 1 Fire")
  expect play(edit app, "o").contains(" 2 Fire")
  expect play(edit app, "c9u").contains(" 2 Town deserted    undated")
  expect play(edit app, "r").contains("1 of 1")
  expect play(edit app, "rr").contains("It's empty")
}

test "a margin stops at its widest and its narrowest, and Delete removes the entry" {
  var app = one_trench()
  _ = on(edit app, "A9", "a4")
  for margin in [50, 100, 100] { expect play(edit app, "=").contains(" 200 ±{margin} ") }
  for margin in [50, 25, 10, 10] { expect play(edit app, "-").contains(" 200 ±{margin} ") }
  expect play(edit app, "\x1b[3~").contains("It's empty.")
}

test "submitting shows the score, and ends both the digging and the editing" {
  var app = app_on_soil()
  expect play(edit app, "a4S").contains("Submit this timeline?")
  expect play(edit app, "n").contains("YOUR TIMELINE") and not app.is_submitted

  screen = play(edit app, "Sy")
  expect screen.contains("-15 POINTS OUT OF") and screen.contains("No event left that layer")
  expect screen.contains("Missed") and screen.contains("fiction")

  expect play(edit app, "va").contains("Your timeline is in")
  expect play(edit app, "t").contains("The last season is over")
  expect play(edit app, "v").contains("POINTS OUT OF")
}

// Submits a right entry, a repeat, a wrong one, and one on a layer that's no event.
fn submitted_with_mistakes() -> App {
  var app = three_trenches()
  for (label, keys) in [("A6", "a4"), ("B6", "a4"), ("A9", "a5"), ("A4", "a1Sy")] {
    _ = on(edit app, label, keys)
  }

  app
}

test "the score says how each entry fared, and then what was missed" {
  var app = submitted_with_mistakes()
  screen = play(edit app, "")
  lines = screen.lines().map(line => squeezed(line))
  expect lines[0].ends_with("Town 206, submitted")
  expect lines[1] == "-25 POINTS OUT OF 660 The Academy files it under fiction."
  expect lines[4]
    == "You named 1 of the 22 events that left evidence. Not counted: 2 that left none."
  expect lines[rule_row(screen)].contains(" 1 of 25 ")
  expect lines[6..11] == [
    "✓ Flood undated A6 +10 Right. It was in 364.",
    "= Flood undated B6 -5 Listed already. It was in 364.",
    "✗ Fire undated A9 -15 No: flood in 163.",
    "✗ House built undated A4 -15 No event left that layer.",
    "House built Missed. It was in 87.",
  ]
}

test "Enter on a layer that's no event opens the replay, paused, where that layer was laid" {
  var app = submitted_with_mistakes(), session = ui.Session.new((80, 24))
  session.send_keys("jjj\r")
  opened = next_frame(edit session, edit app).text()
  expect opened.contains("Year 446") and opened.contains("Space play")

  session.advance(3s)
  expect next_frame(edit session, edit app).text() == opened
}

test "a player who dug nothing scores 0, and is shown the middle of town" {
  var app = App.new(206)
  expect squeezed(play(edit app, "vSy"))
    .contains(" 0 POINTS OUT OF 660 The town keeps its secrets.")
  replay = squeezed(play(edit app, "r "))
  expect replay.contains("Year 47 ") and replay.contains("THE MIDDLE OF TOWN west → east")
}

test "the replay tells every event in turn, and what the player made of it" {
  var app = App.new(1)
  _ = play(edit app, "tlllllll\r" + "D".repeat(30))
  sand = app.dig.town.layers.find_where(layer => layer.material == :sand) else panic("it's there")
  _ = app.timeline.name(dig.Context { trench: 0, layer: sand }, :desertion)
  _ = play(edit app, "vSyr ")

  town = app.dig.town
  var has_moved_a_find = false
  for id, event in town.events {
    screen = play(edit app, if id == 0 { "" } else { "l" })
    expect screen.contains("Year {event.year}")
    is_evident = town.events_with_evidence().has(id)
    expect screen.contains("You found this in A") == (event.kind == :desertion)
    expect screen.contains("you missed it") == (is_evident and event.kind != :desertion)
    expect screen.contains("doesn't count") == (event.kind is not none and not is_evident)
    if screen.contains("Your ") { has_moved_a_find = true }
  }

  expect has_moved_a_find
}

test "the replay plays by itself to the end, even for a player who dug nothing" {
  var app = App.new(1), session = ui.Session.new((80, 24))
  session.send_keys("vSyr")
  for _ in 0..app.dig.town.events.size + 2 {
    _ = next_frame(edit session, edit app)
    session.advance(replay_step)
  }

  expect app.screen == :replay(app.dig.town.events.size - 1, false)
}

// Starts the replay, presses the keys, and lets that many of its steps go by.
fn watch(edit app: App, keys: Str, steps: Int) -> Text {
  var session = ui.Session.new((80, 24)), screen = ""
  session.send_keys("vSyr" + keys, uses_alt: false)
  for _ in 0..=steps {
    screen = next_frame(edit session, edit app).text()
    session.advance(replay_step)
  }

  screen
}

test "the replay waits while the handbook is open" {
  var app = App.new(1)
  _ = watch(edit app, "?", steps: 4)
  expect app.screen == :replay(0, true)
}

test "asking for the next trench when there's none doesn't hide the replay's verdicts" {
  var app = App.new(1)
  expect watch(edit app, "n", steps: 1).contains("This left evidence, and you missed it.")
}

test "whatever was pressed, the replay moves on only to an event that it shows in full" {
  var app = App.new(1)
  if each(false, true) { _ = play(edit app, "tlll\rDDDD") }
  keys = moves[each(0..moves.size)]
  var waited = copy app
  _ = watch(edit app, keys, steps: 0)
  screen = watch(edit waited, keys, steps: 1)
  if waited.screen != app.screen {
    var plainly = App { ..waited, handbook: none, notice: "" }
    expect screen == play(edit plainly, "")
  }
}

test "a find's true story is told only once the timeline is in" {
  var app = app_on_soil()
  expect not play(edit app, "x").contains("Made in")
  expect play(edit app, "xvSyvx").contains("it was dropped in the yards")
}

test "the handbook opens over any screen, and lists this town's rulers" {
  var app = App.new(4)
  expect play(edit app, "").contains("A LETTER FROM YOUR SPONSOR")
  before = play(edit app, "v")
  expect play(edit app, "?").contains("Lay out a trench")
  expect play(edit app, "l").contains("blown sand")
  expect play(edit app, "l").contains("The lab is within 30 years")

  screen = play(edit app, "l")
  for ruler in app.dig.town.culture.rulers { expect screen.contains(ruler.name) }
  scoring = play(edit app, "l")
  expect scoring.contains("-15 for an entry") and scoring.contains("Its share is 10 ×")
  expect play(edit app, "l?") == before
}

test "the handbook explains matches, order, loops and years, and has room to finish" {
  var app = App.new(4)
  keys = play(edit app, "?")
  expect keys.contains("Match this layer") and keys.contains("reorder the entries")
  expect keys.contains("marks in the grass.")
  dating = play(edit app, "ll").lines()[..22].join(" ")
  expect dating.contains("A layer's notes give its years.") and dating.contains("your matches.")
  matching = play(edit app, "lll").lines()[..22].join(" ")
  for words in ["MATCHES", "ORDER", "LOOPS", "ignore them all."] { expect matching.contains(words) }
  expect keys.contains("the layers and years.") and matching.contains("The years count too")
}

// Starts a long trench, and spends all but `funds` on small ones along the north of the site.
fn app_with_funds(funds: Int) -> App {
  var app = App.new(1)
  _ = play(edit app, "tlllllll\rDDDDDD")
  for square in site.whole.squares() {
    if app.dig.funds < funds + dig.trench_cost { break }
    _ = app.dig.open_trench(site.Area.between(square, square))
  }

  while app.dig.funds > funds { _ = app.dig.dig_spit(site.whole.first) }
  app
}

test "a key that's said to be refused leaves the dig as it was, however little money is left" {
  start = app_with_funds(each(0..=9))
  var refused = 0
  for keys in moves {
    var app = copy start
    for key in keys.chars {
      before = copy app.dig
      screen = play(edit app, "{key}")
      if dig.Refusal.all.any(refusal => screen.contains(refusal.message)) {
        expect app.dig.funds == before.funds and app.dig == before
        refused += 1
      }
    }
  }

  expect refused > 0
}

test "whatever is pressed, the screen draws, and a save reopens on that same screen" {
  set_time_limit(120s)
  seed = each(0..12)
  size = [(80, 24), (109, 30), (200, 60)][seed % 3]
  var rng = random.new(seed), app = App.new(seed)
  var submitted = app.timeline
  for step in 0..400 {
    if rng.below(5) == 0 { controls.press(edit app, :escape) }
    if step == 300 {
      for _ in 0..3 { controls.press(edit app, :escape) }
      _ = play(edit app, "vSy")
      expect app.is_submitted
      submitted = app.timeline
    }

    screen = play(edit app, moves[rng.below(moves.size)], size)
    if step % 20 == 0 {
      var reopened = save.decode(save.encode(app)) else panic("it was just saved")
      expect reopened == app and play(edit reopened, "", size) == screen
    }
  }

  expect app.timeline == submitted
}

fn lines_with_warning(app: App, warning: Text?) -> List<Text> {
  var frame = tui.Frame.new((80, 24))
  screens.draw(edit frame, app, warning)
  frame.text().lines().map(line => "{line}")
}

test "on any screen, a warning hides nothing but the town's name" {
  seed = each(0..3)
  var rng = random.new(seed), app = App.new(seed)
  for step in 0..200 {
    if rng.below(5) == 0 { controls.press(edit app, :escape) }
    if step == 150 { app.submit() }
    _ = play(edit app, moves[rng.below(moves.size)])

    usual = lines_with_warning(app, none)
    warned = lines_with_warning(app, "Not saved: " + "a long reason ".repeat(9))
    status = usual[0].cut_text(app.dig.town.culture.town_name).1 else panic("it's in the title")
    expect warned.any(line => line.contains("Not saved: a long reason"))
    expect warned[1..] == usual[1..] and warned[0].ends_with(status.trim_start())
  }
}

test "in a tall window, the plan and the wall grow to fill it" {
  var app = App.new(1)
  lines = play(edit app, "tlll\r" + "D".repeat(30), size: (120, 44)).lines().map(line => "{line}")
  expect lines[21].contains("≈") and lines[22].contains("stone below?")
  expect lines[31].contains("3m")
}
