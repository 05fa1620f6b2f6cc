// Until the timeline is in, the hidden history must make no difference to the player. These tests
// press each key in the real town and in a disguise of it, and compare every cell and color.
import random
import extra/term_ui as ui
import extra/tui { Frame, Key }
import ./app { App, Page, Screen }
import ./dig { Context, Dig }
import ./disguise { Disguise }
import ./keyboard { moves, next_frame, play, render }
import ./sample_dig
import ./site

type Player {
  app: App,
  size: (Int, Int),
  disguise: Disguise,
  // The screens that have been compared.
  shown: Set<Text> = Set(),
}

fn Player.new(seed: Int, size: (Int, Int)) -> Player {
  app = App.new(seed)
  Player { app, size, disguise: Disguise.new(app.dig) }
}

// This sends the key itself, since a lone Escape can't be told from the start of another key's
// text.
fn frame_after(edit app: App, key: Key, size: (Int, Int)) -> Frame {
  var session = ui.Session.new(size)
  session.send_event(:key(key, :plain))
  next_frame(edit session, edit app)
}

fn Player.press(edit self, key: Key) {
  before = copy @app
  real = frame_after(edit @app, key, @size)
  if @app.is_submitted { return }

  // The disguise has to agree on whatever this key has just uncovered.
  if site.whole.squares().any(square => @app.dig.depth(square) != before.dig.depth(square)) {
    @disguise = Disguise.new(@app.dig)
  }

  var twin = @disguise.of(before, @app.dig.season)
  disguised = frame_after(edit twin, key, @size)
  expect disguised.text() == real.text()
  expect disguised.runs() == real.runs()

  // Nor may a secret be kept for a later screen to show.
  expect App { ..@disguise.of(@app, @app.dig.season), dig: twin.dig } == twin
  _ = @shown.add(screen_name(@app))
}

fn Player.type_keys(edit self, keys: Str) {
  for char in keys.chars {
    @press(match char {
      '\r' => :enter
      '\t' => :tab
      '\x1b' => :escape
      else => :char(char)
    })
  }
}

// A new screen has to be added here, and then the tour has to reach it.
fn screen_name(app: App) -> Text {
  if app.handbook is some(page) { return page.title }
  match app.screen {
    :site => app.focus.name
    :staking(_) => "staking"
    :confirming_season => "ending the season"
    :finds(_) => "finds"
    :matching(_) => "matching"
    :naming(_) => "naming"
    :timeline(_) => "timeline"
    :confirming_submission(_) => "submitting"
    :results(_) | :replay(_, _) => panic("that screen is for after the timeline is in")
  }
}

const screen_count = 9 + Page.all.size
const sizes: List<(Int, Int)> = [(80, 24), (120, 44)]

// Goes up the wall. It examines, samples, names, dates and matches each layer there.
fn Player.study_wall(edit self) {
  for _ in 0..@app.dig.depth(@app.cursor.square) {
    context = @app.context() else panic("the cursor is on a spit that was dug")
    if @app.entry_for(context) is none {
      if not @app.dig.finds(context).is_empty() { @type_keys("xjjx") }
      @type_keys("sa{@app.timeline.entries.size % 9 + 1}lv")

      // Two entries can't be matched, so half of the layers that could be lose theirs first.
      if not @app.dig.look_alikes(context).is_empty() {
        if @app.dig.number(context) % 2 == 0 { @type_keys("vrv") }
        @type_keys("mj\r\x1b")
      }
    }

    @type_keys("k")
  }
}

test "no screen gives away the hidden history" {
  set_time_limit(120s)
  seed = each(0..4)
  var player = Player.new(seed, sizes[seed % 2])

  // One trench goes down to the gravel, and the other stops partway.
  player.type_keys("tlll\r" + "D".repeat(24) + "ey")
  player.study_wall()
  player.type_keys("\thhhhkkktjj\r" + "D".repeat(9) + "ey")
  player.study_wall()

  // The last results come back, and each entry is looked at and dated again.
  player.type_keys("eyv" + "k".repeat(player.app.timeline.entries.size))
  for _ in 0..player.app.timeline.entries.size { player.type_keys("u+j") }
  player.type_keys("woc\x1bSn\r?llllll?ey")

  expect player.shown.size == screen_count and player.app.dig.is_over()
  expect player.app.timeline.entries.size >= 8 and not player.app.matches.groups.is_empty()
}

// All that a keyboard can send, and not just the keys that do something today.
fn all_keys() -> List<Key> {
  named: List<Key> = [
    :enter,
    :tab,
    :backspace,
    :escape,
    :up,
    :down,
    :left,
    :right,
    :home,
    :end,
    :page_up,
    :page_down,
    :insert,
    :delete,
  ]
  named
    + List.filled_by(12, n => Key.function(n + 1))
    + List.filled_by(95, n => Key.char(Char(u8(32 + n))))
}

test "no key on any screen gives away the hidden history" {
  set_time_limit(120s)
  var player = Player.new(1, sizes[0])
  player.type_keys("kt\r" + "d".repeat(14) + "\tjtlll\r" + "D".repeat(14) + "ey")
  player.study_wall()
  for _ in 0..player.app.dig.depth(player.app.cursor.square) {
    context = player.app.context() else panic("the cursor is on a spit that was dug")
    if player.app.dig.finds(context).is_empty() or player.app.dig.look_alikes(context).is_empty() {
      player.type_keys("j")
    }
  }

  (keys, screen) = each(
    ("", "wall"),
    ("\t", "plan"),
    ("t", "staking"),
    ("e", "ending the season"),
    ("x", "finds"),
    ("m", "matching"),
    ("a", "naming"),
    ("v", "timeline"),
    ("vS", "submitting"),
    ("?", "Keys"),
  )
  player.type_keys(keys)
  expect screen_name(player.app) == screen
  for key in all_keys() {
    var trying = copy player
    trying.press(key)
  }
}

test "random play never gives away the hidden history" {
  set_time_limit(120s)
  seed = each(4..8)
  var player = Player.new(seed, sizes[0]), rng = random.new(seed)
  for _ in 0..100 {
    if rng.below(5) == 0 { player.press(:escape) }
    player.type_keys(moves[rng.below(moves.size)])
  }

  expect not player.app.is_submitted
}

// A Player's twin inherits the real game's state at each key. This one has its own from the start,
// so it would show a secret that a new game, or its dig, had made a note of.
test "a game that's started in the disguise comes to the same screen" {
  seed = each(0..5)
  keys = "tlllll\rDDDDDD"
  var app = App.new(seed)
  real = render(edit app, keys)

  var twin = App { ..App.new(seed), dig: Dig.new(seed, Disguise.new(app.dig).town.value) }
  expect render(edit twin, keys).runs() == real.runs()
}

test "town 4's ash doesn't tell which of the two layers on it is the older" {
  var player = Player.new(4, sizes[0])
  player.type_keys("tlll\r" + "D".repeat(24))
  ash = Context { trench: 0, layer: player.app.dig.trenches[0].layers[9] }
  player.app.cursor = player.app.dig.spots(ash)[0]
  player.type_keys("a")
  screen = play(edit player.app, "")
  expect screen.contains("A10 dark ash") and screen.contains("Older than A7, A9. Younger than A11.")
}

test "no clue or lab report tells which of any two layers is older, unless the wall shows it" {
  set_time_limit(120s)
  var player = Player.new(each(0..4), sizes[0])
  _ = play(edit player.app, "tlllll\r" + "D".repeat(30) + "ey")
  dig = copy player.app.dig
  contexts = dig.trenches[0].layers.map(layer => Context { trench: 0, layer })
  for context in contexts {
    player.app.cursor = dig.spots(context)[0]
    _ = play(edit player.app, "s")
  }

  for earliest in contexts {
    player.disguise = Disguise.new(dig, earliest)
    for context in contexts {
      player.app.cursor = dig.spots(context)[0]
      player.type_keys("a\x1b")
    }

    var waiting = copy player
    waiting.type_keys("ey")
    expect waiting.app.notice.contains("From the lab")
  }
}

fn Player.type_on(edit self, label: Str, keys: Str) {
  _ = sample_dig.on(edit @app, label)
  @type_keys(keys)
}

// No layer of the disguise is in two trenches, so there even the right matches are wrong.
test "a wrong match is treated just like a right one" {
  set_time_limit(120s)
  app = sample_dig.three_trenches()
  var player = Player { app, size: sizes[0], disguise: Disguise.new(app.dig) }
  for label in ["C4", "B8", "A9", "B9"] { player.type_on(label, "sa4") }
  player.type_on("B6", "seym\rj\r")
  player.type_on("A1", "m\rj\r")

  // B3 is really A3. With A10 it makes a loop, or once B6 is unmatched, contradicts the dates.
  (keys, is_b6_unmatched) = each(("m\r", false), ("mj\r", false), ("mj\r", true))
  player.type_on("B3", keys)
  if is_b6_unmatched { player.type_on("A6", "m\r") }
  expect (player.app.strata().looped is not none) == (keys == "mj\r" and not is_b6_unmatched)
  for label in ["A2", "A6", "A8", "A10", "B3", "B6", "C5"] { player.type_on(label, "m\x1ba1lv") }
  player.type_keys("v" + "k".repeat(9) + "j".repeat(9) + "w" + "k".repeat(9))
}

test "the order that the years give comes only from what's been seen" {
  app = sample_dig.three_trenches()
  var player = Player { app, size: sizes[0], disguise: Disguise.new(app.dig) }
  for label in ["B6", "B8", "C9", "A9"] { player.type_on(label, "sa4") }
  player.type_on("A9", "eyvkkk")
  expect play(edit player.app, "").contains("Must follow B8, C9 (years), A9 (years).")
  player.type_keys("w")
}

test "the disguise does show once the timeline is in" {
  var player = Player.new(1, sizes[0])
  player.type_keys("tlll\r" + "D".repeat(10) + "a1S")
  var twin = player.disguise.of(player.app, player.app.dig.season)
  expect frame_after(edit twin, :char('y'), player.size).text()
    != frame_after(edit player.app, :char('y'), player.size).text()
}
