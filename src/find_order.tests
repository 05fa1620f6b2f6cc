// Reads back each list of finds that the player is shown. The towns that seeds give seldom have
// styles that tie, so most of these tests bury finds of their own, in any order.
import ./app { App }
import ./culture { Form, Period, Thing }
import ./dig { Dig }
import ./ground { Spot }
import ./keyboard { play }
import ./screen_text { tray_rows }
import ./screens/look
import ./site { Square }
import ./town { Layer, Town }

test "town 34's floor lists its newest find first, though that was buried last" {
  var app = App.new(34)
  screen = play(edit app, "t\r" + "d".repeat(10))
  expect screen.contains("Found: loom weight, coin of Osric, Corded sherd,")
  expect screen.contains("▶8======♦▾●▲")

  rows: List<Text> = [
    "loom weight no date",
    "coin of Osric 222-269",
    "Corded sherd 165-250",
    "Beetle brooch 157-270",
  ]
  expect tray_rows(play(edit app, "x")) == rows
  expect tray_rows(play(edit app, "xvSyvx")) == rows
}

test "town 8's deep fill lists its finds by their styles, and not spit by spit" {
  var app = App.new(8)
  _ = play(edit app, "t\r" + "d".repeat(30))
  while app.context().map(context => app.dig.label(context)) != "A9" { _ = play(edit app, "k") }

  // The tray has room for 11 rows, so it has to scroll to show the last two.
  rows = tray_rows(play(edit app, "x")) + tray_rows(play(edit app, "j".repeat(12))).last_items(2)
  expected: List<(Int, Text)> = [
    (2, "coin of Berun 228-263"),
    (5, "Dimpled sherd 211-328"),
    (1, "Otter brooch 202-412"),
    (1, "coin of Runa 198-227"),
    (1, "coin of Vesna 31-73"),
    (3, "butchered bone no date"),
  ]
  expect rows == expected.flat_map(((count, row)) => List.filled(count, row))
}

// There are few styles and few spits, so that they're often shared.
type Pick = Int where 0 <= it <= 1
data Buried { form: Form, from: Pick, to: Pick, name: Pick, square: Pick, depth: Pick }
type Burials = List<Buried> where it.size <= 11

// The year that it was made says which spit it's in, in the order that a layer's spits are listed.
fn Buried.thing(self) -> Thing {
  period = Period { name: ["Eel", "Otter"][@name], from: 100 + 50 * @from, to: 200 + 50 * @to }
  Thing { form: @form, made: 2 * @square + @depth, style: @form.series.map(_ => period) }
}

// Lays out a trench of two squares, on a level site with two spits of silt over its gravel.
fn app_with(burials: [Buried]) -> App {
  var town = Town.new(App.new(1).dig.town.culture)
  event = town.begin(0, :flood, "")
  gravel = Layer {
    material: :gravel,
    shade: :pale,
    laid_by: event,
    evidence_of: none,
    carbon_year: none,
  }

  bottom = town.add_layer(gravel)
  top = town.add_layer(Layer { ..gravel, material: :silt, evidence_of: event })
  for square in site.whole.squares() {
    for layer in [bottom, top, top] { town.change(:lay(square, layer)) }
  }

  for buried in burials {
    spot = Spot { square: Square { x: buried.square, y: 0 }, level: 2 - buried.depth }
    find = town.add_find(buried.thing())
    town.change(:put(spot, find, :dropped))
  }

  var app = App { dig: Dig.new(1, town), cursor: town.ground.surface(site.whole.first) }
  _ = play(edit app, "tl\r")
  app
}

const handbook_key: List<Form> = [:sherd, :coin, :brooch, :waster, :carving]

fn is_dated_before(one: Thing, other: Thing) -> Bool {
  (some(style), some(rival)) = (one.style, other.style) else panic("both are dated")
  if style.from != rival.from { return style.from > rival.from }
  if style.to != rival.to { return style.to < rival.to }
  if one.form != other.form {
    return handbook_key.first_where(form => form == one.form or form == other.form) == one.form
  }

  style.name < rival.name
}

// The order that NOTES.md gives, worked out a group at a time.
fn as_listed(burials: [Buried]) -> List<Thing> {
  things = burials.map(buried => buried.thing()).sorted_by(thing => thing.made)
  var dated = things.filter(thing => thing.style is not none)
  dated.sort_with((one, other) => is_dated_before(one, other))
  things.filter(thing => thing.form == :loom_weight)
    + things.filter(thing => thing.form == :figurine)
    + things.filter(thing => thing.form == :chippings)
    + dated
    + things.filter(thing => thing.form == :bone)
}

fn years(thing: Thing) -> Text {
  if thing.style is some(style) { "{style.from}-{style.to}" } else { "no date" }
}

test "the tray has one order, before and after submitting" (burials: Burials) {
  var app = app_with(burials)
  things = as_listed(burials)
  screen = play(edit app, "DD")
  if things.first_where(thing => thing.style is not none) is some(newest) {
    expect screen.contains("the newest from {years(newest)}.")
  }

  if things.is_empty() { return }
  rows = things.map(thing => "{thing.name()} {years(thing)}")
  expect tray_rows(play(edit app, "x")) == rows
  expect tray_rows(play(edit app, "xvSyvx")) == rows

  // The stories tell apart the finds that look alike.
  for index, thing in things {
    expect play(edit app, if index == 0 { "" } else { "j" }).contains("Made in {thing.made}.")
  }
}

test "the tray breaks every kind of tie, whichever find was buried first" {
  var burials = List<Buried>()
  for form in Form.all {
    for bits in 0..8 {
      (from, to, name) = (bits % 2, bits / 2 % 2, bits / 4)
      burials.push(Buried { form, from, to, name, square: 0, depth: 0 })
    }
  }

  var app = app_with(each(burials, burials.reversed()))
  expect tray_rows(play(edit app, "Dx", size: (80, 90)))
    == as_listed(burials).map(thing => "{thing.name()} {years(thing)}")
  expect marks_from_the_right(play(edit app, "x"), 0, 0).join("") == "▲▲▲▲▲"
}

test "the message after digging has that order, across all the squares" (burials: Burials) {
  var app = app_with(burials)
  for depth in 0..2 {
    _ = play(edit app, "D")
    var names = List<Text>()
    for thing in as_listed(burials.filter(buried => buried.depth == depth)) {
      names.push_unique(thing.name())
    }

    expect (app.notice.cut_text("Found: ").1 else ".") == "{names.join(", ")}."
  }
}

// At this size, a spit has room for five marks.
fn marks_from_the_right(screen: Str, square: Int, depth: Int) -> List<Text> {
  cell = screen.lines()[2 + depth].char_list()[44 + 12 * square..].first_items(12)
  cell.reversed()
    .map(char => "{char}")
    .filter(mark => Form.all.any(form => look.find_mark(form) == mark))
}

test "a spit's marks are the first of that order, in the wall and the replay" (burials: Burials) {
  var app = app_with(burials)
  for screen in [play(edit app, "DD"), play(edit app, "vSyr")] {
    for (square, depth) in [(0, 0), (0, 1), (1, 0), (1, 1)] {
      things =
        as_listed(burials.filter(buried => buried.square == square and buried.depth == depth))
      expect marks_from_the_right(screen, square, depth)
        == things.first_items(5).map(thing => "{look.find_mark(thing.form)}")
    }
  }
}
