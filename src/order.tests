// The marks on a timeline that's out of order, their "Must follow" notes, and the key that mends
// it.
import random
import ./app { App }
import ./dig { Context }
import ./keyboard { play }
import ./model { Model }
import ./sample_dig { on, sampled, three_trenches, toggle }
import ./score
import ./screen_text { match_rows }
import ./timeline { Date, Entry, Margin }
import ./town { Kind }

fn name(edit app: App, entries: [(Str, Kind)]) {
  for (label, kind) in entries { _ = on(edit app, label, "a{Int(kind) + 1}") }
}

// Goes down the timeline, and returns each entry's label, with any mark and what it must follow.
fn rows(app: App) -> List<Text> {
  var reading = App { ..app, screen: :timeline(0) }
  List.filled_by(app.timeline.entries.size, index => {
    screen = play(edit reading, if index == 0 { "" } else { "j" })
    line = screen.lines()[3 + index].replace("±", "+")  // The columns below count bytes.
    note = screen.lines().first_where(other => other.contains("Must follow")) else ""
    "{line[34..35]}{line[30..33]}{note.trim()}".trim()
  })
}

// ## By the walls and the matches

fn six_entries() -> App {
  var app = three_trenches()
  name(edit app, [("C3", :shrine), ("B7", :house), ("A8", :house)])
  name(edit app, [("B8", :fire), ("A9", :flood), ("B9", :flood)])
  app
}

test "an entry is marked if it's listed before one whose layer is under its own" {
  var app = six_entries()
  expect rows(app) == ["C3", "B7", "!A8 Must follow A9.", "!B8 Must follow B9.", "A9", "B9"]

  for chosen in ["B6", "C5"] { _ = toggle(edit app, "A6", chosen) }
  expect rows(app)[..3] == ["!C3 Must follow B7, A8, B8, A9, B9.", "B7", "!A8 Must follow A9."]

  // Its notes leave out those that it does follow.
  _ = on(edit app, "C3", "vJJ")
  expect rows(app)[2] == "!C3 Must follow B8, A9, B9."
  expect play(edit app, "Sy").contains("POINTS OUT OF")
}

test "a pottery that's named from ash needn't follow anything" {
  var app = six_entries()
  _ = on(edit app, "B8", "a3")
  _ = on(edit app, "A8", "a3")
  expect rows(app) == ["C3", "B7", "!A8 Must follow A9.", "B8", "A9", "B9"]
}

test "while there's a loop, the order ignores all matches" {
  var app = six_entries()
  unmatched = rows(app)
  for (label, chosen) in [("A6", "B6"), ("A6", "C5"), ("A10", "B3")] {
    _ = toggle(edit app, label, chosen)
  }

  expect rows(app) == unmatched
}

test "w puts the entries in an order that the layers allow, and keeps the same one selected" {
  var app = six_entries()
  for chosen in ["B6", "C5"] { _ = toggle(edit app, "A6", chosen) }
  marked = on(edit app, "B8", "v")
  expect marked.contains("4 of 6") and marked.contains("Press w")

  screen = play(edit app, "w")
  expect screen.contains("5 of 6") and not screen.contains("!")
  expect rows(app) == ["B7", "A9", "A8", "B9", "B8", "C3"]
  expect play(edit app, "Sy").contains("Events +60   Order +44")
  expect match_rows(on(edit app, "A6", "m")) == ["✓ B6", "✓ C5"]
}

// ## By the layers' years

const five_samples: [Str; 5] = ["A9", "B6", "B8", "C4", "C9"]

fn dated_dig() -> App {
  var app = sampled(five_samples)
  _ = play(edit app, "ey")
  expect app.notice.ends_with("A9 c. 167, B6 c. 369, B8 c. 182, C4 c. 395, C9 c. 235.")
  app
}

fn is_between(edit app: App, label: Str, first: Int, last: Int) -> Bool {
  on(edit app, label).contains("Laid between {first} and {last}.")
}

fn rows_after_w(edit app: App) -> List<Text> {
  _ = on(edit app, "A1", "vw")
  rows(app)
}

test "a mark comes when the lab reports, and stays however the entries are dated" {
  var app = sampled(five_samples)
  name(edit app, [("B8", :fire), ("A9", :flood)])
  expect rows(app) == ["B8", "A9"]

  _ = on(edit app, "A1", "ey")
  expect is_between(edit app, "A9", 144, 197) and is_between(edit app, "B8", 242, 399)
  expect rows(app) == ["!B8 Must follow A9 (years).", "A9"]

  expect on(edit app, "B8", "v" + "H".repeat(13)).contains(" 0 ±50")
  expect on(edit app, "A9", "v" + "L".repeat(13)).contains("600 ±50")
  expect rows(app) == ["!B8 Must follow A9 (years).", "A9"]
  expect rows_after_w(edit app) == ["A9", "B8"]
  expect app.timeline.entries.map(entry => entry.date)
    == [Date { year: 600, margin: :loose }, Date { year: 0, margin: :loose }]
}

test "the notes keep one list, and years that overlap say nothing" {
  var app = dated_dig()
  name(edit app, [("B6", :flood), ("B9", :flood), ("A9", :flood), ("B8", :fire)])
  expect rows(app) == ["!B6 Must follow B9, A9 (years), B8.", "B9", "A9", "B8"]
  expect is_between(edit app, "B9", 144, 399)
  expect rows_after_w(edit app) == ["B9", "A9", "B8", "B6"]
  expect play(edit app, "Sy").contains("Events +40   Order +26")
}

test "w takes the first entry that needn't follow any, by the walls or the years" {
  var app = dated_dig()
  name(edit app, [("C3", :shrine), ("B8", :fire), ("C9", :house), ("A9", :flood)])
  expect rows(app) == [
    "!C3 Must follow C9, A9 (years).",
    "!B8 Must follow A9 (years).",
    "!C9 Must follow A9 (years).",
    "A9",
  ]
  expect is_between(edit app, "C9", 205, 265)
  expect rows_after_w(edit app) == ["A9", "B8", "C9", "C3"]
}

test "one match narrows the years, and another puts the layer under this one" {
  var app = dated_dig()
  name(edit app, [("A6", :flood), ("C9", :house)])
  expect is_between(edit app, "A6", 144, 600) and rows(app) == ["A6", "C9"]

  _ = toggle(edit app, "A6", "B6")
  expect is_between(edit app, "A6", 339, 399)
  expect rows(app) == ["!A6 Must follow C9 (years).", "C9"]

  _ = toggle(edit app, "A6", "C5")
  expect rows(app) == ["!A6 Must follow C9.", "C9"]
}

test "while there's a loop, the order goes by the years without any matches" {
  var app = dated_dig()
  name(edit app, [("A6", :flood), ("C9", :house), ("A9", :flood)])
  _ = toggle(edit app, "A6", "B6")
  expect rows(app) == ["!A6 Must follow C9 (years), A9.", "!C9 Must follow A9 (years).", "A9"]

  expect toggle(edit app, "A10", "B3").contains("Your matches put A6 under itself.")
  expect is_between(edit app, "A6", 144, 600)
  expect rows(app) == ["!A6 Must follow A9.", "!C9 Must follow A9 (years).", "A9"]
  expect rows_after_w(edit app) == ["A9", "A6", "C9"]
}

test "only the walls place gravel and topsoil" {
  var app = dated_dig()
  name(edit app, [("B1", :flood), ("C9", :house), ("A11", :flood)])
  expect rows(app) == ["B1", "C9", "A11"]
  expect rows_after_w(edit app) == ["B1", "C9", "A11"]
}

test "years that share just one year say nothing, and years that share none do" {
  var app = sampled(five_samples)
  _ = on(edit app, "C9", "hht\r" + "d".repeat(25))
  for label in ["A7", "A10", "D11"] { _ = on(edit app, label, "s") }
  expect app.dig.funds == 8
  _ = play(edit app, "ey")

  name(edit app, [("D11", :flood), ("A10", :flood), ("C3", :shrine), ("A7", :flood)])
  expect is_between(edit app, "D11", 155, 215) and is_between(edit app, "A10", 95, 155)
  expect is_between(edit app, "C3", 365, 600) and is_between(edit app, "A7", 304, 364)
  expect rows(app) == ["D11", "A10", "!C3 Must follow A7 (years).", "A7"]
  expect rows_after_w(edit app) == ["D11", "A10", "A7", "C3"]
}

test "a pottery that's named from ash needn't follow by the years either" {
  var app = dated_dig()
  name(edit app, [("B8", :pottery), ("A9", :flood)])
  expect rows(app) == ["B8", "A9"]
}

test "a layer whose dates contradict the matches is placed only by the walls" {
  var app = dated_dig()
  name(edit app, [("C3", :shrine), ("B6", :flood), ("C9", :house), ("A9", :flood)])
  _ = toggle(edit app, "B3", "A10")
  for label in ["A9", "B6"] {
    expect on(edit app, label).contains("The dates contradict your matches.")
  }

  expect rows(app) == ["!C3 Must follow C9.", "B6", "C9", "A9"]
  expect rows_after_w(edit app) == ["B6", "C9", "C3", "A9"]
}

// ## On random timelines, against the model

// Names about half of the layers at random, in any order, and dates some of them.
fn random_timeline(seed: Int) -> App {
  var app = model.random_dig(seed), rng = random.new(seed)
  model.match_carelessly(edit app, edit rng, mistakes: seed % 3)
  contexts = app.dig.contexts()
  for context in rng.sample(contexts, contexts.size / 2) {
    app.name_event(context, Kind.all[rng.below(Kind.all.size)])
    if rng.below(2) == 0 { _ = play(edit app, "lL") }
  }

  app
}

test "the marks agree with the model" {
  app = random_timeline(each(0..20))
  (chronology, expected) = (app.chronology(), Model.new(app))
  for index in 0..app.timeline.entries.size {
    expect app.timeline.overtaken_by(index, chronology) == expected.overtaken_by(app, index)
  }
}

test "w agrees with the model, leaves no mark, and has nothing to do a second time" {
  var app = random_timeline(each(0..20))
  expected = Model.new(app)
  selected = app.timeline.entries.size / 3
  entry = app.timeline.entries[selected]
  var left = copy app.timeline.entries, taken = List<Entry>()
  while left.first_where(one => not left.any(other => expected.must_follow(app.dig, one, other)))
      is some(next) {
    taken.push(next)
    left = left.filter(other => other != next)
  }

  app.screen = :timeline(selected)
  screen = play(edit app, "w")
  expect left.is_empty() and app.timeline.entries == taken and not screen.contains("!")
  expect app.screen is :timeline(index) and taken[index] == entry
  expect play(edit app, "w") == screen and app.timeline.entries == taken
}

test "the notes agree with the model, and add (years) just where the walls don't say so" {
  set_time_limit(120s)
  var by_walls = 0, by_years = 0
  for seed in 0..20 {
    var app = random_timeline(seed)
    expected = Model.new(app)
    for index in 0..app.timeline.entries.size {
      labels = expected.must_follow_labels(app, index)
      by_years += labels.count(label => label.ends_with("(years)"))
      by_walls += labels.count(label => not label.ends_with("(years)"))

      app.screen = :timeline(index)
      note = if labels.is_empty() { "" } else { "Must follow {labels.join(", ")}." }
      expect play(edit app, "", (300, 24)).lines()[21].trim() == note
    }
  }

  expect by_walls > 100 and by_years > 100
}

test "w finds an order, even where the dates contradict the matches" {
  set_time_limit(120s)
  var contradictions = 0
  for seed in 0..100 {
    var app = model.random_dig(seed), rng = random.new(seed), contexts = app.dig.contexts()
    model.match_carelessly(edit app, edit rng, mistakes: 1 + seed % 3)
    rng.shuffle(edit contexts)
    for context in contexts { app.name_event(context, :flood) }
    chronology = app.chronology()
    if contexts.any(context => chronology.years.of_layer(context)?.is_contradictory() == true) {
      contradictions += 1
    }

    app.reorder_timeline(0)
    expect not app.timeline.has_marks(chronology)
  }

  expect contradictions >= 10
}

test "the entries' dates have no say in the marks, or in what w does" {
  seed = each(0..8)
  var app = random_timeline(seed), redated = copy app, rng = random.new(seed)
  for index in 0..app.timeline.entries.size {
    date = Date { year: rng.below(601), margin: Margin.all[rng.below(Margin.all.size)] }
    redated.timeline.set_date(index, if rng.below(4) == 0 { none } else { date })
  }

  expect marks(redated) == marks(app)
  app.reorder_timeline(0)
  redated.reorder_timeline(0)
  expect redated.timeline.entries.map(entry => entry.context)
    == app.timeline.entries.map(entry => entry.context)
}

// For each entry, the layers of those that it must follow and is listed before.
fn marks(app: App) -> List<List<Context>> {
  chronology = app.chronology()
  List.filled_by(app.timeline.entries.size, index => {
    app.timeline.overtaken_by(index, chronology).map(entry => entry.context)
  })
}

test "if the matches are right, rightly named events in their true order are never marked" {
  set_time_limit(120s)
  var late_rubble = 0
  for seed in 0..200 {
    var app = model.random_dig(seed), rng = random.new(seed)
    model.match_rightly(edit app, edit rng, odds: 1 + seed % 4)

    // The entries for one event are in any order.
    var contexts = app.dig.contexts()
    rng.shuffle(edit contexts)
    for entry in model.true_timeline(app.dig.town, contexts, has_repeats: true) {
      _ = app.timeline.name(entry.context, entry.kind)
    }

    chronology = app.chronology()
    expect chronology.strata.looped is none and app.timeline.entries.size > 0
    for index, entry in app.timeline.entries {
      expect app.timeline.overtaken_by(index, chronology) == []
      if app.dig.layer(entry.context).material == :rubble {
        year = score.shown_by(app.dig.town, entry.context)?.year
        later = app.timeline.entries[index..].filter(
          other => score.shown_by(app.dig.town, other.context)?.year != year
        )
        late_rubble += later.count(
          other => chronology.years.is_before(other.context, entry.context)
        )
      }
    }
  }

  // Some buildings fell in years after those of a later event, and would be marked if rubble
  // counted.
  expect late_rubble > 0
}

// ## Notes that are too long for one line

// Digs that many trenches of one square in town 206, down to the gravel.
fn dug(trenches: Int) -> App {
  var app = three_trenches()
  for _ in 3..trenches { sample_dig.add_trench(edit app) }
  app
}

// Returns the note's lines, which are the last above the two rows at the bottom.
fn note_in(screen: Str) -> List<Text> {
  lines = screen.lines()[..screen.lines().size - 2]
  first = lines.find_where(line => line.contains("Must follow")) else return []
  lines[first..].map(line => "{line.strip_prefix("     ") else panic("it isn't indented")}")
}

test "a note of eight entries takes two lines, and parts no entry from its (years)" {
  var app = dug(4)
  for label in ["A9", "B6", "B8", "C4", "C9", "A7", "A10", "D11"] { _ = on(edit app, label, "s") }
  expect app.dig.funds == 8
  _ = play(edit app, "ey")
  _ = on(edit app, "C3", "a2")
  for label in ["A7", "A8", "A9", "A10", "D11", "D12", "D13", "C9"] {
    _ = on(edit app, label, "a4")
  }

  expect note_in(on(edit app, "C3", "v")) == [
    "Must follow A7 (years), A8 (years), A9 (years), A10 (years), D11 (years),",
    "D12 (years), D13 (years), C9.",
  ]
}

test "a note of 54 entries takes three lines, and counts those that it doesn't name" {
  var app = dug(5)
  expect app.dig.funds == 51
  for label in ["B1", "C1", "D1", "E1"] { _ = toggle(edit app, "A1", label) }
  _ = on(edit app, "A1", "a4")
  for context in app.dig.contexts().filter(context => app.dig.number(context) > 1) {
    _ = on(edit app, app.dig.label(context), "a4")
  }

  screen = on(edit app, "A1", "v")
  note = note_in(screen)
  expect note.size == 3 and note[0].starts_with("Must follow A2, A3, A4,")
  text = note.join(" ")
  (named, some(rest)) = text.cut_text(" and ") else panic("it doesn't count the rest")
  expect rest == "{54 - named.split(',').count()} more."
  expect screen.contains("Younger than A2.") and screen.contains("Matched with B1, C1, D1, E1.")
  expect screen.lines()[3].starts_with(" 1 Flood            undated   A1  !")
}

// Samples and matches some of the layers of five trenches, and lists them all in any order.
fn jumbled_timeline(seed: Int) -> App {
  var app = dug(5), rng = random.new(seed), contexts = app.dig.contexts()
  app.dig.end_season()
  for context in rng.sample(contexts, 18) {
    app.dig.send_sample(app.dig.spots(context)[0]) catch _ {}
  }

  app.dig.end_season()
  model.match_rightly(edit app, edit rng, odds: 30)
  rng.shuffle(edit contexts)

  // With the youngest first, each must follow as many as it can.
  if seed % 2 == 0 { contexts.sort_by(context => -context.layer) }
  for context in contexts { app.name_event(context, :flood) }
  app
}

// Words a note that names just the first `count` of the labels.
fn naming(labels: [Text], count: Size) -> Text {
  ending = if count == labels.size { "." } else { " and {labels.size - count} more." }
  "Must follow {labels[..count].join(", ")}{ending}"
}

fn check_note(note: [Text], labels: [Text], width: Size) {
  text = note.join(" ")
  count = text.split(',').count()
  expect note.size <= 3 and text == naming(labels, count)

  // A line ends only between entries, and only if the next won't fit.
  for index in 1..note.size {
    next = note[index].cut(',').0.size + if note[index].has(',') { 1 } else { 0 }
    expect note[index - 1].ends_with(",") and note[index - 1].size + 1 + next > width
  }

  // Entries are left out only if the last line has no room for another.
  if count < labels.size {
    expect note.size == 3 and note[2].size + naming(labels, count + 1).size - text.size > width
  }
}

test "a note names all the entries that fit, counts the rest, and hides nothing else" {
  set_time_limit(120s)
  var shapes = Set<(Size, Bool)>()
  for seed, size in [(80, 24), (81, 24), (82, 25), (83, 30), (87, 24), (120, 44)] {
    var app = jumbled_timeline(seed)
    (expected, count) = (Model.new(app), app.timeline.entries.size)
    for index in 0..count {
      labels = expected.must_follow_labels(app, index)
      app.screen = :timeline(index)
      screen = play(edit app, "", size)
      note = note_in(screen)
      if labels.is_empty() { expect note.is_empty() } else { check_note(note, labels, size.0 - 5) }
      _ = shapes.add((note.size, screen.contains(" more.")))

      // The menu that names an event has the same four rows about the layer.
      top = size.1 - 7 - max(note.size, 1)
      lines = screen.lines()
      expect lines[top].contains(" {index + 1} of {count} ")
      expect lines[top + 1..top + 5].map(line => line.trim_end())
        == play(edit app, "c", size).lines()[3..7].map(line => line.trim_end())
      expect lines[3..top].any(line => line.trim_start().starts_with("{index + 1} Flood"))
    }
  }

  // There were notes of every length, and some that had to count.
  expect shapes == Set.of([(0, false), (1, false), (2, false), (3, false), (3, true)])
}
