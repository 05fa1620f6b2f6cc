// The marks on a timeline that's out of order, and the key that mends it.
import random
import ./app { App }
import ./dig { Context }
import ./keyboard { play }
import ./model { Model }
import ./sample_dig { on, rows, three_trenches, toggle }
import ./score
import ./screen_text { match_rows }
import ./timeline { Date, Entry, Margin }
import ./town { Kind }

fn six_entries() -> App {
  var app = three_trenches()
  for (label, kind) in [("C3", 2), ("B7", 1), ("A8", 1), ("B8", 5), ("A9", 4), ("B9", 4)] {
    _ = on(edit app, label, "a{kind}")
  }

  app
}

test "an entry is marked if it's listed before one whose layer is under its own" {
  var app = six_entries()
  expect rows(app) == ["C3", "B7", "!A8 Must follow A9.", "!B8 Must follow B9.", "A9", "B9"]

  for chosen in ["B6", "C5"] { _ = toggle(edit app, "A6", chosen) }
  expect rows(app)[..3] == ["!C3 Must follow B7, A8, B8, A9, B9.", "B7", "!A8 Must follow A9."]

  // Its notes leave out those that it does follow.
  _ = on(edit app, "C3", "vJJ")
  expect rows(app)[2] == "!C3 Must follow B8, A9, B9."
  expect play(edit app, "Sy").contains("POINTS OUT OF")
}

test "a pottery that's named from ash needn't follow anything" {
  var app = six_entries()
  _ = on(edit app, "B8", "a3")
  _ = on(edit app, "A8", "a3")
  expect rows(app) == ["C3", "B7", "!A8 Must follow A9.", "B8", "A9", "B9"]
}

test "while there's a loop, the order ignores all matches" {
  var app = six_entries()
  unmatched = rows(app)
  for (label, chosen) in [("A6", "B6"), ("A6", "C5"), ("A10", "B3")] {
    _ = toggle(edit app, label, chosen)
  }

  expect rows(app) == unmatched
}

test "w puts the entries in an order that the layers allow, and keeps the same one selected" {
  var app = six_entries()
  for chosen in ["B6", "C5"] { _ = toggle(edit app, "A6", chosen) }
  marked = on(edit app, "B8", "v")
  expect marked.contains("4 of 6") and marked.contains("Press w")

  screen = play(edit app, "w")
  expect screen.contains("5 of 6") and not screen.contains("!")
  expect rows(app) == ["B7", "A9", "A8", "B9", "B8", "C3"]
  expect play(edit app, "Sy").contains("Events +60   Order +44")
  expect match_rows(on(edit app, "A6", "m")) == ["✓ B6", "✓ C5"]
}

// Names about half of the layers at random, in any order, and dates some of them.
fn random_timeline(seed: Int) -> App {
  var app = model.random_dig(seed), rng = random.new(seed)
  model.match_carelessly(edit app, edit rng, mistakes: seed % 3)
  contexts = app.dig.contexts()
  for context in rng.sample(contexts, contexts.size / 2) {
    app.name_event(context, Kind.all[rng.below(Kind.all.size)])
    if rng.below(2) == 0 { _ = play(edit app, "lL") }
  }

  app
}

test "the marks agree with the model" {
  app = random_timeline(each(0..20))
  (strata, dating, expected) = (app.strata(), app.dating(), Model.new(app))
  for index in 0..app.timeline.entries.size {
    expect app.timeline.overtaken_by(index, app.dig, strata, dating)
      == expected.overtaken_by(app, index)
  }
}

test "w agrees with the model, leaves no mark, and has nothing to do a second time" {
  var app = random_timeline(each(0..20))
  expected = Model.new(app)
  selected = app.timeline.entries.size / 3
  entry = app.timeline.entries[selected]
  var left = copy app.timeline.entries, taken = List<Entry>()
  while left.first_where(one => not left.any(other => expected.must_follow(app.dig, one, other)))
      is some(next) {
    taken.push(next)
    left = left.filter(other => other != next)
  }

  app.screen = :timeline(selected)
  screen = play(edit app, "w")
  expect left.is_empty() and app.timeline.entries == taken and not screen.contains("!")
  expect app.screen is :timeline(index) and taken[index] == entry
  expect play(edit app, "w") == screen and app.timeline.entries == taken
}

test "the notes agree with the model, and add (years) just where the walls don't say so" {
  set_time_limit(120s)
  var by_walls = 0, by_years = 0
  for seed in 0..20 {
    var app = random_timeline(seed)
    expected = Model.new(app)
    for index in 0..app.timeline.entries.size {
      labels = expected.must_follow_labels(app, index)
      by_years += labels.count(label => label.ends_with("(years)"))
      by_walls += labels.count(label => not label.ends_with("(years)"))

      app.screen = :timeline(index)
      note = if labels.is_empty() { "" } else { "Must follow {labels.join(", ")}." }
      expect play(edit app, "", (300, 24)).lines()[21].trim() == note
    }
  }

  expect by_walls > 100 and by_years > 100
}

test "w finds an order, even where the dates contradict the matches" {
  set_time_limit(120s)
  var contradictions = 0
  for seed in 0..100 {
    var app = model.random_dig(seed), rng = random.new(seed), contexts = app.dig.contexts()
    model.match_carelessly(edit app, edit rng, mistakes: 1 + seed % 3)
    rng.shuffle(edit contexts)
    for context in contexts { app.name_event(context, :flood) }
    (strata, dating) = (app.strata(), app.dating())
    if contexts.any(context => dating.of_layer(context)?.is_contradictory() == true) {
      contradictions += 1
    }

    app.reorder_timeline(0)
    expect not app.timeline.has_marks(app.dig, strata, dating)
  }

  expect contradictions >= 10
}

test "the entries' dates have no say in the marks, or in what w does" {
  seed = each(0..8)
  var app = random_timeline(seed), redated = copy app, rng = random.new(seed)
  for index in 0..app.timeline.entries.size {
    date = Date { year: rng.below(601), margin: Margin.all[rng.below(Margin.all.size)] }
    redated.timeline.set_date(index, if rng.below(4) == 0 { none } else { date })
  }

  expect marks(redated) == marks(app)
  app.reorder_timeline(0)
  redated.reorder_timeline(0)
  expect redated.timeline.entries.map(entry => entry.context)
    == app.timeline.entries.map(entry => entry.context)
}

// For each entry, the layers of those that it must follow and is listed before.
fn marks(app: App) -> List<List<Context>> {
  (strata, dating) = (app.strata(), app.dating())
  List.filled_by(app.timeline.entries.size, index => {
    app.timeline.overtaken_by(index, app.dig, strata, dating).map(entry => entry.context)
  })
}

test "if the matches are right, rightly named events in their true order are never marked" {
  set_time_limit(120s)
  var late_rubble = 0
  for seed in 0..200 {
    var app = model.random_dig(seed), rng = random.new(seed)
    model.match_rightly(edit app, edit rng, odds: 1 + seed % 4)

    // The entries for one event are in any order.
    var contexts = app.dig.contexts()
    rng.shuffle(edit contexts)
    for entry in model.true_timeline(app.dig.town, contexts, has_repeats: true) {
      _ = app.timeline.name(entry.context, entry.kind)
    }

    (strata, dating) = (app.strata(), app.dating())
    expect strata.looped is none and app.timeline.entries.size > 0
    for index, entry in app.timeline.entries {
      expect app.timeline.overtaken_by(index, app.dig, strata, dating) == []
      if app.dig.layer(entry.context).material == :rubble {
        year = score.shown_by(app.dig.town, entry.context)?.year
        later = app.timeline.entries[index..].filter(
          other => score.shown_by(app.dig.town, other.context)?.year != year
        )
        late_rubble += later.count(other => dating.is_before(other.context, entry.context))
      }
    }
  }

  // Some buildings fell in years after those of a later event, and would be marked if rubble
  // counted.
  expect late_rubble > 0
}
