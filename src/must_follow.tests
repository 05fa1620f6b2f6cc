// The "Must follow" note, when it's too long for one line.
import random
import ./app { App }
import ./keyboard { play }
import ./model { Model }
import ./sample_dig { on, toggle }

// Digs that many trenches of one square in town 206, down to the gravel.
fn dug(trenches: Int) -> App {
  var app = sample_dig.three_trenches()
  for _ in 3..trenches { sample_dig.add_trench(edit app) }
  app
}

// Returns the note's lines, which are the last above the two rows at the bottom.
fn note_in(screen: Str) -> List<Text> {
  lines = screen.lines()[..screen.lines().size - 2]
  first = lines.find_where(line => line.contains("Must follow")) else return []
  lines[first..].map(line => "{line.strip_prefix("     ") else panic("it isn't indented")}")
}

test "a note of eight entries takes two lines, and parts no entry from its (years)" {
  var app = dug(4)
  for label in ["A9", "B6", "B8", "C4", "C9", "A7", "A10", "D11"] { _ = on(edit app, label, "s") }
  expect app.dig.funds == 8
  _ = play(edit app, "ey")
  _ = on(edit app, "C3", "a2")
  for label in ["A7", "A8", "A9", "A10", "D11", "D12", "D13", "C9"] {
    _ = on(edit app, label, "a4")
  }

  expect note_in(on(edit app, "C3", "v")) == [
    "Must follow A7 (years), A8 (years), A9 (years), A10 (years), D11 (years),",
    "D12 (years), D13 (years), C9.",
  ]
}

test "a note of 54 entries takes three lines, and counts those that it doesn't name" {
  var app = dug(5)
  expect app.dig.funds == 51
  for label in ["B1", "C1", "D1", "E1"] { _ = toggle(edit app, "A1", label) }
  _ = on(edit app, "A1", "a4")
  for context in app.dig.contexts().filter(context => app.dig.number(context) > 1) {
    _ = on(edit app, app.dig.label(context), "a4")
  }

  screen = on(edit app, "A1", "v")
  note = note_in(screen)
  expect note.size == 3 and note[0].starts_with("Must follow A2, A3, A4,")
  text = note.join(" ")
  (named, some(rest)) = text.cut_text(" and ") else panic("it doesn't count the rest")
  expect rest == "{54 - named.split(',').count()} more."
  expect screen.contains("Younger than A2.") and screen.contains("Matched with B1, C1, D1, E1.")
  expect screen.lines()[3].starts_with(" 1 Flood            undated   A1  !")
}

// Samples and matches some of the layers of five trenches, and lists them all in any order.
fn jumbled_timeline(seed: Int) -> App {
  var app = dug(5), rng = random.new(seed), contexts = app.dig.contexts()
  app.dig.end_season()
  for context in rng.sample(contexts, 18) {
    app.dig.send_sample(app.dig.spots(context)[0]) catch _ {}
  }

  app.dig.end_season()
  model.match_rightly(edit app, edit rng, odds: 30)
  rng.shuffle(edit contexts)

  // With the youngest first, each must follow as many as it can.
  if seed % 2 == 0 { contexts.sort_by(context => -context.layer) }
  for context in contexts { app.name_event(context, :flood) }
  app
}

// Words a note that names just the first `count` of the labels.
fn naming(labels: [Text], count: Size) -> Text {
  ending = if count == labels.size { "." } else { " and {labels.size - count} more." }
  "Must follow {labels[..count].join(", ")}{ending}"
}

fn check_note(note: [Text], labels: [Text], width: Size) {
  text = note.join(" ")
  count = text.split(',').count()
  expect note.size <= 3 and text == naming(labels, count)

  // A line ends only between entries, and only if the next won't fit.
  for index in 1..note.size {
    next = note[index].cut(',').0.size + if note[index].has(',') { 1 } else { 0 }
    expect note[index - 1].ends_with(",") and note[index - 1].size + 1 + next > width
  }

  // Entries are left out only if the last line has no room for another.
  if count < labels.size {
    expect note.size == 3 and note[2].size + naming(labels, count + 1).size - text.size > width
  }
}

test "a note names all the entries that fit, counts the rest, and hides nothing else" {
  set_time_limit(120s)
  var shapes = Set<(Size, Bool)>()
  for seed, size in [(80, 24), (81, 24), (82, 25), (83, 30), (87, 24), (120, 44)] {
    var app = jumbled_timeline(seed)
    (expected, count) = (Model.new(app), app.timeline.entries.size)
    for index in 0..count {
      labels = expected.must_follow_labels(app, index)
      app.screen = :timeline(index)
      screen = play(edit app, "", size)
      note = note_in(screen)
      if labels.is_empty() { expect note.is_empty() } else { check_note(note, labels, size.0 - 5) }
      _ = shapes.add((note.size, screen.contains(" more.")))

      // The menu that names an event has the same four rows about the layer.
      top = size.1 - 7 - max(note.size, 1)
      lines = screen.lines()
      expect lines[top].contains(" {index + 1} of {count} ")
      expect lines[top + 1..top + 5].map(line => line.trim_end())
        == play(edit app, "c", size).lines()[3..7].map(line => line.trim_end())
      expect lines[3..top].any(line => line.trim_start().starts_with("{index + 1} Flood"))
    }
  }

  // There were notes of every length, and some that had to count.
  expect shapes == Set.of([(0, false), (1, false), (2, false), (3, false), (3, true)])
}
