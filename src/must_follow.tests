// The "Must follow" note, when it's too long for one line.
import ./app { App }
import ./sample_dig { on, toggle }
import ./view { play }

// Digs that many trenches of one square in town 206, down to the gravel.
fn dug(trenches: Int) -> App {
  var app = sample_dig.three_trenches()
  for _ in 3..trenches { _ = play(edit app, "\thht\r" + "d".repeat(25)) }
  app
}

// Returns the note's lines, which are the last above the two rows at the bottom.
fn note_in(screen: Str) -> List<Text> {
  lines = screen.lines()[..screen.lines().size - 2]
  first = lines.find_where(line => line.contains("Must follow")) else return []
  lines[first..].map(line => "{line.strip_prefix("     ") else panic("it isn't indented")}")
}

test "a note of eight entries takes two lines, and parts no entry from its (years)" {
  var app = dug(4)
  for label in ["A9", "B6", "B8", "C4", "C9", "A7", "A10", "D11"] { _ = on(edit app, label, "s") }
  expect app.dig.funds == 8
  _ = play(edit app, "ey")
  _ = on(edit app, "C3", "a2")
  for label in ["A7", "A8", "A9", "A10", "D11", "D12", "D13", "C9"] {
    _ = on(edit app, label, "a4")
  }

  expect note_in(on(edit app, "C3", "v")) == [
    "Must follow A7 (years), A8 (years), A9 (years), A10 (years), D11 (years),",
    "D12 (years), D13 (years), C9.",
  ]
}

test "a note of 54 entries takes three lines, and counts those that it doesn't name" {
  var app = dug(5)
  expect app.dig.funds == 51
  for label in ["B1", "C1", "D1", "E1"] { _ = toggle(edit app, "A1", label) }
  _ = on(edit app, "A1", "a4")
  for context in app.dig.contexts().filter(context => app.dig.number(context) > 1) {
    _ = on(edit app, app.dig.label(context), "a4")
  }

  screen = on(edit app, "A1", "v")
  note = note_in(screen)
  expect note.size == 3 and note[0].starts_with("Must follow A2, A3, A4,")
  text = note.join(" ")
  (named, some(rest)) = text.cut_text(" and ") else panic("it doesn't count the rest")
  expect rest == "{54 - named.split(',').count()} more."
  expect screen.contains("Younger than A2.") and screen.contains("Matched with B1, C1, D1, E1.")
  expect screen.lines()[3].starts_with(" 1 Flood            undated   A1  !")
}
