// How the layers' years put the timeline in order.
import ./app { App }
import ./keyboard { play }
import ./sample_dig { on, rows, sampled, toggle }
import ./timeline { Date }
import ./town { Kind }

const five_samples: [Str; 5] = ["A9", "B6", "B8", "C4", "C9"]

fn dated() -> App {
  var app = sampled(five_samples)
  _ = play(edit app, "ey")
  expect app.notice.ends_with("A9 c. 167, B6 c. 369, B8 c. 182, C4 c. 395, C9 c. 235.")
  app
}

fn name(edit app: App, entries: [(Str, Kind)]) {
  for (label, kind) in entries { _ = on(edit app, label, "a{Int(kind) + 1}") }
}

fn is_between(edit app: App, label: Str, first: Int, last: Int) -> Bool {
  on(edit app, label).contains("Laid between {first} and {last}.")
}

fn rows_after_w(edit app: App) -> List<Text> {
  _ = on(edit app, "A1", "vw")
  rows(app)
}

test "a mark comes when the lab reports, and stays however the entries are dated" {
  var app = sampled(five_samples)
  name(edit app, [("B8", :fire), ("A9", :flood)])
  expect rows(app) == ["B8", "A9"]

  _ = on(edit app, "A1", "ey")
  expect is_between(edit app, "A9", 144, 197) and is_between(edit app, "B8", 242, 399)
  expect rows(app) == ["!B8 Must follow A9 (years).", "A9"]

  expect on(edit app, "B8", "v" + "H".repeat(13)).contains(" 0 ±50")
  expect on(edit app, "A9", "v" + "L".repeat(13)).contains("600 ±50")
  expect rows(app) == ["!B8 Must follow A9 (years).", "A9"]
  expect rows_after_w(edit app) == ["A9", "B8"]
  expect app.timeline.entries.map(entry => entry.date)
    == [Date { year: 600, margin: :loose }, Date { year: 0, margin: :loose }]
}

test "the notes keep one list, and years that overlap say nothing" {
  var app = dated()
  name(edit app, [("B6", :flood), ("B9", :flood), ("A9", :flood), ("B8", :fire)])
  expect rows(app) == ["!B6 Must follow B9, A9 (years), B8.", "B9", "A9", "B8"]
  expect is_between(edit app, "B9", 144, 399)
  expect rows_after_w(edit app) == ["B9", "A9", "B8", "B6"]
  expect play(edit app, "Sy").contains("Events +40   Order +26")
}

test "w takes the first entry that needn't follow any, by the walls or the years" {
  var app = dated()
  name(edit app, [("C3", :shrine), ("B8", :fire), ("C9", :house), ("A9", :flood)])
  expect rows(app) == [
    "!C3 Must follow C9, A9 (years).",
    "!B8 Must follow A9 (years).",
    "!C9 Must follow A9 (years).",
    "A9",
  ]
  expect is_between(edit app, "C9", 205, 265)
  expect rows_after_w(edit app) == ["A9", "B8", "C9", "C3"]
}

test "one match narrows the years, and another puts the layer under this one" {
  var app = dated()
  name(edit app, [("A6", :flood), ("C9", :house)])
  expect is_between(edit app, "A6", 144, 600) and rows(app) == ["A6", "C9"]

  _ = toggle(edit app, "A6", "B6")
  expect is_between(edit app, "A6", 339, 399)
  expect rows(app) == ["!A6 Must follow C9 (years).", "C9"]

  _ = toggle(edit app, "A6", "C5")
  expect rows(app) == ["!A6 Must follow C9.", "C9"]
}

test "while there's a loop, the order goes by the years without any matches" {
  var app = dated()
  name(edit app, [("A6", :flood), ("C9", :house), ("A9", :flood)])
  _ = toggle(edit app, "A6", "B6")
  expect rows(app) == ["!A6 Must follow C9 (years), A9.", "!C9 Must follow A9 (years).", "A9"]

  expect toggle(edit app, "A10", "B3").contains("Your matches put A6 under itself.")
  expect is_between(edit app, "A6", 144, 600)
  expect rows(app) == ["!A6 Must follow A9.", "!C9 Must follow A9 (years).", "A9"]
  expect rows_after_w(edit app) == ["A9", "A6", "C9"]
}

test "only the walls place gravel and topsoil" {
  var app = dated()
  name(edit app, [("B1", :flood), ("C9", :house), ("A11", :flood)])
  expect rows(app) == ["B1", "C9", "A11"]
  expect rows_after_w(edit app) == ["B1", "C9", "A11"]
}

test "years that share just one year say nothing, and years that share none do" {
  var app = sampled(five_samples)
  _ = on(edit app, "C9", "hht\r" + "d".repeat(25))
  for label in ["A7", "A10", "D11"] { _ = on(edit app, label, "s") }
  expect app.dig.funds == 8
  _ = play(edit app, "ey")

  name(edit app, [("D11", :flood), ("A10", :flood), ("C3", :shrine), ("A7", :flood)])
  expect is_between(edit app, "D11", 155, 215) and is_between(edit app, "A10", 95, 155)
  expect is_between(edit app, "C3", 365, 600) and is_between(edit app, "A7", 304, 364)
  expect rows(app) == ["D11", "A10", "!C3 Must follow A7 (years).", "A7"]
  expect rows_after_w(edit app) == ["D11", "A10", "A7", "C3"]
}

test "a pottery that's named from ash needn't follow by the years either" {
  var app = dated()
  name(edit app, [("B8", :pottery), ("A9", :flood)])
  expect rows(app) == ["B8", "A9"]
}

test "a layer whose dates contradict the matches is placed only by the walls" {
  var app = dated()
  name(edit app, [("C3", :shrine), ("B6", :flood), ("C9", :house), ("A9", :flood)])
  _ = toggle(edit app, "B3", "A10")
  for label in ["A9", "B6"] {
    expect on(edit app, label).contains("The dates contradict your matches.")
  }

  expect rows(app) == ["!C3 Must follow C9.", "B6", "C9", "A9"]
  expect rows_after_w(edit app) == ["B6", "C9", "C3", "A9"]
}
