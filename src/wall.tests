// The wall's burrows, and the layers' numbers that have to make way for them.
import ./app { App }
import ./sample_dig { on }
import ./view { play }

test "town 0's long trench shows all of its burrow, and the numbers beside it" {
  var app = App.new(0)
  _ = play(edit app, "hk".repeat(9) + "jtlllllll\r" + "D".repeat(30))
  expect app.dig.funds == 24
  expect on(edit app, "A13").contains("Laid between 96 and 600.")

  for spot in app.dig.contexts().flat_map(context => app.dig.spots(context)) {
    var moved = App { ..app, cursor: spot }
    lines = play(edit moved, "").lines()[3..14].map(line => (line + " ".repeat(80)).char_list())
    east = lines.map(line => line[72..76].map(char => "{char}").join(""))
    for down, spit in east { expect spit.contains("()") == (1 <= down <= 8) }
    if spot.square.x != 7 { expect east[2].ends_with("()5") and east[9] == "┬13─" }
  }
}
