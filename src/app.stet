// A game in progress: the dig, and where the player is looking. This module knows nothing about
// keys or drawing.
import ./dig { Dig, Refusal, TrenchId }
import ./ground { Level, Spot }
import ./simulation/simulation
import ./site { Area, Square }

pub type Screen = site | staking(from: Square) | confirming_season

pub data App {
  dig: Dig,
  screen: Screen = :site,
  cursor: Spot,
  // The trench that the cursor was last in.
  trench: TrenchId? = none,
  // What came of the last key.
  notice: Text = "",
}

pub fn App.new(seed: Int) -> App {
  town = simulation.run(seed)
  cursor = town.ground.surface(Square { x: site.width / 2, y: site.height / 2 })
  App { dig: Dig.new(town), cursor }
}

fn App.refuse(edit self, refusal: Refusal) { @notice = refusal.message }

// Goes to the nearest spit that has been dug in that square, or to its grass.
fn App.go_to(edit self, square: Square, level: Int) {
  top = @dig.town.ground.surface(square).level
  @cursor = Spot { square, level: min(max(level, @dig.floor(square)), top) }
  @trench = @dig.trench_at(square) else @trench
}

pub fn App.move_on_plan(edit self, east: Int, south: Int) {
  @go_to(@cursor.square.moved(east, south) else return, level: 0)
}

pub fn App.start_trench(edit self) {
  if @dig.is_over() { return @refuse(:fieldwork_over) }
  @screen = :staking(@cursor.square)
}

// The line runs from where it was started, along whichever way the cursor has gone farther.
pub fn App.staked_line(self, from: Square) -> Area {
  to = @cursor.square
  is_east_west = (to.x - from.x).abs() >= (to.y - from.y).abs()
  Area.between(
    from,
    if is_east_west { Square { ..to, y: from.y } } else { Square { ..to, x: from.x } },
  )
}

pub fn App.finish_trench(edit self, from: Square) {
  trench = @dig.open_trench(@staked_line(from)) catch refusal { return @refuse(refusal) }
  @screen = :site
  @go_to(from, level: 0)
  @notice = "Trench {dig.trench_name(trench)} is laid out. Dig here with d, or all along it with D."
}

// Digs one spit under the cursor.
pub fn App.dig_here(edit self) { @dig_squares([@cursor.square]) }

// Takes a spit off the highest part of the trench's floor.
pub fn App.dig_across(edit self) {
  trench = @dig.trench_at(@cursor.square) else return @refuse(:outside_trench)
  squares = @dig.highest_squares(trench)
  if squares.is_empty() { return @refuse(:at_bottom) }
  @dig_squares(squares)
}

fn App.dig_squares(edit self, squares: [Square]) {
  var news = List<Text>()
  for square in squares {
    known = @dig.trenches.sum(trench => trench.layers.size)
    spot = @dig.dig_spit(square) catch refusal {
      news = [refusal.message]
      break
    }

    if @dig.trenches.sum(trench => trench.layers.size) > known
        and @dig.context_at(spot) is some(context) {
      news.insert(0, "New: {@dig.label(context)}, {@dig.layer(context).name()}.")
    }

    for find in @dig.town.ground.at(spot).finds {
      news.push_unique("Found: {@dig.town.finds[find].name()}.")
    }
  }

  @notice = news.join(" ")
  @go_to(@cursor.square, level: 0)
}

pub fn App.ask_to_end_season(edit self) {
  if @dig.is_over() { return @refuse(:fieldwork_over) }
  @screen = :confirming_season
}

pub fn App.end_season(edit self) {
  @screen = :site
  @dig.end_season() catch refusal { return @refuse(refusal) }
  @notice = if @dig.is_over() { "The digging is over." } else { "Season {@dig.season} begins." }
}
