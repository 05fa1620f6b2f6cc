// A game in progress: the dig, and where the player is looking. This module knows nothing about
// keys or drawing.
part timeline_editor, match_editor, review

import bytes { Bytes }
import ./chronology { Chronology }
import ./culture
import ./dig { Context, Dig, Refusal, TrenchId }
import ./ground { FindId, Spot }
import ./matches { Matches }
import ./score { Score }
import ./simulation/simulation
import ./site { Area, Square }
import ./strata { Strata }
import ./timeline { Date, GuessedYear, Margin, Timeline }
import ./town { EventId, Kind }

pub table Page | title: Str {
  keys         | "Keys"
  layers       | "Layers"
  dating       | "Dating"
  styles       | "Rulers and styles"
  scoring      | "Scoring"
  matching     | "Matching"
}

pub type Screen =
  | site
  | staking(from: Square)
  | confirming_season
  | finds(selected: Size)
  | naming(Context)
  | timeline(selected: Size)
  | confirming_submission(selected: Size)
  | results(selected: Size)
  | replay(event: EventId, is_playing: Bool)
  | matching(selected: Size)

// What the arrow keys move over.
pub type Focus = plan | wall

pub data App {
  dig: Dig,
  timeline: Timeline = Timeline.new(),
  is_submitted: Bool = false,
  screen: Screen = :site,
  // The handbook opens over any screen.
  handbook: Page? = none,
  focus: Focus = :plan,
  cursor: Spot,
  // The trench that the cursor was last in.
  trench: TrenchId? = none,
  // What came of the last key.
  notice: Text = "",
  matches: Matches = Matches.new(),
}

pub App is Bytes { is_saved = true }

// The answers are shown only once the timeline is in, and by then the digging and editing are over.
pub spec fn App.is_fair(self) -> Bool {
  match @screen {
    :results(_) | :replay(_, _) => @is_submitted and @dig.season > dig.seasons
    :naming(_) | :timeline(_) | :confirming_submission(_) => not @is_submitted
    :site | :staking(_) | :confirming_season | :finds(_) | :matching(_) =>
      not @is_submitted or @dig.season > dig.seasons
  }
}

pub fn App.new(seed: Int) -> App {
  claim result.dig.town.is_explained() and result.dig.town.has_true_layers()
  claim result.is_fair() and not result.is_submitted

  town = simulation.run(seed)
  cursor = town.ground.surface(Square { x: site.width / 2, y: site.height / 2 })
  App { dig: Dig.new(seed, town), cursor }
}

pub fn App.chronology(self) -> Chronology { Chronology.new(@dig, @matches) }

// This is the quicker part of that, for what needs no years.
pub fn App.strata(self) -> Strata { Strata.new(@dig, @matches) }

fn App.refuse(edit self, refusal: Refusal) { @notice = refusal.message }

// Goes to the nearest spit that has been dug in that square, or to its grass.
fn App.go_to(edit self, square: Square, level: Int) {
  top = @dig.town.ground.surface(square).level
  @cursor = Spot { square, level: min(max(level, @dig.floor(square)), top) }
  @trench = @dig.trench_at(square) else @trench
}

pub fn App.move_on_plan(edit self, east: Int, south: Int) {
  @go_to(@cursor.square.moved(east, south) else return, level: 0)
}

// Returns the layer under the cursor, if that spit has been dug.
pub fn App.context(self) -> Context? { @dig.context_at(@cursor) }

pub fn App.move_on_wall(edit self, along: Int, down: Int) {
  trench = @dig.trench_at(@cursor.square) else return
  squares = @dig.trenches[trench].area.squares()
  index = squares.find(@cursor.square) else panic("the cursor is in this trench")
  @go_to(squares.get(index + along) else return, @cursor.level - down)
}

// Going to the wall from outside a trench takes the cursor back to the current one.
pub fn App.switch_focus(edit self) {
  if @focus == :wall {
    @focus = :plan
    return
  }

  trench = @trench else return @refuse(:outside_trench)
  area = @dig.trenches[trench].area
  if not area.has(@cursor.square) { @go_to(area.first, level: 0) }
  @focus = :wall
}

pub fn App.next_trench(edit self) {
  trench = @trench else return @refuse(:outside_trench)
  @go_to(@dig.trenches[(trench + 1) % @dig.trenches.size].area.first, level: 0)
}

pub fn App.start_trench(edit self) {
  if @dig.is_over() { return @refuse(:fieldwork_over) }
  @focus = :plan
  @screen = :staking(@cursor.square)
}

// The line runs from where it was started, along whichever way the cursor has gone farther.
pub fn App.staked_line(self, from: Square) -> Area {
  to = @cursor.square
  is_east_west = (to.x - from.x).abs() >= (to.y - from.y).abs()
  Area.between(
    from,
    if is_east_west { Square { ..to, y: from.y } } else { Square { ..to, x: from.x } },
  )
}

pub fn App.finish_trench(edit self, from: Square) {
  trench = @dig.open_trench(@staked_line(from)) catch refusal { return @refuse(refusal) }
  @screen = :site
  @focus = :wall
  @go_to(from, level: 0)
  @notice = "Trench {dig.trench_name(trench)} is laid out. Dig here with d, or all along it with D."
}

// Digs one spit under the cursor.
pub fn App.dig_here(edit self) {
  trench = @dig.trench_at(@cursor.square) else return @refuse(:outside_trench)
  @dig_squares(trench, [@cursor.square])
}

// Takes a spit off the highest part of the trench's floor.
pub fn App.dig_across(edit self) {
  trench = @dig.trench_at(@cursor.square) else return @refuse(:outside_trench)
  squares = @dig.highest_squares(trench)
  if squares.is_empty() { return @refuse(:at_bottom) }
  @dig_squares(trench, squares)
}

fn App.dig_squares(edit self, trench: TrenchId, squares: [Square]) {
  known = @dig.trenches[trench].layers.size
  var found = List<FindId>(), news = List<Text>()
  for done, square in squares {
    spot = @dig.dig_spit(square) catch refusal {
      if refusal == :no_money and done > 0 {
        news.push("The money ran out after {done} of {squares.size} squares.")
      } else {
        news.push(refusal.message)
      }

      break
    }

    found.extend(@dig.town.ground.at(spot).finds)
  }

  for layer in @dig.trenches[trench].layers[known..] {
    context = Context { trench, layer }
    news.push("New: {@dig.label(context)}, {@dig.layer(context).material.noun}.")
  }

  var names = List<Text>()
  for find in @dig.town.listed(found) { names.push_unique(@dig.town.finds[find].name()) }
  if not names.is_empty() { news.push("Found: {names.join(", ")}.") }
  @notice = news.join(" ")
  @go_to(@cursor.square, level: 0)
}

pub fn App.examine(edit self) {
  context = @context() else return @refuse(:not_dug)
  if @dig.finds(context).is_empty() {
    @notice = "Nothing has come out of {@dig.label(context)} so far."
  } else {
    @screen = :finds(0)
  }
}

pub fn App.select_find(edit self, index: Int) {
  context = @context() else return
  if 0 <= index < @dig.finds(context).size { @screen = :finds(index) }
}

pub fn App.send_sample(edit self) {
  @dig.send_sample(@cursor) catch refusal { return @refuse(refusal) }
  @notice = "A sample is off to the lab. Its date comes back when this season ends."
}

pub fn App.ask_to_end_season(edit self) {
  if @dig.is_over() { return @refuse(:fieldwork_over) }
  @screen = :confirming_season
}

pub fn App.end_season(edit self) {
  @screen = :site
  @dig.end_season() catch refusal { return @refuse(refusal) }
  @notice = if @dig.is_over() { "The digging is over." } else { "Season {@dig.season} begins." }
  results = @dig.fresh_results().map(((context, year)) => "{@dig.label(context)} c. {year}")
  if not results.is_empty() { @notice.add(" From the lab: {results.join(", ")}.") }
}
