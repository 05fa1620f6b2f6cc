// The score, with a line for each entry and for each event that was missed.
import extra/tui { Frame, Style }
import /src/app { App }
import /src/score { Outcome, Score }
import /src/timeline { date_text }
import /src/town { Town }
import ./listing { Line, Listing }
import ./look

const list_top = 6
const detail_rows = 3

table verdict(percent: Int) -> Str {
  70..=100 => "The Academy gives you its gold medal."
  50..=69  => "Yours will be the standard work for years."
  30..=49  => "A sound report, and the sponsor is pleased."
  10..=29  => "A useful start, for others to build on."
  0..=9    => "The town keeps its secrets."
  else     => "The Academy files it under fiction."
}

// Returns the outcome's sign, its style, and what really happened.
fn describe(outcome: Outcome) -> (Str, Style, Text) {
  match outcome {
    :right(fact, _) => ("✓", look.good, "Right. It was in {fact.year}.")
    :repeated(fact) => ("=", look.heading, "Listed already. It was in {fact.year}.")
    :wrong(some(fact)) => ("✗", look.bad, "No: {fact.kind.label.lower_ascii()} in {fact.year}.")
    :wrong(none) => ("✗", look.bad, "No event left that layer.")
  }
}

fn signed(points: Int) -> Text {
  if points > 0 { "+{points}" } else { "{points}" }
}

fn draw_totals(edit frame: Frame, town: Town, result: Score) {
  tally = result.tally
  frame.put(0, 1, "{tally.total()} POINTS OUT OF {result.possible}  ", look.heading)
  frame.append(verdict((100 * tally.total()).floor_div(result.possible)), Style { bold: true })
  parts = "Events {signed(tally.naming())}   Order {signed(tally.order())}   Dates {signed(tally.for_dates)}   Mistakes {-tally.penalties}"
  frame.put(0, 3, parts, look.evidence)

  evident = tally.found.size + result.missed.size
  traceless = town.events.count(event => event.kind is not none) - evident
  frame.put(
    0,
    4,
    "You named {tally.found.size} of the {evident} events that left evidence.",
    look.plain,
  )
  if traceless > 0 {
    frame.append(" Not counted: {traceless} that left none.", look.faint)
  }
}

pub fn draw(edit frame: Frame, app: App, selected: Size) {
  result = app.score()
  draw_totals(edit frame, app.dig.town, result)

  list = Listing { count: result.outcomes.size + result.missed.size, selected }
  detail_top = look.footer_top(frame) - detail_rows
  for Line { index, row, style } in list.lines(list_top, detail_top) {
    if result.outcomes.get(index) is some(outcome) {
      entry = app.timeline.entries[index]
      (sign, color, truth) = describe(outcome)
      frame.put(0, row, "{sign} ", color)
      frame.append(
        "{entry.kind.label.pad_end(17)}{date_text(entry.date).pad_end(10)}{app.dig.label(entry.context).pad_end(5)}",
        style,
      )
      frame.append("{signed(outcome.points()).pad_start(5)}  {truth}", color)
    } else {
      fact = result.missed[index - result.outcomes.size]
      frame.put(2, row, fact.kind.label.pad_end(32), Style { ..style, dim: true })
      frame.append("       Missed. It was in {fact.year}.", look.faint)
    }
  }

  list.draw_rule(edit frame, detail_top)
  story = app.dig.town.events[app.result_event(selected)].story
  _ = look.paragraph(edit frame, 0, detail_top + 1, frame.columns, story)
}
