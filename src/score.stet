// Scores a timeline against what really happened.
part score_spec, score_proofs

import ./culture { Year }
import ./dig { Context }
import ./ground { LayerId }
import ./site { Square }
import ./timeline { Date, Entry }
import ./town { EventId, Kind, Town }

pub const event_points = 10
pub const order_points = 10
pub const wrong_penalty = 15
pub const repeat_penalty = 5
pub const missed_date_penalty = 3

// For an event that's named, in order and closely dated.
pub const full_points = 30

// Something that really happened.
pub data Fact { event: EventId, kind: Kind, year: Year }

// How an entry fared.
pub type Outcome =
  | right(Fact, date_points: Int)
  | repeated(Fact)
  | wrong(Fact?)  // with what the layer really shows, if anything

// What the entry earned or lost, apart from its share of the points for order.
pub fn Outcome.points(self) -> Int {
  claim result == exact_points(self)

  match self {
    :right(_, for_date) => event_points + for_date
    :repeated(_) => -repeat_penalty
    :wrong(_) => -wrong_penalty
  }
}

pub type Tally {
  // The events that have been rightly named, in the player's order.
  pub readonly found: List<Fact> = [],
  // The points that their dates have earned or lost.
  pub readonly for_dates: Int = 0,
  pub readonly penalties: Int = 0,
}

// Scores an entry, where `shown` is the event that its layer is really evidence of.
pub fn Tally.add(edit self, shown: Fact?, kind: Kind, date: Date?) -> Outcome {
  spec is_right = shown is some(fact) and fact.kind == kind
  spec is_new = shown is some(fact) and not (old @found).has(fact)

  // A wrong guess or a repeat loses points, however it's dated.
  claim if not is_right { @exact_total() == (old self).exact_total() - 15 }
  claim if is_right and not is_new { @exact_total() == (old self).exact_total() - 5 }

  // The order is judged from `found`, and the date has no say in what goes there.
  claim if shown is some(fact) and is_right and is_new {
    @found == old @found + [fact] and @penalties == old @penalties
  } else {
    @found == old @found
  }

  // The outcome that the player is shown is the one that was counted.
  claim (result is :wrong(_)) == not is_right
  claim (result is :right(_, _)) == (is_right and is_new)
  claim @naming() + @for_dates - @penalties
    == (old self).naming() + old @for_dates - old @penalties + exact_points(result)
  claim if result is :right(fact, points) {
    shown == fact and points == exact_date_points(date, fact.year)
  }

  // Even with the wrong date, naming an event earns more than the date loses.
  claim if is_right and is_new {
    @naming() + @for_dates > (old self).naming() + old @for_dates
  }

  if shown is not some(fact) or fact.kind != kind {
    @penalties += wrong_penalty
    return :wrong(shown)
  }

  if @found.has(fact) {
    @penalties += repeat_penalty
    return :repeated(fact)
  }

  points = date_points(date, fact.year)
  @found.push(fact)
  @for_dates += points
  :right(fact, points)
}

fn date_points(date: Date?, year: Year) -> Int {
  claim result == exact_date_points(date, year)

  guess = date else return 0
  if guess.covers(year) { guess.margin.points } else { -missed_date_penalty }
}

pub fn Tally.naming(self) -> Int { event_points * @found.size }

// Each event has its own share, so one that's misplaced takes only a little from each of the
// others. The shares have one denominator, so they're added exactly and rounded down once.
pub fn Tally.order(self) -> Int {
  claim result == exact_order(@found)
  claim 0 <= result <= 10 * @found.size
  claim if @found.size >= 2 and is_in_order(@found) { result == 10 * @found.size }

  others = @found.size - 1
  if others < 1 { return 0 }
  var leads = 0
  for at, fact in @found {
    invariant leads == total_lead(@found, at)
    invariant if is_in_order(@found) { leads == at * others }

    right = @found[..at].count(other => other.year < fact.year)
      + @found[at + 1..].count(other => other.year > fact.year)
    leads += max(right - (others - right), 0)
  }

  order_points * leads / others
}

pub fn Tally.total(self) -> Int {
  claim result == @exact_total()

  @naming() + @order() + @for_dates - @penalties
}

// `outcomes` has one for each entry. `missed` are the events that left evidence and weren't named.
pub data Score { tally: Tally, outcomes: List<Outcome>, missed: List<Fact>, possible: Int }

// Returns the event behind a line of the results, which list the outcomes and then what was missed.
pub fn Score.fact_at(self, line: Size) -> Fact? {
  outcome = @outcomes.get(line) else return @missed[line - @outcomes.size]
  match outcome {
    :right(fact, _) | :repeated(fact) => fact
    :wrong(shown) => shown
  }
}

fn fact_of(town: Town, event: EventId) -> Fact {
  claim result.event == event and is_true_of(town, result)

  kind = town.events[event].kind else panic("a layer is evidence only of an event with a kind")
  Fact { event, kind, year: town.events[event].year }
}

pub fn shown_by(town: Town, context: Context) -> Fact? {
  town.layers[context.layer].evidence_of.map(event => fact_of(town, event))
}

// Whether a match is right. It earns nothing either way.
pub fn is_same_layer(one: Context, other: Context) -> Bool { one.layer == other.layer }

pub fn judge(town: Town, entries: [Entry]) -> Score {
  spec found = result.tally.found
  claim are_named(town, found, entries)
  claim result.outcomes.size == entries.size
  claim every at, entry in entries {
    is_fair_outcome(town, entries[..at], entry, result.outcomes[at])
  }

  claim result.tally.exact_total()
    == result.outcomes.sum(outcome => exact_points(outcome)) + exact_order(found)

  // The events that are missed are those that left evidence, and that no entry names.
  claim every fact in result.missed { is_true_of(town, fact) }
  claim every event: EventId {
    (any fact in result.missed { fact.event == event })
      == (town.has_evidence_of(event) and not any entry in entries { names(town, entry, event) })
  }

  // An event that left no evidence neither earns points nor adds to those that are possible, and no
  // timeline scores more than those.
  claim result.possible == 30 * town.events_with_evidence().size
  claim if every entry in entries { survives(town, entry.context.layer) } {
    (every fact in found { town.has_evidence_of(fact.event) })
      and result.tally.exact_total() <= result.possible
  }

  var tally = Tally {}, outcomes = List<Outcome>()
  for done, entry in entries {
    invariant are_named(town, tally.found, entries[..done]) and outcomes.size == done
    invariant every at in 0..done {
      is_fair_outcome(town, entries[..at], entries[at], outcomes[at])
    }

    invariant tally.for_dates <= 10 * tally.found.size and tally.penalties >= 0
    invariant 10 * tally.found.size + tally.for_dates - tally.penalties
      == outcomes.sum(outcome => exact_points(outcome))

    outcomes.push(tally.add(shown_by(town, entry.context), entry.kind, entry.date))
  }

  evident = town.events_with_evidence().map(event => fact_of(town, event))
  missed = evident.filter(fact => not tally.found.has(fact))

  prove if every entry in entries { survives(town, entry.context.layer) } {
    tally.found.size <= evident.size
  } by {
    pigeonhole(tally.found, fact => fact.event, town.events_with_evidence())
  }

  Score { tally, outcomes, missed, possible: full_points * evident.size }
}
