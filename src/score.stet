// Scores a timeline against what really happened.
import ./culture { Year }
import ./dig { Context }
import ./ground { LayerId }
import ./site { Square }
import ./timeline { Date, Entry }
import ./town { EventId, Kind, Town }

pub const event_points = 10
pub const order_points = 10
pub const wrong_penalty = 15
pub const repeat_penalty = 5
pub const missed_date_penalty = 3

// For an event that's named, in order and closely dated.
pub const full_points = 30

// Something that really happened.
pub data Fact { event: EventId, kind: Kind, year: Year }

// How an entry fared.
pub type Outcome =
  | right(Fact, date_points: Int)
  | repeated(Fact)
  | wrong(Fact?)  // with what the layer really shows, if anything

// What the entry earned or lost, apart from its share of the points for order.
pub fn Outcome.points(self) -> Int {
  claim result == exact_points(self)

  match self {
    :right(_, for_date) => event_points + for_date
    :repeated(_) => -repeat_penalty
    :wrong(_) => -wrong_penalty
  }
}

spec fn exact_points(outcome: Outcome) -> Int {
  match outcome {
    :right(_, for_date) => 10 + for_date
    :repeated(_) => -5
    :wrong(_) => -15
  }
}

pub type Tally {
  // The events that have been rightly named, in the player's order.
  pub readonly found: List<Fact> = [],
  // The points that their dates have earned or lost.
  pub readonly for_dates: Int = 0,
  pub readonly penalties: Int = 0,
}

// Scores an entry, where `shown` is the event that its layer is really evidence of.
pub fn Tally.add(edit self, shown: Fact?, kind: Kind, date: Date?) -> Outcome {
  spec is_right = shown is some(fact) and fact.kind == kind
  spec is_new = shown is some(fact) and not (old @found).has(fact)

  // A wrong guess or a repeat loses points, however it's dated.
  claim if not is_right { @exact_total() == (old self).exact_total() - 15 }
  claim if is_right and not is_new { @exact_total() == (old self).exact_total() - 5 }

  // The order is judged from `found`, and the date has no say in what goes there.
  claim if shown is some(fact) and is_right and is_new {
    @found == old @found + [fact] and @penalties == old @penalties
  } else {
    @found == old @found
  }

  // The outcome that the player is shown is the one that was counted.
  claim (result is :wrong(_)) == not is_right
  claim (result is :right(_, _)) == (is_right and is_new)
  claim @naming() + @for_dates - @penalties
    == (old self).naming() + old @for_dates - old @penalties + exact_points(result)
  claim if result is :right(fact, points) {
    shown == fact and points == exact_date_points(date, fact.year)
  }

  // Even with the wrong date, naming an event earns more than the date loses.
  claim if is_right and is_new {
    @naming() + @for_dates > (old self).naming() + old @for_dates
  }

  if shown is not some(fact) or fact.kind != kind {
    @penalties += wrong_penalty
    return :wrong(shown)
  }

  if @found.has(fact) {
    @penalties += repeat_penalty
    return :repeated(fact)
  }

  points = date_points(date, fact.year)
  @found.push(fact)
  @for_dates += points
  :right(fact, points)
}

fn date_points(date: Date?, year: Year) -> Int {
  claim result == exact_date_points(date, year)

  guess = date else return 0
  if guess.covers(year) { guess.margin.points } else { -missed_date_penalty }
}

spec fn exact_date_points(date: Date?, year: Year) -> Int {
  guess = date else return 0
  if (guess.year - year).abs() <= guess.margin.years { guess.margin.points } else { -3 }
}

pub fn Tally.naming(self) -> Int { event_points * @found.size }

// Each event has its own share, so one that's misplaced takes only a little from each of the
// others. The shares have one denominator, so they're added exactly and rounded down once.
pub fn Tally.order(self) -> Int {
  claim result == exact_order(@found)
  claim 0 <= result <= 10 * @found.size
  claim if @found.size >= 2 and is_in_order(@found) { result == 10 * @found.size }

  others = @found.size - 1
  if others < 1 { return 0 }
  var leads = 0
  for at, fact in @found {
    invariant leads == total_lead(@found, at)
    invariant if is_in_order(@found) { leads == at * others }

    right = @found[..at].count(other => other.year < fact.year)
      + @found[at + 1..].count(other => other.year > fact.year)
    leads += max(right - (others - right), 0)
  }

  order_points * leads / others
}

// Of a fact's pairs with the others, those the right way round less those the wrong way round.
spec fn lead(earlier: [Fact], year: Year, later: [Fact]) -> Int {
  earlier.sum(fact => if fact.year < year { 1 } else { -1 })
    + later.sum(fact => if year < fact.year { 1 } else { -1 })
}

// Adds up the leads of the first `count` facts, leaving out any that's negative.
spec fn total_lead(facts: [Fact], count: Int) -> Int {
  claim if 0 <= count <= facts.size { 0 <= result <= count * (facts.size - 1) }

  if not 0 < count <= facts.size { return 0 }
  at = count - 1
  total_lead(facts, at) + max(lead(facts[..at], facts[at].year, facts[count..]), 0)
}

spec fn exact_order(facts: [Fact]) -> Int {
  claim 0 <= result <= 10 * facts.size

  if facts.size < 2 { 0 } else { 10 * total_lead(facts, facts.size) / (facts.size - 1) }
}

spec fn is_in_order(facts: [Fact]) -> Bool {
  every later in 0..facts.size {
    every earlier in 0..later { facts[earlier].year < facts[later].year }
  }
}

pub fn Tally.total(self) -> Int {
  claim result == @exact_total()

  @naming() + @order() + @for_dates - @penalties
}

// A spec's arithmetic can't overflow, so a claim that uses this holds of every tally.
spec fn Tally.exact_total(self) -> Int {
  10 * @found.size + exact_order(@found) + @for_dates - @penalties
}

// `outcomes` has one for each entry. `missed` are the events that left evidence and weren't named.
pub data Score { tally: Tally, outcomes: List<Outcome>, missed: List<Fact>, possible: Int }

// Returns the event behind a line of the results, which list the outcomes and then what was missed.
pub fn Score.fact_at(self, line: Size) -> Fact? {
  outcome = @outcomes.get(line) else return @missed[line - @outcomes.size]
  match outcome {
    :right(fact, _) | :repeated(fact) => fact
    :wrong(shown) => shown
  }
}

spec fn is_true_of(town: Town, fact: Fact) -> Bool {
  town.events.get(fact.event) is some(event) and event.kind == fact.kind and event.year == fact.year
}

// Whether the entry cites a layer from that event, and says what kind of event it was.
pub spec fn names(town: Town, entry: Entry, event: EventId) -> Bool {
  town.layers.get(entry.context.layer) is some(layer)
    and layer.evidence_of == event
    and town.events.get(event) is some(real)
    and real.kind == entry.kind
}

// The layer is still somewhere in the ground, as any that was dug is.
spec fn survives(town: Town, layer: LayerId) -> Bool {
  any square: Square { town.ground.has_layer(square, layer) }
}

// The events that the entries name, in the order of their first mentions. It reads no date.
spec fn named_events(town: Town, entries: [Entry]) -> [EventId] {
  last = entries.last() else return []
  earlier = named_events(town, entries[..entries.size - 1])
  layer = town.layers.get(last.context.layer) else return earlier
  event = layer.evidence_of else return earlier
  if names(town, last, event) and not earlier.has(event) { earlier + [event] } else { earlier }
}

fn fact_of(town: Town, event: EventId) -> Fact {
  claim result.event == event and is_true_of(town, result)

  kind = town.events[event].kind else panic("a layer is evidence only of an event with a kind")
  Fact { event, kind, year: town.events[event].year }
}

pub fn shown_by(town: Town, context: Context) -> Fact? {
  town.layers[context.layer].evidence_of.map(event => fact_of(town, event))
}

// Whether a match is right. It earns nothing either way.
pub fn is_same_layer(one: Context, other: Context) -> Bool { one.layer == other.layer }

// Whether these facts are the events that the entries name, each once, in the player's order.
spec fn are_named(town: Town, facts: [Fact], entries: [Entry]) -> Bool {
  (every fact in facts { is_true_of(town, fact) and facts.count_of(fact) == 1 })
    and facts.map(fact => fact.event) == named_events(town, entries)
    and every event: EventId {
      (any fact in facts { fact.event == event })
        == any entry in entries { names(town, entry, event) }
    }
}

// The first entry to name an event is right, and its date is judged against that event's.
spec fn is_fair_outcome(town: Town, earlier: [Entry], entry: Entry, outcome: Outcome) -> Bool {
  match outcome {
    :right(fact, points) => is_true_of(town, fact)
      and names(town, entry, fact.event)
      and not named_events(town, earlier).has(fact.event)
      and points == exact_date_points(entry.date, fact.year)
    :repeated(fact) =>
      names(town, entry, fact.event) and named_events(town, earlier).has(fact.event)
    :wrong(_) => not any event: EventId { names(town, entry, event) }
  }
}

pub fn judge(town: Town, entries: [Entry]) -> Score {
  spec found = result.tally.found
  claim are_named(town, found, entries)
  claim result.outcomes.size == entries.size
  claim every at, entry in entries {
    is_fair_outcome(town, entries[..at], entry, result.outcomes[at])
  }

  claim result.tally.exact_total()
    == result.outcomes.sum(outcome => exact_points(outcome)) + exact_order(found)

  // The events that are missed are those that left evidence, and that no entry names.
  claim every fact in result.missed { is_true_of(town, fact) }
  claim every event: EventId {
    (any fact in result.missed { fact.event == event })
      == (town.has_evidence_of(event) and not any entry in entries { names(town, entry, event) })
  }

  // An event that left no evidence neither earns points nor adds to those that are possible, and no
  // timeline scores more than those.
  claim result.possible == 30 * town.events_with_evidence().size
  claim if every entry in entries { survives(town, entry.context.layer) } {
    (every fact in found { town.has_evidence_of(fact.event) })
      and result.tally.exact_total() <= result.possible
  }

  var tally = Tally {}, outcomes = List<Outcome>()
  for done, entry in entries {
    invariant are_named(town, tally.found, entries[..done]) and outcomes.size == done
    invariant every at in 0..done {
      is_fair_outcome(town, entries[..at], entries[at], outcomes[at])
    }

    invariant tally.for_dates <= 10 * tally.found.size and tally.penalties >= 0
    invariant 10 * tally.found.size + tally.for_dates - tally.penalties
      == outcomes.sum(outcome => exact_points(outcome))

    outcomes.push(tally.add(shown_by(town, entry.context), entry.kind, entry.date))
  }

  evident = town.events_with_evidence().map(event => fact_of(town, event))
  missed = evident.filter(fact => not tally.found.has(fact))

  prove if every entry in entries { survives(town, entry.context.layer) } {
    tally.found.size <= evident.size
  } by {
    pigeonhole(tally.found, fact => fact.event, town.events_with_evidence())
  }

  Score { tally, outcomes, missed, possible: full_points * evident.size }
}

// However the entries are dated, their order earns the same.
pub proof fn dates_have_no_say_in_order(town: Town, entries: [Entry], redated: [Entry]) {
  require redated.size == entries.size
  require every at, entry in entries {
    redated[at].context == entry.context and redated[at].kind == entry.kind
  }

  claim if judge(town, entries) returns one {
    if judge(town, redated) returns other {
      one.tally.found == other.tally.found
        and exact_order(one.tally.found) == exact_order(other.tally.found)
    }
  }

  same_events(town, entries, redated)
}

proof fn same_events(town: Town, entries: [Entry], redated: [Entry]) {
  require redated.size == entries.size
  require every at, entry in entries {
    redated[at].context == entry.context and redated[at].kind == entry.kind
  }

  claim named_events(town, redated) == named_events(town, entries)

  if entries.size > 0 {
    same_events(town, entries[..entries.size - 1], redated[..redated.size - 1])
  }
}

// Adding a real event that no other entry names costs less than the 15 that a made-up one does,
// wherever it's put and however it's dated. `entries` has it at `at`, and `others` are the rest.
pub proof fn truth_costs_less_than_fiction(
  town: Town,
  entries: [Entry],
  at: Size,
  others: [Entry],
  event: EventId,
) {
  require at < entries.size and others == entries.without(at)
  require names(town, entries[at], event)
  require every other in others { not names(town, other, event) }

  claim if judge(town, others) returns before {
    if judge(town, entries) returns after {
      after.tally.exact_total() > before.tally.exact_total() - 15
    }
  }

  // It earns at least 7, leaves the other outcomes alone, and takes at most 20 from the order.
  if judge(town, others) returns before {
    if judge(town, entries) returns after {
      place = named_events(town, entries[..at]).size
      one_more_event(town, entries, at, event)
      one_more_outcome(town, entries, at, event, before.outcomes, after.outcomes)
      prove after.tally.found.without(place) == before.tally.found
      one_more_in_order(after.tally.found, place)
    }
  }
}

// Whether the entry at `at` names the event, and no other entry does.
spec fn names_alone(town: Town, entries: [Entry], at: Int, event: EventId) -> Bool {
  0 <= at < entries.size
    and every index, entry in entries { names(town, entry, event) == (index == at) }
}

// The event takes one place among those that are named, and the others keep their order.
proof fn one_more_event(town: Town, entries: [Entry], at: Int, event: EventId) {
  require names_alone(town, entries, at, event)

  spec place = named_events(town, entries[..at]).size
  spec named = named_events(town, entries)
  claim named.get(place) == event
    and named.without(place) == named_events(town, entries.without(at))

  if at < entries.size - 1 {
    earlier = entries[..entries.size - 1]
    one_more_event(town, earlier, at, event)
  } else {
    never_named(town, entries[..at], event)
  }
}

proof fn never_named(town: Town, entries: [Entry], event: EventId) {
  require every entry in entries { not names(town, entry, event) }

  claim not named_events(town, entries).has(event)
}

spec fn are_fair_outcomes(town: Town, entries: [Entry], outcomes: [Outcome]) -> Bool {
  outcomes.size == entries.size
    and every at, entry in entries { is_fair_outcome(town, entries[..at], entry, outcomes[at]) }
}

proof fn one_more_outcome(
  town: Town,
  entries: [Entry],
  at: Int,
  event: EventId,
  before: [Outcome],
  after: [Outcome],
) {
  require names_alone(town, entries, at, event)
  require are_fair_outcomes(town, entries.without(at), before),
    are_fair_outcomes(town, entries, after)

  claim after.sum(outcome => exact_points(outcome))
    >= before.sum(outcome => exact_points(outcome)) + 7

  // The new entry earns 10 less at most 3, and those before and after it earn what they did.
  never_named(town, entries[..at], event)
  prove exact_points(after[at]) >= 7
  prove every index in 0..at { exact_points(after[index]) == exact_points(before[index]) }

  prove every index in at..before.size {
    exact_points(after[index + 1]) == exact_points(before[index])
  } by {
    one_more_event(town, entries[..index + 1], at, event)
  }

  sum_without(after, at, outcome => exact_points(outcome))
}

// Each of n shares loses at most 10 / n to its new pair, and as much again to the larger divisor.
proof fn one_more_in_order(facts: [Fact], at: Int) {
  require 0 <= at < facts.size

  claim exact_order(facts) >= exact_order(facts.without(at)) - 20

  each_lead_drops_by_one_at_most(facts, at, facts.size - 1)
}

proof fn each_lead_drops_by_one_at_most(facts: [Fact], at: Int, count: Int) {
  require 0 <= at < facts.size, 0 <= count < facts.size

  spec others = facts.without(at)
  claim total_lead(facts, if count < at { count } else { count + 1 })
    >= total_lead(others, count) - count

  if count > 0 {
    each_lead_drops_by_one_at_most(facts, at, count - 1)
    if count <= at {
      prove others[..count - 1] == facts[..count - 1]
      prove others[count..] == facts[count..].without(at - count)
    } else {
      prove others[..count - 1] == facts[..count].without(at)
      prove others[count..] == facts[count + 1..]
      prove others[count - 1] == facts[count]
      sum_without(facts[..count], at, fact => if fact.year < facts[count].year { 1 } else { -1 })
      prove lead(facts[..count], facts[count].year, facts[count + 1..])
        >= lead(others[..count - 1], others[count - 1].year, others[count..]) - 1
    }
  }
}
