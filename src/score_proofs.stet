// Two rules that compare the scores of two timelines, each with its lemmas. Nothing here runs.
part of score

// However the entries are dated, their order earns the same.
pub proof fn dates_have_no_say_in_order(town: Town, entries: [Entry], redated: [Entry]) {
  require redated.size == entries.size
  require every at, entry in entries {
    redated[at].context == entry.context and redated[at].kind == entry.kind
  }

  claim if judge(town, entries) returns one {
    if judge(town, redated) returns other {
      one.tally.found == other.tally.found
        and exact_order(one.tally.found) == exact_order(other.tally.found)
    }
  }

  same_events(town, entries, redated)
}

proof fn same_events(town: Town, entries: [Entry], redated: [Entry]) {
  require redated.size == entries.size
  require every at, entry in entries {
    redated[at].context == entry.context and redated[at].kind == entry.kind
  }

  claim named_events(town, redated) == named_events(town, entries)

  if entries.size > 0 {
    same_events(town, entries[..entries.size - 1], redated[..redated.size - 1])
  }
}

// Adding a real event that no other entry names costs less than the 15 that a made-up one does,
// wherever it's put and however it's dated. `entries` has it at `at`, and `others` are the rest.
pub proof fn truth_costs_less_than_fiction(
  town: Town,
  entries: [Entry],
  at: Size,
  others: [Entry],
  event: EventId,
) {
  require at < entries.size and others == entries.without(at)
  require names(town, entries[at], event)
  require every other in others { not names(town, other, event) }

  claim if judge(town, others) returns before {
    if judge(town, entries) returns after {
      after.tally.exact_total() > before.tally.exact_total() - 15
    }
  }

  // It earns at least 7, leaves the other outcomes alone, and takes at most 20 from the order.
  if judge(town, others) returns before {
    if judge(town, entries) returns after {
      place = named_events(town, entries[..at]).size
      one_more_event(town, entries, at, event)
      one_more_outcome(town, entries, at, event, before.outcomes, after.outcomes)
      prove after.tally.found.without(place) == before.tally.found
      one_more_in_order(after.tally.found, place)
    }
  }
}

// Whether the entry at `at` names the event, and no other entry does.
spec fn names_alone(town: Town, entries: [Entry], at: Int, event: EventId) -> Bool {
  0 <= at < entries.size
    and every index, entry in entries { names(town, entry, event) == (index == at) }
}

// The event takes one place among those that are named, and the others keep their order.
proof fn one_more_event(town: Town, entries: [Entry], at: Int, event: EventId) {
  require names_alone(town, entries, at, event)

  spec place = named_events(town, entries[..at]).size
  spec named = named_events(town, entries)
  claim named.get(place) == event
    and named.without(place) == named_events(town, entries.without(at))

  if at < entries.size - 1 {
    earlier = entries[..entries.size - 1]
    one_more_event(town, earlier, at, event)
  } else {
    never_named(town, entries[..at], event)
  }
}

proof fn never_named(town: Town, entries: [Entry], event: EventId) {
  require every entry in entries { not names(town, entry, event) }

  claim not named_events(town, entries).has(event)
}

spec fn are_fair_outcomes(town: Town, entries: [Entry], outcomes: [Outcome]) -> Bool {
  outcomes.size == entries.size
    and every at, entry in entries { is_fair_outcome(town, entries[..at], entry, outcomes[at]) }
}

proof fn one_more_outcome(
  town: Town,
  entries: [Entry],
  at: Int,
  event: EventId,
  before: [Outcome],
  after: [Outcome],
) {
  require names_alone(town, entries, at, event)
  require are_fair_outcomes(town, entries.without(at), before),
    are_fair_outcomes(town, entries, after)

  claim after.sum(outcome => exact_points(outcome))
    >= before.sum(outcome => exact_points(outcome)) + 7

  // The new entry earns 10 less at most 3, and those before and after it earn what they did.
  never_named(town, entries[..at], event)
  prove exact_points(after[at]) >= 7
  prove every index in 0..at { exact_points(after[index]) == exact_points(before[index]) }

  prove every index in at..before.size {
    exact_points(after[index + 1]) == exact_points(before[index])
  } by {
    one_more_event(town, entries[..index + 1], at, event)
  }

  sum_without(after, at, outcome => exact_points(outcome))
}

// Each of n shares loses at most 10 / n to its new pair, and as much again to the larger divisor.
proof fn one_more_in_order(facts: [Fact], at: Int) {
  require 0 <= at < facts.size

  claim exact_order(facts) >= exact_order(facts.without(at)) - 20

  each_lead_drops_by_one_at_most(facts, at, facts.size - 1)
}

proof fn each_lead_drops_by_one_at_most(facts: [Fact], at: Int, count: Int) {
  require 0 <= at < facts.size, 0 <= count < facts.size

  spec others = facts.without(at)
  claim total_lead(facts, if count < at { count } else { count + 1 })
    >= total_lead(others, count) - count

  if count > 0 {
    each_lead_drops_by_one_at_most(facts, at, count - 1)
    if count <= at {
      prove others[..count - 1] == facts[..count - 1]
      prove others[count..] == facts[count..].without(at - count)
    } else {
      prove others[..count - 1] == facts[..count].without(at)
      prove others[count..] == facts[count + 1..]
      prove others[count - 1] == facts[count]
      sum_without(facts[..count], at, fact => if fact.year < facts[count].year { 1 } else { -1 })
      prove lead(facts[..count], facts[count].year, facts[count + 1..])
        >= lead(others[..count - 1], others[count - 1].year, others[count..]) - 1
    }
  }
}
