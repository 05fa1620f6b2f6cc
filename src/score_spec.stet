// The rules of scoring, in the words that the claims use. They're kept apart from the code that
// they check, however alike the two look, so that one slip can't change both.
part of score

spec fn exact_points(outcome: Outcome) -> Int {
  match outcome {
    :right(_, for_date) => 10 + for_date
    :repeated(_) => -5
    :wrong(_) => -15
  }
}

spec fn exact_date_points(date: Date?, year: Year) -> Int {
  guess = date else return 0
  if (guess.year - year).abs() <= guess.margin.years { guess.margin.points } else { -3 }
}

// Of a fact's pairs with the others, those the right way round less those the wrong way round.
spec fn lead(earlier: [Fact], year: Year, later: [Fact]) -> Int {
  earlier.sum(fact => if fact.year < year { 1 } else { -1 })
    + later.sum(fact => if year < fact.year { 1 } else { -1 })
}

// Adds up the leads of the first `count` facts, leaving out any that's negative.
spec fn total_lead(facts: [Fact], count: Int) -> Int {
  claim if 0 <= count <= facts.size { 0 <= result <= count * (facts.size - 1) }

  if not 0 < count <= facts.size { return 0 }
  at = count - 1
  total_lead(facts, at) + max(lead(facts[..at], facts[at].year, facts[count..]), 0)
}

spec fn exact_order(facts: [Fact]) -> Int {
  claim 0 <= result <= 10 * facts.size

  if facts.size < 2 { 0 } else { 10 * total_lead(facts, facts.size) / (facts.size - 1) }
}

spec fn is_in_order(facts: [Fact]) -> Bool {
  every later in 0..facts.size {
    every earlier in 0..later { facts[earlier].year < facts[later].year }
  }
}

// A spec's arithmetic can't overflow, so a claim that uses this holds of every tally.
spec fn Tally.exact_total(self) -> Int {
  10 * @found.size + exact_order(@found) + @for_dates - @penalties
}

spec fn is_true_of(town: Town, fact: Fact) -> Bool {
  town.events.get(fact.event) is some(event) and event.kind == fact.kind and event.year == fact.year
}

// Whether the entry cites a layer from that event, and says what kind of event it was.
pub spec fn names(town: Town, entry: Entry, event: EventId) -> Bool {
  town.layers.get(entry.context.layer) is some(layer)
    and layer.evidence_of == event
    and town.events.get(event) is some(real)
    and real.kind == entry.kind
}

// The layer is still somewhere in the ground, as any that was dug is.
spec fn survives(town: Town, layer: LayerId) -> Bool {
  any square: Square { town.ground.has_layer(square, layer) }
}

// The events that the entries name, in the order of their first mentions. It reads no date.
spec fn named_events(town: Town, entries: [Entry]) -> [EventId] {
  last = entries.last() else return []
  earlier = named_events(town, entries[..entries.size - 1])
  layer = town.layers.get(last.context.layer) else return earlier
  event = layer.evidence_of else return earlier
  if names(town, last, event) and not earlier.has(event) { earlier + [event] } else { earlier }
}

// Whether these facts are the events that the entries name, each once, in the player's order.
spec fn are_named(town: Town, facts: [Fact], entries: [Entry]) -> Bool {
  (every fact in facts { is_true_of(town, fact) and facts.count_of(fact) == 1 })
    and facts.map(fact => fact.event) == named_events(town, entries)
    and every event: EventId {
      (any fact in facts { fact.event == event })
        == any entry in entries { names(town, entry, event) }
    }
}

// The first entry to name an event is right, and its date is judged against that event's.
spec fn is_fair_outcome(town: Town, earlier: [Entry], entry: Entry, outcome: Outcome) -> Bool {
  match outcome {
    :right(fact, points) => is_true_of(town, fact)
      and names(town, entry, fact.event)
      and not named_events(town, earlier).has(fact.event)
      and points == exact_date_points(entry.date, fact.year)
    :repeated(fact) =>
      names(town, entry, fact.event) and named_events(town, earlier).has(fact.event)
    :wrong(_) => not any event: EventId { names(town, entry, event) }
  }
}
