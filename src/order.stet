// What the layers and their years say about the order of the entries.
part of timeline

// Rubble and kiln ash are laid after the building that they're evidence of, and so perhaps over
// layers that are younger than it, or in years after theirs.
fn Entry.is_older_than_its_layer(self, town: Town) -> Bool {
  material = town.layers[@context.layer].material
  material == :rubble or (material == :ash and @kind == :pottery)
}

spec fn Entry.belongs_after(self, other: Entry, chronology: Chronology) -> Bool {
  layer = chronology.town.layers.get(@context.layer) else return false
  (chronology.strata.puts_under(other.context, @context)
      or chronology.years.puts_before(other.context, @context))
    and layer.material != :rubble
    and not (@kind == :pottery and layer.material == :ash)
}

// Whether no entry is listed before one that it must follow.
spec fn is_unmarked(entries: [Entry], chronology: Chronology) -> Bool {
  every later in 0..entries.size {
    every index in 0..later { not entries[index].belongs_after(entries[later], chronology) }
  }
}

fn Entry.must_follow(self, other: Entry, chronology: Chronology) -> Bool {
  claim result == @belongs_after(other, chronology)

  chronology.why_older(other.context, @context) is not none
    and not @is_older_than_its_layer(chronology.town)
}

// The years only add to what the walls say, and can't take a mark away.
pub proof fn the_walls_still_count(entry: Entry, other: Entry, chronology: Chronology) {
  require chronology.town.layers.get(entry.context.layer) is some(layer)
    and layer.material != :rubble
    and not (layer.material == :ash and entry.kind == :pottery)
  require chronology.strata.puts_under(other.context, entry.context)

  claim entry.belongs_after(other, chronology)
}

// The player's dates have no say in which entry must follow which.
pub proof fn dates_have_no_say(entry: Entry, other: Entry, chronology: Chronology) {
  claim entry.belongs_after(other, chronology)
    == Entry { ..entry, date: none }.belongs_after(Entry { ..other, date: none }, chronology)
}

// Lists the entries that this one must follow, but is listed before. If there are any, it's marked.
pub fn Timeline.overtaken_by(self, index: Size, chronology: Chronology) -> List<Entry> {
  claim result
    == @entries[index + 1..].filter(later => @entries[index].belongs_after(later, chronology))

  @entries[index + 1..].filter(later => @entries[index].must_follow(later, chronology))
}

pub fn Timeline.has_marks(self, chronology: Chronology) -> Bool {
  claim result == not is_unmarked(@entries, chronology)

  for index in 0..@entries.size {
    if not @overtaken_by(index, chronology).is_empty() { return true }
  }

  false
}

// Repeatedly takes the first remaining entry that needn't follow any remaining one.
pub fn Timeline.reorder(edit self, chronology: Chronology) {
  claim is_unmarked(@entries, chronology)
  claim is_permutation(@entries, old @entries)
  claim if is_unmarked(old @entries, chronology) { @entries == old @entries }

  spec listed = @entries
  spec is_settled = is_unmarked(listed, chronology)
    and every entry in listed { not entry.belongs_after(entry, chronology) }
  var remaining = replace(edit @entries, [])
  while not remaining.is_empty() {
    invariant is_unmarked(@entries, chronology)
    invariant every taken in @entries {
      not taken.belongs_after(taken, chronology)
        and every other in remaining { not taken.belongs_after(other, chronology) }
    }

    invariant every entry: Entry {
      @entries.count_of(entry) + remaining.count_of(entry) == listed.count_of(entry)
    }

    invariant if is_settled { @entries + remaining == listed }

    // There's always one. Matches that make a loop are ignored, and the years can't close one: a
    // first year never falls on the way up a wall, and always rises from one span to a later one.
    next = remaining.find_where(
      entry => remaining.all(other => not entry.must_follow(other, chronology))
    ) else panic("no entry has to follow itself")
    @entries.push(remaining.remove(next))
  }
}

// With right matches, rightly named events in their true order are never marked. `events` has the
// one that each entry names.
pub proof fn the_truth_is_never_marked(
  entries: [Entry],
  events: [EventId],
  chronology: Chronology,
) {
  require chronology.is_true()
  require chronology.town.has_true_layers(), chronology.town.has_layers_in_order()
  require events.size == entries.size
  require every at, entry in entries { score.names(chronology.town, entry, events[at]) }
  require every later in 0..events.size {
    every earlier in 0..later { events[earlier] < events[later] }
  }

  claim is_unmarked(entries, chronology)
}
