// What the layers and their years say about the order of the entries.
part of timeline

// Rubble and kiln ash are laid after the building that they're evidence of, and so perhaps over
// layers that are younger than it, or in years after theirs.
fn Entry.is_older_than_its_layer(self, dig: Dig) -> Bool {
  material = dig.layer(@context).material
  material == :rubble or (material == :ash and @kind == :pottery)
}

spec fn Entry.belongs_after(
  self,
  other: Entry,
  dig: Dig,
  strata: Strata,
  dating: LayerYears,
) -> Bool {
  layer = dig.town.layers.get(@context.layer) else return false
  (strata.puts_under(other.context, @context) or dating.puts_before(other.context, @context))
    and layer.material != :rubble
    and not (@kind == :pottery and layer.material == :ash)
}

// Whether no entry is listed before one that it must follow.
spec fn is_unmarked(entries: [Entry], dig: Dig, strata: Strata, dating: LayerYears) -> Bool {
  every later in 0..entries.size {
    every index in 0..later {
      not entries[index].belongs_after(entries[later], dig, strata, dating)
    }
  }
}

fn Entry.must_follow(self, other: Entry, dig: Dig, strata: Strata, dating: LayerYears) -> Bool {
  claim result == @belongs_after(other, dig, strata, dating)

  (strata.is_under(other.context, @context) or dating.is_before(other.context, @context))
    and not @is_older_than_its_layer(dig)
}

// The years only add to what the walls say, and can't take a mark away.
pub proof fn the_walls_still_count(
  entry: Entry,
  other: Entry,
  dig: Dig,
  strata: Strata,
  dating: LayerYears,
) {
  require dig.town.layers.get(entry.context.layer) is some(layer)
    and layer.material != :rubble
    and not (layer.material == :ash and entry.kind == :pottery)
  require strata.puts_under(other.context, entry.context)

  claim entry.belongs_after(other, dig, strata, dating)
}

// The player's dates have no say in which entry must follow which.
pub proof fn dates_have_no_say(
  entry: Entry,
  other: Entry,
  dig: Dig,
  strata: Strata,
  dating: LayerYears,
) {
  claim entry.belongs_after(other, dig, strata, dating)
    == Entry { ..entry, date: none }.belongs_after(
      Entry { ..other, date: none },
      dig,
      strata,
      dating,
    )
}

// Lists the entries that this one must follow, but is listed before. If there are any, it's marked.
pub fn Timeline.overtaken_by(
  self,
  index: Size,
  dig: Dig,
  strata: Strata,
  dating: LayerYears,
) -> List<Entry> {
  claim result == @entries[index + 1..].filter(
    later => @entries[index].belongs_after(later, dig, strata, dating)
  )

  @entries[index + 1..].filter(later => @entries[index].must_follow(later, dig, strata, dating))
}

pub fn Timeline.has_marks(self, dig: Dig, strata: Strata, dating: LayerYears) -> Bool {
  claim result == not is_unmarked(@entries, dig, strata, dating)

  for index in 0..@entries.size {
    if not @overtaken_by(index, dig, strata, dating).is_empty() { return true }
  }

  false
}

// Repeatedly takes the first remaining entry that needn't follow any remaining one.
pub fn Timeline.reorder(edit self, dig: Dig, strata: Strata, dating: LayerYears) {
  claim is_unmarked(@entries, dig, strata, dating)
  claim is_permutation(@entries, old @entries)
  claim if is_unmarked(old @entries, dig, strata, dating) { @entries == old @entries }

  spec listed = @entries
  spec is_settled = is_unmarked(listed, dig, strata, dating)
    and every entry in listed { not entry.belongs_after(entry, dig, strata, dating) }
  var remaining = replace(edit @entries, [])
  while not remaining.is_empty() {
    invariant is_unmarked(@entries, dig, strata, dating)
    invariant every taken in @entries {
      not taken.belongs_after(taken, dig, strata, dating)
        and every other in remaining { not taken.belongs_after(other, dig, strata, dating) }
    }

    invariant every entry: Entry {
      @entries.count_of(entry) + remaining.count_of(entry) == listed.count_of(entry)
    }

    invariant if is_settled { @entries + remaining == listed }

    // There's always one. Matches that make a loop are ignored, and the years can't close one: a
    // first year never falls on the way up a wall, and always rises from one span to a later one.
    next = remaining.find_where(
      entry => remaining.all(other => not entry.must_follow(other, dig, strata, dating))
    ) else panic("no entry has to follow itself")
    @entries.push(remaining.remove(next))
  }
}

// With right matches, rightly named events in their true order are never marked. `events` has the
// one that each entry names.
pub proof fn the_truth_is_never_marked(
  entries: [Entry],
  events: [EventId],
  dig: Dig,
  strata: Strata,
  dating: LayerYears,
) {
  require strata.is_true(), dating.is_true(dig.town)
  require dig.town.has_true_layers(), dig.town.has_layers_in_order()
  require events.size == entries.size
  require every at, entry in entries { score.names(dig.town, entry, events[at]) }
  require every later in 0..events.size {
    every earlier in 0..later { events[earlier] < events[later] }
  }

  claim is_unmarked(entries, dig, strata, dating)
}
