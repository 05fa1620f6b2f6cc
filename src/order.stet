// What the layers say about the order of the entries.
part of timeline

// Rubble and kiln ash are laid after the building that they're evidence of, and so perhaps over
// layers that are younger than it.
fn Entry.is_older_than_its_layer(self, dig: Dig) -> Bool {
  material = dig.layer(@context).material
  material == :rubble or (material == :ash and @kind == :pottery)
}

fn Entry.must_follow(self, other: Entry, dig: Dig, strata: Strata) -> Bool {
  strata.is_under(other.context, @context) and not @is_older_than_its_layer(dig)
}

// Lists the entries that this one must follow, but is listed before. If there are any, it's marked.
pub fn Timeline.overtaken_by(self, index: Size, dig: Dig, strata: Strata) -> List<Entry> {
  @entries[index + 1..].filter(later => @entries[index].must_follow(later, dig, strata))
}

pub fn Timeline.has_marks(self, dig: Dig, strata: Strata) -> Bool {
  for index in 0..@entries.size {
    if not @overtaken_by(index, dig, strata).is_empty() { return true }
  }

  false
}

// Repeatedly takes the first remaining entry that needn't follow any remaining one.
pub fn Timeline.reorder(edit self, dig: Dig, strata: Strata) {
  var remaining = replace(edit @entries, [])
  while not remaining.is_empty() {
    next = remaining.find_where(
      entry => remaining.all(other => not entry.must_follow(other, dig, strata))
    ) else panic("no layer is under itself, since matches that make a loop are ignored")
    @entries.push(remaining.remove(next))
  }
}
