// Which layers the player says are one and the same, seen in different trenches. Nothing here
// depends on whether they really are.
import bytes { Bytes }
import ./dig { Context, TrenchId }

// Each group lists its layers by trench. A layer that's matched with nothing is in none of them.
pub type Matches { pub readonly groups: List<List<Context>> = [] }

pub Matches is Bytes

pub fn Matches.new() -> Matches { Matches {} }

// Whether each group really is one layer.
pub spec fn Matches.are_right(self) -> Bool {
  every group in @groups {
    every one in group {
      every other in group { one.layer == other.layer }
    }
  }
}

// Lists a layer and all those that it's matched with.
pub fn Matches.group(self, context: Context) -> List<Context> {
  claim if @are_right() {
    every member in result { member.layer == context.layer }
  }

  @groups.first_where(group => group.has(context)) else [context]
}

// Lists the layers that it's matched with.
pub fn Matches.others(self, context: Context) -> List<Context> {
  @group(context).filter(member => member != context)
}

// Returns the first trench that both layers' groups have a layer from.
pub fn Matches.shared_trench(self, one: Context, other: Context) -> TrenchId? {
  theirs = @group(other)
  @group(one).first_where(member => theirs.any(their => their.trench == member.trench))?.trench
}

pub fn Matches.join(edit self, one: Context, other: Context) {
  require @shared_trench(one, other) is none

  joined = @group(one) + @group(other)
  @groups.retain(group => not group.has(one) and not group.has(other))
  @groups.push(joined.sorted_by(member => member.trench))
}

// Takes one layer out of its group, and leaves the rest matched.
pub fn Matches.separate(edit self, context: Context) {
  rest = @others(context)
  @groups.retain(group => not group.has(context))
  if rest.size >= 2 { @groups.push(rest) }
}
