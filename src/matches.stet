// Which layers the player says are one and the same, seen in different trenches. Nothing here
// depends on whether they really are.
import bytes { Bytes }
import ./dig { Context, TrenchId }

// Each group lists its layers by trench. A layer that's matched with nothing is in none of them.
pub type Matches { pub readonly groups: List<List<Context>> = [] }
  // No layer is in two groups, and no group has two layers from one trench.
  // allow(slow-guard): the grants pay for only a few hundred layers.
  claim every later in 0..@groups.size {
    every earlier in 0..later {
      every member in @groups[earlier] { not @groups[later].has(member) }
    }
  }
  claim every group in @groups {
    every one in group {
      every other in group { one.trench != other.trench or one == other }
    }
  }

pub Matches is Bytes

pub fn Matches.new() -> Matches { Matches {} }

spec fn Matches.pairs(self, one: Context, other: Context) -> Bool {
  one == other or any group in @groups { group.has(one) and group.has(other) }
}

// Whether each group really is one layer.
pub spec fn Matches.are_right(self) -> Bool {
  every group in @groups {
    every one in group {
      every other in group { one.layer == other.layer }
    }
  }
}

// Lists a layer and all those that it's matched with.
pub fn Matches.group(self, context: Context) -> List<Context> {
  claim every other: Context { result.has(other) == @pairs(context, other) }
  claim if @are_right() {
    every member in result { member.layer == context.layer }
  }

  @groups.first_where(group => group.has(context)) else [context]
}

// Lists the layers that it's matched with.
pub fn Matches.others(self, context: Context) -> List<Context> {
  @group(context).filter(member => member != context)
}

// Returns the first trench that both layers' groups have a layer from.
pub fn Matches.shared_trench(self, one: Context, other: Context) -> TrenchId? {
  theirs = @group(other)
  @group(one).first_where(member => theirs.any(their => their.trench == member.trench))?.trench
}

pub fn Matches.join(edit self, one: Context, other: Context) {
  require @shared_trench(one, other) is none

  spec before = old self
  claim every a: Context {
    every b: Context {
      @pairs(a, b)
        == (before.pairs(a, b)
          or (before.pairs(one, a) and before.pairs(other, b))
          or (before.pairs(other, a) and before.pairs(one, b)))
    }
  }

  joined = @group(one) + @group(other)
  @groups.retain(group => not group.has(one) and not group.has(other))
  @groups.push(joined.sorted_by(member => member.trench))
}

// Takes one layer out of its group, and leaves the rest matched.
pub fn Matches.separate(edit self, context: Context) {
  claim every a: Context {
    every b: Context {
      @pairs(a, b) == (a == b or ((old self).pairs(a, b) and a != context and b != context))
    }
  }

  rest = @others(context)
  @groups.retain(group => not group.has(context))
  if rest.size >= 2 { @groups.push(rest) }
}
