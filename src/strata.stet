// Which layers are under which, going by the trench walls and the player's matches.
import graph
import ./dig { Context, Dig }
import ./matches { Matches }

pub type Strata {
  // Each layer's group goes by its first member, which is its head.
  heads: Map<Context, Context>,
  // For each head, the heads of all the groups that are under its own.
  under: Map<Context, Set<Context>>,
  // The first matched layer that the matches put under itself. If there's one, they're all ignored.
  pub readonly looped: Context? = none,
}

pub fn Strata.new(dig: Dig, matches: Matches) -> Strata {
  strata = follow_walls(dig, matches)
  looped = dig.contexts().first_where(context => {
    strata.is_under(context, context) and not matches.others(context).is_empty()
  })

  if looped is none { strata } else { Strata { ..follow_walls(dig, Matches.new()), looped } }
}

fn follow_walls(dig: Dig, matches: Matches) -> Strata {
  var heads = Map<Context, Context>(), just_under = Map<Context, List<Context>>()
  for context in dig.contexts() { heads[context] = matches.group(context)[0] }
  for context, head in heads {
    below = dig.neighbors(context, -1).map(lower => heads[lower])
    just_under.get_or_insert(head, []).append(below)
  }

  var under = Map<Context, Set<Context>>()
  for head, below in just_under {
    under[head] = graph.reachable(below, lower => just_under[lower])
  }

  Strata { heads, under }
}

pub fn Strata.is_same(self, one: Context, other: Context) -> Bool { @heads[one] == @heads[other] }

pub fn Strata.is_under(self, lower: Context, upper: Context) -> Bool {
  claim result == @puts_under(lower, upper)

  @under[@heads[upper]].has(@heads[lower])
}

pub spec fn Strata.puts_under(self, lower: Context, upper: Context) -> Bool {
  @heads.get(lower) is some(low)
    and @heads.get(upper) is some(high)
    and @under.get(high) is some(below)
    and below.has(low)
}
