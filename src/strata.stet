// Which layers are under which, going by the trench walls and the player's matches.
import ./dig { Context, Dig }
import ./matches { Matches }

pub type Strata {
  // Each layer's group goes by its first member, which is its head.
  pub readonly heads: Map<Context, Context>,
  // For each head, the heads of all the groups that are under its own.
  pub readonly under: Map<Context, Set<Context>>,
  // The first matched layer that the matches put under itself. If there's one, they're all ignored.
  pub readonly looped: Context? = none,
}

// Whether each group is one layer, and was laid after all that are said to be under it.
pub spec fn Strata.is_true(self) -> Bool {
  (every context, head in @heads { head.layer == context.layer })
    and every head, below in @under { are_older(below.keys(), head) }
}

spec fn are_older(layers: [Context], than: Context) -> Bool {
  every lower in layers { lower.layer < than.layer }
}

pub fn Strata.new(dig: Dig, matches: Matches) -> Strata {
  claim if matches.are_right() { result.is_true() and result.looped is none }

  strata = follow_walls(dig, matches)
  looped = dig.contexts().first_where(context => {
    strata.is_under(context, context) and not matches.others(context).is_empty()
  })

  if looped is none { strata } else { Strata { ..follow_walls(dig, Matches.new()), looped } }
}

fn follow_walls(dig: Dig, matches: Matches) -> Strata {
  claim if matches.are_right() { result.is_true() }
  claim result.looped is none

  var heads = Map<Context, Context>(), just_under = Map<Context, List<Context>>()
  for context in dig.contexts() {
    invariant if matches.are_right() {
      every member, head in heads { head.layer == member.layer }
    }

    heads[context] = matches.group(context)[0]
  }

  for context, head in heads {
    invariant if matches.are_right() {
      every upper, lower in just_under { are_older(lower, upper) }
    }

    below = dig.neighbors(context, -1).map(lower => heads[lower])
    just_under.get_or_insert(head, []).append(below)
  }

  var under = Map<Context, Set<Context>>()
  for head, _ in just_under {
    invariant if matches.are_right() {
      every upper, lower in under { are_older(lower.keys(), upper) }
    }

    under[head] = all_under(just_under, head)
  }

  Strata { heads, under }
}

fn all_under(just_under: Map<Context, List<Context>>, head: Context) -> Set<Context> {
  spec goes_down = every upper, lower in just_under { are_older(lower, upper) }
  claim if goes_down { are_older(result.keys(), head) }

  var reached = Set<Context>(), pending = copy just_under[head]
  while pending.pop() is some(lower) {
    invariant if goes_down { are_older(reached.keys(), head) and are_older(pending, head) }

    if reached.add(lower) { pending.extend(just_under[lower]) }
  }

  reached
}

pub fn Strata.is_under(self, lower: Context, upper: Context) -> Bool {
  claim result == @puts_under(lower, upper)

  @under[@heads[upper]].has(@heads[lower])
}

pub spec fn Strata.puts_under(self, lower: Context, upper: Context) -> Bool {
  @heads.get(lower) is some(low)
    and @heads.get(upper) is some(high)
    and @under.get(high) is some(below)
    and below.has(low)
}
