// There are few layers, so that the steps often meet the same ones.
type Pick = Int where 0 <= it < 8
type Step = join(Pick, Pick) | separate(Pick)

fn context(pick: Int) -> Context { Context { trench: pick / 2, layer: pick % 2 } }

test "groups agree with a tag on each layer" (steps: List<Step>) {
  picks = List.filled_by(8, pick => pick)
  var matches = Matches.new(), tags = copy picks
  for time, step in steps {
    match step {
      :join(one, other) => {
        ours = picks.filter(pick => tags[pick] == tags[one])
        theirs = picks.filter(pick => tags[pick] == tags[other])
        shared = ours.map(pick => pick / 2).filter(trench => theirs.any(pick => pick / 2 == trench))
        expect matches.shared_trench(context(one), context(other)) == shared.min()
        if not shared.is_empty() { continue }
        matches.join(context(one), context(other))
        for pick in ours + theirs { tags[pick] = picks.size + time }
      }
      :separate(pick) => {
        matches.separate(context(pick))
        tags[pick] = picks.size + time
      }
    }

    for pick in picks {
      tagged = picks.filter(other => tags[other] == tags[pick])
      expect matches.group(context(pick)) == tagged.map(other => context(other))
    }

    expect matches.groups.all(group => group.size >= 2)
  }
}
