// The years within which a layer was laid, going by the finds and lab dates in it and around it.
import ./culture { Year }
import ./dig { Context, Dig, lab_margin }
import ./ground { LayerId }
import ./site { Square }
import ./strata { Strata }
import ./town { Town }

// It includes both of its years.
pub data Years { first: Year, last: Year }

pub fn Years.is_contradictory(self) -> Bool { @first > @last }

pub fn Years.nearest(self, year: Year) -> Year {
  require not @is_contradictory()

  year.clamp(@first, @last)
}

// Whether the finds and the lab are as the handbook says: only a burrow holds a find that's younger
// than its layer, and a sample is within 30 years of its layer, or for ash, may be older still.
pub spec fn has_honest_clues(dig: Dig) -> Bool {
  town = dig.town
  (every square: Square {
    every spit in town.ground.spits(square) {
      spit.is_burrowed or every find in spit.finds {
        if town.finds.get(find)?.style is some(style) { style.from <= town.year_laid(spit.layer) }
      }
    }
  })
    and every context: Context {
      if dig.lab_report(context) is :dated(reading) {
        laid = town.year_laid(context.layer)
        reading - 30 <= laid
          and (laid <= reading + 30 or town.layers.get(context.layer)?.material == :ash)
      }
    }
}

// The years of every layer that has been dug, as its notes give them.
pub type LayerYears { spans: Map<Context, Years?> }

// Whether it was laid within these years. A year off the scale counts as the scale's nearest end.
spec fn Years.fit(self, town: Town, layer: LayerId) -> Bool {
  layer < town.layers.size
    and 0 <= @first <= max(town.year_laid(layer), 0)
    and min(town.year_laid(layer), 600) <= @last <= 600
}

// Whether each layer was laid within its years.
pub spec fn LayerYears.is_true(self, town: Town) -> Bool {
  every context, span in @spans {
    if span is some(years) { years.fit(town, context.layer) }
  }
}

spec fn all_fit(spans: Map<Context, Years>, town: Town) -> Bool {
  every head, span in spans { span.fit(town, head.layer) }
}

pub fn LayerYears.new(dig: Dig, strata: Strata) -> LayerYears {
  spec is_sound = strata.is_true() and dig.town.has_layers_in_order() and has_honest_clues(dig)
  claim if is_sound { result.is_true(dig.town) }
  claim every context, span in result.spans {
    (span is none) == (dig.town.layers.get(context.layer)?.material is some(:gravel | :turf))
  }

  // A group's first year holds for all that are over it, and its last for all that are under it.
  own = own_years(dig, strata)
  var narrowed = copy own
  for upper, below in strata.under {
    invariant if is_sound { all_fit(narrowed, dig.town) }

    var first = own[upper].first
    last = own[upper].last
    for lower in below {
      invariant if is_sound {
        all_fit(narrowed, dig.town) and 0 <= first <= max(dig.town.year_laid(upper.layer), 0)
      }

      first = max(first, own[lower].first)
      edit span = narrowed[lower]
      span.last = min(span.last, last)
    }

    narrowed[upper].first = first
  }

  var spans = Map<Context, Years?>()
  for context, head in strata.heads {
    invariant if is_sound { LayerYears { spans }.is_true(dig.town) }

    spans[context] = if dig.layer(context).material is :gravel | :turf {
      none
    } else {
      narrowed[head]
    }
  }

  LayerYears { spans }
}

// Gravel and topsoil have none, since they're from before and after the town.
pub fn LayerYears.of_layer(self, context: Context) -> Years? { @spans[context] }

// Whether one layer's last year is before the other's first.
pub fn LayerYears.is_before(self, earlier: Context, later: Context) -> Bool {
  claim result == @puts_before(earlier, later)

  (one, other) = (@of_layer(earlier) else return false, @of_layer(later) else return false)

  // Years that cross aren't in the notes, and would put a layer before itself.
  one.last < other.first and not one.is_contradictory() and not other.is_contradictory()
}

pub spec fn LayerYears.puts_before(self, earlier: Context, later: Context) -> Bool {
  @spans.get(earlier) is some(some(one))
    and @spans.get(later) is some(some(other))
    and one.first <= one.last < other.first <= other.last
}

// For each group's head, the years that the group's own finds and samples allow.
fn own_years(dig: Dig, strata: Strata) -> Map<Context, Years> {
  spec is_sound = strata.is_true() and has_honest_clues(dig)
  claim if is_sound { all_fit(result, dig.town) }

  var own = Map<Context, Years>()
  for context, head in strata.heads {
    invariant if is_sound { all_fit(own, dig.town) }

    span = own.get(head) else Years { first: 0, last: culture.last_year }
    own[head] = Years {
      first: max(span.first, earliest(dig, context)),
      last: min(span.last, latest(dig, context)),
    }
  }

  own
}

// The first year that a layer's own finds and sample allow. A burrow can bring down a later find.
fn earliest(dig: Dig, context: Context) -> Year {
  claim if has_honest_clues(dig) { result <= max(dig.town.year_laid(context.layer), 0) }

  var year = if dig.lab_report(context) is :dated(reading) { reading - lab_margin } else { 0 }
  for spot in dig.spots(context) {
    spit = dig.town.ground.at(spot)
    if spit.is_burrowed { continue }
    for find in spit.finds {
      if dig.town.finds[find].style is some(style) { year = max(year, style.from) }
    }
  }

  year
}

// The last year that its own sample allows. Ash can be far younger than the charcoal in it.
fn latest(dig: Dig, context: Context) -> Year {
  claim context.layer < dig.town.layers.size
  claim if has_honest_clues(dig) { result >= min(dig.town.year_laid(context.layer), 600) }

  if dig.layer(context).material != :ash and dig.lab_report(context) is :dated(reading) {
    reading + lab_margin
  } else {
    culture.last_year
  }
}
