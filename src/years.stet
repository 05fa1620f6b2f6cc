// The years within which a layer was laid, going by the finds and lab dates in it and around it.
import ./culture { Year }
import ./dig { Context, Dig, lab_margin }
import ./site { Square }
import ./strata { Strata }

// It includes both of its years.
pub data Years { first: Year, last: Year }

pub fn Years.is_contradictory(self) -> Bool { @first > @last }

pub fn Years.nearest(self, year: Year) -> Year {
  require not @is_contradictory()

  year.clamp(@first, @last)
}

// Whether the finds and the lab are as the handbook says: only a burrow holds a find that's younger
// than its layer, and a sample is within 30 years of its layer, or for ash, may be older still.
spec fn has_honest_clues(dig: Dig) -> Bool {
  town = dig.town
  (every square: Square {
    every spit in town.ground.spits(square) {
      spit.is_burrowed or every find in spit.finds {
        if town.finds.get(find)?.style is some(style) { style.from <= town.year_laid(spit.layer) }
      }
    }
  })
    and every context: Context {
      if dig.lab_report(context) is :dated(reading) {
        laid = town.year_laid(context.layer)
        reading - 30 <= laid
          and (laid <= reading + 30 or town.layers.get(context.layer)?.material == :ash)
      }
    }
}

// Gravel and topsoil have none, since they're from before and after the town.
pub fn of_layer(dig: Dig, strata: Strata, context: Context) -> Years? {
  spec laid = dig.town.year_laid(context.layer)
  spec is_sound = strata.is_true()
    and dig.town.has_layers_in_order()
    and has_honest_clues(dig)
    and 0 <= laid <= 600
  claim (result is none) == (dig.layer(context).material is :gravel | :turf)
  claim if is_sound and result is some(years) { years.first <= laid <= years.last }

  if dig.layer(context).material is :gravel | :turf { return none }
  var first = 0, last = culture.last_year
  for other in dig.contexts() {
    invariant if is_sound { first <= laid <= last }

    is_same = strata.is_same(other, context)
    if is_same or strata.is_under(other, context) { first = max(first, earliest(dig, other)) }
    if is_same or strata.is_under(context, other) { last = min(last, latest(dig, other)) }
  }

  Years { first, last }
}

// The first year that a layer's own finds and sample allow. A burrow can bring down a later find.
fn earliest(dig: Dig, context: Context) -> Year {
  claim if has_honest_clues(dig) { result <= max(dig.town.year_laid(context.layer), 0) }

  var year = if dig.lab_report(context) is :dated(reading) { reading - lab_margin } else { 0 }
  for spot in dig.spots(context) {
    spit = dig.town.ground.at(spot)
    if spit.is_burrowed { continue }
    for find in spit.finds {
      if dig.town.finds[find].style is some(style) { year = max(year, style.from) }
    }
  }

  year
}

// The last year that its own sample allows. Ash can be far younger than the charcoal in it.
fn latest(dig: Dig, context: Context) -> Year {
  claim context.layer < dig.town.layers.size
  claim if has_honest_clues(dig) { result >= min(dig.town.year_laid(context.layer), 600) }

  if dig.layer(context).material != :ash and dig.lab_report(context) is :dated(reading) {
    reading + lab_margin
  } else {
    culture.last_year
  }
}
