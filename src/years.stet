// The years within which a layer was laid, going by the finds and lab dates in it and around it.
import ./culture { Year }
import ./dig { Context, Dig, lab_margin }
import ./strata { Strata }

// It includes both of its years.
pub data Years { first: Year, last: Year }

pub fn Years.is_contradictory(self) -> Bool { @first > @last }

pub fn Years.nearest(self, year: Year) -> Year {
  require not @is_contradictory()

  year.clamp(@first, @last)
}

// Gravel and topsoil have none, since they're from before and after the town.
pub fn of_layer(dig: Dig, strata: Strata, context: Context) -> Years? {
  if dig.layer(context).material is :gravel | :turf { return none }
  var first = 0, last = culture.last_year
  for other in dig.contexts() {
    is_same = strata.is_same(other, context)
    if is_same or strata.is_under(other, context) { first = max(first, earliest(dig, other)) }
    if is_same or strata.is_under(context, other) { last = min(last, latest(dig, other)) }
  }

  Years { first, last }
}

// The first year that a layer's own finds and sample allow. A burrow can bring down a later find.
fn earliest(dig: Dig, context: Context) -> Year {
  var year = if dig.lab_report(context) is :dated(reading) { reading - lab_margin } else { 0 }
  for spot in dig.spots(context) {
    spit = dig.town.ground.at(spot)
    if spit.is_burrowed { continue }
    for find in spit.finds {
      if dig.town.finds[find].style is some(style) { year = max(year, style.from) }
    }
  }

  year
}

// The last year that its own sample allows. Ash can be far younger than the charcoal in it.
fn latest(dig: Dig, context: Context) -> Year {
  if dig.layer(context).material != :ash and dig.lab_report(context) is :dated(reading) {
    reading + lab_margin
  } else {
    culture.last_year
  }
}
