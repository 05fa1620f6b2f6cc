// All that one dig and its matches say about when each layer was laid.
import ./dig { Context, Dig }
import ./matches { Matches }
import ./strata { Strata }
import ./town { Town }
import ./years { LayerYears }

// Only `new` can make one, so its parts always come from the same dig.
pub type Chronology {
  pub readonly town: Frozen<Town>,
  pub readonly strata: Strata,
  pub readonly years: LayerYears,
}

// Whether all that it says of the town's layers is so.
pub spec fn Chronology.is_true(self) -> Bool { @strata.is_true() and @years.is_true(@town) }

pub fn Chronology.new(dig: Dig, matches: Matches) -> Chronology {
  claim identical(result.town, dig.town)
  claim if matches.are_right() and dig.town.has_layers_in_order() and years.has_honest_clues(dig) {
    result.is_true()
  }

  strata = Strata.new(dig, matches)
  Chronology { town: dig.town, years: LayerYears.new(dig, strata), strata }
}

// What shows that one layer is older than another. It's the years only if the walls don't.
pub type Reason = walls | years

// Returns none if nothing shows that it's older.
pub fn Chronology.why_older(self, older: Context, younger: Context) -> Reason? {
  claim (result == :walls) == @strata.puts_under(older, younger)
  claim (result is not none)
    == (@strata.puts_under(older, younger) or @years.puts_before(older, younger))

  if @strata.is_under(older, younger) { return :walls }
  if @years.is_before(older, younger) { :years } else { none }
}
