// A rule about several steps of a dig. The game never calls this. A claim can't make calls that
// edit, so they're made in an ordinary function, which is proved always to return true.
part of dig

// A sample that's paid for has no date this season, and next season has the right layer's.
pub fn proof_that_a_sample_comes_back(take dig: Dig, spot: Spot) -> Bool {
  claim result

  var later = dig
  later.send_sample(spot) catch _ { return true }
  context = later.context_at(spot) else return false
  year = later.town.layers[context.layer].carbon_year else return false
  if later.lab_report(context) != :waiting { return false }
  later.end_season() catch _ { return false }
  later.lab_report(context) is :dated(reading) and year - 30 <= reading <= year + 30
}
