// Searches a point set from each shift in turn. Its points are paired in the order of the rings
// where that's safe, and otherwise by nearness.

import ../geometry/ring { rounding }
import ../geometry/verify { Match }
import ./comparison { Comparison }
import ./matcher { Matcher }
import ./scan { Scan }
import ./shifts { Shift }

pub type Sparse {
  pub readonly scan: Scan,
  matcher: Matcher,

  // No two targets are closer than this, unless their labels differ.
  spacing: F64,
}

pub fn Sparse.new(take comparison: Comparison) -> Sparse {
  claim identical(result.scan.comparison, comparison)

  var matcher = Matcher(comparison.from.spokes, comparison.to.spokes)
  spacing = matcher.spacing(comparison.to.spokes, 4.0 * comparison.scaled_tolerance() + rounding)
  Sparse { scan: Scan(comparison), matcher, spacing }
}

// Whether two targets with the same label are within the tolerance of each other.
pub fn Sparse.has_close_pair(self) -> Bool { @spacing < @scan.comparison.scaled_tolerance() }

// The match of the likeliest shift that has one.
pub fn Sparse.any_match(take self) -> Match? {
  claim if result is some(found) { (old @scan.comparison).is_met_by(found) }

  while @scan.next_shift() is some(shift) {
    if @match_near(shift) is some(found) { return found }
  }

  none
}

pub fn Sparse.all_matches(take self) -> List<Match> {
  claim every found in result { (old @scan.comparison).is_met_by(found) }

  var matches = List<Match>()
  while @scan.next_shift() is some(shift) {
    if @match_near(shift) is some(found) { matches.push(found) }
  }

  matches
}

// Going by the rings' order is fast, but it may pair a point with the farther of two partners.
fn Sparse.match_near(edit self, shift: Shift) -> Match? {
  may_have_two_partners = @spacing < 2.0 * @scan.comparison.scaled_tolerance() + rounding
  in_order = if may_have_two_partners { none } else { @scan.match_of(shift) }
  found = in_order else return @matcher.match_in(@scan.comparison, shift.window)

  // At another turn in the window, there can only be a closer pairing if two targets are within
  // four times this error of each other.
  if 4.0 * found.error / @scan.comparison.from.unit <= @spacing { return found }

  rival = @matcher.match_in(@scan.comparison, shift.window) else return found
  if rival.error < found.error { rival } else { found }
}
