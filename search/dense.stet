// Searches a point set whose points are closer together than the tolerance, as a traced curve's
// are.
//
// Each symmetry of such a set fits over a range of turns, by any of a great many pairings. So this
// chooses a turn first, by the shapes' overlap, and pairs the points after that.

import math { tau }
import ../geometry/motion { angle_of, turn_by }
import ../geometry/ring { Spoke, rounding }
import ../geometry/verify { Match }
import ./arcs { Arc }
import ./bands { Bands }
import ./closest
import ./comparison { Comparison }
import ./matcher { Matcher }
import ./overlap { Hill, Overlap }
import ./pool { Pool }
import ./sparse { Sparse }

// A set is dense if somewhere it's as crowded as a curve that has a point every tolerance, for this
// many tolerances each way. Sets that are less crowded can afford a search from each landing.
const stretch = 8

// An unevenly spaced circle nearly fits at every turn, and ruling each one out would take minutes.
// So after this many passes over the points, loose symmetries are only looked for at the peaks.
const passes_off_peak = 200

// `spacing` is the least distance between targets with the same label, with a stack counted as one.
pub data Dense { comparison: Comparison, spacing: F64 }

pub fn Dense.any_match(self) -> Match? {
  claim if result is some(found) { @comparison.is_met_by(found) }

  @close_search().any_match() else best_match(@comparison)
}

// The source and the target have to be the same shape.
pub fn Dense.symmetries(self) -> List<Match> {
  claim every found in result { @comparison.is_met_by(found) }

  var matches = @close_search().all_matches()
  matches.append(other_symmetries(@comparison, matches))
  matches
}

// The search for matches whose error is under an eighth of the spacing. The set isn't dense at that
// tolerance, so none of those is missed.
fn Dense.close_search(self) -> Sparse {
  claim every found: Match {
    if result.scan.comparison.is_met_by(found) { @comparison.is_met_by(found) }
  }

  close = (@spacing / 8.0 + 2.0 * rounding) * @comparison.to.unit
  tolerance = if close < @comparison.tolerance { close } else { @comparison.tolerance }
  Sparse(Comparison(@comparison.source, @comparison.target, tolerance, @comparison.is_mirrored))
}

// The least distance between two places that have targets with the same label. It's none unless the
// targets are dense.
pub fn spacing_if_dense(comparison: Comparison) -> F64? {
  // Points that coincide have no turn to choose.
  tolerance = comparison.scaled_tolerance()
  if 2.0 * comparison.to.radius() <= tolerance { return none }

  places = without_stacks(comparison.to.spokes)
  pool = Pool(places)
  var spacing = tolerance, is_dense = false
  for place in places {
    [_, neighbor] = pool.nearest_few(place.label, place.offset, 2) else continue
    gap = (places[neighbor].offset - place.offset).length()
    spacing = min(spacing, gap)
    if gap < tolerance and not is_dense {
      is_dense =
        pool.all_near(place.label, place.offset, F64(stretch) * tolerance).size > 2 * stretch
    }
  }

  if is_dense { spacing } else { none }
}

fn without_stacks(spokes: [Spoke]) -> List<Spoke> {
  var kept = spokes.sorted_by(spoke => (spoke.offset.x, spoke.offset.y, spoke.label))
  kept.dedup_by(spoke => (spoke.offset.x, spoke.offset.y, spoke.label))
  kept
}

// A set's symmetries other than the `known` ones, which need no second search.
fn other_symmetries(comparison: Comparison, known: [Match]) -> List<Match> {
  claim every found in result { comparison.is_met_by(found) }

  known_angles = known.map(one => angle_of(one.motion.turn))
  overlap = Overlap(comparison)
  if symmetries_if_round(comparison, overlap.worst_angle(), known_angles) is some(matches) {
    return matches
  }

  var matcher = Matcher.shuffled(comparison), matches = List<Match>()
  var visits_left = passes_off_peak * comparison.to.spokes.size
  for hill in overlap.hills() {
    if known_angles.any(angle => hill.extent().has(angle)) { continue }
    if match_on(hill, comparison, edit matcher, edit visits_left) is some(found) {
      matches.push(found)
    }
  }

  matches
}

// A match from the highest hill that has one.
fn best_match(comparison: Comparison) -> Match? {
  claim if result is some(found) { comparison.is_met_by(found) }

  // Unlike a loose symmetry, a loose congruence mustn't be missed, however long it takes to find.
  var matcher = Matcher.shuffled(comparison), visits_left = Int.max_value()
  for hill in Overlap(comparison).hills() {
    if match_on(hill, comparison, edit matcher, edit visits_left) is some(found) { return found }
  }

  none
}

// A match at the hill's peak, or failing that, elsewhere on it. A label or a small flaw can rule
// out the peak, and yet count for too little in the overlap to raise a hill of its own.
fn match_on(
  hill: Hill,
  comparison: Comparison,
  edit matcher: Matcher,
  edit visits_left: Int,
) -> Match? {
  claim if result is some(found) { comparison.is_met_by(found) }

  if matcher.match_in(comparison, Arc { middle: hill.peak, half_width: 0.0 }) is some(loose) {
    turn = turn_by(hill.peak)
    places = comparison.from.by_index().map(spoke => spoke.offset.rotate(turn))
    tight = closest.pairing(places, comparison.to.by_index(), loose.partners)

    // Least squares can leave a point outside the tolerance, and so can rounding.
    return comparison.check(turn, tight) else comparison.check(turn, loose.partners) else loose
  }

  for window in hill.windows() {
    if visits_left <= 0 { break }

    before = matcher.visit_count
    found = matcher.match_in(comparison, window)
    visits_left -= matcher.visit_count - before
    if found is not none { return found }
  }

  none
}

// A set is round if even its worst turn fits, by the order of its bands. Its hills are then mere
// noise, so this tries each shift of its rim instead.
fn symmetries_if_round(comparison: Comparison, worst: F64, known_angles: [F64]) -> List<Match>? {
  claim if result is some(matches) {
    every found in matches { comparison.is_met_by(found) }
  }

  around = comparison.to
  bands = Bands(around, comparison.scaled_tolerance())
  partners = around.partners_in(around, bands.pairing(around, comparison.is_mirrored, worst))
  if comparison.check(turn_by(worst), partners) is none { return none }

  step = tau / F64(bands.rim_size)
  var matches = List<Match>()
  for shift in 0..bands.rim_size {
    nearby = Arc { middle: worst + step * F64(shift), half_width: step / 2.0 }
    if known_angles.any(angle => nearby.has(angle)) { continue }

    // Most shifts would only be dropped as repeats, and each costs a pass over the points.
    if matches.last() is some(last) {
      gap = (last.motion.turn - turn_by(nearby.middle)).length() * around.radius()
      if gap < last.error / around.unit { continue }
    }

    pairing = bands.pairing(around, comparison.is_mirrored, nearby.middle)
    if comparison.fit(pairing) is some(found) { matches.push(found) }
  }

  matches
}
