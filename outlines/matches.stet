// The congruences and symmetries of outlines.

import ../geometry/motion { Motion }
import ../geometry/ring { Ring }
import ../geometry/shape { Point, Shape }
import ../geometry/verify { Match }
import ../geometry/walk { Walk }
import ./leash { Leash }
import ./overlay { Overlay, reach_for }
import ./track { Track }
import ./valleys

// A match that takes center to center. If any motion fits within a quarter of the tolerance, the
// centers are within 1/π of it, so one of these fits within 0.57 of it. The middle of that one's
// cell is off by at most another quarter, and so it fits too.
pub fn any_match(source: Shape, target: Shape, tolerance: F64, is_mirrored: Bool) -> Match? {
  claim if result is some(found) {
    found.holds(source, target, tolerance) and found.motion.is_mirrored == is_mirrored
  }

  var best: Match? = none
  for is_backward in [false, true] {
    pair = Overlay(source, target, tolerance, is_mirrored, is_backward)
    fit = valleys.any_fit(pair) else continue
    found = pair.match_at(fit.angle, fit.length) else continue
    if found.error < (best?.error else F64.infinity()) { best = found }
  }

  best
}

// A match for each range of angles at which an outline fits itself. A line that retraces itself
// gets two, with the pens going opposite ways.
pub fn self_matches(shape: Shape, tolerance: F64, is_mirrored: Bool) -> List<Match> {
  claim every found in result {
    found.holds(shape, shape, tolerance) and found.motion.is_mirrored == is_mirrored
  }

  var matches = List<Match>()
  for is_backward in [false, true] {
    pair = Overlay(shape, shape, tolerance, is_mirrored, is_backward)
    for fit in valleys.all_fits(pair) {
      if pair.match_at(fit.angle, fit.length) is some(found) { matches.push(found) }
    }
  }

  matches
}

// A match that leaves the source where it lies.
pub fn match_in_place(source: Shape, target: Shape, tolerance: F64) -> Match? {
  claim if result is some(found) {
    found.holds(source, target, tolerance) and not found.motion.is_mirrored
  }

  unit = max(ring.unit_for(source), ring.unit_for(target))
  center = Ring(source, unit).center
  (forward, to) = (Track.around(source, center, unit), Track.around(target, center, unit))
  for is_backward in [false, true] {
    from = if is_backward { forward.reversed() } else { copy forward }
    vertices = if is_backward { source.points.reversed() } else { copy source.points }
    tied = Leash(from, to, Motion.identity(), reach_for(tolerance, unit, from, to))
    var pens = same_vertices(vertices, target.points) else tied.closest_walk() else continue
    if is_backward { pens.reverse_source() }
    if verify.check_walk(source, target, tolerance, Motion.identity(), pens) is some(found) {
      return found
    }
  }

  none
}

// The walk round two listings of the very same vertices. A leash can miss that if the tolerance is
// finer than rounding.
fn same_vertices(from: [Point], to: [Point]) -> Walk? {
  if from.size != to.size { return none }

  for start in 0..to.size {
    if from[..to.size - start] == to[start..] and from[to.size - start..] == to[..start] {
      var pens = Walk.in_step(to.size)
      for edit stop in pens.stops { stop.target.edge += start }

      return pens
    }
  }

  none
}
