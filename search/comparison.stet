// Two shapes' rings side by side, and the motion that suits a pairing of their spokes.

import math
import vectors { vec2 }
import ../geometry/motion { Vector }
import ../geometry/ring { Ring, rounding }
import ../geometry/shape { Shape }
import ../geometry/verify { Match }
import ./arcs { Arc }

// `from` is the source's ring, already flipped if `is_mirrored`, so only a turn is left to find.
pub data Comparison {
  source: read Shape,
  target: read Shape,
  tolerance: F64,
  is_mirrored: Bool,
  from: Ring,
  to: Ring,
}

pub fn Comparison.new(
  source: Shape,
  target: Shape,
  tolerance: F64,
  is_mirrored: Bool,
) -> Comparison {
  unit = max(ring.unit_for(source), ring.unit_for(target))
  var from = Ring(source, unit)
  if is_mirrored { from.flip() }
  Comparison { source, target, tolerance, is_mirrored, from, to: Ring(target, unit) }
}

pub spec fn Comparison.is_for(
  self,
  source: Shape,
  target: Shape,
  tolerance: F64,
  is_mirrored: Bool,
) -> Bool {
  identical(@source, source)
    and identical(@target, target)
    and identical(@tolerance, tolerance)
    and @is_mirrored == is_mirrored
}

pub spec fn Comparison.is_met_by(self, found: Match) -> Bool {
  found.pairs_points(@source, @target, @tolerance) and found.motion.is_mirrored == @is_mirrored
}

// The tolerance in the rings' unit.
pub fn Comparison.scaled_tolerance(self) -> F64 { @tolerance / @from.unit }

// The same, with room for rounding, so that a search rules out nothing that would pass the check.
pub fn Comparison.padded_tolerance(self) -> F64 { @scaled_tolerance() + rounding }

// Fits a motion to a pairing, and verifies the two. A pairing gives, for each position in `from`,
// a position in `to`.
pub fn Comparison.fit(self, pairing: [Int]) -> Match? {
  claim if result is some(found) { @is_met_by(found) }

  partners = @from.partners_in(@to, pairing)
  turn = @least_squares_turn(pairing)
  if @exact_match(turn, partners) is some(exact) { return exact }

  // Least squares can leave one point outside the tolerance when another turn would fit them all.
  @check(turn, partners) else @check(try @turn_within_tolerance(pairing), partners)
}

// Verifies a turn that's already chosen. `partners` goes by the shapes' own order of points.
pub fn Comparison.check(self, turn: Vector, partners: [Int]) -> Match? {
  claim if result is some(found) { @is_met_by(found) }

  candidate = motion.carrying(@from.center, @to.center, @is_mirrored, turn)
  verify.check(@source, @target, @tolerance, candidate, partners)
}

// Shapes that are drawn on a grid can match with no error at all, by a multiple of a quarter turn.
// Their centers may not be exact in floats, so the motion is pinned to a point instead.
fn Comparison.exact_match(self, turn: Vector, partners: [Int]) -> Match? {
  square_turn = vec2(turn.x.round(), turn.y.round())
  if (turn - square_turn).length_squared() > rounding { return none }

  from = @source.points[0].position()
  to = @target.points[partners[0]].position()
  candidate = motion.carrying(from, to, @is_mirrored, square_turn)
  found = try verify.check(@source, @target, @tolerance, candidate, partners)
  if found.error == 0.0 { found } else { none }
}

fn Comparison.least_squares_turn(self, pairing: [Int]) -> Vector {
  // Plain sums would tilt the turn by more than `rounding` on a large shape.
  var along = math.ExactSum(), across = math.ExactSum()
  for at, spoke in @from.spokes {
    partner = @to.spokes[pairing[at]].offset
    along.add(spoke.offset.dot(partner))
    across.add(spoke.offset.cross(partner))
  }

  turn_toward(vec2(along.value(), across.value()))
}

// A shape that's tiny beside its coordinates has a total whose square is too small for a float.
// With a total of zero, every turn fits equally well.
pub fn turn_toward(total: Vector) -> Vector {
  (total / total.max_abs_component()).normalize() else vec2(1.0, 0.0)
}

fn Comparison.turn_within_tolerance(self, pairing: [Int]) -> Vector? {
  var allowed = List<Arc>()
  for at, spoke in @from.spokes {
    allowed.push(try arcs.between(spoke, @to.spokes[pairing[at]], @scaled_tolerance()))
  }

  motion.turn_by(try arcs.common_angle(allowed))
}
