// One outline laid over another, so that only an angle is left to choose.

import math { pi }
import vectors { vec2 }
import ../geometry/motion { Motion, Vector, turn_by }
import ../geometry/ring { Ring, rounding }
import ../geometry/shape { Shape }
import ../geometry/verify { Match }
import ./hoop { Hoop }
import ./leash { Leash }
import ./track { Track }

// A hoop's slope is only relied on within this angle. Over wider ones, it would leave too few
// samples to find the motions that barely fit.
const hoop_angle = pi / 8000.0

// A hoop leaves out edges that are under this share of the reach. That adds up to four times as
// much to its drift, which is half of the `margin` that `possible_cells` has to get the slack
// under.
const short_edge_share = 1.0 / 32.0

// It always leaves out edges that are this short, since rounding could point them the wrong way. On
// a longer one, rounding at both ends tilts it by under 15°, of the 45° that a hoop allows.
const least_short_edge = 8.0 * rounding

// `from` is the source's track, which is reversed if `is_backward`. The motions take `from_center`
// to `to_center`.
pub data Overlay {
  source: read Shape,
  target: read Shape,
  tolerance: F64,
  is_mirrored: Bool,
  is_backward: Bool,
  unit: F64,
  from_center: Vector,
  to_center: Vector,
  from: Track,
  to: Track,
  from_hoop: Hoop?,  // This one is already flipped if `is_mirrored`.
  to_hoop: Hoop?,
}

pub fn Overlay.new(
  source: Shape,
  target: Shape,
  tolerance: F64,
  is_mirrored: Bool,
  is_backward: Bool,
) -> Overlay {
  unit = max(ring.unit_for(source), ring.unit_for(target))
  (from_center, to_center) = (Ring(source, unit).center, Ring(target, unit).center)
  forward = Track.around(source, from_center, unit)
  from = if is_backward { forward.reversed() } else { forward }
  to = Track.around(target, to_center, unit)
  short_edge = max(short_edge_share * reach_for(tolerance, unit, from, to), least_short_edge)
  Overlay {
    source,
    target,
    tolerance,
    is_mirrored,
    is_backward,
    unit,
    from_center,
    to_center,
    from_hoop: Hoop.of(from, is_mirrored, short_edge),
    to_hoop: Hoop.of(to, false, short_edge),
    from,
    to,
  }
}

// The *reach* is the longest leash whose walks are still within the tolerance after rounding. A
// leash can't be shorter than rounding, so at a finer tolerance, the check has the last word.
pub fn reach_for(tolerance: F64, unit: F64, from: Track, to: Track) -> F64 {
  always_enough = from.radius() + to.radius() + rounding
  max(rounding, min(tolerance / unit - rounding, always_enough))
}

pub fn Overlay.reach(self) -> F64 { reach_for(@tolerance, @unit, @from, @to) }

// Turning by an angle moves no point by more than this times the angle.
pub fn Overlay.radius(self) -> F64 { max(@from.radius(), rounding) }

// Turning by up to an angle changes the leash that's needed by no more than this.
pub fn Overlay.slack(self, angle: F64) -> F64 {
  var slack = @radius() * angle
  if angle > hoop_angle { return slack }

  if @from_hoop is some(line) { slack = min(slack, line.drift(angle)) }
  if @to_hoop is some(line) { slack = min(slack, line.drift(angle)) }
  slack
}

pub fn Overlay.leash(self, angle: F64, length: F64) -> Leash {
  var tied = Leash(@from, @to, about_origin(@is_mirrored, angle), length)
  if @from_hoop is some(from) and @to_hoop is some(to) {
    tied.estimate = from.estimate(tied.motion.turn, to)
  }

  tied
}

// A motion that's exact at quarter turns. For a mirror, `angle` is twice its line's.
pub fn about_origin(is_mirrored: Bool, angle: F64) -> Motion {
  quarters = angle / (pi / 2.0)
  is_square = (quarters - quarters.round()).abs() <= rounding / 16.0
  turn = if is_square { turn_by(angle).map(part => part.round() + 0.0) } else { turn_by(angle) }
  Motion { is_mirrored, turn, shift: vec2(0.0, 0.0) }
}

pub fn Overlay.match_at(self, angle: F64, length: F64) -> Match? {
  claim if result is some(found) {
    found.holds(@source, @target, @tolerance) and found.motion.is_mirrored == @is_mirrored
  }

  tied = @leash(angle, length)
  var pens = try tied.walk()
  if @is_backward { pens.reverse_source() }

  centered = motion.carrying(@from_center, @to_center, @is_mirrored, tied.motion.turn)
  if verify.check_walk(@source, @target, @tolerance, centered, pens) is some(found) { return found }

  // Shapes that are drawn on a grid can match with no error at all, though their centers are
  // rounded.
  from = pens.stops[0].source.position_on(@source.points)
  to = pens.stops[0].target.position_on(@target.points)
  pinned = motion.carrying(from, to, @is_mirrored, tied.motion.turn)
  verify.check_walk(@source, @target, @tolerance, pinned, pens)
}
