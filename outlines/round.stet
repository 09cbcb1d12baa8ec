// Whether an outline is a circle, as far as the tolerance can tell.

import math { pi, tau }
import ../geometry/motion { Motion, turn_by }
import ../geometry/ring { Ring, rounding }
import ../geometry/shape { Point, Shape, has_landmark }
import ./leash { Leash }
import ./track { Track }
import ./trimmed { Trimmed }

// The circle is drawn as a polygon that's off by at most this share of the leash.
const flatness = 0.001

// This many radii are tried on each side of the middle one. They span no more than the tolerance,
// so they're at most 1/65 of it apart, and only an outline that's barely round can fall between
// them. More would cost more walks for each outline that just fails to be round.
const radii_each_side = 32
const radius_count = 2 * radii_each_side + 1

// The radius is in the ring's unit.
pub data Circle { radius: F64, is_clockwise: Bool }

// An outline that fits `circle`, once its repeats are left out.
pub data Round { circle: Circle, trimmed: Trimmed }

pub fn Round.of(shape: Shape, tolerance: F64) -> Round? {
  trimmed = try Trimmed.of(shape)
  around = Ring(trimmed.shape, ring.unit_for(trimmed.shape))
  Round { circle: try circle_of(trimmed.shape, around, tolerance), trimmed }
}

// A circle about the center that an outline without landmarks fits within half the tolerance.
pub fn circle_of(shape: Shape, around: Ring, tolerance: F64) -> Circle? {
  claim if result is not none { shape.is_plain_outline() }

  if shape.kind != :outline or has_landmark(shape.points) { return none }

  line = Track.around(shape, around.center, around.unit)
  half_tolerance = tolerance / around.unit / 2.0
  (smallest, largest) = (line.radius() - half_tolerance, line.nearest().length() + half_tolerance)
  if smallest > largest or half_tolerance < rounding { return none }

  // The middle radius suits a line that keeps going round. One that doubles back may need another.
  count = (pi * (largest / (2.0 * flatness * half_tolerance)).sqrt()).ceil().to_int()
    else panic("the tolerance is finite")
  steps = List.filled_by(radius_count, i => i - radii_each_side)
  for step in steps.sorted_by(away => away.abs()) {
    for is_clockwise in [false, true] {
      circle = Circle {
        radius: smallest + (largest - smallest) * (0.5 + F64(step) / F64(radius_count)),
        is_clockwise,
      }

      rim = Track(circle.polygon(count, 0.0))
      if Leash(line, rim, Motion.identity(), half_tolerance).is_long_enough() { return circle }
    }
  }

  none
}

// Evenly spaced points on the circle, of which the first is at the angle `start`.
pub fn Circle.polygon(self, count: Size, start: F64) -> List<Point> {
  lap = if @is_clockwise { -tau } else { tau }
  List.filled_by(count, i => {
    place = turn_by(start + lap * F64(i) / F64(count)) * @radius
    Point(place.x, place.y)
  })
}
