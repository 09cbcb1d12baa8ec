// A shape described as a circular sequence of distances and angles around its center.

import math
import vectors { vec2 }
import ./hull
import ./motion { Vector, angle_of, flip_if }
import ./shape { Shape }

// Lengths in a ring that differ by less than this may differ only by rounding.
pub const rounding = 64.0 * F64.epsilon()

// The line from the center to the shape's point `index`. Its lengths are in the ring's unit.
pub data Spoke { index: Int, label: Str, offset: Vector, radius: F64, angle: F64 }

// A point set's spokes are in order of angle, and other shapes' follow their edges. `anchor` is the
// position of the longest, whose direction is the least disturbed by noise.
pub data Ring { center: Vector, unit: F64, spokes: List<Spoke>, anchor: Int }
  where 0 <= anchor < spokes.size

// A length near the shape's largest coordinate. Measuring in it keeps squares from overflowing or
// vanishing, and loses nothing, since it's a power of two.
pub fn unit_for(shape: Shape) -> F64 {
  var largest = 0.0
  for point in shape.points { largest = max(largest, point.position().max_abs_component()) }

  (_, exponent) = largest.frexp()
  F64(1).ldexp(exponent)
}

pub fn Ring.new(shape: Shape, unit: F64) -> Ring {
  claim if shape.is_dot() { shape.is_all_at(result.center) }

  center = center_of(shape, unit)
  var spokes = List<Spoke>()
  for index, point in shape.points {
    offset = (point.position() - center) / unit
    radius = offset.length()
    spokes.push(Spoke { index, label: point.label, offset, radius, angle: angle_of(offset) })
  }

  if shape.kind == :point_set { spokes.sort_by(spoke => spoke.angle) }
  anchor = spokes.find_max_by(spoke => spoke.radius) else panic("a shape has a point")
  Ring { center, unit, spokes, anchor }
}

// The length of the longest spoke.
pub fn Ring.radius(self) -> F64 { @spokes[@anchor].radius }

// The spokes in the shape's own order of points.
pub fn Ring.by_index(self) -> List<Spoke> { @spokes.sorted_by(spoke => spoke.index) }

// A pairing gives, for each position in this ring, a position in `to`. This gives the same pairs by
// the shapes' own order of points.
pub fn Ring.partners_in(self, to: Ring, pairing: [Int]) -> List<Int> {
  var partners = List.filled(pairing.size, 0)
  for at, spoke in @spokes { partners[spoke.index] = to.spokes[pairing[at]].index }

  partners
}

// Flips the spokes over the x axis. They keep their positions, so they now run the other way round.
pub fn Ring.flip(edit self) {
  for edit spoke in @spokes {
    spoke.offset = flip_if(true, spoke.offset)
    spoke.angle = -spoke.angle
  }
}

// Whether the points are so near the center that even a half turn keeps them within the tolerance.
pub fn coincides_at(shape: Shape, center: Vector, tolerance: F64) -> Bool {
  claim if shape.is_all_at(center) and tolerance >= 0.0 { result }

  shape.points.all(point => 2.0 * motion.distance(point.position(), center) <= tolerance)
}

// The mean of the points, or an outline's Steiner point. It's measured from a corner of the box
// around the points, so that it doesn't depend on their order, and loses little if they're far from
// the origin.
fn center_of(shape: Shape, unit: F64) -> Vector {
  claim if shape.is_dot() { shape.is_all_at(result) }

  var corner = shape.points[0].position()
  if shape.points.all(point => point.position() == corner) { return corner }

  for point in shape.points { corner = corner.min(point.position()) }

  if shape.kind == :outline {
    offsets = shape.points.map(point => (point.position() - corner) / unit)
    return corner + hull.steiner_point(offsets) * unit
  }

  x = math.exact_sum(shape.points.map(point => (point.x - corner.x) / unit))
  y = math.exact_sum(shape.points.map(point => (point.y - corner.y) / unit))
  corner + vec2(x, y) / F64(shape.points.size) * unit
}
