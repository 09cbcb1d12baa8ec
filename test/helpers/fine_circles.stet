// Fine circles, and timed calls on them.

import math { pi }
import symmetry { Point, Shape }
import ./curves { regular }
import ./timing { timed }

pub const time_limit = 10s

pub fn circle(count: Int, decimals: Int? = none) -> Shape {
  exact = regular(count, 100.0)
  places = decimals else return Shape.outline(exact)
  Shape.outline(exact.map(point => Point(point.x.round_to(places), point.y.round_to(places))))
}

pub fn expect_regular(shape: Shape, tolerance: F64, largest_move: F64) {
  count = shape.points.size
  timed("find on {count} at {tolerance}", time_limit, () => {
    found = symmetry.find(shape, tolerance)
    found.rotations.size == count and found.mirrors.size == count
  })

  timed("symmetrize on {count} at {tolerance}", time_limit, () => {
    made = symmetry.symmetrize(shape, tolerance)
    made.group == :dihedral(count) and made.largest_move <= largest_move
  })
}

pub fn expect_congruent(count: Int, other: Int, tolerance: F64, is_congruent: Bool) {
  timed("congruence of {count} and {other} at {tolerance}", time_limit, () => {
    (symmetry.congruence(circle(count), circle(other), tolerance) is not none) == is_congruent
  })
}

// Tries tolerances from near rounding to wider than the circle. The hard ones are just under its
// sag, which is how far the middle of an edge is from the rim.
pub fn try_every_tolerance(count: Int) {
  sag = 100.0 * (1.0 - (pi / F64(count)).cos())
  for share in [0.99, 0.9, 0.81, 0.6, 0.3, 0.01, 1e-7] {
    tolerance = share * sag
    expect_regular(circle(count), tolerance, 1e-11)
    if tolerance > 0.0002 {
      expect_regular(circle(count, decimals: 4), tolerance, 0.0001)
    }
  }

  // At any angle, some vertex of the finer circle is all but opposite the middle of an edge.
  for share in [0.998, 0.97, 0.81, 0.5, 1e-7, 1.002, 1e3, 1e6] {
    expect_congruent(count, count + 1, share * sag, share > 1.0)
    expect_congruent(count + 1, count, share * sag, share > 1.0)
  }

  // Here the noise and the tolerance are both barely above rounding.
  timed(
    "find near rounding",
    time_limit,
    () => symmetry.find(circle(count, decimals: 11), 1.3e-11).mirrors.size > 0,
  )

  closed = Shape.outline(circle(count).points + [Point(100, 1e-6)])
  timed(
    "find on a closed path",
    time_limit,
    () => symmetry.find(closed, 0.9 * sag).rotations.size == count,
  )
}
