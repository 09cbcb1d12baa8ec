// Times each call on fine circles, which nearly fit each other at every angle.

import math { pi, tau }
import symmetry { Point, Shape }

const time_limit = 10s

pub fn circle(count: Int, decimals: Int? = none) -> Shape {
  Shape.outline(List.filled_by(count, i => {
    angle = tau * F64(i) / F64(count)
    (x, y) = (100.0 * angle.cos(), 100.0 * angle.sin())
    if decimals is some(places) {
      Point(x.round_to(places), y.round_to(places))
    } else {
      Point(x, y)
    }
  }))
}

pub fn timed(name: Str, is_right: fn() -> Bool fails symmetry.Problem) {
  start = Clock.monotonic()
  was_right = is_right()
  took = Clock.monotonic() - start
  Log.line("{name} took {took}")
  if not was_right { panic("wrong answer") }
  if took > time_limit { panic("too slow") }
}

fn expect_regular(shape: Shape, tolerance: F64, largest_move: F64) {
  count = shape.points.size
  timed("find on {count} at {tolerance}", () => {
    found = symmetry.find(shape, tolerance)
    found.rotations.size == count and found.mirrors.size == count
  })

  timed("symmetrize on {count} at {tolerance}", () => {
    made = symmetry.symmetrize(shape, tolerance)
    made.group == :dihedral(count) and made.largest_move <= largest_move
  })
}

fn expect_congruent(count: Int, other: Int, tolerance: F64, is_congruent: Bool) {
  timed("congruence of {count} and {other} at {tolerance}", () => {
    (symmetry.congruence(circle(count), circle(other), tolerance) is not none) == is_congruent
  })
}

// Tries tolerances from near rounding to wider than the circle. The hard ones are just under its
// sag, which is how far the middle of an edge is from the rim.
pub fn try_every_tolerance(count: Int) {
  sag = 100.0 * (1.0 - (pi / F64(count)).cos())
  for share in [0.99, 0.9, 0.81, 0.6, 0.3, 0.01, 1e-7] {
    tolerance = share * sag
    expect_regular(circle(count), tolerance, 1e-11)
    if tolerance > 0.0002 {
      expect_regular(circle(count, decimals: 4), tolerance, 0.0001)
    }
  }

  // At any angle, some vertex of the finer circle is all but opposite the middle of an edge.
  for share in [0.998, 0.97, 0.81, 0.5, 1e-7, 1.002, 1e3, 1e6] {
    expect_congruent(count, count + 1, share * sag, share > 1.0)
    expect_congruent(count + 1, count, share * sag, share > 1.0)
  }

  // Here the noise and the tolerance are both barely above rounding.
  timed(
    "find near rounding",
    () => symmetry.find(circle(count, decimals: 11), 1.3e-11).mirrors.size > 0,
  )

  closed = Shape.outline(circle(count).points + [Point(100, 1e-6)])
  timed("find on a closed path", () => symmetry.find(closed, 0.9 * sag).rotations.size == count)
}

fn main() {
  try_every_tolerance(359)  // slow/circles.stet tries the largest.

  expect_regular(circle(360), 0.003, 1e-11)
  expect_regular(circle(1_000), 0.0004, 1e-11)
  expect_regular(circle(1_000, decimals: 4), 0.0004, 0.0001)
  for shape in [circle(1_000), circle(1_000, decimals: 4)] {
    timed("find on a round circle", () => symmetry.find(shape, 0.001).has_every_rotation)
  }

  expect_congruent(360, 256, 0.007, false)
  expect_congruent(360, 256, 0.0076, true)
  expect_congruent(360, 200, 0.01, false)
  expect_congruent(500, 501, 0.0019, false)
}
