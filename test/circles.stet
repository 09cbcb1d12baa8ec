// Times each call on fine circles, which nearly fit each other at every angle.

import math { tau }
import symmetry { Point, Shape }

const time_limit = 10s

fn circle(count: Int, decimals: Int? = none) -> Shape {
  Shape.outline(List.filled_by(count, i => {
    angle = tau * F64(i) / F64(count)
    (x, y) = (100.0 * angle.cos(), 100.0 * angle.sin())
    if decimals is some(places) {
      Point(x.round_to(places), y.round_to(places))
    } else {
      Point(x, y)
    }
  }))
}

fn timed(name: Str, is_right: fn() -> Bool fails symmetry.Problem) {
  start = Clock.monotonic()
  was_right = is_right()
  took = Clock.monotonic() - start
  Log.line("{name} took {took}")
  if not was_right { panic("wrong answer") }
  if took > time_limit { panic("too slow") }
}

fn expect_regular(shape: Shape, tolerance: F64, largest_move: F64) {
  count = shape.points.size
  timed("find on {count} at {tolerance}", () => {
    found = symmetry.find(shape, tolerance)
    found.rotations.size == count and found.mirrors.size == count
  })

  timed("symmetrize on {count} at {tolerance}", () => {
    made = symmetry.symmetrize(shape, tolerance)
    made.group == :dihedral(count) and made.largest_move <= largest_move
  })
}

fn expect_congruent(count: Int, other: Int, tolerance: F64, is_congruent: Bool) {
  timed("congruence of {count} and {other} at {tolerance}", () => {
    (symmetry.congruence(circle(count), circle(other), tolerance) is not none) == is_congruent
  })
}

fn main() {
  expect_regular(circle(360), 0.003, 1e-11)
  expect_regular(circle(1_000), 0.0004, 1e-11)
  expect_regular(circle(1_000, decimals: 4), 0.0004, 0.0001)
  for shape in [circle(1_000), circle(1_000, decimals: 4)] {
    timed("find on a round circle", () => symmetry.find(shape, 0.001).has_every_rotation)
  }

  expect_congruent(360, 256, 0.007, false)
  expect_congruent(360, 256, 0.0076, true)
  expect_congruent(360, 200, 0.01, false)
  expect_congruent(500, 501, 0.0019, false)
}
