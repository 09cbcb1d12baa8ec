// Input that's legal but unlike any drawing. Each call has to end, and give an answer that's real.

import symmetry { Point, Shape, congruence }
import ../test/helpers/curves { regular, small_flower }
import ./checks { expect_sound }
import ./figures { either_kind, expect_real, grid }

type Digit = Int where 0 <= it <= 4

test "any floats at all" (places: List<(F64, F64)>, tolerance: F64) {
  shape = either_kind(places.map(((x, y)) => Point(x, y))) catch _ { return }
  if tolerance.is_finite() { expect_sound(shape, tolerance.abs()) }
}

test "ties and duplicates, at every scale" (places: List<(Digit, Digit)>, tolerance: Digit) {
  scale = each(5e-324, 0.1, 1.0, 2.5e306)
  points = places.map(((x, y)) => Point(F64(x) * scale, F64(y) * scale))
  expect_sound(either_kind(points + [Point(0, 0)]), F64(tolerance) * scale)
}

test "a shape is congruent to itself when its points differ by less than rounding" {
  expect_sound(either_kind([Point(0, 0), Point(0, 0), Point(0, -1), Point(0, -1e-63)]), 0.0)
}

test "a shape is congruent to itself when its center is badly rounded" {
  tiny = 5e-324
  expect_sound(either_kind([Point(tiny, tiny), Point(0, 0), Point(tiny, 0), Point(0, 0)]), 0.0)
}

test "a shape that's tiny beside its coordinates is turned, and not scaled" {
  size = each(1e-78, 1e-80, 1e-81, 1e-120)
  source = either_kind([0.0, 1.0, 3.0].map(at => Point(1, at * size)))
  target = Shape(source.kind, [0.0, 1.0, 3.0].map(at => Point(0.6 * at * size, 0.8 * at * size)))
  same = congruence(source, target, 1e-9) else panic("no match")
  expect_real(same, source, target, 1e-9)
}

test "dense sets, at every scale and tolerance" {
  (scale, shift) = each((1e-322, 0.0), (1e-160, 1.0), (1e-15, 1.0), (1.0, 1e9), (1e306, 0.0))
  points = each(small_flower(100), regular(100), grid(6), regular(50) + regular(50))
  shape = Shape.point_set(points.map(p => Point(p.x * scale + shift, p.y * scale)))
  expect_sound(shape, scale * each(0.1, 1.0, 1.9, 5.0))
}
