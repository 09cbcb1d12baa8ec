// Outlines that are legal but unlike any drawing. Each call has to end, with an answer that's real.

import symmetry { Point, Shape, congruence }
import ../test/helpers/curves { regular, small_flower }
import ./checks { expect_sound }
import ./figures { square }
import ./lines { expect_fits }

type Digit = Int where 0 <= it <= 4

test "any floats at all" (places: List<(F64, F64)>, tolerance: F64) {
  shape = Shape.outline(places.map(((x, y)) => Point(x, y))) catch _ { return }
  if not tolerance.is_finite() { return }

  expect_sound(shape, tolerance.abs())
  if congruence(shape, Shape.outline(square), tolerance.abs()) is some(found) {
    expect_fits(found, shape, Shape.outline(square), tolerance.abs())
  }
}

test "ties, duplicates and stacked landmarks, at every scale" (
  places: List<(Digit, Digit, Digit)>,
  tolerance: Digit,
) {
  scale = each(5e-324, 0.1, 1.0, 2.5e306)
  points = places.map(
    ((x, y, label)) => Point(F64(x) * scale, F64(y) * scale, ["", "", "", "a", "b"][label])
  )
  expect_sound(Shape.outline(points + [Point(0, 0)]), F64(tolerance) * scale)
}

test "symmetric outlines, at every scale and tolerance" {
  (scale, shift) =
    each((1e-322, 0.0), (1e-160, 1.0), (1e-15, 1.0), (1e-13, 1.0), (1.0, 1e9), (7e306, 0.0))
  points = each(small_flower(20), regular(2), regular(12), regular(5) + regular(5))
  shape = Shape.outline(points.map(p => Point(p.x * scale + shift, p.y * scale)))
  expect_sound(shape, scale * each(0.0, 0.01, 0.3, 1.0, 1.9))
}

test "a dot is congruent to any outline that's within the tolerance of it" {
  (dot, small) = (Shape.outline([Point(90, 9)]), Shape.outline(regular(4)))
  (source, target) = each((dot, small), (small, dot))
  expect congruence(source, target, 1.0001) is not none
    and congruence(source, target, 0.999) is none
}
