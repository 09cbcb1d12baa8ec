import math { tau }
import random
import symmetry { Point, Shape, congruence }
import ../test/helpers/curves { polar, regular }
import ./figures {
  either_kind, expect_real, flipped, jittered, letter_l, moved, relisted, rosette, scatter, square,
}

test "a moved copy is congruent, by the motion that moved it" {
  turned = moved(letter_l, 1.0, 5.0, -3.0)
  duplicate = Shape.polygon(turned[2..] + turned[..2])
  found = congruence(Shape.polygon(letter_l), duplicate, 1e-9) else panic("no match")
  expect found.partners == [4, 5, 0, 1, 2, 3]
  expect not found.motion.is_mirrored and found.motion.angle().is_near(1.0, 1e-12)
  expect found.motion.shift.x.is_near(5.0, 1e-12) and found.motion.shift.y.is_near(-3.0, 1e-12)
}

test "a mirror image is congruent unless mirrors are ruled out" {
  left = Shape.polygon(letter_l)
  right = Shape.polygon(flipped(letter_l))
  expect congruence(left, right, 1e-9)?.motion.is_mirrored == true
  expect congruence(left, right, 1e-9, allow_mirror: false) is none
}

test "a mirror image isn't matched by a mirror if a rotation fits too" (seed: u32) {
  var rng = random.new(seed)
  source = either_kind(rosette(edit rng, 1 + rng.below(6), true))
  image = jittered(edit rng, moved(flipped(source.points), tau * rng.float(), 4.0, -7.0), 0.0002)
  target = relisted(edit rng, Shape(source.kind, image))
  expect congruence(source, target, 0.001)?.motion.is_mirrored == false
}

test "a polygon that's listed backward needs no mirror" {
  backward = Shape.polygon(letter_l.reversed())
  found = congruence(Shape.polygon(letter_l), backward, 1e-9, allow_mirror: false)
  expect found?.partners == [5, 4, 3, 2, 1, 0]
}

test "a symmetric shape that was only shifted isn't turned" {
  shifted = Shape.polygon(moved(square, 0.0, 0.1, 7.3).reversed())
  expect congruence(Shape.polygon(square), shifted, 1e-9)?.partners == [3, 2, 1, 0]
}

test "shapes that differ in size, count, label, edges or kind aren't congruent" {
  other = each(
    Shape.polygon(square.map(p => Point(p.x * 1.1, p.y * 1.1))),
    Shape.polygon(square[..3]),
    Shape.polygon(square[..3] + [Point(0, 2, "pin")]),
    Shape.polygon([square[0], square[2], square[1], square[3]]),
    Shape.point_set(square),
  )

  expect congruence(Shape.polygon(square), other, 0.01) is none
  expect congruence(other, Shape.polygon(square), 0.01) is none
}

test "a tolerance that's negative or not finite is refused" {
  shape = Shape.polygon(square)
  expect congruence(shape, shape, each(-0.1, F64.nan(), F64.infinity())) fails :bad_tolerance
}

test "a noisy copy is found wherever it lies and however it's listed" (seed: u32) {
  var rng = random.new(seed)
  tolerance = each(1e-6, 0.01, 0.3)
  source = either_kind(scatter(edit rng, 1 + rng.below(30)))

  is_mirrored = rng.chance(0.5)
  points = if is_mirrored { flipped(source.points) } else { source.points }
  noisy = jittered(edit rng, moved(points, tau * rng.float(), 40.0, -7.0), tolerance / 5.0)
  target = relisted(edit rng, Shape(source.kind, noisy))

  found = congruence(source, target, tolerance, is_mirrored) else panic("no match")
  expect_real(found, source, target, tolerance)
}

test "a match is found where least squares would leave points outside the tolerance" {
  // Two of eight vertices are turned by 0.02, so turning by 0.01 leaves every vertex 0.01 off.
  var bent = regular(8)
  bent[0] = polar(1.0, 0.02)
  bent[4] = polar(-1.0, 0.02)

  source = Shape.polygon(regular(8))
  target = Shape.polygon(bent)
  expect congruence(source, target, 0.0101) is some(found) and found.error.is_near(0.01, 1e-6)
  expect congruence(source, target, 0.0099) is none
}

test "a point gives up its nearest partner to one that has no other" {
  ends = [Point(-100, 0, "left"), Point(100, 0, "right")]
  source = Shape.point_set([-1.0, -2.0, 1.0, 2.0].map(y => Point(0, y)) + ends)
  target = Shape.point_set([-1.75, -2.75, 1.75, 2.75].map(y => Point(0, y)) + ends)
  backward = Shape.point_set(source.points.reversed())
  expect congruence(source, target, 0.8)?.partners == [0, 1, 2, 3, 4, 5]
  expect congruence(backward, target, 0.8)?.partners == [5, 4, 3, 2, 1, 0]
}

test "it matters how many points are at each place" {
  source = Shape.point_set([-2.0, -2.0, -1.0, 1.0, 2.0, 2.0].map(x => Point(x, 0)))
  target = Shape.point_set([-2.0, -1.0, -1.0, 1.0, 1.0, 2.0].map(x => Point(x, 0)))
  expect congruence(source, target, 0.1) is none
}

test "a pairing that's a hair outside the tolerance doesn't hide one that's inside" {
  // The points at ±3 take the nearer ones at ±3.25, which leaves those at ±3.5 exactly 1 from
  // theirs.
  ends = [Point(-100, 0, "left"), Point(100, 0, "right")]
  source = Shape.point_set([3.0, 3.5, -3.0, -3.5].map(x => Point(x, 0)) + ends)
  target = Shape.point_set([2.5, 3.25, -2.5, -3.25].map(x => Point(x, 0)) + ends)
  expect congruence(source, target, 1.0 - 1e-14)?.partners == [0, 1, 2, 3, 4, 5]
}

test "three points on a line are found in a rough copy that's far away" {
  source = Shape.point_set([0.0, 10.0, 30.0].map(x => Point(x, 0)))
  (xs, partners) = each(([500.4, 510.4, 529.6], [0, 1, 2]), ([529.6, 500.4, 510.4], [1, 2, 0]))
  expect congruence(source, Shape.point_set(xs.map(x => Point(x, 70))), 1.0)?.partners == partners
}

test "a copy that fits within half the tolerance is found, however far its center is off" (
  seed: u32,
) {
  var rng = random.new(seed)
  tolerance = each(0.001, 0.3)
  source = either_kind(scatter(edit rng, 2 + rng.below(30)))

  // The worst case has one point off in one direction, and all the rest in the other.
  nudge = polar(0.499 * tolerance, tau * rng.float())
  bent = moved(source.points[..1], 0.0, nudge.x, nudge.y)
    + moved(source.points[1..], 0.0, -nudge.x, -nudge.y)
  target = relisted(edit rng, Shape(source.kind, moved(bent, tau * rng.float(), 500.0, 70.0)))
  expect congruence(source, target, tolerance, allow_mirror: false) is not none
}

test "polygons of one vertex are congruent by a shift, if their labels agree" {
  dot = Shape.polygon([Point(3, 4, "a")])
  found = congruence(dot, Shape.polygon([Point(-1, 7, "a")]), 0.0) else panic("no match")
  expect (found.motion.shift.x, found.motion.shift.y) == (-4.0, 3.0)
  expect not found.motion.is_mirrored and found.motion.angle() == 0.0 and found.error == 0.0
  expect congruence(dot, Shape.polygon([Point(-1, 7, "b")]), 0.0) is none
}

test "a mirrored congruence may also slide along its line" {
  source = Shape.polygon([Point(0, 0), Point(4, 0), Point(0, 3)])
  target = Shape.polygon([Point(10, 0), Point(14, 0), Point(10, -3)])
  found = congruence(source, target, 0.01) else panic("no match")
  expect found.motion.is_mirrored and found.motion.angle() == 0.0
  expect found.partners == [0, 1, 2]
  expect found.motion.apply(Point(1, 1).position()) == Point(11, -1).position()
  expect congruence(source, target, 0.01, allow_mirror: false) is none
}
