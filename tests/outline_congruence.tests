import math { tau }
import random
import symmetry { Point, Shape, congruence }
import ../test/helpers/curves { flower, polar, regular }
import ./checks { is_at_angle }
import ./figures { flipped, moved, relisted, scatter, square }
import ./lines { expect_fits, hand_traced, outline, retraced }

test "a triangle is congruent to itself with more vertices" {
  triangle = outline([(0, 0), (40, 0), (0, 30)])
  turned = outline([(100, 100), (100, 110), (100, 140), (85, 120), (70, 100)])
  found = congruence(triangle, turned, 0.01) else panic("no match")
  expect_fits(found, triangle, turned, 1e-12)
  expect not found.motion.is_mirrored and is_at_angle(found, 90.0, 360.0, 1e-12)

  image = Shape.outline(turned.points.map(p => Point(-p.x, p.y)))
  mirrored = congruence(triangle, image, 0.01) else panic("no match")
  expect_fits(mirrored, triangle, image, 1e-12)
  expect mirrored.motion.is_mirrored
  expect congruence(triangle, image, 0.01, allow_mirror: false) is none
}

test "the pens have to go the same way, and just once round" {
  box = outline([(0, 0), (10, 0), (10, 10), (0, 10)])
  other =
    each(outline([(0, 0), (10, 10), (10, 0), (0, 10)]), Shape.outline(box.points + box.points))
  expect congruence(box, other, 1.0) is none and congruence(other, box, 1.0) is none
}

test "an outline is never congruent to a polygon or a point set" {
  other = Shape(each(:polygon, :point_set), square)
  expect congruence(Shape.outline(square), other, 1.0) is none
  expect congruence(other, Shape.outline(square), 1.0) is none
}

test "landmarks have to pair off in order, however wide the tolerance is" {
  labels: List<Str> = each(["a", "b", "c", ""], ["a", "b", "c", "c"], ["a", "c", "b", "d"])
  source =
    Shape.outline(List.filled_by(4, i => Point(square[i].x, square[i].y, ["a", "b", "c", "d"][i])))
  target = Shape.outline(List.filled_by(4, i => Point(square[i].x, square[i].y, labels[i])))
  expect congruence(source, target, 1e9) is none and congruence(target, source, 1e9) is none
}

test "a labeled first vertex that's repeated at the end is two landmarks" {
  once = Shape.outline([Point(0, 9, "tip"), Point(-2, 0), Point(2, 0)])
  expect congruence(once, Shape.outline(once.points + [Point(0, 9, "tip")]), 1.0) is none
  expect congruence(once, Shape.outline(once.points + [Point(0, 9)]), 1.0) is not none
}

test "two tracings of a flower are congruent, at the true angle" {
  source = Shape.outline(hand_traced(5003, flower))
  target =
    Shape.outline(moved(hand_traced(400, flower), F64(30).to_radians(), 500.0, -200.0).reversed())
  found = congruence(source, target, 2.0) else panic("no match")
  expect_fits(found, source, target, 2.0)
  expect not found.motion.is_mirrored and is_at_angle(found, 30.0, 72.0, 0.2)
}

test "a fit within a quarter of the tolerance is never missed" (seed: u64, is_mirrored: Bool) {
  var rng = random.new(seed)
  count = 1 + rng.below(12)
  line = match rng.below(4) {
    0 => scatter(edit rng, count)
    1 => scatter(edit rng, count).map(p => Point(p.x, p.y))
    2 => scatter(edit rng, count).map(p => Point(p.x, p.y * 1e-3))
    else => regular(3 * count)
  }

  // Every vertex is off by the whole quarter.
  tolerance = F64(10).pow(0.5 - 8.0 * rng.float().powi(2))
  var bent = retraced(edit rng, line, 0.0).map(p => {
    nudge = polar(tolerance / 4.0, tau * rng.float())
    Point(p.x + nudge.x, p.y + nudge.y, p.label)
  })

  if is_mirrored { bent = flipped(bent) }
  one = relisted(edit rng, Shape.outline(retraced(edit rng, line, 0.0)))
  far = if rng.chance(0.5) { 500.0 } else { 1e12 * tolerance }
  other = relisted(edit rng, Shape.outline(moved(bent, tau * rng.float(), far, -70.0)))
  (source, target) = if rng.chance(0.5) { (one, other) } else { (other, one) }
  found = congruence(source, target, tolerance) else panic("no match")
  expect_fits(found, source, target, tolerance)
  expect is_mirrored or not found.motion.is_mirrored
}

test "outlines that fit where they lie are congruent, though their centers differ" {
  source = outline([(0, 0), (4, 0), (2, 0), (10, 0)])
  pinned = Shape.outline(source.points + [Point(5, 0, "pin")])
  slid = Shape.outline((moved(source.points, 0.0, 0.9, 0.0) + [Point(4.1, 0, "pin")]).reversed())
  found = congruence(pinned, slid, 1.0, allow_mirror: false) else panic("no match")
  expect_fits(found, pinned, slid, 1.0)
}
