import math { tau }
import random
import symmetry { Match, Point, Shape, find }
import ../test/helpers/curves { polar, regular }
import ./figures {
  apart, either_kind, expect_well_listed, grid, jittered, letter_l, moved, relisted, rosette,
  scatter, square,
}

// Counts the rotations and the mirrors, and checks each of them.
fn counts(shape: Shape, tolerance: F64) -> (Int, Int) {
  found = find(shape, tolerance)
  expect_well_listed(found, shape, tolerance)
  expect found.rotations[0].partners.is_sorted() and found.rotations[0].error == 0.0
  expect not found.has_every_rotation
  (found.rotations.size, found.mirrors.size)
}

fn degrees(matches: [Match]) -> List<F64> {
  matches.map(found => found.motion.angle().to_degrees().round_to(6))
}

test "a square has four rotations and four mirror lines" {
  found = find(either_kind(square), 1e-9)
  expect (found.center.x, found.center.y) == (1.0, 1.0)
  expect degrees(found.rotations) == [0.0, 90.0, 180.0, 270.0]
  expect degrees(found.mirrors) == [0.0, 45.0, 90.0, 135.0]
  expect found.rotations[1].partners == [1, 2, 3, 0]
  expect found.mirrors[1].partners == [0, 3, 2, 1]
}

test "a shape with no symmetry still has the identity" {
  expect counts(either_kind(letter_l), 0.01) == (1, 0)
}

test "labels rule symmetries out" {
  (labels, expected) = each(
    (["a", "b", "a", "b"], (2, 2)),
    (["a", "a", "b", "b"], (1, 1)),
    (["a", "a", "b", "c"], (1, 0)),
  )

  corners = List.filled_by(4, i => Point(square[i].x, square[i].y, labels[i]))
  expect counts(either_kind(corners), 0.01) == expected
}

test "edges rule symmetries out" {
  bow_tie = [square[0], square[2], square[1], square[3]]
  expect counts(Shape.polygon(bow_tie), 0.01) == (2, 2)
  expect counts(Shape.point_set(bow_tie), 0.01) == (4, 4)
}

test "the tolerance decides whether a near square is a square" {
  oblong = either_kind(square.map(p => Point(p.x * 1.01, p.y)))
  expect counts(oblong, 0.0141) == (2, 2)
  expect counts(oblong, 0.0142) == (4, 4)
}

test "a flat shape is its own mirror image" {
  expect counts(either_kind([Point(0, 0), Point(3, 1)]), 0.01) == (2, 2)
  expect counts(either_kind([Point(0, 0), Point(3, 1), Point(9, 3)]), 0.01) == (1, 1)
}

test "points that coincide have every rotation" (x: F64, y: F64, count: u8) {
  points = List.filled(count, Point(x, y)) + [Point(x, y, "pin")]
  shape = Shape(each(:polygon, :point_set), points) catch :bad_coordinate(_) { return }
  found = find(shape, each(0.0, 0.5))
  expect found.has_every_rotation and found.center == points[0].position()
  expect degrees(found.rotations) == [0.0] and found.mirrors.is_empty()
}

test "points coincide if a half turn keeps them within the tolerance" {
  pair = either_kind([Point(5, 5, "pin"), Point(6, 5, "hole")])
  expect find(pair, 1.0).has_every_rotation
  expect counts(pair, 0.999) == (1, 1)
}

// Sums of whole numbers are exact, so this shares no rounding with the package.
test "the center is the mean of the points, however they're listed" (
  places: List<(i16, i16)>,
  shift: i32,
  seed: u32,
) {
  var rng = random.new(seed)
  scale = F64(1).ldexp(each(-1000, 0, 980))
  whole = (places + [(0, 0)]).map(((x, y)) => (Int(x) + shift, Int(y)))
  shape = either_kind(whole.map(((x, y)) => Point(F64(x) * scale, F64(y) * scale)))
  center = find(shape, 0.0).center
  expect find(relisted(edit rng, shape), 0.0).center == center

  (x, y) = (F64(whole.sum(place => place.0)), F64(whole.sum(place => place.1)))
  slack = 1e-15 * (F64(shift).abs() + 32_768.0)
  expect (center.x / scale).is_near(x / F64(whole.size), slack)
  expect (center.y / scale).is_near(y / F64(whole.size), slack)
}

test "a shape with every rotation has no two points farther apart than the tolerance" (seed: u32) {
  var rng = random.new(seed)
  points = scatter(edit rng, 1 + rng.below(6))
  width = points.flat_map(a => points.map(b => apart(a, b))).max() else panic("there are points")
  shape = either_kind(moved(points, 0.0, -30.0, 10.0))
  expect find(shape, 2.0 * width).has_every_rotation
  expect points.size == 1 or not find(shape, width - 1e-12).has_every_rotation
}

test "a symmetry isn't repeated when points are doubled" (seed: u32) {
  var rng = random.new(seed)
  twice_round = jittered(edit rng, square[..] + square, each(0.0, 0.001))
  expect counts(either_kind(twice_round), 0.01) == (4, 4)
}

test "symmetries that are closer together than the tolerance are all kept" {
  expect counts(either_kind(regular(100)), 0.2) == (100, 100)
}

test "size makes no difference" {
  scale = each(1e-300, 1e-20, 1e20, 1e307)
  hexagon = regular(6).map(p => Point(p.x * scale, p.y * scale))
  expect counts(either_kind(hexagon), scale * 1e-12) == (6, 6)
}

test "a noisy rosette has just the symmetries that it was made with" (
  seed: u32,
  has_mirrors: Bool,
) {
  var rng = random.new(seed)
  order = 1 + rng.below(12)
  points = moved(rosette(edit rng, order, has_mirrors), tau * rng.float(), -300.0, 1e4)
  shape = relisted(edit rng, either_kind(jittered(edit rng, points, 0.00025)))
  expect counts(shape, 0.001) == (order, if has_mirrors { order } else { 0 })
}

test "points on one ray, and at the center, are paired whatever order noise puts them in" (
  seed: u32,
) {
  var rng = random.new(seed)
  expect counts(Shape.point_set(jittered(edit rng, grid(7), 0.01)), 0.04) == (4, 4)
}

test "an exact symmetry gets its exact pairing, though other pairings are within the tolerance" {
  pairs = regular(5).flat_map(p => [p, Point(p.x * 1.01, p.y * 1.01)])
  found = find(Shape.point_set(pairs), 0.1)
  expect found.rotations.size == 5 and found.mirrors.size == 5
  expect (found.rotations + found.mirrors).all(one => one.error < 1e-14)
}

test "a close mirror isn't hidden by a loose one that follows the order of the angles" {
  // Each mark is just past a point. The mirror that swaps the points on either side fits too.
  step = tau / 24.0
  dial = Shape.point_set(
    regular(24) + [polar(1.01, 0.1 * step, "pin"), polar(-1.01, 0.1 * step, "hole")]
  )
  found = find(dial, each(0.25, 0.45, 0.6) * step)
  expect found.mirrors.map(mirror => mirror.partners[0]) == [0]
}

test "every exact symmetry is listed, however wide the tolerance" (seed: u32, has_mirrors: Bool) {
  var rng = random.new(seed)
  order = 2 + rng.below(7)
  points = moved(rosette(edit rng, order, has_mirrors), tau * rng.float(), -30.0, 10.0)
  shape = relisted(edit rng, either_kind(points))
  tolerance = 0.001 + 5.0 * rng.float().powi(2)
  found = find(shape, tolerance)
  expect_well_listed(found, shape, tolerance)
  expect found.rotations.count(one => one.error < 1e-12) == order
  expect found.mirrors.count(one => one.error < 1e-12) == if has_mirrors { order } else { 0 }
}

test "symmetries of whole numbers are found with a tolerance of 0" (x: i32, y: i32) {
  (points, expected) = each(
    ([Point(0, 0), Point(1, 1), Point(2, 2)], (2, 2)),
    ([Point(0, 0), Point(1, 0), Point(0, 1)], (1, 1)),
    ([Point(0, 0), Point(6, 0), Point(3, 7)], (1, 1)),
  )

  expect counts(either_kind(moved(points, 0.0, F64(x), F64(y))), 0.0) == expected
  expect counts(either_kind(moved(square, 0.0, F64(x), F64(y))), 0.0) == (4, 4)
}

test "stacked points don't each cost a search" {
  stacks = Shape.point_set(List.filled_by(20_000, i => square[i % 4]))
  expect counts(stacks, 0.01) == (4, 4)
}

test "a polygon of one vertex has every rotation" {
  found = find(Shape.polygon([Point(3, 4, "a")]), 0.0)
  expect found.has_every_rotation and (found.center.x, found.center.y) == (3.0, 4.0)
}

test "a polygon of two vertices can be turned end for end, unless their labels differ" {
  found = find(Shape.polygon([Point(0, 0), Point(6, 8)]), 0.01)
  expect (found.center.x, found.center.y) == (3.0, 4.0)
  expect degrees(found.rotations) == [0.0, 180.0]
  expect degrees(found.mirrors) == [53.130102, 143.130102]
  expect found.mirrors[0].partners == [0, 1] and found.mirrors[1].partners == [1, 0]

  labeled = find(Shape.polygon([Point(0, 0, "a"), Point(6, 8, "b")]), 0.01)
  expect degrees(labeled.rotations) == [0.0] and degrees(labeled.mirrors) == [53.130102]
}
