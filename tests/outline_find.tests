import math { pi, tau }
import random
import symmetry { Match, Point, Shape, find }
import ../test/helpers/curves { flower, petaled, polar, regular, traced }
import ./checks { expect_evenly_spaced }
import ./figures { apart, jittered, moved, relisted, rosette }
import ./lines { expect_fits, hand_traced, outline, retraced }

// The rotations and the mirror lines have to be evenly spread, to within `slack`, with a mirror
// line at `tilt`. Both are in degrees.
fn expect_symmetries(
  shape: Shape,
  tolerance: F64,
  rotations: Int,
  mirrors: Int,
  tilt: F64 = 0.0,
  slack: F64 = 1e-9,
) {
  found = find(shape, tolerance)
  expect not found.has_every_rotation
  expect_evenly_spaced(found.rotations, rotations, 0.0, 360.0, slack)
  expect_evenly_spaced(found.mirrors, mirrors, tilt, 180.0, slack)
  for one in found.rotations + found.mirrors {
    expect_fits(one, shape, shape, tolerance)
    expect (one.motion.apply(found.center) - found.center).length() < 1e-9
  }
}

fn square_with(extra: Point) -> Shape {
  Shape.outline([Point(0, 0), extra, Point(10, 0), Point(10, 10), Point(0, 10), Point(0, 0)])
}

test "a square with an extra vertex is still a square" {
  shape = square_with(Point(3, 0))
  expect_symmetries(shape, 0.01, 4, 4)

  found = find(shape, 0.01)
  expect found.center.x == 5.0 and found.center.y == 5.0
  expect (found.rotations + found.mirrors).all(one => one.error < 1e-14)

  place = found.rotations[1].places[1]
  expect place.edge == 2 and place.fraction.is_near(0.3, 1e-15)

  as_polygon = find(Shape.polygon(shape.points), 0.01)
  expect as_polygon.rotations.size == 1 and as_polygon.mirrors.is_empty()
}

test "a landmark has to land on one" {
  expect_symmetries(square_with(Point(3, 0, "pin")), 0.01, 1, 0)
  expect_symmetries(square_with(Point(5, 0, "pin")), 0.01, 1, 1, tilt: 90.0)
}

test "landmarks at the very same place are reached in their listed order" {
  (second, mirrors) = each(("a", 1), ("b", 0))
  shape = Shape.outline([Point(0, 9, "a"), Point(0, 9, second), Point(-2, 0), Point(2, 0)])
  expect_symmetries(shape, 0.01, 1, mirrors, tilt: 90.0)
}

test "a line that crosses or retraces itself has the symmetries that a pen can follow" {
  expect_symmetries(outline([(0, 0), (10, 10), (10, 0), (0, 10)]), 1.0, 2, 2)
  expect_symmetries(outline([(0, 0), (3, 0), (10, 0)]), 1.0, 2, 2)
  expect_symmetries(outline([(0, 0), (4, 0), (1, 0), (10, 0)]), 0.5, 1, 1)
  expect_symmetries(Shape.outline(regular(3) + regular(3)), 0.1, 3, 3)
  expect_symmetries(Shape.outline([0, 2, 4, 1, 3].map(i => regular(5)[i])), 0.1, 5, 5)
}

test "a thin spike isn't overlooked" {
  spiked = outline([(0, 0), (30, 0), (30.001, -5), (30.002, 0), (100, 0), (100, 100), (0, 100)])
  expect_symmetries(spiked, 1.0, 1, 0)
}

test "whole numbers need no tolerance" {
  expect_symmetries(square_with(Point(5, 0)), 0.0, 4, 4)
  expect_symmetries(outline([(1, 2), (8, 2), (1, 9), (1, 2)]), 0.0, 1, 1, tilt: 45.0)
}

test "an unevenly traced flower has just its own symmetries" {
  expect_symmetries(Shape.outline(hand_traced(5003, flower)), 2.0, 5, 5, slack: 0.2)
}

test "a rough oval's wide ranges are each listed once" {
  oval = hand_traced(600, t => petaled(t, petals: 2, radius: 100.0, depth: 3.0))
  expect_symmetries(Shape.outline(oval), each(0.6, 2.0, 4.0), 2, 2, slack: 0.5)
}

test "one flaw doesn't tilt the angles" {
  var flawed = hand_traced(400, flower)
  tip = flawed.find_max_by(point => point.x) else panic("no points")
  flawed[tip].x -= 1.5
  expect_symmetries(Shape.outline(flawed), 2.0, 5, 5, slack: 0.2)
}

test "symmetries are told apart even if every angle fits" {
  var rng = random.new(1)
  pins = jittered(edit rng, regular(6).map(p => Point(p.x, p.y, "pin")), each(0.0, 0.01))
  expect_symmetries(Shape.outline(pins), each(0.6, 1.9), 6, 6, slack: 1.0)
}

test "any rosette has its symmetries, however it's traced" (seed: u64, has_mirrors: Bool) {
  var rng = random.new(seed)
  (order, tilt) = (1 + rng.below(7), tau * rng.float())
  tolerance = F64(10).pow(-1.5 - 6.0 * rng.float().powi(2))
  noise = each(0.0, tolerance / 8.0)
  line = retraced(edit rng, rosette(edit rng, order, has_mirrors), noise)
  shape = relisted(edit rng, Shape.outline(moved(line, tilt, 30.0, -7.0)))
  mirrors = if has_mirrors { order } else { 0 }
  expect_symmetries(shape, tolerance, order, mirrors, tilt.to_degrees(), 1e-9 + 100.0 * noise)

  found = find(shape, tolerance)
  expect (found.rotations + found.mirrors).all(one => one.error <= 1e-12 + 6.0 * noise)
}

test "a rough star without labels has each symmetry once" (seed: u64, is_retraced: Bool) {
  var rng = random.new(seed)
  order = 2 + rng.below(7)
  waist = if is_retraced { 0.0 } else { 0.6 * rng.float() }
  star = List.filled_by(
    2 * order,
    i => polar(if i % 2 == 0 { 1.0 } else { waist }, pi * F64(i) / F64(order)),
  )
  tolerance = 0.2 * rng.float().powi(3) + 1e-9
  shape = relisted(edit rng, Shape.outline(retraced(edit rng, star, tolerance / 4.0)))
  expect_symmetries(shape, tolerance, order, order, slack: tolerance.to_degrees())
}

fn is_round(vertices: [Point], tolerance: F64) -> Bool {
  find(Shape.outline(vertices), tolerance).has_every_rotation
}

test "a traced ring has every rotation, and only the identity is listed" {
  ring = hand_traced(500, t => polar(100.0, t))
  found = find(Shape.outline(if each(false, true) { ring } else { ring.reversed() }), 2.0)
  expect found.has_every_rotation and found.rotations.size == 1 and found.mirrors.is_empty()
  expect found.center.length() < 0.05
}

test "an outline is round if its edges too are within half the tolerance of a circle" {
  count = each(3, 4, 12, 100)
  sag = 1.0 - (pi / F64(count)).cos()
  expect is_round(regular(count), 1.002 * sag) and not is_round(regular(count), 0.999 * sag)
}

test "a ring isn't round if it has a landmark, goes round twice or doubles back" {
  ring = regular(100)
  expect is_round(ring, 0.05) and is_round(ring + [ring[0], polar(1.0, 0.049)], 0.05)
  expect not is_round(ring + [Point(1, 0, "pin")], 0.05)
  expect not is_round(ring + ring, 0.05)
  expect not is_round(ring + [ring[0], polar(1.0, 0.051)], 0.05)
}

test "an outline whose points coincide has every rotation, even with landmarks" {
  expect is_round([Point(3, 4)], 0.0) and is_round([Point(3, 4, "pin"), Point(3, 4.9)], 1.0)
}

test "the center isn't pulled toward a side that's closely and roughly traced" {
  rough = List.filled_by(1000, i => Point(F64(i) / 100.0, 0.05 * F64(i % 2)))
  center = find(Shape.outline(rough + [Point(10, 0), Point(10, 10), Point(0, 10)]), 0.2).center
  expect apart(Point(center.x, center.y), Point(5, 5)) < 1e-9
}

test "a smooth, uneven circle is quickly searched at a tolerance that's finer than its edges" {
  circle = traced(1000, u => polar(100.0, u + 0.6 * (u + 1.0).sin() + 0.1 * (2.0 * u).sin()))
  expect_symmetries(Shape.outline(circle), 0.0002, 1, 0)
}

test "a vertex partway along an edge moves a polygon's center, but not an outline's" {
  corners = [Point(0, 0), Point(40, 0), Point(0, 30)]
  with_extra = [Point(0, 0), Point(20, 0), Point(40, 0), Point(0, 30)]
  (shape, x, y) = each(
    (Shape.outline(corners), 15.903, 10.572),
    (Shape.outline(with_extra), 15.903, 10.572),
    (Shape.polygon(corners), 13.333, 10.0),
    (Shape.polygon(with_extra), 15.0, 7.5),
  )

  center = find(shape, 0.01).center
  expect center.x.is_near(x, 5e-4) and center.y.is_near(y, 5e-4)
}
