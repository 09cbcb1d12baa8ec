// Point sets that lie along curves, at a tolerance of several times their spacing.

import math { tau }
import random { Rng }
import symmetry { Group, Point, Shape, congruence, find, symmetrize }
import ../test/helpers/curves { petaled, polar, regular, shaken, traced }
import ./checks { expect_evenly_spaced }
import ./figures {
  expect_real, expect_well_listed, flipped, jittered, moved, relisted, scatter, spacing_of,
}
import ./group_model { has_group }

const noise = 0.5
const tolerance = 2.0
const slack = 0.2  // An angle may be off by this many degrees.

fn rough_flower(count: Int, petals: Int = 5) -> List<Point> {
  shaken(traced(count, t => petaled(t, petals, radius: 80.0, depth: 20.0)), noise)
}

// Runs the calling test twice, with the points in order and shuffled.
fn in_any_order(points: [Point]) -> Shape {
  var rng = random.new(1)
  shape = Shape.point_set(points)
  if each(false, true) { relisted(edit rng, shape) } else { shape }
}

// The shape should have `order` rotations, and as many mirror lines if one is at `mirror`.
fn expect_just(shape: Shape, order: Int, mirror: F64?) {
  found = find(shape, tolerance)
  expect_well_listed(found, shape, tolerance)
  mirrors = if mirror is none { 0 } else { order }
  expect_evenly_spaced(found.mirrors, mirrors, (mirror else 0.0).to_degrees(), 180.0, slack)
  expect_evenly_spaced(found.rotations, order, 0.0, 360.0, slack)
}

test "a rough flower has a rotation and a mirror line for each petal" {
  (count, petals) = each((2_000, 5), (4_000, 5), (2_100, 7))
  expect_just(in_any_order(rough_flower(count, petals)), petals, 0.0)
}

test "a rough flower's mirror lines move with it" {
  angle = F64(30).to_radians()
  expect_just(in_any_order(moved(rough_flower(2_000), angle, 500.0, -200.0)), 5, angle)
}

test "a label on a rough flower's tip leaves one mirror line" {
  var points = rough_flower(2_000)
  points[0].label = "tip"
  expect_just(in_any_order(points), 1, 0.0)
}

test "an exact ring keeps every symmetry, though its points are closer than the tolerance" {
  found = find(in_any_order(regular(500, 100.0)), tolerance)
  expect found.rotations.size == 500 and found.mirrors.size == 500
  expect (found.rotations + found.mirrors).all(one => one.error < 1e-11)
}

// Only `petals` meets each ray from the center just once. A `rose` passes through the center.
type Curve = petals | loops | rose | circles | spirals

// One of the curve's `order` parts. All but `spirals` have a mirror line along the x axis.
fn Curve.part(self, order: Int, count: Int) -> List<Point> {
  traced(count, t => {
    angle = t / F64(order)
    match self {
      :petals => polar(85.0 + 15.0 * t.cos(), angle)
      :loops => moved([Point(65.0 + 35.0 * t.cos(), 35.0 * t.sin())], angle, 0.0, 0.0)[0]
      :rose => polar(100.0 * (t / 2.0).cos().abs(), angle)
      :circles => Point(80.0 + 20.0 * t.cos(), 20.0 * t.sin())
      :spirals => polar(5.0 + 15.0 * t, t / 3.0)
    }
  })
}

// A curve of about 1,000 to 1,500 points.
fn any_curve(edit rng: Rng, curve: Curve, order: Int) -> List<Point> {
  part = curve.part(order, (1_000 + rng.below(500)) / order)
  List
    .filled_by(order, i => tau * F64(i) / F64(order))
    .flat_map(angle => moved(part, angle, 0.0, 0.0))
}

// Adds noise, turns the points by `angle`, and puts them anywhere, in any order.
fn sketched(edit rng: Rng, points: [Point], angle: F64) -> Shape {
  placed = moved(points, angle, 1e3 * rng.float(), -1e3 * rng.float())
  relisted(edit rng, Shape.point_set(jittered(edit rng, placed, noise)))
}

test "any rough curve has just the symmetries that it was made with" (seed: u32, curve: Curve) {
  set_time_limit(120s)
  var rng = random.new(seed)
  (order, angle) = (2 + rng.below(7), tau * rng.float())
  shape = sketched(edit rng, any_curve(edit rng, curve, order), angle)
  expect_just(shape, order, if curve is :spirals { none } else { angle })
}

test "two tracings of any curve are congruent by the motion between them" (
  seed: u32,
  curve: Curve,
) {
  var rng = random.new(seed)
  (order, angle) = (2 + rng.below(7), tau * rng.float())
  points = any_curve(edit rng, curve, order)
  source = sketched(edit rng, points, 0.0)
  target = sketched(edit rng, flipped(points), angle)

  found = congruence(source, target, tolerance) else panic("no match")
  expect_real(found, source, target, tolerance)
  expect found.motion.is_mirrored == (curve is :spirals)

  (extra, step) = (found.motion.turn.y.atan2(found.motion.turn.x) - angle, tau / F64(order))
  expect (extra - step * (extra / step).round()).abs().to_degrees() <= slack
}

test "a rough flower's errors are about twice its noise, whatever the tolerance" {
  found = find(Shape.point_set(rough_flower(2_000)), each(tolerance, 10.0))
  expect (found.rotations + found.mirrors).all(one => one.error < 3.0 * noise)
}

test "a ring's mirror line through a label is found, though the ring is oval in another direction" {
  var points = traced(4_000, t => polar(100.0 + 0.7 * (2.0 * t + 1.0).cos(), t))
  points[0].label = "tip"
  expect find(Shape.point_set(points), tolerance).mirrors.size == 1
}

// These aren't the oval's true symmetries, so they don't lie at the peaks of its overlap.
test "a slide along an oval is listed if its error is under an eighth of the spacing" {
  points = traced(600, t => Point(100.0 * t.cos(), 96.0 * t.sin()))
  close = find(Shape.polygon(points), spacing_of(points) / 8.0)
  expect close.rotations.size > 2 and close.mirrors.size > 2

  found = find(Shape.point_set(points), tolerance)
  expect close.rotations.all(one => found.rotations.any(other => other.partners == one.partners))
  expect close.mirrors.all(one => found.mirrors.any(other => other.partners == one.partners))
}

test "a dense congruence isn't missed when every point is off by the whole tolerance" (seed: u32) {
  var rng = random.new(seed)
  points = scatter(edit rng, 2 * (20 + rng.below(30)))
  miss = each(0.1, 0.3)

  // Opposite nudges leave the center where it is.
  bent = points.chunks(2).list().flat_map(pair => {
    nudge = polar(miss, tau * rng.float())
    moved(pair[..1], 0.0, nudge.x, nudge.y) + moved(pair[1..], 0.0, -nudge.x, -nudge.y)
  })

  target = relisted(edit rng, Shape.point_set(moved(bent, tau * rng.float(), 5.0, -7.0)))
  expect congruence(Shape.point_set(points), target, miss + 1e-9, allow_mirror: false) is not none
}

test "a rough ring keeps every symmetry that its noise doesn't blur into the next" {
  var rng = random.new(each(0..3))
  shape = relisted(edit rng, Shape.point_set(jittered(edit rng, regular(500, 100.0), 0.2)))
  found = find(shape, tolerance)
  expect_evenly_spaced(found.rotations, 500, 0.0, 360.0, slack)
  expect_evenly_spaced(found.mirrors, 500, 0.0, 180.0, slack)
}

fn expect_made(shape: Shape, group: Group, most_move: F64) {
  made = symmetrize(shape, tolerance)
  expect made.group == group
  expect made.largest_move < most_move
  expect has_group(made.shape, group, 1e-9)
}

test "a rough ring is made regular" {
  expect_made(in_any_order(shaken(regular(2_000, 100.0), noise)), :dihedral(2_000), 1.0)
}

test "a rough flower of 8,000 points has five petals' symmetries, and is given them exactly" {
  shape = in_any_order(rough_flower(8_000))
  expect_just(shape, 5, 0.0)
  expect_made(shape, :dihedral(5), 1.0)
}

type Trimming = plain | hub | stripes | inner_ring | close_ring | bolts

test "any rough ring gets the whole group that its trimmings allow" (
  seed: u32,
  trimming: Trimming,
) {
  set_time_limit(120s)
  var rng = random.new(seed)
  count = if trimming is :plain { 300 + rng.below(300) } else { 6 * (50 + rng.below(50)) }
  rim = regular(count, 30.0)
  (points, order) = match trimming {
    :plain => (rim, count)
    :hub => (rim + List.filled(1 + rng.below(5), Point(0, 0)), count)
    :stripes => (List.filled_by(count, i => Point(rim[i].x, rim[i].y, "{i % 2}")), count / 2)
    :inner_ring => (rim + regular(count / 3, 15.0), count / 3)
    :close_ring => (rim + regular(count, 27.5), count)
    :bolts => (rim + regular(6, 20.0), 6)
  }

  expect_made(sketched(edit rng, points, tau * rng.float()), :dihedral(order), 3.0 * noise)
}

test "any rough curve gets back the group that it was made with" (seed: u32, curve: Curve) {
  set_time_limit(120s)
  var rng = random.new(seed)
  order = 2 + rng.below(7)
  shape = sketched(edit rng, any_curve(edit rng, curve, order), tau * rng.float())
  expect_made(shape, if curve is :spirals { :cyclic(order) } else { :dihedral(order) }, tolerance)
}

test "a rough gear gets a rotation for each of its many teeth" {
  teeth = each(24, 40, 60)
  gear = traced(4_800, t => petaled(t, teeth, radius: 80.0, depth: 4.0))
  expect_made(Shape.point_set(shaken(gear, noise)), :dihedral(teeth), 3.0 * noise)
}
