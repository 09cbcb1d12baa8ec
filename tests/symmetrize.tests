import math { tau }
import random
import symmetry { Group, Point, Shape, find, symmetrize }
import ../test/helpers/curves { regular, small_flower }
import ./figures {
  apart, either_kind, flipped, jittered, letter_l, moved, relisted, rosette, scatter, square,
}
import ./group_model { has_group, size_of }

// The group that the shape is given, once the result has been checked against it.
fn group_of(shape: Shape, tolerance: F64) -> Group {
  made = symmetrize(shape, tolerance)
  moves = List.filled_by(shape.points.size, i => apart(shape.points[i], made.shape.points[i]))
  expect moves.max() == made.largest_move and made.largest_move <= tolerance
  expect made.shape.points.map(point => point.label) == shape.points.map(point => point.label)
  expect has_group(made.shape, made.group, 1e-11)

  // Averaging can bring more symmetry than was asked of it, as when it puts all the points in line.
  exact = find(made.shape, 1e-10)
  (rotations, mirrors) = (exact.rotations.size, exact.mirrors.size)
  expect exact.has_every_rotation or match made.group {
    :cyclic(order) => rotations % order == 0
    :dihedral(order) => rotations % order == 0 and mirrors == rotations
    :every_rotation => false
  }

  made.group
}

test "a near square becomes the square between its sides" {
  oblong = [Point(0, 0), Point(2.2, 0), Point(2.2, 1.8), Point(0, 1.8)]
  made = symmetrize(either_kind(oblong), 0.3)
  expect made.group == :dihedral(4)
  for i, corner in moved(square, 0.0, 0.1, -0.1) {
    expect apart(made.shape.points[i], corner) < 1e-14
  }
}

test "a shape that's already symmetric, or far from it, comes back unchanged" {
  shape = either_kind(each(copy letter_l[..], moved(regular(7), 1.0, 20.0, 30.0)))
  expect symmetrize(shape, 0.01).shape == shape
}

test "the group says what a shape that's unchanged has" {
  expect group_of(either_kind(letter_l), 0.01) == :cyclic(1)
  expect group_of(either_kind(square), 0.0) == :dihedral(4)
}

test "points that nearly coincide are brought together" {
  made = symmetrize(either_kind([Point(1, 2, "pin"), Point(1.5, 2)]), 0.5)
  expect made.group == :every_rotation
  expect made.shape.points == [Point(1.25, 2, "pin"), Point(1.25, 2)]
}

test "near symmetries that don't form a group give way to some that do" {
  // Turning this oval by one vertex is within the tolerance, but making it round isn't.
  oval = either_kind(regular(36).map(p => Point(p.x * 1.1, p.y)))
  expect find(oval, 0.02).rotations.size == 6
  expect group_of(oval, 0.02) == :dihedral(2)
}

test "of a half turn and a mirror, the one that moves the points less is taken" {
  (places, tolerance, expected) = each(
    ([(3, 4), (0, 3), (6, 2), (2, 9), (3, 5)], 3.1, Group.dihedral(1)),
    ([(0, 0), (7, 0), (2, 8), (8, 6), (5, 4)], 5.1, Group.cyclic(2)),
  )

  shape = Shape.polygon(places.map(((x, y)) => Point(F64(x), F64(y))))
  found = find(shape, tolerance)
  expect found.rotations.size > 1 and found.mirrors.size > 0
  expect group_of(shape, tolerance) == expected
}

test "of two mirrors, the one that moves the points less is taken" {
  // The sides are 10, 10.2 and 10.6, so the two that meet at the first vertex are the most alike.
  // The tolerance lets in the next best mirror, but not a third of a turn.
  triangle = either_kind([Point(0, 0), Point(10, 0), Point(4.584, 9.112)])
  expect find(triangle, 0.31).mirrors.size == 2 and group_of(triangle, 0.31) == :dihedral(1)

  made = symmetrize(triangle, 0.31).shape.points
  expect apart(made[0], made[1]).is_near(apart(made[0], made[2]), 1e-12)
}

test "of mirrors through a hexagon's corners or its sides, those that move it less are taken" {
  places = [(21, -1), (12, 16), (-10, 18), (-17, -1), (-9, -20), (9, -19)]
  made = symmetrize(either_kind(places.map(((x, y)) => Point(F64(x), F64(y)))), 3.0)
  expect made.group == :dihedral(3)
  expect made.largest_move < 1.5
}

test "a bad tolerance is refused" {
  bad = each(-0.1, F64.nan(), F64.infinity())
  expect symmetrize(Shape.polygon(square), bad) fails :bad_tolerance
  expect find(Shape.polygon(square), bad) fails :bad_tolerance
}

test "a noisy rosette gets back the group that it was made with" (seed: u32, has_mirrors: Bool) {
  var rng = random.new(seed)
  order = 1 + rng.below(12)
  points = moved(rosette(edit rng, order, has_mirrors), tau * rng.float(), -30.0, 10.0)
  shape = relisted(edit rng, either_kind(jittered(edit rng, points, 0.00025)))
  expect group_of(shape, 0.001) == if has_mirrors { :dihedral(order) } else { :cyclic(order) }
}

// The check of the group allows for rounding. If it allowed too little, groups would shrink.
test "a noisy rosette gets its group at any size, and far from the origin" (seed: u32) {
  var rng = random.new(seed)
  (scale, shift) = each((1e-310, 0.0), (1e-150, 7.0), (1.0, 1e8), (1e306, -3.0))
  order = 2 + rng.below(11)
  points = moved(rosette(edit rng, order, true), tau * rng.float(), shift, -shift)
  noisy = jittered(edit rng, points, 0.00025).map(p => Point(p.x * scale, p.y * scale, p.label))
  made = symmetrize(either_kind(noisy), 0.001 * scale)
  expect made.group == :dihedral(order)
  expect has_group(made.shape, made.group, (1e-11 + 1e-13 * shift.abs()) * scale)
}

test "rounding doesn't add up over a group's many rotations" {
  var rng = random.new(1)
  circle = either_kind(jittered(edit rng, regular(200), 0.001))
  made = symmetrize(circle, 0.004)
  expect made.group == :dihedral(200) and has_group(made.shape, made.group, 1e-13)
}

test "any shape ends up with the group that's reported, at any tolerance" (seed: u32) {
  var rng = random.new(seed)
  _ = group_of(either_kind(scatter(edit rng, 1 + rng.below(12))), 1.5 * rng.float())
}

test "a large symmetric shape isn't disturbed by rounding" {
  var points = regular(200_000)
  points[777].label = "pin"
  made = symmetrize(Shape.polygon(points), 1e-7)
  expect made.group == :dihedral(1) and made.largest_move == 0.0
}

test "a crowded shape that has a mirror line is never left without symmetry" (seed: u32) {
  var rng = random.new(seed)
  shape = Shape.point_set(scatter(edit rng, 2 + rng.below(40)))
  tolerance = 0.2 + 0.4 * rng.float()
  expect find(shape, tolerance).mirrors.is_empty() or group_of(shape, tolerance) != :cyclic(1)
}

test "clusters that are tighter than the tolerance keep their whole group" (seed: u32) {
  var rng = random.new(seed)
  clusters = jittered(edit rng, regular(5).flat_map(point => List.filled(7, point)), 0.01)
  expect group_of(Shape.point_set(clusters), 0.04) == :dihedral(5)
}

test "a dense stroke keeps its group, though noise has shuffled its points" {
  var rng = random.new(each(0..5))
  expect group_of(either_kind(jittered(edit rng, small_flower(1000), 0.01)), 0.04) == :dihedral(5)
}

test "a crowded shape that's exactly symmetric isn't disturbed" {
  var rng = random.new(each(0..20))
  blade = scatter(edit rng, 60) + [Point(1, 0, "tip"), Point(0, 1, "root")]
  fan = Shape.point_set([0.0, 1.0, 2.0].flat_map(i => moved(blade, tau * i / 3.0, 0.0, 0.0)))
  expect symmetrize(fan, 0.2).shape == fan
}

test "a pentagon keeps its mirrors when points are stacked at its center" {
  wheel = Shape.point_set(regular(5) + List.filled(each(1..=12), Point(0, 0)))
  expect group_of(wheel, 0.01) == :dihedral(5)
}

// A group treats three kinds of place differently: the center, a mirror line and anywhere else.
test "stacking points doesn't cost a shape any of its group, wherever they're stacked" (
  seed: u32,
  has_mirrors: Bool,
) {
  var rng = random.new(seed)
  order = 1 + rng.below(8)
  var points = List.filled(rng.below(3 * order), Point(0, 0))
  for _ in 0..rng.below(4) { points += regular(order) }
  off_lines = rosette(edit rng, order, has_mirrors)
  for _ in 0..=rng.below(2) { points += off_lines }

  noise = each(0.0, 0.00025)
  noisy = jittered(edit rng, moved(points, tau * rng.float(), -30.0, 10.0), noise)
  shape = relisted(edit rng, Shape.point_set(noisy))
  expect group_of(shape, 0.001) == if has_mirrors { :dihedral(order) } else { :cyclic(order) }
  expect noise > 0.0 or symmetrize(shape, 0.001).shape == shape
}

test "a rough heptagon is made regular, though its smallest rotation is nearer an eighth" {
  places = [(21, -2), (13, 16), (-5, 19), (-18, 8), (-19, -10), (-5, -18), (11, -14)]
  shape = either_kind(places.map(((x, y)) => Point(F64(x), F64(y))))
  found = find(shape, 3.5)
  expect found.rotations.size == 7 and found.mirrors.size == 7
  expect group_of(shape, 3.5) == :dihedral(7)
}

test "points at its center don't get an exact pinwheel bent out of true" {
  arms = [(1, 3), (5, 1), (2, 4)].flat_map(((x, y)) => [(x, y), (-y, x), (-x, -y), (y, -x)])
  points = (arms + List.filled(6, (0, 0))).map(((x, y)) => Point(F64(x) + 0.1, F64(y) + 0.7))
  made = symmetrize(Shape.point_set(points), 2.0)
  expect has_group(made.shape, :cyclic(4), 1e-11)
}

test "an exact shape is only ever moved to give it a larger group" (seed: u32, has_mirrors: Bool) {
  var rng = random.new(seed)
  order = 2 + rng.below(5)
  var blade = scatter(edit rng, 2 + rng.below(5))
  if has_mirrors { blade += flipped(blade).reversed() }
  blade += List.filled(rng.below(3), Point(0, 0))

  angles = List.filled_by(order, step => 1.0 + tau * F64(step) / F64(order))
  shape = Shape.point_set(angles.flat_map(angle => moved(blade, angle, 0.1, 0.7)))
  made = symmetrize(shape, each(0.1, 0.2, 0.3, 0.5))
  size = if has_mirrors { 2 * order } else { order }
  expect size_of(made.group) > size or (size_of(made.group) == size and made.shape == shape)
}

test "a flat triangle is put in line, and collapses at a tolerance over its radius" {
  shape = Shape.point_set([Point(0, 0), Point(10, 0), Point(5, 0.5)])
  in_line = symmetrize(shape, 5.0)
  expect in_line.group == :dihedral(2) and in_line.largest_move.is_near(0.3333, 5e-5)
  for i, x in [0.0, 10.0, 5.0] {
    expect apart(in_line.shape.points[i], Point(x, 0.1667)) < 5e-5
  }

  collapsed = symmetrize(shape, 6.0)
  expect collapsed.shape.points.all(point => apart(point, Point(5, 0.1667)) < 5e-5)
  expect collapsed.largest_move.is_near(5.0028, 5e-5)
}
