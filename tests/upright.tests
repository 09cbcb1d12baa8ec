// Angles are in degrees here.

import random
import symmetry { Kind, Point, Shape, Symmetrized, find, symmetrize }
import ../test/helpers/curves { flower, polar, regular }
import ./checks { is_at_angle, tidied }
import ./figures { apart, either_kind, jittered, moved, relisted, rosette }
import ./group_model { has_axis_mirror, has_group }
import ./lines { hand_traced, outline, retraced }

const oblong = [Point(20, 10), Point(-20, 10), Point(-20, -10), Point(20, -10)]

// Runs the calling test with each kind of shape.
fn any_kind(points: [Point]) -> Shape { Shape(each(Kind.all), points) }

fn turned(points: [Point], degrees: F64, x: F64 = 0.0, y: F64 = 0.0) -> List<Point> {
  moved(points, degrees.to_radians(), x, y)
}

fn largest_gap(a: [Point], b: [Point]) -> F64 {
  expect a.map(point => point.label) == b.map(point => point.label)
  List.filled_by(a.size, i => apart(a[i], b[i])).max() else panic("there are points")
}

// Makes the shape symmetric with a tilt, and checks what every result has to meet.
fn stood(shape: Shape, tolerance: F64, degrees: F64) -> Symmetrized {
  tilt = degrees.to_radians()
  made = if shape.kind == :outline {
    tidied(shape, tolerance, tilt)
  } else {
    symmetrize(shape, tolerance, tilt)
  }

  expect shape.kind == :outline or made.largest_move == largest_gap(shape.points, made.shape.points)
  expect made.largest_move <= tolerance and has_group(made.shape, made.group, 1e-10)
  expect not made.is_upright or has_axis_mirror(made.shape, 1e-10)

  plain = symmetrize(shape, tolerance)
  expect made.group == plain.group
  expect made == plain or (made.is_upright and not plain.is_upright)
  made
}

// How far a turn of 1° moves the oblong. An outline's corner only has to reach the nearest side.
fn oblong_move(kind: Kind) -> F64 {
  if kind == :outline { 0.3475 } else { 0.3903 }
}

test "a leaning oblong stands up if the tilt allows it" {
  shape = any_kind(turned(oblong, 1.0, 100.0, 50.0))
  made = stood(shape, 1.0, 2.0)
  corners = [Point(120, 60), Point(80, 60), Point(80, 40), Point(120, 40)]
  expect largest_gap(made.shape.points, corners) < 1e-12
  expect made.group == :dihedral(2) and made.is_upright
  expect made.largest_move.is_near(oblong_move(shape.kind), 1e-4)

  leaning = stood(shape, 1.0, each(0.5, 0.0))
  expect leaning.shape == shape and not leaning.is_upright
}

test "a labeled triangle stands up on its one mirror line" {
  triangle = [Point(0, 20, "tip"), Point(-10, -10), Point(10, -10)]
  made = stood(Shape.point_set(turned(triangle, -2.0)), 1.0, 3.0)
  expect largest_gap(made.shape.points, triangle) < 1e-12
  expect made.group == :dihedral(1) and made.is_upright and made.largest_move.is_near(0.6981, 1e-4)
}

test "a pentagon takes the smallest turn, however large the tilt is" {
  pentagon = [17.0, 89.0, 161.0, 233.0, 305.0].map(angle => polar(10.0, angle.to_radians()))
  made = stood(Shape.polygon(pentagon), 1.0, each(20.0, 180.0, 1e308))
  expect apart(made.shape.points[1], Point(0, 10)) < 1e-12
  expect made.is_upright and made.largest_move.is_near(0.1745, 1e-4)
}

test "a rough square gets sides that are horizontal and vertical" {
  made = stood(outline([(0, 0), (3, 0.05), (10.1, 0), (10, 9.9), (0, 10)]), 1.0, 2.0)
  expect made.group == :dihedral(4) and made.is_upright and made.shape.points.size == 4
  for i, corner in made.shape.points {
    next = made.shape.points[(i + 1) % 4]
    expect min((next.x - corner.x).abs(), (next.y - corner.y).abs()) < 1e-12
  }
}

test "a traced flower gets a horizontal mirror line" {
  made = stood(Shape.outline(turned(hand_traced(400, flower), 0.5)), 2.0, 1.0)
  expect made.group == :dihedral(5) and made.is_upright

  mirrors = find(Shape.polygon(made.shape.points), 1e-10).mirrors
  expect mirrors.any(mirror => is_at_angle(mirror, 0.0, 180.0, 1e-11))
}

test "a bad tilt is refused, but a bad tolerance comes first" {
  tilt = each(F64(-1).to_radians(), F64.nan(), F64.infinity(), -F64.infinity())
  shape = any_kind(oblong)
  expect symmetrize(shape, 1.0, tilt) fails :bad_tilt
  expect symmetrize(shape, -1.0, tilt) fails :bad_tolerance
}

test "a shape isn't turned if that would move it by more than the tolerance" {
  shape = any_kind(turned(oblong, 1.0))
  expect stood(shape, oblong_move(shape.kind) + 1e-4, 2.0).is_upright
  expect not stood(shape, oblong_move(shape.kind) - 1e-4, 2.0).is_upright
}

test "a shape is turned the longer way if only that keeps it within the tolerance" {
  // It's upright if its second vertex is at 9° or 13.5°. The first has strayed the second way.
  var ring = turned(regular(40), 1.95)
  ring[0] = polar(1.0, F64(2.75).to_radians())
  (tolerance, degrees) = each((0.06, 9.0), (0.046, 13.5))
  made = stood(Shape.polygon(ring), tolerance, 3.0)
  expect made.is_upright and apart(made.shape.points[1], polar(1.0, degrees.to_radians())) < 0.001
}

test "a lean of just the tilt is corrected" {
  lean = each(-45.0, -7.0, 0.1, 1.0, 30.0, 45.0)
  shape = any_kind(turned([Point(0, 20, "tip"), Point(-9, -9), Point(9, -9)], lean, 100.0, 50.0))
  expect stood(shape, 16.0, lean.abs()).is_upright
  expect not stood(shape, 16.0, lean.abs() - 1e-9).is_upright
}

test "an outline's vertices may slide along its line by more than the tolerance" {
  ring = turned(regular(40), 2.0)
  expect stood(Shape.outline(ring), 0.01, 3.0).is_upright
  expect not stood(Shape.polygon(ring), 0.01, 3.0).is_upright
}

test "a square and a dot are upright as they are" {
  square = [Point(0, 0), Point(10, 0), Point(10, 10), Point(0, 10)]
  shape = any_kind(each(copy square[..], List.filled(3, Point(3, 4))))
  made = stood(shape, 1.0, each(0.0, 2.0))
  loses_repeats = shape == Shape.outline(List.filled(3, Point(3, 4)))
  expect made.shape == if loses_repeats { Shape.outline([Point(3, 4)]) } else { shape }
  expect made.largest_move == 0.0 and made.is_upright
}

test "a shape with no mirror line isn't upright" {
  shape = Shape.polygon([Point(0, 0), Point(30, 0), Point(40, 10), Point(10, 10)])
  made = stood(shape, 0.5, each(0.0, 45.0))
  expect made.shape == shape and made.group == :cyclic(2) and not made.is_upright
}

test "a shape that leans by any more than rounding isn't upright" {
  expect not symmetrize(any_kind(turned(oblong, each(1e-10, 1.0, 45.0, 89.94))), 1.0).is_upright
}

test "a round outline is judged by the polygon that it becomes" {
  lean = each(0.0, 1.0)
  made = symmetrize(Shape.outline(turned(regular(40), lean)), 0.1)
  expect made.group == :dihedral(40) and made.is_upright == (lean == 0.0)
}

test "any of a group's mirror lines can make it upright" (seed: u32) {
  var rng = random.new(seed)
  (order, lean) = (1 + rng.below(12), 3 * rng.below(120))
  points = turned(rosette(edit rng, order, true), F64(lean), -30.0, 10.0)
  made = symmetrize(relisted(edit rng, any_kind(points)), 0.001)
  expect made.group == :dihedral(order)

  // The mirror lines are 180°/order apart. Multiplying by the order keeps their angles whole.
  lines = List.filled_by(order, line => lean * order + 180 * line)
  expect made.is_upright == lines.any(angle => angle % (90 * order) == 0)
  expect made.is_upright == has_axis_mirror(made.shape, 1e-11)
}

// Every turn of up to `tilt` that would stand an exactly symmetric shape upright, smallest first.
fn upright_turns(exact: Shape, tilt: F64) -> List<F64> {
  lines = find(exact, 1e-10).mirrors.map(mirror => mirror.motion.angle().to_degrees())
  turns = lines.flat_map(line => [-line, 90.0 - line, 180.0 - line])
  turns.filter(turn => turn.abs() <= min(tilt, 45.0)).sorted_by(turn => turn.abs())
}

fn turned_about_center(shape: Shape, degrees: F64) -> List<Point> {
  center = find(shape, 0.0).center
  turned(turned(shape.points, 0.0, -center.x, -center.y), degrees, center.x, center.y)
}

fn rough_rosette(edit rng: random.Rng, noise: F64) -> List<Point> {
  exact = rosette(edit rng, 1 + rng.below(8), true)
  jittered(edit rng, turned(exact, 360.0 * rng.float(), -30.0, 10.0), noise)
}

test "points get the smallest turn that's within both the tilt and the tolerance" (seed: u32) {
  var rng = random.new(seed)
  shape = relisted(edit rng, either_kind(rough_rosette(edit rng, 0.01)))
  (tolerance, tilt) = (0.05 + 0.5 * rng.float(), 60.0 * rng.float().powi(2))

  plain = symmetrize(shape, tolerance)
  choices = upright_turns(plain.shape, tilt).map(turn => turned_about_center(plain.shape, turn))
  made = stood(shape, tolerance, tilt)
  if choices.first_where(points => largest_gap(shape.points, points) <= tolerance) is some(best) {
    expect made.is_upright and largest_gap(made.shape.points, best) < 1e-11
  } else {
    expect not made.is_upright
  }
}

test "an outline gets the smallest turn, about its own center, whenever that surely fits" (
  seed: u32,
) {
  var rng = random.new(seed)
  exact = rosette(edit rng, 1 + rng.below(4), true)
  lean = 90.0 * F64(rng.below(4)) + 3.0 * (rng.float() - 0.5)
  line = retraced(edit rng, turned(exact, lean, -30.0, 10.0), 0.005)
  (shape, tolerance) = (relisted(edit rng, Shape.outline(line)), 0.04)

  plain = symmetrize(shape, tolerance)
  best = turned_about_center(plain.shape, upright_turns(Shape.polygon(plain.shape.points), 45.0)[0])
  made = stood(shape, tolerance, 45.0)
  if made.is_upright {
    expect largest_gap(made.shape.points, best) < 1e-11
  } else {
    expect plain.largest_move + largest_gap(plain.shape.points, best) > tolerance
  }
}

test "a shape stands up at any size, and far from the origin" (seed: u32) {
  var rng = random.new(seed)
  (scale, shift) = each((1e-310, 0.0), (1e-150, 7.0), (1.0, 1e8), (1e306, -3.0))
  order = 1 + rng.below(7)
  points = jittered(edit rng, turned(rosette(edit rng, order, true), 0.05, shift, -shift), 1e-4)
  shape = any_kind(points.map(p => Point(p.x * scale, p.y * scale, p.label)))
  expect not symmetrize(shape, 0.01 * scale).is_upright

  made = symmetrize(shape, 0.01 * scale, tilt: 0.01)
  expect made.group == :dihedral(order) and made.is_upright
  expect has_axis_mirror(made.shape, (1e-11 + 1e-13 * shift.abs()) * scale)
}

test "a shape isn't turned out of the range of coordinates" {
  points = turned([Point(0, 10.001, "tip"), Point(-5, -5), Point(5, -5)], 1.0)
  shape = any_kind(points.map(p => Point(p.x * 1e306, p.y * 1e306, p.label)))
  made = symmetrize(shape, 1e306, tilt: 0.1)
  expect made.group == :dihedral(1) and made.shape == shape and not made.is_upright
}
