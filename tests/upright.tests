// Angles are in degrees here.

import random
import symmetry { Kind, Point, Shape, symmetrize }
import ./figures { moved, regular, relisted, rosette }
import ./group_model { has_axis_mirror }

const oblong = [Point(20, 10), Point(-20, 10), Point(-20, -10), Point(20, -10)]

// Runs the calling test with each kind of shape.
fn any_kind(points: [Point]) -> Shape { Shape(each(Kind.all), points) }

fn turned(points: [Point], degrees: F64, x: F64 = 0.0, y: F64 = 0.0) -> List<Point> {
  moved(points, degrees.to_radians(), x, y)
}

test "a square and a dot are upright as they are" {
  square = [Point(0, 0), Point(10, 0), Point(10, 10), Point(0, 10)]
  shape = any_kind(each(copy square[..], List.filled(3, Point(3, 4))))
  made = symmetrize(shape, 1.0)
  expect made.shape == shape and made.largest_move == 0.0 and made.is_upright
}

test "a shape with no mirror line isn't upright" {
  shape = Shape.polygon([Point(0, 0), Point(30, 0), Point(40, 10), Point(10, 10)])
  made = symmetrize(shape, 0.5)
  expect made.shape == shape and made.group == :cyclic(2) and not made.is_upright
}

test "a shape that leans by any more than rounding isn't upright" {
  expect not symmetrize(any_kind(turned(oblong, each(1e-10, 1.0, 45.0, 89.94))), 1.0).is_upright
}

test "a round outline is judged by the polygon that it becomes" {
  lean = each(0.0, 1.0)
  made = symmetrize(Shape.outline(turned(regular(40), lean)), 0.1)
  expect made.group == :dihedral(40) and made.is_upright == (lean == 0.0)
}

test "any of a group's mirror lines can make it upright" (seed: u32) {
  var rng = random.new(seed)
  (order, lean) = (1 + rng.below(12), 3 * rng.below(120))
  points = turned(rosette(edit rng, order, true), F64(lean), -30.0, 10.0)
  made = symmetrize(relisted(edit rng, any_kind(points)), 0.001)
  expect made.group == :dihedral(order)

  // The mirror lines are 180°/order apart. Multiplying by the order keeps their angles whole.
  lines = List.filled_by(order, line => lean * order + 180 * line)
  expect made.is_upright == lines.any(angle => angle % (90 * order) == 0)
  expect made.is_upright == has_axis_mirror(made.shape, 1e-11)
}
