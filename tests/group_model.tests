// Judges a shape's group by trying each of its motions, with no help from the package.

import math { pi, tau }
import symmetry { Group, Kind, Point, Shape }
import ../test/helpers/curves { regular }
import ./figures { apart, centered, flipped, letter_l, moved, square }

fn is_near(a: Point, b: Point, slack: F64) -> Bool { a.label == b.label and apart(a, b) <= slack }

// The slack is far below the spacing of points that differ, so any point that's near will do.
fn is_same_set(a: [Point], b: [Point], slack: F64) -> Bool {
  var left = b.sorted_by(point => point.x)
  for point in a {
    from = left.partition_point(other => other.x < point.x - slack)
    at = left[from..].find_where(other => is_near(point, other, slack)) else return false
    _ = left.remove(from + at)
  }

  true
}

fn is_same_polygon(a: [Point], b: [Point], slack: F64) -> Bool {
  indexes = List.filled_by(a.size, i => i)
  indexes.any(start => [1, -1].any(step => {
    indexes.all(i => is_near(a[i], b[(start + step * i).floor_mod(b.size)], slack))
  }))
}

// Whether `image` lands on `points` when it's turned by `start` and any multiple of 1/order turns.
fn fits_each_turn(
  kind: Kind,
  image: [Point],
  points: [Point],
  start: F64,
  order: Int,
  slack: F64,
) -> Bool {
  order >= 1 and List.filled_by(order, step => start + tau * F64(step) / F64(order)).all(angle => {
    turned = moved(image, angle, 0.0, 0.0)
    match kind {
      :point_set => is_same_set(turned, points, slack)
      :polygon | :outline => is_same_polygon(turned, points, slack)
    }
  })
}

pub fn size_of(group: Group) -> Int {
  match group {
    :cyclic(order) => order
    :dihedral(order) => 2 * order
    :every_rotation => Int.max_value()
  }
}

pub fn has_group(shape: Shape, group: Group, slack: F64) -> Bool {
  points = centered(shape.points)
  match group {
    :every_rotation => shape.points.all(point => apart(point, shape.points[0]) == 0.0)
    :cyclic(order) => fits_each_turn(shape.kind, points, points, 0.0, order, slack)
    :dihedral(order) =>
      has_group(shape, :cyclic(order), slack) and has_mirrors(shape.kind, points, order, slack)
  }
}

// Whether the shape lands on itself when it's flipped top to bottom, or left to right.
pub fn has_axis_mirror(shape: Shape, slack: F64) -> Bool {
  points = centered(shape.points)
  [0.0, pi].any(angle => fits_each_turn(shape.kind, flipped(points), points, angle, 1, slack))
}

// A mirror has to take the farthest point to some point that's as far.
fn has_mirrors(kind: Kind, points: [Point], order: Int, slack: F64) -> Bool {
  origin = Point(0, 0)
  farthest = points.max_by(point => apart(point, origin)) else panic("a shape has a point")
  points.any(partner => {
    start = farthest.y.atan2(farthest.x) + partner.y.atan2(partner.x)
    apart(partner, origin) >= apart(farthest, origin) - slack
      and fits_each_turn(kind, flipped(points), points, start, order, slack)
  })
}

test "the model tells the groups that a shape has from those that it lacks" {
  kind = each(Kind.polygon, :point_set)
  hexagon = Shape(kind, moved(regular(6), 0.3, 5.0, 1.0))
  expect has_group(hexagon, :dihedral(each(1, 2, 3, 6)), 1e-12)
  expect not has_group(hexagon, each(:cyclic(0), :cyclic(4), :dihedral(12), :every_rotation), 1e-12)
  expect not has_group(Shape(kind, letter_l), :dihedral(1), 1e-12)
  expect not has_group(Shape(kind, square[..3] + [Point(0, 2, "pin")]), :cyclic(2), 1e-12)

  bow_tie = Shape(kind, [square[0], square[2], square[1], square[3]])
  expect has_group(bow_tie, :cyclic(4), 1e-12) == (kind == :point_set)
}
