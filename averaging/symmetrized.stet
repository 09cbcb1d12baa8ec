// A shape that was made symmetric, and the check that it's still near the original.

import ../geometry/motion { Vector, distance }
import ../geometry/shape { Point, Shape }

// `cyclic(n)` has n rotations, counting the identity, and `dihedral(n)` has n mirror lines as well.
pub type Group = cyclic(Int) | dihedral(Int) | every_rotation

// `shape` has all the symmetries of `group`, up to rounding.
pub type Symmetrized {
  pub readonly shape: Shape,
  pub readonly group: Group,
  pub readonly largest_move: F64,
}

pub spec fn Symmetrized.is_near(self, original: Shape, tolerance: F64) -> Bool {
  @shape.kind == original.kind
    and @shape.points.size == original.points.size
    and every i, point in original.points { stays_near(point, @shape.points[i], tolerance) }
    and is_largest_move(@largest_move, original.points, @shape.points)
}

spec fn stays_near(before: Point, after: Point, tolerance: F64) -> Bool {
  before.label == after.label and move_of(before, after) <= tolerance
}

spec fn move_of(before: Point, after: Point) -> F64 {
  distance(before.position(), after.position())
}

spec fn is_largest_move(largest: F64, before: [Point], after: [Point]) -> Bool {
  largest >= 0.0
    and (every i, point in after { move_of(before[i], point) <= largest })
    and (largest == 0.0 or any i, point in after { move_of(before[i], point) == largest })
}

// Moves each point to its new place, or returns none if one would move too far.
pub fn check(original: Shape, places: [Vector], group: Group, tolerance: F64) -> Symmetrized? {
  require places.size == original.points.size

  claim if result is some(made) { made.is_near(original, tolerance) }

  var points = List<Point>(), largest_move = 0.0
  for i, before in original.points {
    invariant points.size == i
    invariant every done in 0..i { stays_near(original.points[done], points[done], tolerance) }
    invariant is_largest_move(largest_move, original.points, points)

    after = Point(places[i].x, places[i].y, before.label)
    move = distance(before.position(), after.position())
    if not (move <= tolerance) { return none }

    largest_move = max(largest_move, move)
    points.push(after)
  }

  // At the edge of the range of coordinates, even a small move is too far.
  shape = Shape(original.kind, points) catch _ { return none }
  Symmetrized { shape, group, largest_move }
}
