// A shape that was made symmetric, and the check that it has its group and is still near the
// original. Only this module can make one, so a mistake in averaging can't report a false group.

import math { tau }
import vectors { vec2 }
import ../geometry/motion { Motion, Vector, distance, turn_by }
import ../geometry/shape { Point, Shape, has_landmark }
import ../geometry/verify { Match }
import ../geometry/walk { Walk }

// `cyclic(n)` has n rotations, counting the identity, and `dihedral(n)` has n mirror lines as well.
pub type Group = cyclic(Int) | dihedral(Int) | every_rotation

// The number of motions in a group.
pub fn size_of(group: Group) -> Int {
  match group {
    :cyclic(order) => order
    :dihedral(order) => 2 * order
    :every_rotation => Int.max_value()
  }
}

// `shape` has all the symmetries of `group`, up to rounding.
pub type Symmetrized {
  pub readonly shape: Shape,
  pub readonly group: Group,
  pub readonly largest_move: F64,

  // The group has every rotation, or a mirror line that's horizontal or vertical, up to rounding.
  pub readonly is_upright: Bool,
}

// A result that has passed the check. It keeps its evidence, so that it can be turned and checked
// again.
pub type Candidate {
  pub readonly shape: Shape,
  pub readonly group: Group,
  pub readonly largest_move: F64,
  pub readonly evidence: Evidence,
}

// A larger group is better. Of two that are the same size, the one with the smaller move is.
pub fn Candidate.is_better_than(self, other: Candidate) -> Bool {
  (size_of(@group), -@largest_move) > (size_of(other.group), -other.largest_move)
}

// How a group is meant to pair a shape's points: by its smallest rotation about `center`, and by a
// mirror whose Motion has the turn `mirror_turn`. A group that has no such motion ignores those.
pub data Evidence {
  center: Vector,
  rotated: List<Int> = [],
  mirrored: List<Int> = [],
  mirror_turn: Vector = turn_by(0.0),
}

pub type Axis = horizontal | vertical

pub fn Axis.mirror_turn(self) -> Vector {
  match self {
    :horizontal => vec2(1.0, 0.0)
    :vertical => vec2(-1.0, 0.0)
  }
}

// How a mirror whose line runs through the center, along `axis`, is meant to pair a shape's points.
pub data AxisMirror { axis: Axis, partners: List<Int> }

// The rest of a group's motions are these two, repeated and combined.
pub spec fn Symmetrized.has_group(self, original: Shape) -> Bool {
  is_symmetric(@shape, @group, slack_for(original))
}

pub spec fn Candidate.has_group(self, original: Shape) -> Bool {
  is_symmetric(@shape, @group, slack_for(original))
}

spec fn is_symmetric(shape: Shape, group: Group, slack: F64) -> Bool {
  match group {
    :cyclic(order) => has_rotation(shape, order, slack)
    :dihedral(order) => has_rotation(shape, order, slack) and has_mirror(shape, slack)
    :every_rotation => shape.is_dot()
  }
}

spec fn has_rotation(shape: Shape, order: Int, slack: F64) -> Bool {
  order == 1
    or (order > 1 and any found: Match {
      found.pairs_points(shape, shape, slack)
        and not found.motion.is_mirrored
        and identical(found.motion.turn, turn_by(tau / F64(order)))
    })
}

spec fn has_mirror(shape: Shape, slack: F64) -> Bool {
  any found: Match {
    found.pairs_points(shape, shape, slack) and found.motion.is_mirrored
  }
}

pub spec fn Symmetrized.stands_upright(self, original: Shape) -> Bool {
  match @group {
    :cyclic(_) => false
    :dihedral(_) => has_axis_mirror(@shape, slack_for(original))
    :every_rotation => @shape.is_dot()
  }
}

// Apart from its shift, such a mirror just changes the sign of y, or of x.
spec fn has_axis_mirror(shape: Shape, slack: F64) -> Bool {
  any found: Match {
    found.pairs_points(shape, shape, slack)
      and found.motion.is_mirrored
      and found.motion.turn.x.abs() == 1.0
      and found.motion.turn.y == 0.0
  }
}

pub spec fn Symmetrized.is_near(self, original: Shape, tolerance: F64) -> Bool {
  keeps_shape(original, @shape, @largest_move, tolerance)
}

pub spec fn Candidate.is_near(self, original: Shape, tolerance: F64) -> Bool {
  keeps_shape(original, @shape, @largest_move, tolerance)
}

spec fn keeps_shape(original: Shape, shape: Shape, largest_move: F64, tolerance: F64) -> Bool {
  if original.kind == :outline {
    keeps_line(original, shape, largest_move, tolerance)
  } else {
    keeps_points(original, shape, largest_move, tolerance)
  }
}

spec fn keeps_line(original: Shape, shape: Shape, largest_move: F64, tolerance: F64) -> Bool {
  shape.kind == :outline
    and shape.points.size <= 2 * original.points.size
    and labels_of(shape.points) == labels_of(original.points)
    and any found: Match {
      found.holds(original, shape, tolerance)
        and identical(found.motion, Motion.identity())
        and identical(found.error, largest_move)
    }
}

spec fn labels_of(points: [Point]) -> [Text] {
  points.filter(point => point.is_landmark()).map(point => point.label)
}

spec fn keeps_points(original: Shape, shape: Shape, largest_move: F64, tolerance: F64) -> Bool {
  shape.kind == original.kind
    and shape.points.size == original.points.size
    and every i, point in original.points { stays_near(point, shape.points[i], tolerance) }
    and is_largest_move(largest_move, original.points, shape.points)
}

spec fn stays_near(before: Point, after: Point, tolerance: F64) -> Bool {
  before.label == after.label and move_of(before, after) <= tolerance
}

spec fn move_of(before: Point, after: Point) -> F64 {
  distance(before.position(), after.position())
}

spec fn is_largest_move(largest: F64, before: [Point], after: [Point]) -> Bool {
  largest >= 0.0
    and (every i, point in after { move_of(before[i], point) <= largest })
    and (largest == 0.0 or any i, point in after { move_of(before[i], point) == largest })
}

pub spec fn Symmetrized.has_no_stray_twins(self, original: Shape) -> Bool {
  only_has_allowed_twins(original, @shape, @group)
}

pub spec fn Candidate.has_no_stray_twins(self, original: Shape) -> Bool {
  only_has_allowed_twins(original, @shape, @group)
}

// An outline only has twins if it comes back as it was, or is a dot with landmarks. Any others
// would be *stray*.
spec fn only_has_allowed_twins(original: Shape, shape: Shape, group: Group) -> Bool {
  original.kind != :outline
    or (group == :cyclic(1) and shape.points == original.points)
    or (group is :every_rotation and not original.is_plain_outline())
    or has_no_twins(shape.points, slack_for(original))
}

// A *twin* is a vertex with no label that's at the same place as a neighbor, up to rounding.
spec fn has_no_twins(vertices: [Point], slack: F64) -> Bool {
  vertices.size == 1 or every i, vertex in vertices {
    (vertex.is_landmark() and vertices[(i + 1) % vertices.size].is_landmark())
      or move_of(vertex, vertices[(i + 1) % vertices.size]) > slack
  }
}

// Moves each point to its new place, or returns none if one would move too far, or the result
// doesn't have the group.
pub fn check(
  original: Shape,
  places: [Vector],
  group: Group,
  take evidence: Evidence,
  tolerance: F64,
) -> Candidate? {
  require original.kind != :outline, places.size == original.points.size

  claim if result is some(made) { made.is_near(original, tolerance) }
  claim if result is some(made) { made.group == group and made.has_group(original) }

  var points = List<Point>(), largest_move = 0.0
  points.reserve(places.size)
  for i, before in original.points {
    invariant points.size == i

    after = Point(places[i].x, places[i].y, before.label)
    move = distance(before.position(), after.position())
    if not (move <= tolerance) { return none }

    largest_move = max(largest_move, move)
    points.push(after)
  }

  // At the edge of the range of coordinates, even a small move is too far.
  shape = Shape(original.kind, points) catch _ { return none }
  if not evidence.shows(shape, group, slack_for(original)) { return none }
  Candidate { shape, group, largest_move, evidence }
}

// Replaces an outline's vertices, or returns none if the result doesn't have the group, is redrawn
// with twins, or isn't shown by `pens` to fit the original where it lies.
pub fn check_outline(
  original: Shape,
  vertices: [Point],
  pens: Walk,
  group: Group,
  take evidence: Evidence,
  tolerance: F64,
) -> Candidate? {
  require original.kind == :outline, tolerance >= 0.0

  claim if result is some(made) { made.is_near(original, tolerance) }
  claim if result is some(made) { made.group == group and made.has_group(original) }
  claim if result is some(made) { made.has_no_stray_twins(original) }

  shape = Shape.outline(vertices) catch _ { return none }
  if shape.points.size > 2 * original.points.size { return none }
  if landmark_labels(shape.points) != landmark_labels(original.points) { return none }

  may_have_twins = (group == :cyclic(1) and shape.points == original.points)
    or (group is :every_rotation and has_landmark(original.points))
  if not may_have_twins and has_twins(shape.points, slack_for(original)) { return none }

  fit = try verify.check_walk(original, shape, tolerance, Motion.identity(), pens)
  if not evidence.shows(shape, group, slack_for(original)) { return none }
  Candidate { shape, group, largest_move: fit.error, evidence }
}

fn has_twins(vertices: [Point], slack: F64) -> Bool {
  claim result == not has_no_twins(vertices, slack)

  if vertices.size == 1 { return false }
  for i, vertex in vertices {
    next = vertices[(i + 1) % vertices.size]
    if vertex.is_landmark() and next.is_landmark() { continue }
    if not (distance(vertex.position(), next.position()) > slack) { return true }
  }

  false
}

pub spec fn Candidate.is_kept_in(self, made: Symmetrized) -> Bool {
  identical(@shape, made.shape)
    and @group == made.group
    and identical(@largest_move, made.largest_move)
}

// Makes this the result. It's upright if it has every rotation, or `mirror` fits it.
pub fn Candidate.accepted(take self, original: Shape, mirror: AxisMirror?) -> Symmetrized {
  proved require @has_group(original)

  claim @is_kept_in(result) and result.has_group(original)
  claim if result.is_upright { result.stands_upright(original) }
  claim if @group is :every_rotation { result.is_upright }

  is_upright = match @group {
    :cyclic(_) => false
    :dihedral(_) => mirror is some(one) and one.fits(@shape, @evidence.center, slack_for(original))
    :every_rotation => true
  }

  Symmetrized { shape: @shape, group: @group, largest_move: @largest_move, is_upright }
}

fn AxisMirror.fits(self, shape: Shape, center: Vector, slack: F64) -> Bool {
  claim if result { has_axis_mirror(shape, slack) }

  mirror = motion.carrying(center, center, true, @axis.mirror_turn())
  verify.check(shape, shape, slack, mirror, @partners) is not none
}

fn landmark_labels(points: [Point]) -> List<Text> {
  claim result == labels_of(points)

  points.filter(point => point.is_landmark()).map(point => point.label)
}

// How far rounding may leave a point from its partner. Near zero, floats are 5e-324 apart.
pub fn slack_for(shape: Shape) -> F64 {
  claim any point in shape.points {
    identical(result, 1e-13 * max(point.x.abs(), point.y.abs()) + 1e-322)
  }

  farthest = shape.points.max_by(point => max(point.x.abs(), point.y.abs()))
    else panic("a shape has a point")
  1e-13 * max(farthest.x.abs(), farthest.y.abs()) + 1e-322
}

fn Evidence.shows(self, shape: Shape, group: Group, slack: F64) -> Bool {
  claim if result { is_symmetric(shape, group, slack) }

  match group {
    :cyclic(order) => @shows_rotation(shape, order, slack)
    :dihedral(order) => @shows_rotation(shape, order, slack) and @shows_mirror(shape, slack)
    :every_rotation => shape.points.all(point => point.position() == shape.points[0].position())
  }
}

fn Evidence.shows_rotation(self, shape: Shape, order: Int, slack: F64) -> Bool {
  claim if result { has_rotation(shape, order, slack) }

  if order <= 1 { return order == 1 }
  rotation = motion.carrying(@center, @center, false, turn_by(tau / F64(order)))
  verify.check(shape, shape, slack, rotation, @rotated) is not none
}

fn Evidence.shows_mirror(self, shape: Shape, slack: F64) -> Bool {
  claim if result { has_mirror(shape, slack) }

  mirror = motion.carrying(@center, @center, true, @mirror_turn)
  verify.check(shape, shape, slack, mirror, @mirrored) is not none
}
