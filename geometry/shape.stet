// Labeled point sets, polygons and outlines.

import vectors { vec2 }
import ./motion { Vector }

// Beyond this, moving a point could overflow a float.
pub const max_coordinate = 1e307

// A point is only ever matched with one that has the same label.
pub data Point { x: F64, y: F64, label: Text = "" }

pub fn Point.new(x: F64, y: F64, label: Str = "") -> Point { Point { x, y, label } }

pub fn Point.position(self) -> Vector {
  claim identical(result.x, @x) and identical(result.y, @y)

  vec2(@x, @y)
}

pub fn Point.moved_to(self, place: Vector) -> Point { Point(place.x, place.y, @label) }

// On an outline, only these vertices have to land on vertices.
pub fn Point.is_landmark(self) -> Bool { not @label.is_empty() }

pub fn has_landmark(vertices: [Point]) -> Bool { vertices.any(vertex => vertex.is_landmark()) }

// `bad_coordinate` holds the index of the point.
pub type Problem = no_points | bad_coordinate(Int) | bad_tolerance | bad_tilt

Problem is Shown {
  fn text(self) -> Text {
    match self {
      :no_points => "a shape needs at least one point"
      :bad_coordinate(index) => "point {index} needs coordinates within ±{max_coordinate}"
      :bad_tolerance => "the tolerance has to be a finite number, 0 or more"
      :bad_tilt => "the tilt has to be a finite number of radians, 0 or more"
    }
  }
}

pub type Kind = point_set | polygon | outline

pub type Shape { pub readonly kind: Kind, pub readonly points: List<Point> } where points.size > 0
  claim every point in @points { is_allowed(point) }

pub Shape is Equal

// The range that README.md promises. It's spelled out so that a slip in the code can't change it.
spec fn is_allowed(point: Point) -> Bool {
  -1e307 <= point.x <= 1e307 and -1e307 <= point.y <= 1e307
}

pub spec fn Shape.is_all_at(self, place: Vector) -> Bool {
  every point in @points { point.position() == place }
}

// The points are all at the very same place.
pub spec fn Shape.is_dot(self) -> Bool { @is_all_at(@points[0].position()) }

// Only an outline without landmarks can be round.
pub spec fn Shape.is_plain_outline(self) -> Bool {
  @kind == :outline and every point in @points { not point.is_landmark() }
}

// Loose points, whose order means nothing.
pub fn Shape.point_set(points: [Point]) -> Shape fails Problem { Shape.new(:point_set, points) }

// Vertices that are matched one to one, in either direction. Don't repeat the first at the end.
pub fn Shape.polygon(vertices: [Point]) -> Shape fails Problem { Shape.new(:polygon, vertices) }

// The whole closed line through the vertices, wherever on it they fall. Any may be repeated.
pub fn Shape.outline(vertices: [Point]) -> Shape fails Problem { Shape.new(:outline, vertices) }

pub fn Shape.new(kind: Kind, points: [Point]) -> Shape fails Problem {
  claim succeeds == (points.size > 0 and every point in points { is_allowed(point) })
  claim if succeeds { result.kind == kind and identical(result.points, points) }

  if points.is_empty() { fail :no_points }
  if points.find_where(point => not is_in_range(point)) is some(index) {
    fail :bad_coordinate(index)
  }

  Shape { kind, points }
}

fn is_in_range(point: Point) -> Bool {
  point.x.abs() <= max_coordinate and point.y.abs() <= max_coordinate
}
