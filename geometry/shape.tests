expect Shape.point_set([]) fails :no_points
expect Shape.polygon([]) fails :no_points
expect Shape.outline([]) fails :no_points

test "a shape keeps its kind, and its points in order" {
  points = [Point(1.0, 2.0, "pin"), Point(-max_coordinate, max_coordinate)]
  expect Shape.polygon(points).kind == :polygon
  expect Shape.point_set(points).kind == :point_set
  expect Shape.polygon(points).points == points
}

test "a coordinate that can't be computed with is refused" {
  bad = each(F64.nan(), F64.infinity(), -F64.infinity(), F64.max_value())
  expect Shape.polygon([Point(0.0, 0.0), Point(bad, 0.0)]) fails :bad_coordinate(1)
  expect Shape.outline([Point(0.0, 0.0), Point(bad, 0.0)]) fails :bad_coordinate(1)
  expect Shape.point_set([Point(0.0, bad)]) fails :bad_coordinate(0)
}
