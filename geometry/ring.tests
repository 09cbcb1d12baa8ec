import ./shape { Point }

const kite = [Point(10, 23), Point(11, 19), Point(10, 19), Point(9, 19)]

test "a polygon's ring follows its edges" {
  shape = Shape.polygon(kite)
  ring = Ring(shape, unit_for(shape))
  expect ring.center == vec2(10.0, 20.0)
  expect ring.spokes.map(spoke => spoke.index) == [0, 1, 2, 3]
  expect ring.anchor == 0 and ring.spokes[0].radius * ring.unit == 3.0
}

test "a point set's ring is in order of angle" {
  shape = Shape.point_set(kite)
  expect Ring(shape, unit_for(shape)).spokes.map(spoke => spoke.index) == [3, 2, 1, 0]
}

test "points that coincide are exactly at their center" {
  shape = Shape.point_set(List.filled(3, Point(0.1, 0.7)))
  expect Ring(shape, unit_for(shape)).center == vec2(0.1, 0.7)
}
