import ../geometry/shape { Point, Shape }

fn flower(count: Int) -> Shape {
  Shape.point_set(List.filled_by(count, at => {
    angle = tau * F64(at) / F64(count)
    place = turn_by(angle) * (0.8 + 0.1 * (5.0 * angle).cos())
    Point(place.x, place.y)
  }))
}

fn shifted(count: Int, places: Int) -> List<Int> {
  List.filled_by(count, at => (at + places) % count)
}

// Four cycles of 100, or five of 80, can be cut into fives. Twenty-five of 16 each leave a stray.
test "a pairing that slides along a curve is brought back to a fifth of it" {
  shape = flower(400)
  step = Step { order: 5, partners: shifted(400, each(80, 84, 85, 75)) }
  partners = rotation_partners(step, Ring(shape, 1.0), 0.1) else panic("no pairing")
  expect cycles_of(partners).all(cycle => cycle.size == 5)
  for point, partner in partners { expect 79 <= (partner - point).floor_mod(400) <= 81 }
}

test "a point that's left over has to be near the center" {
  shape = flower(401)
  expect rotation_partners(Step { order: 5, partners: shifted(401, 80) }, Ring(shape, 1.0), 0.1)
    is none
}
