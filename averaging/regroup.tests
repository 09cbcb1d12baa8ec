import ../geometry/shape { Shape }
import ../test/helpers/curves { petaled, traced }

fn five_petals(count: Int) -> Shape {
  Shape.point_set(traced(count, t => petaled(t, petals: 5, radius: 0.8, depth: 0.1)))
}

fn shifted(count: Int, places: Int) -> List<Int> {
  List.filled_by(count, at => (at + places) % count)
}

// Four cycles of 100, or five of 80, can be cut into fives. Twenty-five of 16 each leave a stray.
test "a pairing that slides along a curve is brought back to a fifth of it" {
  shape = five_petals(400)
  step = Step { order: 5, partners: shifted(400, each(80, 84, 85, 75)) }
  partners = into_orbits(step, Ring(shape, 1.0), 0.1)?.partners else panic("no pairing")
  expect cycles_of(partners).all(cycle => cycle.size == 5)
  for point, partner in partners { expect 79 <= (partner - point).floor_mod(400) <= 81 }
}

test "a point that's left over has to be near the center" {
  shape = five_petals(401)
  expect into_orbits(Step { order: 5, partners: shifted(401, 80) }, Ring(shape, 1.0), 0.1) is none
}
