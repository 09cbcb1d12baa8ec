import vectors { vec2 }

const corners = [Point(1, 0), Point(0, 1), Point(-1, 0), Point(0, -1)]
const quarter_turn = Motion { is_mirrored: false, turn: vec2(0.0, 1.0), shift: vec2(0.0, 0.0) }

// The tolerance is so wide that only the pairing can be at fault.
fn accepts_pairing(source: Shape, target: Shape, partners: [Int]) -> Bool {
  check(source, target, 100.0, quarter_turn, partners) is not none
}

test "a point may land at the tolerance from its partner, but no farther" {
  square = Shape.polygon(corners)
  kite = Shape.polygon([Point(1, 0), Point(0, 1.5), Point(-1.25, 0), Point(0, -1)])
  expect check(square, kite, 0.5, quarter_turn, [1, 2, 3, 0])?.error == 0.5
  expect check(square, kite, 0.499, quarter_turn, [1, 2, 3, 0]) is none
}

test "a motion that isn't a number is refused" {
  square = Shape.polygon(corners)
  broken = Motion { ..quarter_turn, shift: vec2(F64.nan(), 0.0) }
  expect check(square, square, 100.0, broken, [1, 2, 3, 0]) is none
}

test "a motion that scales is refused, though it lands every point on its partner" {
  scale = each(0.0, 0.5, 1.0 - 1e-14, 1.0 + 1e-14, 2.0)
  scaled = Shape.polygon(corners.map(p => Point(p.x * scale, p.y * scale)))
  scaling = Motion { ..quarter_turn, turn: vec2(0.0, scale) }
  expect check(Shape.polygon(corners), scaled, 100.0, scaling, [1, 2, 3, 0]) is none
}

test "a pairing has to use each point once" {
  square = Shape.point_set(corners)
  expect accepts_pairing(square, square, [2, 0, 3, 1])
  expect not accepts_pairing(square, square, [2, 0, 3, each(-1, 2, 4)])
  expect not accepts_pairing(square, square, [2, 0, 1])
  expect not accepts_pairing(Shape.point_set(corners[..3]), square, [2, 0, 1])
}

test "a pairing has to keep labels" {
  pair = Shape.point_set([Point(0, 0, "pin"), Point(1, 0, "hole")])
  expect accepts_pairing(pair, pair, [0, 1])
  expect not accepts_pairing(pair, pair, [1, 0])
}

test "a pairing has to keep a polygon's edges" {
  square = Shape.polygon(corners)
  expect accepts_pairing(square, square, [1, 0, 3, 2])
  expect not accepts_pairing(square, square, [0, 2, 1, 3])
  expect not accepts_pairing(square, Shape.point_set(corners), [0, 1, 2, 3])
}
