import vectors { vec2 }

const corners = [Point(1, 0), Point(0, 1), Point(-1, 0), Point(0, -1)]
const quarter_turn = Motion { is_mirrored: false, turn: vec2(0.0, 1.0), shift: vec2(0.0, 0.0) }

// The tolerance is so wide that only the pairing can be at fault.
fn accepts_pairing(source: Shape, target: Shape, partners: [Int]) -> Bool {
  check(source, target, 100.0, quarter_turn, partners) is not none
}

test "a point may land at the tolerance from its partner, but no farther" {
  square = Shape.polygon(corners)
  kite = Shape.polygon([Point(1, 0), Point(0, 1.5), Point(-1.25, 0), Point(0, -1)])
  expect check(square, kite, 0.5, quarter_turn, [1, 2, 3, 0])?.error == 0.5
  expect check(square, kite, 0.499, quarter_turn, [1, 2, 3, 0]) is none
}

test "a motion that isn't a number is refused" {
  square = Shape.polygon(corners)
  broken = Motion { ..quarter_turn, shift: vec2(F64.nan(), 0.0) }
  expect check(square, square, 100.0, broken, [1, 2, 3, 0]) is none
}

test "a motion that scales is refused, though it lands every point on its partner" {
  scale = each(0.0, 0.5, 1.0 - 1e-14, 1.0 + 1e-14, 2.0)
  scaled = Shape.polygon(corners.map(p => Point(p.x * scale, p.y * scale)))
  scaling = Motion { ..quarter_turn, turn: vec2(0.0, scale) }
  expect check(Shape.polygon(corners), scaled, 100.0, scaling, [1, 2, 3, 0]) is none
}

test "a pairing has to use each point once" {
  square = Shape.point_set(corners)
  expect accepts_pairing(square, square, [2, 0, 3, 1])
  expect not accepts_pairing(square, square, [2, 0, 3, each(-1, 2, 4)])
  expect not accepts_pairing(square, square, [2, 0, 1])
  expect not accepts_pairing(Shape.point_set(corners[..3]), square, [2, 0, 1])
}

test "a pairing has to keep labels" {
  pair = Shape.point_set([Point(0, 0, "pin"), Point(1, 0, "hole")])
  expect accepts_pairing(pair, pair, [0, 1])
  expect not accepts_pairing(pair, pair, [1, 0])
}

test "a pairing has to keep a polygon's edges" {
  square = Shape.polygon(corners)
  expect accepts_pairing(square, square, [1, 0, 3, 2])
  expect not accepts_pairing(square, square, [0, 2, 1, 3])
  expect not accepts_pairing(square, Shape.point_set(corners), [0, 1, 2, 3])
}

// Each stop is given as how many edges each pen is from vertex 0.
fn walk_of(stops: [(F64, F64)], visits: [Int], is_backward: Bool = false) -> Walk {
  Walk {
    is_backward,
    stops: stops.map(((a, b)) => Stop { source: place_at(a), target: place_at(b) }),
    visits,
  }
}

fn place_at(edges: F64) -> Place { Place(edges.floor().to_int_clamped(), edges - edges.floor()) }

// The tolerance is so wide that only the walk can be at fault.
fn accepts_walk(source: [Point], target: [Point], pens: Walk) -> Bool {
  check_walk(Shape.outline(source), Shape.outline(target), 100.0, quarter_turn, pens) is not none
}

test "a walk's error counts the target's vertices too" {
  line = Shape.outline([Point(0, 0), Point(4, 0)])
  tent = Shape.outline([Point(0, 0), Point(2, 1), Point(4, 0)])
  pens = walk_of([(0.0, 0.0), (0.5, 1.0), (1.0, 2.0), (2.0, 3.0)], [0, 2])
  found = check_walk(line, tent, 1.0, Motion.identity(), pens) else panic("no match")
  expect found.error == 1.0 and found.places == [Place(0), Place(2)]
  expect check_walk(line, tent, 0.999, Motion.identity(), pens) is none
  expect check_walk(line, Shape.polygon(tent.points), 1.0, Motion.identity(), pens) is none
  expect check_walk(line, tent, 100.0, Motion { ..quarter_turn, turn: vec2(0.0, 2.0) }, pens)
    is none
}

test "pens may start anywhere, pause, and go opposite ways" {
  line = corners[..2]
  expect accepts_walk(line, line, walk_of([(0.0, 1.5), (0.0, 2.0), (1.0, 3.0), (2.0, 3.5)], [0, 2]))
  expect accepts_walk(line, line, walk_of([(1.0, 0.0), (0.0, 1.0), (-1.0, 2.0)], [1, 0], true))
}

test "a pen may not skip a vertex, turn back, stop short or go round twice" {
  rest: List<(F64, F64)> = each(
    [(1.0, 1.5), (2.0, 2.0)],
    [(1.0, 0.5), (1.0, 0.25), (1.0, 1.0), (2.0, 2.0)],
    [(1.0, 1.0), (2.0, 1.5)],
    [(1.0, 1.0), (2.0, 2.0), (2.0, 3.0), (2.0, 4.0)],
    [(1.0, 1.0), (0.5, 1.0), (1.0, 1.0), (2.0, 2.0)],
    [(1.0, 1.0), (1.0, 2.0)],
  )

  expect not accepts_walk(corners[..2], corners[..2], walk_of([(0.0, 0.0)] + rest, [0, 1]))
}

test "a walk has to visit each vertex" {
  visits: List<Int> = each([0, 1, 2], [0, 1, 3, 2], [0, 1, 2, 9])
  expect not accepts_walk(corners, corners, Walk { ..Walk.in_step(4), visits })
}

test "pens have to reach landmarks together, one to one" {
  (pin, hole, plain) = (Point(0, 0, "pin"), Point(0, 0, "hole"), Point(0, 0))
  expect accepts_walk([pin, plain], [pin, plain], Walk.in_step(2))
  expect not accepts_walk([pin, plain], [each(hole, plain), plain], Walk.in_step(2))
  expect not accepts_walk([pin, plain], [each(pin, plain), pin], Walk.in_step(2))

  pausing = walk_of([(0.0, 0.0), (1.0, 0.0), (1.0, 1.0), (2.0, 2.0)], [0, 1])
  expect not accepts_walk([pin, pin], [pin, plain], pausing)
}
