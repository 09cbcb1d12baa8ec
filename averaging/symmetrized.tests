import vectors { vec2 }

const square = [Point(1, 0), Point(0, 1), Point(-1, 0), Point(0, -1)]
const pinwheel = [Point(2, 0), Point(1, 1), Point(-2, 0), Point(-1, -1)]
const kite = [Point(2, 0), Point(0, 1), Point(-1, 0), Point(0, -1)]

// The mirror is the x axis. No point is moved, so only the group can be at fault.
fn accepts(points: [Point], group: Group, rotated: [Int]) -> Bool {
  places = points.map(point => point.position())
  evidence = Evidence { center: vec2(0.0, 0.0), rotated, mirrored: [0, 3, 2, 1] }
  check(Shape.polygon(points), places, group, evidence, 100.0) is not none
}

test "a group is accepted if the shape has it" {
  expect accepts(square, :dihedral(4), [1, 2, 3, 0])
  expect accepts(pinwheel, :cyclic(2), [2, 3, 0, 1])
  expect accepts(kite, :dihedral(1), [])
  expect accepts([Point(3, 4), Point(3, 4, "pin")], :every_rotation, [])
}

test "a group is refused if the shape lacks its rotation or its mirror" {
  expect not accepts(square, :cyclic(each(-4, 0, 2, 3, 8)), [1, 2, 3, 0])
  expect not accepts(pinwheel, :dihedral(2), [2, 3, 0, 1])
  expect not accepts(kite, :dihedral(2), [2, 3, 0, 1])
  expect not accepts([Point(3, 4), Point(3, 4.000001)], :every_rotation, [])
}

test "a shape that's only nearly symmetric is refused, whatever its size" {
  scale = each(1e-300, 1.0, 1e300)
  var points = square.map(p => Point(p.x * scale, p.y * scale))
  expect accepts(points, :cyclic(4), [1, 2, 3, 0])
  points[0].x *= 1.0 + 1e-12
  expect not accepts(points, :cyclic(4), [1, 2, 3, 0])
}

test "a point may move by the tolerance, but no farther" {
  places = square.map(point => point.position())
  evidence = Evidence { center: vec2(0.0, 0.0), rotated: [1, 2, 3, 0] }
  expect check(Shape.polygon(kite), places, :cyclic(4), evidence, 1.0)?.largest_move == 1.0
  expect check(Shape.polygon(kite), places, :cyclic(4), evidence, 0.999) is none
}

fn redrawn(original: [Point], vertices: [Point], group: Group, tolerance: F64) -> Candidate? {
  evidence = Evidence { center: vec2(0.0, 0.0), rotated: [1, 2, 3, 0] }
  check_outline(Shape.outline(original), vertices, Walk.in_step(4), group, evidence, tolerance)
}

test "a redrawn outline has to fit the original, and have its group vertex to vertex" {
  expect redrawn(kite, square, :cyclic(4), 1.0)?.largest_move == 1.0
  expect redrawn(kite, square, :cyclic(4), 0.999) is none
  expect redrawn(square, kite, :cyclic(4), 100.0) is none
  expect redrawn(square, square.map(p => Point(p.x, p.y, "pin")), :cyclic(4), 100.0) is none
}

test "a redrawn outline may only have two vertices in a row at one place if both are landmarks" {
  (first, second, gap) = (each("", "a"), each("", "b"), each(0.0, 9e-14, 2e-13))
  ends = [Point(1, 0, first), Point(-1, -gap, second), Point(-1, 0, first), Point(1, gap, second)]
  evidence = Evidence { center: vec2(0.0, 0.0), rotated: [2, 3, 0, 1] }
  made = check_outline(Shape.outline(ends), ends, Walk.in_step(4), :cyclic(2), evidence, 1.0)
  expect (made is not none) == (gap > 1e-13 or (first != "" and second != ""))
}
