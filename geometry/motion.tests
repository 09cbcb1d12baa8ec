import math { pi }

test "a motion flips, then turns, then shifts" {
  quarter = Motion { is_mirrored: false, turn: vec2(0.0, 1.0), shift: vec2(10.0, 20.0) }
  expect quarter.apply(vec2(2.0, 1.0)) == vec2(9.0, 22.0)
  expect Motion { ..quarter, is_mirrored: true }.apply(vec2(2.0, 1.0)) == vec2(11.0, 22.0)
}

test "a motion carries one place to another" {
  motion = carrying(vec2(3.0, 4.0), vec2(-1.0, 7.0), each(false, true), turn_by(1.0))
  expect distance(motion.apply(vec2(3.0, 4.0)), vec2(-1.0, 7.0)) < 1e-14
}

test "a turn by any angle is rigid" (fraction: u32) {
  expect Motion { ..Motion.identity(), turn: turn_by(F64(fraction) * 1e-8) }.is_rigid()
}

test "the angle is a rotation's turn, or the direction of a mirror line" {
  clockwise = Motion { ..Motion.identity(), turn: vec2(0.0, -1.0) }
  expect clockwise.angle() == 1.5 * pi
  expect Motion { ..clockwise, is_mirrored: true }.angle() == 0.75 * pi
  expect Motion { ..clockwise, turn: vec2(1.0, -1e-30) }.angle() == 0.0
}

test "a distance agrees with Pythagoras" (x: i16, y: i16, across: i16, up: i16) {
  from = vec2(F64(x), F64(y))
  expected = F64(Int(across) * Int(across) + Int(up) * Int(up)).sqrt()
  expect distance(from, from + vec2(F64(across), F64(up))).is_near(expected, 1e-15 * expected)
}

test "distances are right at every scale" {
  scale = each(1e-300, 1.0, 1e300)
  expect (distance(vec2(1.0, 2.0) * scale, vec2(4.0, -2.0) * scale) / scale).is_near(5.0, 1e-14)
}
