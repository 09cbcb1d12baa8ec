import ../geometry/motion { distance, turn_by }

fn spoke(radius: F64, angle: F64, label: Str = "") -> Spoke {
  Spoke { index: 0, label, offset: turn_by(angle) * radius, radius, angle }
}

test "at the ends of an arc, the spokes are just in reach" {
  from = spoke(2.0, 0.3)
  to = spoke(2.5, -2.0)
  reach = each(0.5, 0.6, 4.4)
  arc = between(from, to, reach) else panic("the radii are in reach")
  turn = turn_by(arc.middle + each(-1.0, 1.0) * arc.half_width)
  expect distance(from.offset.rotate(turn), to.offset).is_near(reach, 1e-14)
}

expect between(spoke(2.0, 0.0), spoke(2.5, 0.0), 0.4) is none
expect between(spoke(2.0, 0.0, "pin"), spoke(2.0, 0.0), 0.4) is none
expect between(spoke(0.0, 0.0), spoke(0.0, 0.0), 0.0)?.half_width == pi
