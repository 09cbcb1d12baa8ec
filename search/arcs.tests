import random
import ../geometry/motion { distance, turn_by }

fn spoke(radius: F64, angle: F64, label: Str = "") -> Spoke {
  Spoke { index: 0, label, offset: turn_by(angle) * radius, radius, angle }
}

test "at the ends of an arc, the spokes are just in reach" {
  from = spoke(2.0, 0.3)
  to = spoke(2.5, -2.0)
  reach = each(0.5, 0.6, 4.4)
  arc = between(from, to, reach) else panic("the radii are in reach")
  turn = turn_by(arc.middle + each(-1.0, 1.0) * arc.half_width)
  expect distance(from.offset.rotate(turn), to.offset).is_near(reach, 1e-14)
}

expect between(spoke(2.0, 0.0), spoke(2.5, 0.0), 0.4) is none
expect between(spoke(2.0, 0.0, "pin"), spoke(2.0, 0.0), 0.4) is none
expect between(spoke(0.0, 0.0), spoke(0.0, 0.0), 0.0)?.half_width == pi

fn is_in_all(arcs: [Arc], angle: F64) -> Bool {
  arcs.all(arc => (angle - arc.middle).cos() >= arc.half_width.cos())
}

test "of two stretches in common, the wider is chosen" {
  arcs = [Arc { middle: 0.0, half_width: 1.0 }, Arc { middle: pi + 0.2, half_width: pi - 0.4 }]
  expect common_angle(arcs) is some(angle) and angle.is_near(-0.6, 1e-14)
}

test "a common angle is found whenever trying each degree finds one" (seed: u32) {
  var rng = random.new(seed)
  arcs = List.filled_by(1 + rng.below(6), _ => {
    Arc { middle: 20.0 * rng.float() - 10.0, half_width: min(4.0 * rng.float(), pi) }
  })

  if common_angle(arcs) is some(angle) {
    expect is_in_all(arcs, angle)
  } else {
    for degrees in 0..360 { expect not is_in_all(arcs, F64(degrees).to_radians()) }
  }
}
