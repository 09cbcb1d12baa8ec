// Times each call on large outlines that are unevenly traced.

import math { tau }
import symmetry { Group, Point, Shape }
import ./helpers/curves { flower, polar, shaken, unevenly_traced }
import ./helpers/timing { timed }

const count = 5_003
const time_limit = 5s

fn turned(point: Point, angle: F64) -> Point {
  polar(point.x.hypot(point.y), point.y.atan2(point.x) + angle)
}

fn turned_and_shifted(point: Point) -> Point {
  Point { x, y, .. } = turned(point, tau / 12.0)
  Point(x + 500.0, y - 200.0)
}

fn run(name: Str, group: Group, noise: F64, tolerance: F64, point_at: fn(F64) -> Point) {
  shape = Shape.outline(shaken(unevenly_traced(count, point_at), noise))
  timed("find on {name}", time_limit, () => {
    found = symmetry.find(shape, tolerance)
    found.has_every_rotation == (group == :dihedral(count))
      and (found.has_every_rotation
        or (group == :dihedral(found.rotations.size) and group == :dihedral(found.mirrors.size)))
  })

  timed(
    "symmetrize on {name}",
    time_limit,
    () => symmetry.symmetrize(shape, tolerance).group == group,
  )

  leaning = Shape.outline(shape.points.map(point => turned(point, tolerance / 400.0)))
  timed("symmetrize with a tilt on {name}", time_limit, () => {
    made = symmetry.symmetrize(leaning, tolerance, tilt: 0.1)
    made.group == group and made.is_upright
  })

  retraced = shaken(unevenly_traced(count - 100, point_at), noise)
  var other = retraced.map(turned_and_shifted).reversed()
  timed(
    "congruence on {name}",
    time_limit,
    () => symmetry.congruence(shape, Shape.outline(other), tolerance) is not none,
  )

  other[count / 2] = turned_and_shifted(Point(0, 0))
  timed(
    "congruence with a flaw on {name}",
    time_limit,
    () => symmetry.congruence(shape, Shape.outline(other), tolerance) is none,
  )
}

fn main() {
  run("a flower", :dihedral(5), 0.2, 2.0, flower)
  run("a flower at a wide tolerance", :dihedral(5), 0.2, 25.0, flower)
  run("a very rough flower", :dihedral(5), 3.0, 10.0, flower)
  run("a smooth flower", :dihedral(5), 0.0, 0.002, flower)
  run("an oval", :dihedral(2), 0.2, 2.0, t => Point(100.0 * t.cos(), 90.0 * t.sin()))
  run("a gear", :dihedral(24), 0.2, 2.0, t => polar(95.0 + 5.0 * (24.0 * t).cos(), t))
  run("a looped curve", :dihedral(7), 0.2, 2.0, t => polar(70.0 + 30.0 * (7.0 * t).cos(), 3.0 * t))
  run(
    "a notched disc",
    :dihedral(2),
    0.2,
    2.0,
    t => polar(min(100.0, 70.0 + 200.0 * t.sin().abs()), t),
  )
  run("a ring", :dihedral(count), 0.2, 2.0, t => polar(100.0, t))
}
