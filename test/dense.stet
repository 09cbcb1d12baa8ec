// Times the calls on rough curves whose points are far closer together than the tolerance.

import math { tau }
import random
import symmetry { Group, Point, Shape }

const count = 8_000
const tolerance = 2.0
const time_limit = 5s

fn polar(radius: F64, angle: F64) -> Point { Point(radius * angle.cos(), radius * angle.sin()) }

fn rough(point_at: fn(F64) -> Point) -> List<Point> {
  List.filled_by(count, i => {
    (point, nudge) = (point_at(tau * F64(i) / F64(count)), polar(0.5, F64(i * i)))
    Point(point.x + nudge.x, point.y + nudge.y)
  })
}

fn check_time(call: Str, name: Str, took: Duration) {
  Log.line("{call} on {name} took {took}")
  if took > time_limit { panic("too slow") }
}

fn run(name: Str, group: Group, points: [Point]) {
  shape = Shape.point_set(points)
  start = Clock.monotonic()
  _ = symmetry.find(shape, tolerance)
  middle = Clock.monotonic()
  check_time("find", name, middle - start)

  made = symmetry.symmetrize(shape, tolerance)
  check_time("symmetrize", name, Clock.monotonic() - middle)
  if made.group != group { panic("wrong group") }
}

fn main() {
  var flower = rough(t => polar(80.0 + 20.0 * (5.0 * t).cos(), t)), rng = random.new(1)
  run("a flower", :dihedral(5), flower)
  rng.shuffle(edit flower)
  run("a shuffled flower", :dihedral(5), flower)

  run("an oval", :dihedral(2), rough(t => Point(100.0 * t.cos(), 90.0 * t.sin())))
  run("a gear", :dihedral(16), rough(t => polar(95.0 + 5.0 * (16.0 * t).cos(), t)))
  run("a rose", :dihedral(4), rough(t => polar(100.0 * (2.0 * t).cos(), t)))
  run("a figure of eight", :dihedral(2), rough(t => Point(100.0 * t.cos(), 40.0 * (2.0 * t).sin())))
  run("a line", :dihedral(2), rough(t => Point(30.0 * t, 0)))
  run("an open ring", :dihedral(1), rough(t => polar(100.0, 0.99 * t)))
  run("an unevenly spaced ring", :dihedral(2), rough(t => polar(100.0, t + 0.1 * (2.0 * t).sin())))
  run("a ring", :dihedral(count), rough(t => polar(100.0, t)))

  var strewn = List<Point>()
  for _ in 0..count { strewn.push(polar(100.0, tau * rng.float())) }

  run("a ring of random points", :cyclic(1), strewn)
}
