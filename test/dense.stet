// Times the calls on rough curves whose points are far closer together than the tolerance.

import math { tau }
import random
import symmetry { Group, Point, Shape }
import ./helpers/curves { flower, polar, shaken, traced }
import ./helpers/timing { timed }

const count = 8_000
const tolerance = 2.0
const time_limit = 5s

fn rough(point_at: fn(F64) -> Point) -> List<Point> { shaken(traced(count, point_at), 0.5) }

fn run(name: Str, group: Group, points: [Point]) {
  shape = Shape.point_set(points)
  timed("find on {name}", time_limit, () => not symmetry.find(shape, tolerance).has_every_rotation)
  timed("symmetrize on {name}", time_limit, () => {
    symmetry.symmetrize(shape, tolerance).group == group
  })
}

fn main() {
  var petals = rough(flower), rng = random.new(1)
  run("a flower", :dihedral(5), petals)
  rng.shuffle(edit petals)
  run("a shuffled flower", :dihedral(5), petals)

  run("an oval", :dihedral(2), rough(t => Point(100.0 * t.cos(), 90.0 * t.sin())))
  run("a gear", :dihedral(16), rough(t => polar(95.0 + 5.0 * (16.0 * t).cos(), t)))
  run("a rose", :dihedral(4), rough(t => polar(100.0 * (2.0 * t).cos(), t)))
  run("a figure of eight", :dihedral(2), rough(t => Point(100.0 * t.cos(), 40.0 * (2.0 * t).sin())))
  run("a line", :dihedral(2), rough(t => Point(30.0 * t, 0)))
  run("an open ring", :dihedral(1), rough(t => polar(100.0, 0.99 * t)))
  run("an unevenly spaced ring", :dihedral(2), rough(t => polar(100.0, t + 0.1 * (2.0 * t).sin())))
  run("a ring", :dihedral(count), rough(t => polar(100.0, t)))

  var strewn = List<Point>()
  for _ in 0..count { strewn.push(polar(100.0, tau * rng.float())) }

  run("a ring of random points", :cyclic(1), strewn)
}
