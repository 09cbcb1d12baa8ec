// Times each call on polygons whose vertices are far closer together than the tolerance.

import symmetry { Group, Match, Point, Shape }
import unix { Process }
import ./helpers/curves { flower, polar, shaken, traced }
import ./helpers/timing { timed }

const count = 200_000
const time_limit = 10s
const memory_limit = 1_000_000_000

fn rough_polygon(size: Int, noise: F64, point_at: fn(F64) -> Point) -> Shape {
  Shape.polygon(shaken(traced(size, point_at), noise))
}

// Holds a call to the limits on both time and memory.
fn measured(name: Str, is_right: fn() -> Bool fails symmetry.Problem) {
  timed(name, time_limit, is_right)
  :ok(_, _, peak) = Process.resource_usage() else panic("can't measure memory")
  Log.line("the peak is {peak / 1_000_000} MB")
  if peak > memory_limit { panic("too much memory") }
}

// Whether there are five motions, which are `step` degrees apart.
fn has_five(listed: [Match], step: F64) -> Bool {
  listed.size == 5 and [0.0, 1.0, 2.0, 3.0, 4.0].all(steps => listed.any(one => {
    (one.motion.angle().to_degrees() - steps * step + 0.2).floor_mod(5.0 * step) <= 0.4
  }))
}

fn run_flower(noise: F64) {
  shape = rough_polygon(count, noise, flower)
  measured("find on a flower", () => {
    found = symmetry.find(shape, 2.0)
    has_five(found.rotations, 72.0) and has_five(found.mirrors, 36.0)
  })

  measured("symmetrize on a flower", () => symmetry.symmetrize(shape, 2.0).group == :dihedral(5))
}

// Any curve has to be quick, whether it's smooth or rough, and whichever way its motions run.
fn run(name: Str, group: Group, tolerance: F64, point_at: fn(F64) -> Point) {
  for noise in [0.0, tolerance / 4.0] {
    shape = rough_polygon(60_000, noise, point_at)
    measured("find on {name}", () => {
      found = symmetry.find(shape, tolerance)
      group == :dihedral(found.rotations.size) and group == :dihedral(found.mirrors.size)
    })

    measured("symmetrize on {name}", () => symmetry.symmetrize(shape, tolerance).group == group)

    // Either of these vertices could be matched, but no turn suits both.
    var torn = copy shape.points
    torn[0].y += 1.4 * tolerance
    torn[1].y -= 1.4 * tolerance
    measured("congruence with a tear on {name}", () => {
      symmetry.congruence(shape, Shape.polygon(torn), tolerance) is none
    })
  }
}

fn main() {
  run("a flower at a wide tolerance", :dihedral(5), 8.0, flower)
  run("a gear", :dihedral(16), 2.0, t => polar(95.0 + 5.0 * (16.0 * t).cos(), t))
  run("an oval", :dihedral(2), 2.0, t => Point(100.0 * t.cos(), 20.0 * t.sin()))
  run("a rose of two laps", :dihedral(3), 2.0, t => polar(100.0 * (3.0 * t).cos(), t))
  run("a figure of eight", :dihedral(2), 2.0, t => Point(100.0 * t.cos(), 40.0 * (2.0 * t).sin()))
  run("a stroke out and back", :dihedral(2), 2.0, t => Point(100.0 * t.cos(), 0))
  for noise in [0.5, 0.0] { run_flower(noise) }

  lapped = rough_polygon(60_000, 0.5, t => flower(100.0 * t))
  measured("symmetrize on 100 laps", () => symmetry.symmetrize(lapped, 2.0).group == :dihedral(5))

  small = rough_polygon(3_000, 0.5, flower)
  for tolerance in [95.0, 120.0] {
    measured("symmetrize on a flower at about its radius", () => {
      symmetry.symmetrize(small, tolerance).group == :dihedral(3_000)
    })
  }

  for laps in 1..=2 {
    ring = rough_polygon(12_000, 0.5, t => polar(100.0, F64(laps) * t))
    measured(
      "symmetrize on a ring",
      () => symmetry.symmetrize(ring, 2.0).group == :dihedral(12_000 / laps),
    )
  }
}
