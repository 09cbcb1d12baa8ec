// Runs each call on large shapes, including some that a careless search would take quadratic time
// over, and logs how long they take.

import random
import symmetry { Point, Shape }
import ./helpers/curves { polar, regular, small_flower }

// The shape should have `order` rotations, and as many mirror lines.
fn run(name: Str, shape: Shape, tolerance: F64, order: Int) {
  start = Clock.monotonic()
  found = symmetry.find(shape, tolerance)
  if found.rotations.size != order or found.mirrors.size != order { panic("wrong symmetries") }

  made = symmetry.symmetrize(shape, tolerance)
  if made.group != :dihedral(order) { panic("wrong group") }
  if symmetry.congruence(shape, made.shape, tolerance) is none { panic("not congruent") }

  Log.line("{name}, with {shape.points.size} points, took {Clock.monotonic() - start}")
}

// Each corner is nudged before it's stacked, so a stack's points are at the very same place.
fn run_stacked(edit rng: random.Rng, noise: F64) {
  corners = regular(5).map(p => Point(p.x + noise * rng.float(), p.y + noise * rng.float()))
  shape = Shape.point_set((corners + [Point(0, 0)]).flat_map(point => List.filled(40_000, point)))

  start = Clock.monotonic()
  _ = symmetry.find(shape, 0.01)
  search_time = Clock.monotonic() - start
  run("a stacked wheel", shape, 0.01, 5)
  if Clock.monotonic() - start > search_time * 30 { panic("too slow") }
}

fn run_leaning() {
  points = small_flower(1_000_000).map(p => polar(p.x.hypot(p.y), p.y.atan2(p.x) + 1e-10))
  start = Clock.monotonic()
  made = symmetry.symmetrize(Shape.polygon(points), 1e-9, tilt: 0.1)
  if not made.is_upright or made.largest_move < 1e-10 { panic("not stood upright") }

  Log.line("standing {points.size} points upright took {Clock.monotonic() - start}")
}

fn main() {
  var rng = random.new(1)
  grid = List.filled_by(400 * 400, i => {
    Point(F64(i % 400) + 0.01 * rng.float(), F64(i / 400) + 0.01 * rng.float())
  })

  var marked_circle = regular(200_000)
  marked_circle[777].label = "mark"

  run("a flower polygon", Shape.polygon(small_flower(1_000_000)), 1e-9, 5)
  run("a stroke", Shape.point_set(small_flower(200_000)), 1e-9, 5)
  run("a noisy grid", Shape.point_set(grid), 0.04, 4)
  run("a marked circle", Shape.point_set(marked_circle), 1e-7, 1)
  run("a line", Shape.point_set(List.filled_by(200_000, i => Point(F64(i), 0))), 0.04, 2)
  run("a regular polygon", Shape.polygon(regular(2_000)), 1e-6, 2_000)
  for noise in [0.0, 0.001] { run_stacked(edit rng, noise) }
  run_leaning()
}
