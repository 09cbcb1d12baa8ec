// Compares sifting a polygon's shifts with averaging by every one that fits.

import random { Rng }
import ../geometry/shape { Point }
import ../tests/figures { fine_polygon, jittered, polar, relisted, traced }

fn averager_for(shape: Shape, tolerance: F64) -> Averager {
  around = Ring(shape, ring.unit_for(shape))
  offsets = around.spokes.map(spoke => spoke.offset)
  Averager { shape, tolerance, around, offsets, is_dense: false }
}

// A polygon with a radius of about 1 that goes round up to 40 times. It may cross or retrace
// itself.
fn lapped_polygon(edit rng: Rng, tolerance: F64) -> Shape {
  (petals, depth, is_flat) = (1 + rng.below(4), 0.5 * rng.float().powi(3), rng.chance(0.3))
  once = traced(petals * (2 + rng.below(9)), t => {
    wave = depth * (F64(petals) * t).sin()
    if is_flat { Point(t.cos(), wave) } else { polar(1.0 - depth + wave, t) }
  })

  laps = List.filled_by((1 + rng.below(80 / once.size)) * once.size, i => once[i % once.size])
  var points = jittered(edit rng, laps, tolerance * max(0.0, 0.8 * rng.float() - 0.2))
  if rng.chance(0.3) { points[1].x += tolerance * rng.float() }
  relisted(edit rng, Shape.polygon(points))
}

test "sifting keeps each step that can be made exact, whatever the laps and the tolerance" (
  seed: u64,
) {
  set_time_limit(120s)
  var rng = random.new(seed)
  tolerance = 1e-9 + each(0.4, 1.9) * rng.float().powi(2)
  shape = each(fine_polygon(edit rng, tolerance), lapped_polygon(edit rng, tolerance))
  averager = averager_for(shape, tolerance)
  many = Search(shape, shape, tolerance, false).sieve()
  sifted = averager.steps_to_try(averager.sifted_rotations(many))
  for step in averager.steps_to_try(search.self_matches(shape, tolerance, false)) {
    made = averager.average(Action.cyclic(step.order, step.partners), :cyclic(step.order))
    expect made is none or sifted.has(step)
  }
}

test "sifting finds the mirror that moves the vertices least" (seed: u64) {
  set_time_limit(120s)
  var rng = random.new(seed)
  tolerance = 1e-9 + 0.4 * rng.float().powi(2)
  shape = fine_polygon(edit rng, tolerance)
  averager = averager_for(shape, tolerance)
  steps = averager.steps_to_try(search.self_matches(shape, tolerance, false))
  mirrors = search.self_matches(shape, tolerance, true)
  var many = Search(shape, shape, tolerance, true).sieve()
  for step in steps {
    action = Action.cyclic(step.order, step.partners)
    if averager.average(action, :cyclic(step.order)) is none { continue }

    plain = averager.average_with_mirror(action, mirrors)
    sifted = averager.average_with_sifted_mirror(action, edit many)
    expect (sifted?.largest_move else -1.0).is_near(plain?.largest_move else -1.0, 1e-11)
  }
}
