// Compares sifting a polygon's shifts with averaging by every one that fits.

import random { Rng }
import ../geometry/shape { Point }
import ../search/comparison { Comparison }
import ../search/scan { Scan }
import ../test/helpers/curves { polar, traced }
import ../tests/figures { fine_polygon, jittered, relisted }

fn averager_for(shape: Shape, tolerance: F64) -> Averager {
  around = Ring(shape, ring.unit_for(shape))
  offsets = around.spokes.map(spoke => spoke.offset)
  Averager { shape, tolerance, around, offsets, is_dense: false }
}

// A polygon with a radius of about 1 that goes round up to 40 times. It may cross or retrace
// itself.
fn lapped_polygon(edit rng: Rng, tolerance: F64) -> Shape {
  (petals, depth, is_flat) = (1 + rng.below(4), 0.5 * rng.float().powi(3), rng.chance(0.3))
  once = traced(petals * (2 + rng.below(9)), t => {
    wave = depth * (F64(petals) * t).sin()
    if is_flat { Point(t.cos(), wave) } else { polar(1.0 - depth + wave, t) }
  })

  laps = List.filled_by((1 + rng.below(80 / once.size)) * once.size, i => once[i % once.size])
  var points = jittered(edit rng, laps, tolerance * max(0.0, 0.8 * rng.float() - 0.2))
  if rng.chance(0.3) { points[1].x += tolerance * rng.float() }
  relisted(edit rng, Shape.polygon(points))
}

fn expect_keeps_steps(shape: Shape, tolerance: F64) {
  averager = averager_for(shape, tolerance)
  sifted = averager.sifted_steps(Scan(Comparison(shape, shape, tolerance, false)).into_sieve())
  largest = sifted.first_where(step => averager.can_be_exact(step.partners, step.order))
    else panic("the identity is exact")
  for step in averager.steps_to_try(search.self_matches(shape, tolerance, false)) {
    // Even with a mirror, under half as many rotations make a smaller group.
    could_win = averager.can_be_exact(step.partners, step.order) and 2 * step.order >= largest.order
    expect sifted.has(step) or not could_win
  }
}

test "sifting keeps each step that could win, whatever the laps and the tolerance" (seed: u64) {
  set_time_limit(120s)
  var rng = random.new(seed)
  tolerance = 1e-9 + each(0.4, 1.9) * rng.float().powi(2)
  shape = each(fine_polygon(edit rng, tolerance), lapped_polygon(edit rng, tolerance))
  expect_keeps_steps(shape, tolerance)
}

test "sifting keeps the half turn of an odd number of vertices" {
  var rng = random.new(216407761001)
  tolerance = 1e-9 + 1.9 * rng.float().powi(2)
  shape = lapped_polygon(edit rng, tolerance)
  expect shape.points.size == 75
  expect_keeps_steps(shape, tolerance)
}

test "sifting finds the mirror that moves the vertices least" (seed: u64) {
  set_time_limit(120s)
  var rng = random.new(seed)
  tolerance = 1e-9 + 0.4 * rng.float().powi(2)
  shape = fine_polygon(edit rng, tolerance)
  averager = averager_for(shape, tolerance)
  steps = averager.steps_to_try(search.self_matches(shape, tolerance, false))
  var listed = Mirrors.listed(search.self_matches(shape, tolerance, true))
  var in_sieve = Mirrors.in_sieve(Scan(Comparison(shape, shape, tolerance, true)).into_sieve())
  for step in steps {
    action = Action.cyclic(step.order, step.partners)
    if averager.average(action, :cyclic(step.order)) is none { continue }

    plain = listed.best_average(averager, action)
    sifted = in_sieve.best_average(averager, action)
    expect (sifted?.largest_move else -1.0).is_near(plain?.largest_move else -1.0, 1e-11)
  }
}
