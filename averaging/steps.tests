// Compares sifting a polygon's shifts with matching every one that fits.

import random { Rng }
import ../geometry/shape { Point, Shape }
import ../search/comparison { Comparison }
import ../search/scan { Scan }
import ../test/helpers/curves { polar, traced }
import ../tests/figures { fine_polygon, jittered, relisted }

// A polygon with a radius of about 1 that goes round up to 40 times. It may cross or retrace
// itself.
fn lapped_polygon(edit rng: Rng, tolerance: F64) -> Shape {
  (petals, depth, is_flat) = (1 + rng.below(4), 0.5 * rng.float().powi(3), rng.chance(0.3))
  once = traced(petals * (2 + rng.below(9)), t => {
    wave = depth * (F64(petals) * t).sin()
    if is_flat { Point(t.cos(), wave) } else { polar(1.0 - depth + wave, t) }
  })

  laps = List.filled_by((1 + rng.below(80 / once.size)) * once.size, i => once[i % once.size])
  var points = jittered(edit rng, laps, tolerance * max(0.0, 0.8 * rng.float() - 0.2))
  if rng.chance(0.3) { points[1].x += tolerance * rng.float() }
  relisted(edit rng, Shape.polygon(points))
}

fn expect_keeps_steps(shape: Shape, tolerance: F64) {
  averager = Averager(shape, tolerance)
  sifted = steps_to_try(averager, :sieved_polygon(Scan(Comparison(shape, shape, tolerance, false))))
  largest =
    sifted.first_where(step => averager.can_be_exact(step)) else panic("the identity is exact")
  for step in steps_to_try(averager, Search(shape, shape, tolerance, false)) {
    // Even with a mirror, under half as many rotations make a smaller group.
    could_win = averager.can_be_exact(step) and 2 * step.order >= largest.order
    expect sifted.has(step) or not could_win
  }
}

test "sifting keeps each step that could win, whatever the laps and the tolerance" (seed: u64) {
  set_time_limit(120s)
  var rng = random.new(seed)
  tolerance = 1e-9 + each(0.4, 1.9) * rng.float().powi(2)
  shape = each(fine_polygon(edit rng, tolerance), lapped_polygon(edit rng, tolerance))
  expect_keeps_steps(shape, tolerance)
}

test "sifting keeps the half turn of an odd number of vertices" {
  var rng = random.new(216407761001)
  tolerance = 1e-9 + 1.9 * rng.float().powi(2)
  shape = lapped_polygon(edit rng, tolerance)
  expect shape.points.size == 75
  expect_keeps_steps(shape, tolerance)
}
