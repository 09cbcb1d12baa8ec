// Compares sifting a polygon's shifts with averaging by every one that fits.

import random
import ../tests/figures { fine_polygon }

fn averager_for(shape: Shape, tolerance: F64) -> Averager {
  around = Ring(shape, ring.unit_for(shape))
  offsets = around.spokes.map(spoke => spoke.offset)
  Averager { shape, tolerance, around, offsets, is_dense: false }
}

// The orders of the rotations that can be made exact.
fn Averager.orders_from(self, rotations: [Match]) -> List<Int> {
  @steps_to_try(rotations)
    .filter(
      step => @average(Action.cyclic(step.order, step.partners), :cyclic(step.order)) is not none
    )
    .map(step => step.order)
}

test "sifting loses no order of rotation" (seed: u64) {
  var rng = random.new(seed)
  tolerance = 1e-9 + 0.4 * rng.float().powi(2)
  shape = fine_polygon(edit rng, tolerance)
  averager = averager_for(shape, tolerance)
  sifted = averager.sifted_rotations(Search(shape, shape, tolerance, false).sieve())
  every_order = averager.orders_from(search.self_matches(shape, tolerance, false))
  expect Set.of(averager.orders_from(sifted)).has_all(Set.of(every_order))
}

test "sifting finds the mirror that moves the vertices least" (seed: u64) {
  set_time_limit(120s)
  var rng = random.new(seed)
  tolerance = 1e-9 + 0.4 * rng.float().powi(2)
  shape = fine_polygon(edit rng, tolerance)
  averager = averager_for(shape, tolerance)
  steps = averager.steps_to_try(search.self_matches(shape, tolerance, false))
  mirrors = search.self_matches(shape, tolerance, true)
  var many = Search(shape, shape, tolerance, true).sieve()
  for step in steps {
    action = Action.cyclic(step.order, step.partners)
    if averager.average(action, :cyclic(step.order)) is none { continue }

    plain = averager.average_with_mirror(action, mirrors)
    sifted = averager.average_with_sifted_mirror(action, edit many)
    expect (sifted?.largest_move else -1.0).is_near(plain?.largest_move else -1.0, 1e-11)
  }
}
