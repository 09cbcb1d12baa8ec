// Compares sifting a polygon's mirrors with averaging by every one that fits.

import random
import ../search/comparison { Comparison }
import ../search/scan { Scan }
import ../tests/figures { fine_polygon }
import ./steps { steps_to_try }

test "sifting finds the mirror that moves the vertices least" (seed: u64) {
  set_time_limit(120s)
  var rng = random.new(seed)
  tolerance = 1e-9 + 0.4 * rng.float().powi(2)
  shape = fine_polygon(edit rng, tolerance)
  averager = Averager(shape, tolerance)
  steps = steps_to_try(averager, Search(shape, shape, tolerance, false))
  var listed = Mirrors.listed(search.self_matches(shape, tolerance, true))
  var in_sieve = Mirrors.in_sieve(Scan(Comparison(shape, shape, tolerance, true)).into_sieve())
  for step in steps {
    action = Action.cyclic(step)
    if averager.average(action, :cyclic(step.order)) is none { continue }

    plain = listed.best_average(averager, action)
    sifted = in_sieve.best_average(averager, action)
    expect (sifted?.largest_move else -1.0).is_near(plain?.largest_move else -1.0, 1e-11)
  }
}
