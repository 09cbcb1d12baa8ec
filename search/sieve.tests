// Compares the sieve with making a match of every shift.

import random
import ../geometry/shape { Shape }
import ../tests/figures { fine_polygon, jittered, moved }
import ./scan { Scan }

test "a shift that fits is only left out as a repeat of a closer one" (
  seed: u64,
  is_mirrored: Bool,
) {
  var rng = random.new(seed)
  tolerance = 1e-9 + rng.float().powi(2)
  shape = fine_polygon(edit rng, tolerance)
  var many = Scan(Comparison(shape, shape, tolerance, is_mirrored)).into_sieve()
  kept = many.closest_matches(many.shifts)
  radius = many.comparison.to.radius() * many.comparison.to.unit
  for found in many.shifts.filter_map(shift => many.comparison.fit(shift.pairing())) {
    expect kept.any(one => {
      one.error <= found.error + 1e-11
        and (one.motion.turn - found.motion.turn).length() * radius <= 2.0 * found.error + 1e-11
    })
  }
}

test "a forecast has the turn and the error of its match" (seed: u64, is_mirrored: Bool) {
  var rng = random.new(seed)
  tolerance = 0.01 + 0.5 * rng.float().powi(2)
  source = fine_polygon(edit rng, tolerance)
  bent = jittered(edit rng, source.points, 1.1 * tolerance * rng.float())
  target = Shape.polygon(moved(bent, rng.float(), 2.0, 5.0))
  var many = Scan(Comparison(source, target, tolerance, is_mirrored)).into_sieve()
  for shift in copy many.shifts {
    (forecast, found) = (many.forecast(shift), many.comparison.fit(shift.pairing()))
    expect (forecast is none) == (found is none)
    if forecast is some(guess) and found is some(real) {
      expect (guess.turn - real.motion.turn).length() < 1e-9
      expect (guess.error * many.comparison.to.unit).is_near(real.error, 1e-9)
    }
  }
}
