// Times each call on fine circles, which nearly fit each other at every angle.

import symmetry
import ./helpers/fine_circles {
  circle, expect_congruent, expect_regular, time_limit, try_every_tolerance,
}
import ./helpers/timing { timed }

fn main() {
  try_every_tolerance(359)  // slow/circles.stet tries the largest.

  expect_regular(circle(360), 0.003, 1e-11)
  expect_regular(circle(1_000), 0.0004, 1e-11)
  expect_regular(circle(1_000, decimals: 4), 0.0004, 0.0001)
  for shape in [circle(1_000), circle(1_000, decimals: 4)] {
    timed(
      "find on a round circle",
      time_limit,
      () => symmetry.find(shape, 0.001).has_every_rotation,
    )
  }

  expect_congruent(360, 256, 0.007, false)
  expect_congruent(360, 256, 0.0076, true)
  expect_congruent(360, 200, 0.01, false)
  expect_congruent(500, 501, 0.0019, false)
}
