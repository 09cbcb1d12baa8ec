// Times each call on circles of up to 1,000 vertices. This takes too long for the gate.
// Build it with `stet build`, since `stet run` doesn't optimize, and takes twice as long.

import symmetry
import ../test/helpers/fine_circles { circle, time_limit, try_every_tolerance }
import ../test/helpers/timing { timed }

fn main() {
  try_every_tolerance(999)

  // At about its own noise, only some of a circle's motions fit, and many groups are tried in vain.
  for decimals in 1..=4 {
    for share in [0.7, 0.8, 0.9, 1.0] {
      tolerance = share / F64(10).powi(decimals)
      timed("symmetrize at {tolerance}", time_limit, () => {
        symmetry.symmetrize(circle(1_000, decimals), tolerance).group is :dihedral(order)
          and order >= 4
      })
    }
  }
}
