// Large shapes that few motions fit. A search that takes quadratic time can't finish these.

import symmetry { Shape, congruence, find, symmetrize }
import ../test/helpers/curves { regular }
import ./figures { either_kind }

test "a circle is quickly told from a marked one" {
  circle = either_kind(regular(60_000))
  var marked = copy circle.points
  marked[7].label = "mark"
  expect congruence(circle, Shape(circle.kind, marked), 1e-7) is none
}

test "a dial with two gaps doesn't cost a search for each tick" {
  half = each(30_000, 32_000)  // Rounding puts the anchor in a different place for each.
  ticks = regular(2 * half)
  found = find(Shape.point_set(ticks[1..half] + ticks[half + 1..]), 1e-7)
  expect found.rotations.size == 2 and found.mirrors.size == 2
}

test "averaging doesn't compare each stacked point with the rest of its stack" {
  stacks = Shape.point_set(regular(5).flat_map(corner => List.filled(20_000, corner)))
  expect symmetrize(stacks, 0.01).group == :dihedral(5)
}
