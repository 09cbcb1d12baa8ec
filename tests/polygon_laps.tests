// Polygons that are large enough to be sifted, and that many rotations fit about equally well.

import symmetry { Point, Shape, symmetrize }
import ../test/helpers/curves { polar, shaken, traced }

fn wavy_laps(count: Int, laps: F64, waves: F64, depth: F64, noise: F64) -> Shape {
  exact = traced(count, u => polar(100.0 - depth + depth * (waves * laps * u).cos(), laps * u))
  Shape.polygon(shaken(exact, noise))
}

test "a polygon of 100 laps is averaged by its closest rotation" {
  made = symmetrize(wavy_laps(2_100, laps: 100.0, waves: 3.0, depth: 3.0, noise: 2.0), 5.0)
  expect made.group == :dihedral(3) and made.largest_move < 2.12
}

test "a polygon of 24 laps is averaged by its closest rotation" {
  made = symmetrize(wavy_laps(2_184, laps: 24.0, waves: 7.0, depth: 1.0, noise: 0.8), 2.0)
  expect made.group == :dihedral(7) and made.largest_move < 0.895
}

test "a figure of eight that crosses off its center is averaged by its closest half turn" {
  eight = traced(20_000, t => {
    Point(
      100.0 * t.cos() + 0.5 * (2.0 * t).cos(),
      40.0 * (2.0 * t).sin() + 0.5 * (2.0 * t + 0.4).cos(),
    )
  })

  made = symmetrize(Shape.polygon(eight), 2.0)
  expect made.group == :dihedral(2) and made.largest_move < 0.682
}
