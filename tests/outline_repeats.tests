// Repeating a vertex doesn't change the line, so it mustn't change what a round outline becomes.

import symmetry { Point, Shape }
import ./figures { polar, traced }
import ./outline_symmetrize { tidied }

test "an octagon with repeats stays an octagon" {
  corners = traced(8, t => polar(10.0, t))
  given = each(corners + corners[..1], corners[..3] + corners[2..], corners.flat_map(corner => [
    corner,
    corner,
  ]))

  made = tidied(Shape.outline(given), 1.0)
  expect made.group == :dihedral(8) and made.shape.points == corners and made.largest_move < 1e-12
}

test "a circle that's closed up to rounding keeps its number of vertices" {
  circle = traced(64, t => polar(100.0, t))
  made = tidied(Shape.outline(circle + [Point(100, -2.4e-14)]), 1.0)
  expect made.group == :dihedral(64) and made.shape.points == circle and made.largest_move < 1e-11
}

test "a vertex partway along an edge still counts" {
  corners = traced(8, t => polar(10.0, t))
  extra = corners[7].position().mix(corners[0].position(), each(1e-9, 0.5))
  expect tidied(Shape.outline(corners + [Point(extra.x, extra.y)]), 1.0).group == :dihedral(9)
}
