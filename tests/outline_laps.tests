// Outlines that go round one figure several times.

import symmetry { Point, Shape }
import ./figures { polar, shaken, traced }
import ./lines { outline }
import ./outline_symmetrize { tidied }

fn box() -> Shape { outline([(0, 0), (10, 0), (10, 10), (0, 10)]) }

// Lists the vertices `laps` times over, and gives them the labels in turn.
fn lapped(once: Shape, laps: Int, labels: [Str]) -> List<Point> {
  List.filled_by(laps * once.points.size, i => {
    Point { ..once.points[i % once.points.size], label: labels[i % labels.size] }
  })
}

test "a labeled square that goes round several times keeps its whole group" {
  made = tidied(Shape.outline(lapped(box(), each(2, 3), ["a"])), each(1e-6, 0.01, 1.0))
  expect made.group == :dihedral(4) and made.largest_move < 1e-12
}

test "two laps have just the group that their labels and their figure allow" {
  square = tidied(Shape.outline(lapped(box(), 2, ["a", "b"])), 0.01)
  expect square.group == :dihedral(2) and square.largest_move < 1e-12

  leaning = outline([(0, 0), (30, 0), (40, 10), (10, 10)])
  made = tidied(Shape.outline(lapped(leaning, 2, ["a"])), 0.01)
  expect made.group == :cyclic(2) and made.largest_move < 1e-12
}

test "two rough laps of a labeled square get its whole group" {
  expect tidied(Shape.outline(shaken(lapped(box(), 2, ["a"]), 0.1)), 1.0).group == :dihedral(4)
}

test "a wide tolerance doesn't hide a rose's two laps" {
  rose = shaken(traced(300, t => polar(100.0 * (3.0 * t).cos(), t)), each(0.0, 0.5))
  expect tidied(Shape.outline(rose), each(50.0, 60.0)).group == :dihedral(3)
}
