// Outlines that go round one figure several times.

import math { tau }
import random { Rng }
import symmetry { Point, Shape }
import ../test/helpers/curves { polar, shaken, traced }
import ./checks { tidied }
import ./figures { flipped, moved, relisted, rosette, scatter }
import ./group_model { size_of }
import ./lines { outline, retraced }

fn box() -> Shape { outline([(0, 0), (10, 0), (10, 10), (0, 10)]) }

// Lists the vertices `laps` times over, and gives them the labels in turn.
fn lapped(once: Shape, laps: Int, labels: [Str]) -> List<Point> {
  List.filled_by(laps * once.points.size, i => {
    Point { ..once.points[i % once.points.size], label: labels[i % labels.size] }
  })
}

test "a labeled square that goes round several times keeps its whole group" {
  made = tidied(Shape.outline(lapped(box(), each(2, 3), ["a"])), each(1e-6, 0.01, 1.0))
  expect made.group == :dihedral(4) and made.largest_move < 1e-12
}

test "two laps have just the group that their labels and their figure allow" {
  square = tidied(Shape.outline(lapped(box(), 2, ["a", "b"])), 0.01)
  expect square.group == :dihedral(2) and square.largest_move < 1e-12

  leaning = outline([(0, 0), (30, 0), (40, 10), (10, 10)])
  made = tidied(Shape.outline(lapped(leaning, 2, ["a"])), 0.01)
  expect made.group == :cyclic(2) and made.largest_move < 1e-12
}

test "two rough laps of a labeled square get its whole group" {
  expect tidied(Shape.outline(shaken(lapped(box(), 2, ["a"]), 0.1)), 1.0).group == :dihedral(4)
}

test "a wide tolerance doesn't hide a rose's two laps" {
  rose = shaken(traced(300, t => polar(100.0 * (3.0 * t).cos(), t)), each(0.0, 0.5))
  expect tidied(Shape.outline(rose), each(50.0, 60.0)).group == :dihedral(3)
}

// A line with a radius of about 1, and how many motions it has vertex to vertex. It may wind round
// the center several times, cross itself or run back along itself.
fn exact_line(edit rng: Rng, has_labels: Bool) -> (List<Point>, Int) {
  var motif = scatter(edit rng, 1 + rng.below(3))
  for edit point in motif {
    point.label = if has_labels { ["", "a", "b"][rng.below(3)] } else { "" }
  }

  sides = 1 + rng.below(2)
  if sides == 2 { motif += flipped(motif).reversed() }
  if rng.chance(0.25) {
    return (motif + moved(flipped(motif), tau / 2.0, 0.0, 0.0), 2 * sides)
  }

  (order, winding) = (1 + rng.below(6), 1 + rng.below(3))
  count = order / order.gcd(winding)
  angles = List.filled_by(count, i => tau * F64(winding * i) / F64(order))
  (angles.flat_map(angle => moved(motif, angle, 0.0, 0.0)), count * sides)
}

test "any outline gets a group as large as its own, whatever its laps and the tolerance" (
  seed: u64,
  has_labels: Bool,
) {
  set_time_limit(120s)
  var rng = random.new(seed)
  (once, motions) = exact_line(edit rng, has_labels)
  line = List.filled_by((1 + rng.below(4)) * once.size, i => once[i % once.size])
  shape = relisted(edit rng, Shape.outline(moved(line, tau * rng.float(), 3.0, -1.0)))
  made = tidied(shape, if rng.chance(0.3) { 1e-6 } else { 1e-6 + 1.5 * rng.float() })
  expect size_of(made.group) >= motions
  expect size_of(made.group) > motions or made.largest_move < 1e-12
}

test "a rosette gets its group, though each lap is traced differently" (
  seed: u64,
  has_mirrors: Bool,
) {
  set_time_limit(120s)
  var rng = random.new(seed)
  (order, tolerance) = (1 + rng.below(4), F64(10).pow(-1.5 - 6.0 * rng.float().powi(2)))
  once = rosette(edit rng, order, has_mirrors)
  laps = List.filled_by((2 + rng.below(2)) * once.size, i => once[i % once.size])
  shape = relisted(edit rng, Shape.outline(retraced(edit rng, laps, tolerance / 4.0)))
  expect tidied(shape, tolerance).group
    == if has_mirrors { :dihedral(order) } else { :cyclic(order) }
}
