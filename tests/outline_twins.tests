// A redrawn outline has no unlabeled vertex on top of its neighbor.

import math { tau }
import random
import symmetry { Group, Point, Shape, symmetrize }
import ../test/helpers/curves { polar, shaken, traced }
import ./checks { tidied }
import ./figures { apart, flipped, moved, relisted, rosette }
import ./group_model { size_of }
import ./lines { expect_no_twins, retraced }

const parallelogram = [Point(0, 0, "a"), Point(30, 0, "a"), Point(40, 10, "a"), Point(10, 10, "a")]

fn expect_becomes(given: [Point], wanted: [Point], group: Group) {
  made = tidied(Shape.outline(given), 0.01)
  expect made.group == group and made.largest_move < 1e-12
  expect made.shape.points.map(point => point.label) == wanted.map(point => point.label)
  for i, vertex in made.shape.points { expect apart(vertex, wanted[i]) < 1e-12 }
}

fn expect_comes_back(given: [Point], group: Group) { expect_becomes(given, given, group) }

test "a labeled parallelogram keeps just its corners" {
  expect_comes_back(parallelogram, :cyclic(2))
  expect_comes_back(parallelogram[..] + parallelogram[..], :cyclic(2))
  expect_becomes(parallelogram[..] + [Point(0, 0)], parallelogram, :cyclic(2))
}

test "a pinwheel comes back, with its labels or without" {
  blade = [Point(10, 0), Point(20, 5, each("tip", "")), Point(8, 7)]
  pinwheel = [0.0, 0.25, 0.5, 0.75].flat_map(turns => moved(blade, tau * turns, 0.0, 0.0))
  expect_comes_back(pinwheel, :cyclic(4))
}

test "landmarks partway along an edge come back" {
  out = [Point(0, 0), Point(10, 0, "pin"), Point(30, 0)]
  back = [Point(40, 10), Point(30, 10, "pin"), Point(10, 10)]
  expect_comes_back(out[..] + back[..], :cyclic(2))
}

test "landmarks at one place are all kept" {
  out = [Point(0, 0, "a"), Point(0, 0, "b"), Point(30, 0)]
  back = [Point(40, 10, "a"), Point(40, 10, "b"), Point(10, 10)]
  expect_comes_back(out[..] + back[..], :cyclic(2))
}

test "a rough parallelogram gets just its four landmarks" {
  rough = [Point(0.1, 0, "a"), Point(30, 0, "b"), Point(40, 10.1, "a"), Point(10, 9.9, "b")]
  made = tidied(Shape.outline(rough), 1.0)
  expect made.shape.points.map(point => point.label) == ["a", "b", "a", "b"]
  expect made.group == :cyclic(2) and made.largest_move < 0.1
}

test "a line may come back to a place later on" {
  right = [Point(0, 0), Point(5, 1, "a"), Point(3, 4)]
  left = [Point(0, 0), Point(-5, 1, "a"), Point(-3, 4)]
  expect_comes_back(right[..] + left[..], :dihedral(1))
}

test "an outline with no symmetry keeps a vertex that's on top of its landmark" {
  expect_comes_back([Point(0, 0, "a"), Point(0, 0), Point(40, 0), Point(0, 30)], :cyclic(1))
}

test "an outline with landmarks whose points coincide keeps all its vertices" {
  expect_comes_back([Point(3, 4), Point(3, 4, "a"), Point(3, 4)], :every_rotation)
}

test "an outline without landmarks whose points coincide becomes one vertex" {
  made = tidied(Shape.outline([Point(0, 0), Point(1, 0), Point(0.25, 0), Point(0, 0)]), 1.0)
  expect made.shape == Shape.outline([Point(0.5, 0)]) and made.largest_move == 0.5
}

test "a ring that's too small to keep its vertices apart gets fewer" {
  ring = Shape.outline(moved(shaken(traced(200, t => polar(1.0, t)), 0.1), 0.0, 1e12, 0.0))
  made = symmetrize(ring, 0.5)
  expect_no_twins(made, ring)
  expect made.group == :dihedral(31)
}

test "any exact rosette comes back, whatever its laps" (seed: u64, has_mirrors: Bool) {
  var rng = random.new(seed)
  order = 1 + rng.below(6)
  once = moved(rosette(edit rng, order, has_mirrors), tau * rng.float(), 3.0, -1.0)
  laps = List.filled_by((1 + rng.below(3)) * once.size, i => once[i % once.size])
  given = relisted(edit rng, Shape.outline(laps))
  expect_comes_back(given.points, if has_mirrors { :dihedral(order) } else { :cyclic(order) })
}

// On so small a grid, lines have spikes, stacks, and vertices on their center and mirror lines.
test "any line on a small grid gets its group without twins" (seed: u64, has_labels: Bool) {
  set_time_limit(120s)
  var rng = random.new(seed)
  var motif = List.filled_by(1 + rng.below(4), _ => {
    label = if has_labels { ["", "", "a", "b"][rng.below(4)] } else { "" }
    Point(F64(rng.below(3) - 1), F64(rng.below(3) - 1), label)
  })

  (order, sides) = (1 + rng.below(4), 1 + rng.below(2))
  if sides == 2 { motif += flipped(motif).reversed() }
  angles = List.filled_by(order * (1 + rng.below(2)), i => tau * F64(i) / F64(order))
  var line = angles.flat_map(angle => moved(motif, angle, 0.0, 0.0))

  is_wide = rng.chance(0.3)
  tolerance = if is_wide { 0.01 + 2.0 * rng.float() } else { 0.01 }
  if rng.chance(0.5) {
    line = retraced(edit rng, line, [0.0, 1e-12, 0.002][rng.below(3)])
  }

  shape = relisted(edit rng, Shape.outline(moved(line, 0.002 * rng.float(), 3.0, -1.0)))
  made = tidied(shape, tolerance, tilt: F64(rng.below(2)))
  expect is_wide or size_of(made.group) >= order * sides
}
