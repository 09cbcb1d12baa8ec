// A redrawn outline has no unlabeled vertex on top of its neighbor.

import math { tau }
import symmetry { Group, Point, Shape }
import ./figures { apart, moved }
import ./outline_symmetrize { tidied }

const parallelogram = [Point(0, 0, "a"), Point(30, 0, "a"), Point(40, 10, "a"), Point(10, 10, "a")]

fn expect_becomes(given: [Point], wanted: [Point], group: Group) {
  made = tidied(Shape.outline(given), 0.01)
  expect made.group == group and made.largest_move < 1e-12
  expect made.shape.points.map(point => point.label) == wanted.map(point => point.label)
  for i, vertex in made.shape.points { expect apart(vertex, wanted[i]) < 1e-12 }
}

fn expect_comes_back(given: [Point], group: Group) { expect_becomes(given, given, group) }

test "a labeled parallelogram keeps just its corners" {
  expect_comes_back(parallelogram, :cyclic(2))
  expect_comes_back(parallelogram[..] + parallelogram[..], :cyclic(2))
  expect_becomes(parallelogram[..] + [Point(0, 0)], parallelogram, :cyclic(2))
}

test "a pinwheel comes back, with its labels or without" {
  blade = [Point(10, 0), Point(20, 5, each("tip", "")), Point(8, 7)]
  pinwheel = [0.0, 0.25, 0.5, 0.75].flat_map(turns => moved(blade, tau * turns, 0.0, 0.0))
  expect_comes_back(pinwheel, :cyclic(4))
}

test "landmarks partway along an edge come back" {
  out = [Point(0, 0), Point(10, 0, "pin"), Point(30, 0)]
  back = [Point(40, 10), Point(30, 10, "pin"), Point(10, 10)]
  expect_comes_back(out[..] + back[..], :cyclic(2))
}

test "landmarks at one place are all kept" {
  out = [Point(0, 0, "a"), Point(0, 0, "b"), Point(30, 0)]
  back = [Point(40, 10, "a"), Point(40, 10, "b"), Point(10, 10)]
  expect_comes_back(out[..] + back[..], :cyclic(2))
}

test "a rough parallelogram gets just its four landmarks" {
  rough = [Point(0.1, 0, "a"), Point(30, 0, "b"), Point(40, 10.1, "a"), Point(10, 9.9, "b")]
  made = tidied(Shape.outline(rough), 1.0)
  expect made.shape.points.map(point => point.label) == ["a", "b", "a", "b"]
  expect made.group == :cyclic(2) and made.largest_move < 0.1
}

test "a line may come back to a place later on" {
  right = [Point(0, 0), Point(5, 1, "a"), Point(3, 4)]
  left = [Point(0, 0), Point(-5, 1, "a"), Point(-3, 4)]
  expect_comes_back(right[..] + left[..], :dihedral(1))
}

test "an outline with no symmetry keeps a vertex that's on top of its landmark" {
  expect_comes_back([Point(0, 0, "a"), Point(0, 0), Point(40, 0), Point(0, 30)], :cyclic(1))
}

test "an outline with landmarks whose points coincide keeps all its vertices" {
  expect_comes_back([Point(3, 4), Point(3, 4, "a"), Point(3, 4)], :every_rotation)
}
