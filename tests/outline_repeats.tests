// Repeating a vertex doesn't change the line, so it mustn't change what a round outline becomes.

import math { tau }
import random { Rng }
import symmetry { Point, Shape, find }
import ../test/helpers/curves { polar, traced }
import ./checks { tidied }
import ./figures { apart, jittered, moved, relisted }

test "an octagon with repeats stays an octagon" {
  corners = traced(8, t => polar(10.0, t))
  given = each(corners + corners[..1], corners[..3] + corners[2..], corners.flat_map(corner => [
    corner,
    corner,
  ]))

  made = tidied(Shape.outline(given), 1.0)
  expect made.group == :dihedral(8) and made.shape.points == corners and made.largest_move < 1e-12
}

test "a circle that's closed up to rounding keeps its number of vertices" {
  circle = traced(64, t => polar(100.0, t))
  made = tidied(Shape.outline(circle + [Point(100, -2.4e-14)]), 1.0)
  expect made.group == :dihedral(64) and made.shape.points == circle and made.largest_move < 1e-11
}

test "a vertex partway along an edge still counts" {
  corners = traced(8, t => polar(10.0, t))
  extra = corners[7].position().mix(corners[0].position(), each(1e-9, 0.5))
  expect tidied(Shape.outline(corners + [Point(extra.x, extra.y)]), 1.0).group == :dihedral(9)
}

// Repeats some vertices where they are, and perhaps the first at the end, to within `noise`.
fn with_repeats(edit rng: Rng, vertices: [Point], noise: F64) -> List<Point> {
  var more = List<Point>()
  for vertex in vertices {
    more.push(vertex)
    if rng.chance(0.3) {
      more += jittered(edit rng, List.filled(1 + rng.below(3), vertex), noise)
    }
  }

  more + jittered(edit rng, List.filled(rng.below(3), vertices[0]), noise)
}

test "any round outline gets the result that it would without its repeats" (seed: u64) {
  var rng = random.new(seed)
  bunching = 0.6 * F64(rng.below(2))
  ring = traced(3 + rng.below(14), u => polar(1.0, u + bunching * u.sin()))
  rough = jittered(edit rng, ring, 0.05 * F64(rng.below(2)))
  shape = relisted(edit rng, Shape.outline(moved(rough, tau * rng.float(), 3.0, -1.0)))

  // At the widest of these tolerances, its points coincide.
  var tolerance = 0.01 + 3.0 * rng.float().powi(4)
  while not find(shape, tolerance).has_every_rotation { tolerance *= 1.3 }

  tilt = F64(rng.below(2))
  plain = tidied(shape, tolerance, tilt)
  repeated = with_repeats(edit rng, shape.points, 1e-13 * F64(rng.below(2)))
  made = tidied(Shape.outline(repeated), tolerance, tilt)
  expect made.group == plain.group and made.shape.points.size == plain.shape.points.size
  for i, vertex in made.shape.points { expect apart(vertex, plain.shape.points[i]) <= 2e-13 }

  expect made.is_upright == plain.is_upright
    and made.largest_move.is_near(plain.largest_move, 3e-13)
}

test "a hair costs a ring none of its symmetries, and adds little to their errors" (seed: u64) {
  var rng = random.new(seed)
  (order, depth) = (2 + rng.below(5), 0.01 + 0.03 * rng.float())
  ring = traced(order * (4 + rng.below(6)), t => polar(1.0 + depth * (F64(order) * t).cos(), t))
  tolerance = F64(10).pow(-3.0 - 3.0 * rng.float())
  hair = tolerance * F64(10).pow(-1.0 - 4.0 * rng.float())
  hairy = with_repeats(edit rng, moved(ring, tau * rng.float(), 3.0, -1.0), hair)
  shape = relisted(edit rng, Shape.outline(hairy))

  found = find(shape, tolerance)
  expect found.rotations.size == order and found.mirrors.size == order
  expect (found.rotations + found.mirrors).all(one => one.error <= 5.0 * hair)
  expect tidied(shape, tolerance).group == :dihedral(order)
}
