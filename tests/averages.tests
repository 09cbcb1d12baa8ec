// Compares `symmetrize` with plain averages over the groups that `find`'s symmetries generate.
// The tolerance stays under a quarter of the spacing, where a pairing needs no mending.

import math { tau }
import random { Rng }
import symmetry { Match, Point, Shape, Symmetrized, find, symmetrize }
import ../test/helpers/curves { regular }
import ./figures { apart, centered, either_kind, flipped, jittered, moved, relisted, spacing_of }
import ./group_model { size_of }

// The mean of each point's places in several versions of a shape.
fn mean_of(versions: [List<Point>]) -> List<Point> {
  count = F64(versions.size)
  List.filled_by(versions[0].size, i => {
    Point(versions.sum(points => points[i].x) / count, versions.sum(points => points[i].y) / count)
  })
}

// For each repeat of the rotation, every point's partner, turned back by the exact angle.
fn turned_back(points: [Point], rotation: Match) -> List<List<Point>> {
  var versions: List<List<Point>> = [points]
  var next = rotation.partners.map(partner => points[partner])
  while next != points {
    versions.push(next)
    next = rotation.partners.map(partner => next[partner])
  }

  smallest = tau / F64(versions.size)
  angle = smallest * (rotation.motion.angle() / smallest).round()
  List.filled_by(versions.size, times => moved(versions[times], -angle * F64(times), 0.0, 0.0))
}

// Every point's partner, reflected in the mirror's line.
fn reflected(points: [Point], mirror: Match) -> List<Point> {
  partners = mirror.partners.map(partner => points[partner])
  moved(flipped(partners), 2.0 * mirror.motion.angle(), 0.0, 0.0)
}

fn expect_no_worse(made: Symmetrized, size: Int, move: F64) {
  expect size_of(made.group) >= size
  expect size_of(made.group) > size or made.largest_move <= move + 1e-9
}

fn largest_move(before: [Point], after: [Point]) -> F64 {
  List.filled_by(before.size, i => apart(before[i], after[i])).max() else panic("there are points")
}

// A regular polygon or a star, with so much noise that only some of its symmetries still fit.
fn rough_shape(edit rng: Rng) -> Shape {
  var points = regular(3 + rng.below(14))
  if points.size % 2 == 0 and rng.chance(0.3) {
    for i in 0..points.size by 2 { points[i] = Point(1.3 * points[i].x, 1.3 * points[i].y) }
  }

  noisy = jittered(edit rng, points, 0.15 * spacing_of(points))
  relisted(edit rng, either_kind(moved(noisy, tau * rng.float(), -30.0, 10.0)))
}

test "no group of the listed symmetries is better than the one that's chosen" (seed: u32) {
  var rng = random.new(seed)
  shape = rough_shape(edit rng)
  points = centered(shape.points)
  tolerance = spacing_of(points) * (0.1 + 0.149 * rng.float())
  found = find(shape, tolerance)
  made = symmetrize(shape, tolerance)
  for rotation in found.rotations {
    versions = turned_back(points, rotation)
    cyclic = mean_of(versions)
    if largest_move(points, cyclic) > tolerance - 1e-9 { continue }
    expect_no_worse(made, versions.size, largest_move(points, cyclic))

    for mirror in found.mirrors {
      move = largest_move(points, mean_of([cyclic, reflected(cyclic, mirror)]))
      if move <= tolerance - 1e-9 { expect_no_worse(made, 2 * versions.size, move) }
    }
  }
}
