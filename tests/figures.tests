// Figures to test with, and a plain check of a match that shares no arithmetic with the package.

import math { tau }
import random { Rng }
import symmetry { Match, Motion, Point, Shape, Symmetries }
import ../test/helpers/curves { polar, traced }

pub const square = [Point(0, 0), Point(2, 0), Point(2, 2), Point(0, 2)]

// This has no symmetry, so it differs from its mirror image.
pub const letter_l = [Point(0, 0), Point(2, 0), Point(2, 1), Point(1, 1), Point(1, 3), Point(0, 3)]

// Runs the calling test twice, with a polygon and with a point set.
pub fn either_kind(points: [Point]) -> Shape { Shape(each(:polygon, :point_set), points) }

pub fn grid(side: Int) -> List<Point> {
  List.filled_by(side * side, i => Point(F64(i % side), F64(i / side)))
}

// Random points in the unit square, with two labels.
pub fn scatter(edit rng: Rng, count: Int) -> List<Point> {
  List.filled_by(
    count,
    _ => Point(rng.float(), rng.float(), if rng.chance(0.2) { "pin" } else { "" }),
  )
}

// Repeats a random motif around the origin, along with its mirror image if `has_mirrors`. The motif
// has no symmetry of its own, and no two points are within 0.01 for an order up to 12.
pub fn rosette(edit rng: Rng, order: Int, has_mirrors: Bool) -> List<Point> {
  wedge = tau / F64(order)
  var motif = List.filled_by(3 + rng.below(3), i => {
    angle = wedge * (0.1 + 0.2 * F64(i % 2) + 0.1 * rng.float())
    polar(
      1.0 + F64(i) + 0.5 * rng.float(),
      angle,
      if i == 0 { "pin" } else if i == 1 { "hole" } else { "" },
    )
  })

  if has_mirrors { motif += flipped(motif).reversed() }
  List.filled_by(order, i => wedge * F64(i)).flat_map(angle => moved(motif, angle, 0.0, 0.0))
}

pub fn moved(points: [Point], angle: F64, x: F64, y: F64) -> List<Point> {
  (cos, sin) = (angle.cos(), angle.sin())
  points.map(p => Point(p.x * cos - p.y * sin + x, p.x * sin + p.y * cos + y, p.label))
}

pub fn centered(points: [Point]) -> List<Point> {
  var x = 0.0, y = 0.0
  for point in points {
    x += point.x / F64(points.size)
    y += point.y / F64(points.size)
  }

  moved(points, 0.0, -x, -y)
}

pub fn flipped(points: [Point]) -> List<Point> { points.map(p => Point(p.x, -p.y, p.label)) }

// Moves each point by up to `noise`.
pub fn jittered(edit rng: Rng, points: [Point], noise: F64) -> List<Point> {
  points.map(point => {
    nudge = polar(noise * rng.float(), tau * rng.float())
    Point(point.x + nudge.x, point.y + nudge.y, point.label)
  })
}

// The same shape, with its points listed in another order.
pub fn relisted(edit rng: Rng, shape: Shape) -> Shape {
  start = rng.below(shape.points.size)
  var points = shape.points[start..] + shape.points[..start]
  if rng.chance(0.5) { points.reverse() }
  if shape.kind == :point_set { rng.shuffle(edit points) }
  Shape(shape.kind, points)
}

pub fn apart(a: Point, b: Point) -> F64 { (a.x - b.x).hypot(a.y - b.y) }

// The least distance between two points with the same label, or 2 if that's less.
pub fn spacing_of(points: [Point]) -> F64 {
  var spacing = 2.0
  for at, point in points {
    for earlier in points[..at] {
      if earlier.label == point.label { spacing = min(spacing, apart(earlier, point)) }
    }
  }

  spacing
}

pub fn expect_real(found: Match, source: Shape, target: Shape, tolerance: F64) {
  size = source.points.size
  expect found.partners.sorted() == List.filled_by(size, i => i)

  var farthest = 0.0
  for i, partner in found.partners {
    landed = found.motion.apply(source.points[i].position())
    farthest = max(farthest, apart(Point(landed.x, landed.y), target.points[partner]))
    expect source.points[i].label == target.points[partner].label

    next = found.partners[(i + 1) % size]
    expect source.kind == :point_set or next == (partner + 1) % size or partner == (next + 1) % size
  }

  expect found.error == farthest and farthest <= tolerance
  expect found.motion.turn.length().is_near(1.0, 1e-15)
}

// How far apart two motions put a point, at the most.
pub fn gap_between(a: Motion, b: Motion, points: [Point]) -> F64 {
  var farthest = 0.0
  for point in points {
    gap = a.apply(point.position()) - b.apply(point.position())
    farthest = max(farthest, gap.x.hypot(gap.y))
  }

  farthest
}

// Checks each symmetry, and that the lists are in order and free of repeats.
pub fn expect_well_listed(found: Symmetries, shape: Shape, tolerance: F64) {
  var rounding = 2e-323
  for point in shape.points {
    rounding = max(rounding, 1e-14 * max(point.x.abs(), point.y.abs()))
  }

  for listed in [found.rotations, found.mirrors] {
    for at, one in listed {
      expect_real(one, shape, shape, tolerance)
      expect (one.motion.apply(found.center) - found.center).max_abs_component() <= rounding

      for earlier in listed[..at] {
        expect earlier.motion.angle() < one.motion.angle() and earlier.partners != one.partners
        blur = 2.0 * max(earlier.error, one.error)
        expect gap_between(earlier.motion, one.motion, shape.points) > blur - rounding
      }
    }
  }
}

// A closely traced polygon with a radius of about 1. It may be rough, flawed or labeled, and may go
// round twice.
pub fn fine_polygon(edit rng: Rng, tolerance: F64) -> Shape {
  (figure, laps) = (rng.below(5), if rng.chance(0.2) { 2.0 } else { 1.0 })
  (petals, depth) = (F64(1 + rng.below(6)), 0.5 * rng.float().powi(3))
  exact = traced([24, 37, 60][rng.below(3)], u => {
    t = laps * u
    match figure {
      0 => Point(t.cos(), depth * (2.0 * t).sin())
      1 => polar(1.0 + depth * (2.0 * t).cos(), t + depth * (t + 1.0).sin())
      else => polar(1.0 + depth * (petals * t).cos(), t)
    }
  })

  var points = jittered(edit rng, exact, tolerance * max(0.0, 0.8 * rng.float() - 0.2))
  if rng.chance(0.2) { points[3].x += tolerance * rng.float() }
  if rng.chance(0.2) {
    for at in 0..points.size by 6 { points[at].label = "pin" }
  }

  relisted(edit rng, Shape.polygon(moved(points, tau * rng.float(), 3.0, -1.0)))
}
