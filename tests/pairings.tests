// Compares `find` with a model that lists every pairing of a small shape, and fits a turn to each.
// Going by pairings tells two symmetries apart even when the tolerance is too wide to.

import math { tau }
import random { Rng }
import symmetry { Match, Point, Shape, Symmetries, find }
import ../test/helpers/curves { polar, regular }
import ./figures {
  apart, centered, either_kind, expect_well_listed, flipped, jittered, moved, relisted, spacing_of,
}

// A pairing, the angle that fits it by least squares, and the error at that angle.
type Fit { is_mirrored: Bool, partners: List<Int>, angle: F64, error: F64 }

// Every way to finish `chosen` that keeps the labels, and a polygon's edges.
fn pairings_from(shape: Shape, chosen: [Int]) -> List<List<Int>> {
  size = shape.points.size
  point = shape.points.get(chosen.size) else return [chosen]
  var pairings = List<List<Int>>()
  for index, partner in shape.points {
    if partner.label != point.label or chosen.has(index) { continue }
    if shape.kind == :polygon and chosen.last() is some(previous) {
      if index != (previous + 1) % size and previous != (index + 1) % size { continue }
    }

    pairings.append(pairings_from(shape, chosen + [index]))
  }

  pairings
}

// `points` have to be centered.
fn error_at(points: [Point], is_mirrored: Bool, partners: [Int], angle: F64) -> F64 {
  var error = 0.0
  for i, landed in moved(if is_mirrored { flipped(points) } else { points }, angle, 0.0, 0.0) {
    error = max(error, apart(landed, points[partners[i]]))
  }

  error
}

fn all_fits(shape: Shape) -> List<Fit> {
  points = centered(shape.points)
  var fits = List<Fit>()
  for partners in pairings_from(shape, []) {
    for is_mirrored in [false, true] {
      var along = 0.0, across = 0.0
      for i, point in points {
        (y, to) = (if is_mirrored { -point.y } else { point.y }, points[partners[i]])
        along += point.x * to.x + y * to.y
        across += point.x * to.y - y * to.x
      }

      angle = across.atan2(along)
      error = error_at(points, is_mirrored, partners, angle)
      fits.push(Fit { is_mirrored, partners, angle, error })
    }
  }

  fits
}

// The least error of the pairing at any whole number of degrees from its least-squares angle.
fn Fit.least_error(self, shape: Shape) -> F64 {
  points = centered(shape.points)
  var least = F64.infinity()
  for degrees in 0..360 {
    least =
      min(least, error_at(points, @is_mirrored, @partners, @angle + F64(degrees).to_radians()))
  }

  least
}

fn Fit.rivals(self, found: Symmetries) -> [Match] {
  if @is_mirrored { found.mirrors } else { found.rotations }
}

fn Fit.is_listed(self, found: Symmetries) -> Bool {
  @rivals(found).any(one => one.partners == @partners)
}

// A noisy shape of up to seven points, with a radius of about 1, that's far from the origin.
fn small_shape(edit rng: Rng) -> Shape {
  points = match rng.below(5) {
    0 => regular(2 + rng.below(6))
    1 => regular(2 + rng.below(5)) + [Point(0, 0)]
    2 => regular(2 + rng.below(2)).flat_map(p => [p, Point(p.x / 2.0, p.y / 2.0)])
    3 => List.filled_by(6, i => polar(1.0, tau * F64(i) / 6.0, if i % 2 == 0 { "pin" } else { "" }))
    else => List.filled_by(3 + rng.below(4), _ => polar(1.0, tau * rng.float()))
  }

  noisy = jittered(edit rng, points, 0.3 * rng.float().powi(2))
  relisted(edit rng, either_kind(moved(noisy, tau * rng.float(), -30.0, 10.0)))
}

// The tolerance is set just above some pairing's error, where that one is likeliest to be missed.
test "under a quarter of the spacing, every pairing that fits is listed" (seed: u32) {
  set_time_limit(120s)
  var rng = random.new(seed)
  shape = small_shape(edit rng)
  limit = spacing_of(shape.points) / 4.0 - 1e-8

  // Least squares is at most √7 times as far off as the best turn, so this loses nothing.
  fits = all_fits(shape).filter(fit => fit.error < 3.0 * limit)
  errors = fits.map(fit => fit.least_error(shape))
  for edge in errors.filter(error => error < limit) {
    found = find(shape, edge + 1e-9)
    expect_well_listed(found, shape, edge + 1e-9)
    for at, fit in fits { expect errors[at] > edge or fit.is_listed(found) }
  }
}

test "a wide tolerance doesn't crowd out a close symmetry" (seed: u32) {
  var rng = random.new(seed)
  shape = small_shape(edit rng)
  spacing = spacing_of(shape.points)
  close = all_fits(shape).filter(fit => fit.error < spacing / 8.0)
  for tolerance in [0.25, 0.45, 0.6, 1.0, 2.0].map(share => share * spacing) {
    found = find(shape, tolerance)
    expect_well_listed(found, shape, tolerance)
    expect found.has_every_rotation or close.all(fit => fit.is_listed(found))
  }
}

test "at any tolerance, a polygon's pairing is only left out as a repeat of a closer one" (
  seed: u32,
) {
  var rng = random.new(seed)
  shape = Shape.polygon(small_shape(edit rng).points)
  radius =
    centered(shape.points).map(point => apart(point, Point(0, 0))).max() else panic("no points")
  tolerance = 1.9 * radius * rng.float()
  found = find(shape, tolerance)
  for fit in all_fits(shape).filter(fit => fit.error < tolerance - 1e-9) {
    turn = polar(1.0, fit.angle).position()
    expect fit.is_listed(found) or fit.rivals(found).any(one => {
      one.error <= fit.error + 1e-9
        and (one.motion.turn - turn).length() * radius <= 2.0 * fit.error + 1e-9
    })
  }
}
