// Compares the search with one that tries every pairing at every few degrees. The tolerance is set
// just above the best error that that finds, which is where a search is likeliest to miss a match.

import random
import symmetry { Kind, Point, Shape, congruence, find }
import ../test/helpers/curves { regular }
import ./figures {
  apart, centered, either_kind, expect_real, flipped, jittered, moved, relisted, scatter,
}

// The least error of any pairing that begins with `chosen`, or `bound` if none is less than that.
fn best_pairing(kind: Kind, from: [Point], to: [Point], edit chosen: List<Int>, bound: F64) -> F64 {
  point = from.get(chosen.size) else return 0.0
  var best = bound
  for index, partner in to {
    miss = apart(point, partner)
    if miss >= best or partner.label != point.label or chosen.has(index) { continue }
    if kind == :polygon and chosen.last() is some(previous) {
      if index != (previous + 1) % to.size and previous != (index + 1) % to.size { continue }
    }

    chosen.push(index)
    best = max(miss, best_pairing(kind, from, to, edit chosen, best))
    _ = chosen.pop()
  }

  best
}

fn best_error(kind: Kind, source: [Point], target: [Point]) -> F64 {
  (from, to) = (centered(source), centered(target))
  var best = F64.infinity(), chosen = List<Int>()
  for degrees in 0..360 by 3 {
    turned = moved(from, F64(degrees).to_radians(), 0.0, 0.0)
    best = best_pairing(kind, turned, to, edit chosen, best)
  }

  best
}

test "whatever match the exhaustive search finds is found" (seed: u32, is_mirrored: Bool) {
  var rng = random.new(seed)
  source = either_kind(scatter(edit rng, 1 + rng.below(8)))
  noisy = jittered(edit rng, moved(source.points, 7.0 * rng.float(), 3.0, 4.0), each(0.1, 0.6))
  target = relisted(edit rng, Shape(source.kind, if is_mirrored { flipped(noisy) } else { noisy }))

  tolerance = best_error(source.kind, source.points, noisy) + 1e-9
  found = congruence(source, target, tolerance, is_mirrored) else panic("no match")
  expect_real(found, source, target, tolerance)
}

test "every motion that fits is listed, or is a repeat of one that is" (
  seed: u32,
  is_mirrored: Bool,
) {
  var rng = random.new(seed), chosen = List<Int>()
  tolerance = each(0.04, 0.5)
  shape = either_kind(jittered(edit rng, regular(2 + rng.below(7)), tolerance))
  found = find(shape, tolerance)
  listed = if is_mirrored { found.mirrors } else { found.rotations }

  points = centered(shape.points)
  radius = points.map(point => point.position().length()).max() else panic("there are points")
  for degrees in 0..360 {
    angle = F64(degrees).to_radians()
    turned = moved(if is_mirrored { flipped(points) } else { points }, angle, 0.0, 0.0)
    if best_pairing(shape.kind, turned, points, edit chosen, tolerance) < tolerance {
      turn = Point(angle.cos(), angle.sin()).position()
      expect listed.any(one => (one.motion.turn - turn).length() * radius <= 4.0 * tolerance)
    }
  }
}
