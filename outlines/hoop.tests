// A hoop's bounds stand in for walks, so a wrong one could lose a match. These compare the two.

import random { Rng }
import ../geometry/motion { turn_by }
import ../geometry/shape { Point }
import ./leash { Leash }
import ./overlay { about_origin }

const short_edge = 1e-4

// An uneven, wavy ring that goes either way round. Some vertices are repeated, but not exactly.
fn wavy_ring(edit rng: Rng, laps: Int) -> Track {
  (count, wave) = (laps * (5 + rng.below(40)), 0.1 * rng.float().powi(3))
  (way, slip) = (if rng.chance(0.5) { tau } else { -tau }, short_edge * F64(rng.below(2)))
  var points = List<Point>()
  for i in 0..count {
    angle = way * F64(laps) * (F64(i) + 0.5 * rng.float()) / F64(count)
    place = turn_by(angle) * (0.5 + wave * rng.float())
    points.push(Point(place.x, place.y))
    if rng.chance(0.2) { points.push(Point(place.x + slip * rng.float(), place.y)) }
  }

  Track(points)
}

test "an estimate agrees with the walks" (seed: u64, is_mirrored: Bool) {
  var rng = random.new(seed)
  (from, to) = (wavy_ring(edit rng, 1), wavy_ring(edit rng, if rng.chance(0.1) { 2 } else { 1 }))
  moved = about_origin(is_mirrored, tau * rng.float())
  source = Hoop.of(from, is_mirrored, short_edge) else return
  target = Hoop.of(to, false, short_edge) else return
  Estimate { too_short, enough } = source.estimate(moved.turn, target)
  expect too_short <= 0.0 or not Leash(from, to, moved, too_short).is_long_enough()
  expect Leash(from, to, moved, enough).is_long_enough()
}

test "a hoop that's turned fits where it lay, within its drift" (seed: u64) {
  var rng = random.new(seed)
  laps = 1 + rng.below(2)
  (line, angle) = (wavy_ring(edit rng, laps), rng.float().powi(6))
  ring = Hoop.of(line, false, short_edge) else return
  turn = about_origin(false, each(angle, -angle))
  expect Leash(line, line, turn, ring.drift(angle) + 2.0 * rounding).is_long_enough()
}

test "a ring is a hoop, unless it has a landmark or doubles back" {
  ring = List.filled_by(12, i => turn_by(tau * F64(i) / 12.0)).map(place => Point(place.x, place.y))
  expect Hoop.of(Track(ring + [Point(1, short_edge / 2.0)]), false, short_edge) is not none
  expect Hoop.of(Track(ring + [Point(1, 0, "pin")]), false, short_edge) is none
  expect Hoop.of(Track(ring + ring[..2]), false, short_edge) is none
}
