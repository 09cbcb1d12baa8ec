import random
import ../geometry/shape { Point, Shape }

test "a fit about the centers is found, even if it needs nearly all the tolerance" (seed: u64) {
  var rng = random.new(seed)
  [source, target] = List.filled_by(
    2,
    _ => Shape.outline(List.filled_by(2 + rng.below(9), _ => Point(rng.float(), rng.float()))),
  ) else panic("there are two")
  wide = Overlay(source, target, 9.0, false, false)
  var least = wide.reach()
  for degrees in 0..360 {
    least = wide.leash(F64(degrees).to_radians(), least).shortest() else least
  }

  pair = Overlay(source, target, 1.002 * least * wide.unit, false, false)
  fit = any_fit(pair) else panic("no fit")
  expect pair.match_at(fit.angle, fit.length) is not none
}

fn circle(count: Int, start: F64) -> Shape {
  turns = List.filled_by(count, i => start + tau * F64(i) / F64(count))
  Shape.outline(turns.map(angle => Point(angle.cos(), angle.sin())))
}

test "two fine circles are matched at a hair over their best fit" (seed: u64) {
  set_time_limit(120s)
  var rng = random.new(seed)
  (count, finer) = [(12, 18), (40, 50), (60, 80), (90, 120)][rng.below(4)]

  // At best, the middle of an edge falls halfway between the nearest of the finer one's vertices.
  offset = pi * F64(count.gcd(finer)) / F64(count * finer)
  least = offset.cos() - (pi / F64(count)).cos()
  (one, other) = (circle(count, 0.0), circle(finer, rng.float()))
  (source, target) = if rng.chance(0.5) { (one, other) } else { (other, one) }
  pair = Overlay(source, target, 1.0011 * least, false, false)
  angle = fitting_angle(pair, [Cell { start: 0.0, end: 2.0 * offset }]) else panic("no fit")
  expect pair.match_at(angle, pair.reach()) is not none
}
