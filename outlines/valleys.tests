import random
import ../geometry/shape { Point, Shape }

test "a fit about the centers is found, even if it needs nearly all the tolerance" (seed: u64) {
  var rng = random.new(seed)
  [source, target] = List.filled_by(
    2,
    _ => Shape.outline(List.filled_by(2 + rng.below(9), _ => Point(rng.float(), rng.float()))),
  ) else panic("there are two")
  wide = Overlay(source, target, 9.0, false, false)
  var least = wide.reach()
  for degrees in 0..360 {
    least = wide.leash(F64(degrees).to_radians(), least).shortest() else least
  }

  pair = Overlay(source, target, 1.002 * least * wide.unit, false, false)
  fit = any_fit(pair) else panic("no fit")
  expect pair.match_at(fit.angle, fit.length) is not none
}
