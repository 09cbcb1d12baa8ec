import math { pi }
import random
import ./motion { turn_by }

type Digit = Int where 0 <= it <= 4

expect steiner_point([vec2(3.0, 4.0), vec2(3.0, 4.0)]) == vec2(3.0, 4.0)
expect steiner_point([vec2(0.0, 0.0), vec2(0.0, 1.0), vec2(0.0, 8.0)]) == vec2(0.0, 4.0)

test "the center is the mean of the farthest point in each direction" (more: List<(Digit, Digit)>) {
  points = more.map(((x, y)) => vec2(F64(x), F64(y))) + [vec2(1.0, 2.0)]
  var mean = vec2(0.0, 0.0)
  for step in 0..1000 {
    direction = turn_by(tau * (F64(step) + 0.5) / 1000.0)
    mean += (points.max_by(point => point.dot(direction)) else panic("no points")) / 1000.0
  }

  expect (steiner_point(points) - mean).length() < 0.01
}

test "moving the points by d moves the center by at most 4d/π" (seed: u64) {
  var rng = random.new(seed)
  points = List.filled_by(1 + rng.below(9), _ => vec2(rng.float(), rng.float().powi(9)))
  nudged = (points + points).map(point => point + turn_by(tau * rng.float()) * 0.01)
  expect (steiner_point(points) - steiner_point(nudged)).length() <= 0.04 / pi
}
