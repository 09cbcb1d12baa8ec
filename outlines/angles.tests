import random
import ../geometry/shape { Point, Shape }

test "every angle that fits is in a cell" (seed: u64, is_mirrored: Bool, is_backward: Bool) {
  var rng = random.new(seed)
  shape = Shape.outline(List.filled_by(2 + rng.below(5), _ => Point(rng.float(), rng.float())))
  pair = Overlay(shape, shape, rng.float().powi(2), is_mirrored, is_backward)
  cells = possible_cells(pair, 0.01)
  for degrees in 0..360 {
    angle = F64(degrees).to_radians()
    if pair.match_at(angle, pair.reach()) is not none {
      expect cells.any(cell => cell.start <= angle <= cell.end)
    }
  }
}

test "narrowing keeps every angle that fits" (seed: u64, is_mirrored: Bool, is_backward: Bool) {
  var rng = random.new(seed)
  source = Shape.outline(List.filled_by(2 + rng.below(5), _ => Point(rng.float(), rng.float())))
  (angle, tolerance) = (tau * rng.float(), rng.float().powi(4))
  image = source.points.map(point => {
    point.moved_to(overlay.about_origin(is_mirrored, angle).apply(point.position()))
  })

  target = Shape.outline(if is_backward { image.reversed() } else { image })
  pair = Overlay(source, target, tolerance, is_mirrored, is_backward)
  degrees =
    List.filled_by(360, i => Cell { start: F64(i).to_radians(), end: F64(i + 1).to_radians() })
  left = narrowed(pair, degrees, pair.reach() + rounding)
  for step in -50..=50 {
    nearby = (angle + F64(step) * pair.reach() / pair.radius() / 40.0).floor_mod(tau)
    if pair.match_at(nearby, pair.reach()) is not none {
      expect left.any(cell => cell.start <= nearby <= cell.end)
    }
  }
}

test "a vertex partway along an edge doesn't hide an exact angle" {
  oblong =
    Shape.outline([Point(0, 0), Point(1, 0), Point(4, 0), Point(4, 2), Point(0, 2), Point(0, 0)])
  pair = Overlay(oblong, oblong, each(0.0, 0.1, 100.0), false, false)
  expect exact_angles(pair, possible_cells(pair, 0.01)) == [0.0, tau / 2.0]
  expect pair.match_at(tau / 2.0, rounding)?.error == 0.0
}
