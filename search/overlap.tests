import random { Rng }
import ../geometry/shape { Point, Shape }

fn shape_at(places: [Vector]) -> Shape { Shape.point_set(places.map(at => Point(at.x, at.y))) }

fn scatter(edit rng: Rng) -> List<Vector> {
  List.filled_by(20, _ => vec2(rng.float(), rng.float()))
}

test "the highest peak is the turn between a shape and its copy" (seed: u32, is_mirrored: Bool) {
  var rng = random.new(seed)
  (places, turn) = (scatter(edit rng), turn_by(tau * rng.float()))
  source = shape_at(places)
  target = shape_at(places.map(place => flip_if(is_mirrored, place).rotate(turn)))
  hills = Overlap(Comparison(source, target, each(0.01, 0.5), is_mirrored)).hills()
  expect (turn_by(hills[0].peak) - turn).length() < 1e-12
}

test "every turn is in one window of one hill" (seed: u32) {
  var rng = random.new(seed)

  // The smaller target overlaps nothing, at any turn.
  scale = each(1.0, 1e-9)
  source = shape_at(scatter(edit rng))
  target = shape_at(scatter(edit rng).map(place => place * scale))
  hills = Overlap(Comparison(source, target, 0.01, false)).hills()
  for _ in 0..100 {
    angle = tau * rng.float()
    [hill] = hills.filter(hill => hill.extent().has(angle)) else panic("it isn't on one hill")
    expect hill.windows().count(window => window.has(angle)) == 1
  }
}
