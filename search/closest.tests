import graph
import random
import vectors { vec2 }

fn target_at(offset: Vector, label: Str = "") -> Spoke {
  Spoke { index: 0, label, offset, radius: 0.0, angle: 0.0 }
}

test "it's as cheap as the library's assignment, which needs a cost for every pair" (seed: u32) {
  var rng = random.new(seed)
  size = 1 + rng.below(30)
  var offers = List.filled(size, List<Offer>()), costs = List.filled(size * size, u32(1_000_000))
  for source in 0..size {
    for target in 0..size {
      if source != target and rng.chance(0.7) { continue }

      cost = rng.below(10)
      offers[source].push(Offer { target, cost: F64(cost) / 10.0 })
      costs[source * size + target] = u32(cost)
    }
  }

  sources = List.filled_by(size, source => source)
  partners = cheapest(offers)
  best = graph.min_cost_assignment(size, size, costs).map(one => Int(one else panic("unassigned")))
  expect partners.sorted() == sources
  expect sources.sum(source => Int(costs[source * size + partners[source]]))
    == sources.sum(source => Int(costs[source * size + best[source]]))
}

test "a pairing that has slid round a circle is slid back" {
  circle = List.filled_by(628, at => vec2((F64(at) / 100.0).cos(), (F64(at) / 100.0).sin()))
  slide = each(1, 30)
  slid = List.filled_by(circle.size, at => (at + slide) % circle.size)
  expect pairing(circle, circle.map(place => target_at(place)), slid).is_sorted()
}

test "a nearer target with another label is passed over" {
  (left, right) = (vec2(0.0, 0.0), vec2(1.0, 0.0))
  expect pairing([left, right], [target_at(left, "pin"), target_at(right)], [1, 0]) == [1, 0]
}
