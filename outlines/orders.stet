// How many rotations there are in the groups that an outline's symmetries generate.

import math { tau }
import ../search/arcs { Arc }
import ./valleys { Fit }

// The orders that are worth trying, from the largest down to 1. None is over `limit`.
pub fn suggested_by(rotations: [Fit], mirrors: [Fit], limit: Int) -> List<Int> {
  turns = rotations.map(rotation => rotation.range)

  // Two mirrors make a rotation, which needn't fit by itself.
  var products = List<Arc>()
  if mirrors.min_by(mirror => mirror.length) is some(closest) {
    products = mirrors.map(mirror => product(mirror, closest))
  }

  var generators: List<List<Arc>> = [turns, products, turns + products]
  for turn in turns + products { generators.push([turn]) }

  var orders = Set.of([1])
  for order in Set.of(generators.filter_map(ranges => least_order(ranges, limit))) {
    for divisor in 2..=order {
      if order % divisor == 0 { orders.add(divisor) }
    }
  }

  orders.keys().sorted().reversed()
}

// The fewest evenly spread rotations that put one in each of the ranges.
fn least_order(ranges: [Arc], limit: Int) -> Int? {
  for order in 1..=limit {
    if ranges.all(range => has_rotation(range, order)) { return order }
  }

  none
}

// The range of rotations that two mirrors make.
fn product(a: Fit, b: Fit) -> Arc {
  Arc {
    middle: a.range.middle - b.range.middle,
    half_width: a.range.half_width + b.range.half_width,
  }
}

// Whether one of `order` evenly spread rotations is in the range.
pub fn has_rotation(range: Arc, order: Int) -> Bool {
  step = tau / F64(order)
  (range.middle - (range.middle / step).round() * step).abs() <= range.half_width
}
