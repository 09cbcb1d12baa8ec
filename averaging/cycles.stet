// The cycles of a pairing, which say what comes of repeating it.

import math { tau }
import ../geometry/verify { Match }

// A pairing that's meant for a turn by 1/`order` of a circle.
pub data Step { order: Int, partners: List<Int> }

// The smallest turn that comes of repeating a rotation, going by the cycle of the point `leader`.
// Noise can bend a rotation's angle toward another order's, but it can't change a cycle's length.
pub fn smallest_step(rotation: Match, leader: Int) -> Step {
  cycles = cycles_of(rotation.partners)
  length = cycles.first_where(cycle => cycle.has(leader))?.size else panic("a point has a cycle")
  laps =
    (F64(length) * rotation.motion.angle() / tau).round().to_int() else panic("an angle is finite")
  order = length / laps.gcd(length)

  // The rotation is laps/length of a circle. Up to `order` repeats of it come to 1/order.
  var times = 1
  while (times * laps - length / order) % length != 0 { times += 1 }

  Step { order, partners: repeated(cycles, times) }
}

// The pairing that comes of repeating the one that has these cycles.
pub fn repeated(cycles: [List<Int>], times: Int) -> List<Int> {
  var partners = List.filled(cycles.sum(cycle => cycle.size), 0)
  for cycle in cycles {
    for at, point in cycle { partners[point] = cycle[(at + times) % cycle.size] }
  }

  partners
}

pub fn cycles_of(next: [Int]) -> List<List<Int>> {
  var cycles = List<List<Int>>(), is_seen = List.filled(next.size, false)
  for first in 0..next.size {
    var cycle = List<Int>(), member = first
    while not is_seen[member] {
      is_seen[member] = true
      cycle.push(member)
      member = next[member]
    }

    if not cycle.is_empty() { cycles.push(cycle) }
  }

  cycles
}
