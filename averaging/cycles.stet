// The cycles of a pairing, which say what comes of repeating it.

import math { tau }
import ../geometry/motion { Vector, turn_by }
import ../geometry/verify { Match }

// A pairing that's meant for a turn by 1/`order` of a circle.
pub data Step { order: Int, partners: List<Int> }

pub fn Step.turn(self) -> Vector { turn_by(tau / F64(@order)) }

// The smallest turn that comes of repeating a rotation, going by the cycle of the point `leader`.
// Noise can bend a rotation's angle toward another order's, but it can't change a cycle's length.
pub fn smallest_step(rotation: Match, leader: Int) -> Step {
  var length = 1, member = rotation.partners[leader]
  while member != leader { (length, member) = (length + 1, rotation.partners[member]) }

  laps =
    (F64(length) * rotation.motion.angle() / tau).round().to_int() else panic("an angle is finite")
  order = length / laps.gcd(length)

  // The rotation is laps/length of a circle. Up to `order` repeats of it come to 1/order.
  var times = 1
  while (times * laps - length / order) % length != 0 { times += 1 }

  Step { order, partners: repeated(rotation.partners, times) }
}

// The pairing that comes of repeating `next`. It reuses one list for all the cycles, since a large
// shape has a great many.
pub fn repeated(next: [Int], times: Int) -> List<Int> {
  var partners = List.filled(next.size, 0), is_seen = List.filled(next.size, false)
  var cycle = List<Int>()
  for first in 0..next.size {
    cycle.clear()
    add_unseen(edit cycle, edit is_seen, next, first)
    for at, point in cycle { partners[point] = cycle[(at + times) % cycle.size] }
  }

  partners
}

pub fn cycles_of(next: [Int]) -> List<List<Int>> {
  var cycles = List<List<Int>>(), is_seen = List.filled(next.size, false)
  for first in 0..next.size {
    var cycle = List<Int>()
    add_unseen(edit cycle, edit is_seen, next, first)
    if not cycle.is_empty() { cycles.push(cycle) }
  }

  cycles
}

// Adds the members of the cycle of `first`, unless they've been seen already.
fn add_unseen(edit cycle: List<Int>, edit is_seen: [Bool], next: [Int], first: Int) {
  var member = first
  while not is_seen[member] {
    is_seen[member] = true
    cycle.push(member)
    member = next[member]
  }
}
