// Where a point set is crowded, near neighbors can trade places, so that repeating a rotation for a
// full turn, or a mirror twice, doesn't bring each point home. Averaging by such a pairing would
// pull whole runs of points together. These functions mend it first, and leave a sound one as it
// is.

import graph
import ../geometry/motion { Vector, flip_if }
import ../geometry/verify { Match }
import ./cycles { Step, cycles_of }

// A pairing like the step's whose cycles each have `step.order` points, or one for the center.
pub fn rotation_partners(step: Step, offsets: [Vector]) -> List<Int> {
  shorten_cycles(step.partners, step.order, point => offsets[point].length())
}

// A pairing like the mirror's that's its own inverse, and takes whole cycles of `turned` to whole
// cycles. `turned` is a pairing from `rotation_partners`.
pub fn mirror_partners(mirror: Match, turned: [Int], offsets: [Vector]) -> List<Int> {
  images = offsets.map(offset => flip_if(true, offset).rotate(mirror.motion.turn))
  cycles = cycles_of(turned)
  opposites = shorten_cycles(match_cycles(cycles, mirror.partners), 2, at => {
    nearest_in(cycles[at], images[cycles[at][0]], offsets).1
  })

  var partners = List.filled(offsets.size, 0)
  for at, cycle in cycles {
    opposite = cycles[opposites[at]]
    (start, _) = nearest_in(opposite, images[cycle[0]], offsets)
    for step, point in cycle {
      partners[point] = opposite[(start - step).floor_mod(cycle.size)]
    }
  }

  partners
}

// The position in the cycle of the point that's nearest to `place`, and its distance.
fn nearest_in(cycle: [Int], place: Vector, offsets: [Vector]) -> (Int, F64) {
  distances = cycle.map(point => (offsets[point] - place).length())
  at = distances.find_min_by(distance => distance) else panic("a cycle has a member")
  (at, distances[at])
}

// Gives each cycle its own cycle of the same size, which holds the partner of one of its points.
// Near the center, a partner may be in a cycle of another size. Its own partner then stands in.
fn match_cycles(cycles: [List<Int>], partners: [Int]) -> List<Int> {
  var cycle_of = List.filled(partners.size, 0)
  for at, cycle in cycles {
    for point in cycle { cycle_of[point] = at }
  }

  // Each cycle has two nodes, one as a source and one as a target.
  var edges = List<(Int, Int)>()
  for point, from in cycle_of {
    var partner = partners[point]
    while cycles[cycle_of[partner]].size != cycles[from].size { partner = partners[partner] }
    edges.push((from, cycles.size + cycle_of[partner]))
  }

  network =
    graph.Network.undirected(2 * cycles.size, edges) else panic("too many points for a graph")
  mates = network.maximum_matching()

  // Nodes that are joined have as many edges as each other, so by Hall's theorem none is left over.
  mates[..cycles.size].map(mate => Int(mate else panic("each cycle has a mate")) - cycles.size)
}

// Cuts each cycle of a permutation into cycles of `length`. Any members that are left over map to
// themselves, starting with the one for which that costs least.
fn shorten_cycles(next: [Int], length: Int, cost_alone: fn(Int) -> F64) -> List<Int> {
  var shortened = List.filled_by(next.size, member => member)
  for cycle in cycles_of(next) {
    cheapest = cycle.find_min_by(member => cost_alone(member)) else panic("a cycle has a member")
    members = cycle[cheapest..] + cycle[..cheapest]
    for piece in members[members.size % length..].chunks(length) {
      for at, member in piece { shortened[member] = piece[(at + 1) % length] }
    }
  }

  shortened
}
