// Sorts a dense point set into the orbits of a rotation.
//
// Even the closest pairing of such a set strays a little at each step, so repeating it leads ever
// farther from where a point should be. This pairs the points with an exactly symmetric pattern
// instead, which can't stray, and then moves the pattern to their averages, as k-means does.

import math { tau }
import vectors { vec2 }
import ../geometry/motion { Vector, flip_if, turn_by }
import ../geometry/ring { Ring, Spoke }
import ../search/closest
import ./cycles { Step, cycles_of }
import ./untangle

// It stops once a round leaves more than this share of the squared moves.
const settled_share = 0.9

// A step like this one whose cycles each have `step.order` points, or one for the center. It's
// none if a point that's left over for the center is farther than `tolerance` from there, in the
// ring's unit.
pub fn into_orbits(step: Step, around: Ring, tolerance: F64) -> Step? {
  spokes = around.by_index()
  var seats = try first_seats(step, spokes, tolerance), last_cost = F64.infinity()
  loop {
    seated = seats.map(point => spokes[point])
    pattern = pattern_for(seated, step.order, tolerance)
    themselves = List.filled_by(seats.size, seat => seat)
    cost = themselves.sum(seat => (pattern[seat] - seated[seat].offset).length_squared())
    if not (cost < settled_share * last_cost) { break }

    seats = closest.pairing(pattern, seated, themselves).map(seat => seats[seat])
    last_cost = cost
  }

  var partners = List.filled_by(spokes.size, point => point)
  for orbit in seats.chunks(step.order) {
    for at, point in orbit { partners[point] = orbit[(at + 1) % orbit.size] }
  }

  Step { order: step.order, partners }
}

// Lists the points an orbit at a time, leaving out those for the center.
fn first_seats(step: Step, spokes: [Spoke], tolerance: F64) -> List<Int>? {
  offsets = spokes.map(spoke => spoke.offset)
  var seats = List<Int>(), strays = List<Int>()
  for cycle in cycles_of(untangle.rotation_partners(step, offsets)) {
    if cycle.size == step.order { seats.extend(cycle) } else { strays.extend(cycle) }
  }

  // A cycle's strays are from its innermost part, so those of one curve have about the same radius.
  strays.sort_by(point => spokes[point].radius)
  for _, alike in strays.group_by(point => copy spokes[point].label) {
    spare = alike.size % step.order
    if alike[..spare].any(point => spokes[point].radius > tolerance) { return none }
    for orbit in alike[spare..].chunks(step.order) {
      seats.append(orbit.sorted_by(point => spokes[point].angle))
    }
  }

  seats
}

// Where each point would be if its orbit were exact.
fn pattern_for(seated: [Spoke], order: Int, tolerance: F64) -> List<Vector> {
  turns = List.filled_by(order, steps => turn_by(tau * F64(steps) / F64(order)))
  var pattern = List<Vector>()
  for orbit in seated.chunks(order) {
    var total = vec2(0.0, 0.0)
    for steps, spoke in orbit { total += spoke.offset.rotate(flip_if(true, turns[steps])) }

    // The mean of strays may be off the curve, where it would never draw any better points.
    mean = total / F64(order)
    first = if (mean - orbit[0].offset).length() <= tolerance { mean } else { orbit[0].offset }
    pattern.append(turns.map(turn => first.rotate(turn)))
  }

  pattern
}
