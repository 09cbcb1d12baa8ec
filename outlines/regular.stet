// Redraws a round outline as a regular polygon.

import math { pi, tau }
import ../averaging/symmetrized { Candidate }
import ../geometry/motion { angle_of }
import ./round { Circle }
import ./sketch { Sketch }

// A regular polygon that strays as far inside the sketch's circle as outside it. If it can, it has
// as many vertices as the line.
pub fn polygon_for(rough: Sketch, circle: Circle) -> Candidate? {
  claim if result is some(made) { rough.is_met_by(made) }

  var counts: List<Int> = [rough.line.points.size, 2 * rough.line.points.size]

  // A circle that's tiny beside its coordinates may not have room for that many.
  if (tau * circle.radius / rough.twin_gap()).floor().to_int(0, counts[1]) is some(room) {
    counts.push(room)
  }

  for count in counts {
    if count < 3 { continue }

    outer = Circle { ..circle, radius: 2.0 * circle.radius / (1.0 + (pi / F64(count)).cos()) }
    start = angle_of(rough.line.farthest)
    if rough.redrawn(outer.polygon(count, start), :dihedral(count), 2.0 * start) is some(made) {
      return made
    }
  }

  none
}
