// Tells whether a shape that was made symmetric has a mirror line that's horizontal or vertical.

import math { tau }
import ./averaging/cycles
import ./averaging/symmetrized { Axis, AxisMirror, Candidate, Evidence, Symmetrized }
import ./geometry/motion { angle_of }
import ./geometry/shape { Shape }

// One of a group's mirrors, which is the evidence's and then `steps` of the smallest rotation.
// Turning the shape by `angle` would line it up with `axis`.
type Correction { steps: Int, axis: Axis, angle: F64 }

// Accepts a candidate where it lies. Only the mirror line that leans least could make it upright.
pub fn as_it_lies(take made: Candidate, original: Shape) -> Symmetrized {
  nearest = corrections_for(made).first().map(correction => correction.mirror(made.evidence))
  made.accepted(original, nearest)
}

// The nearest mirror line on each side of an axis, with the smallest turns first.
fn corrections_for(made: Candidate) -> List<Correction> {
  :dihedral(order) = made.group else return []

  // An even number of mirror lines come in pairs at right angles, so one axis stands for both.
  axes: List<Axis> = if order % 2 == 0 { [:horizontal] } else { [:horizontal, :vertical] }
  step = tau / F64(order)

  var corrections = List<Correction>()
  for axis in axes {
    // A mirror's turn is twice the angle of its line.
    gap = angle_of(axis.mirror_turn()) - angle_of(made.evidence.mirror_turn)
    below = (gap / step).floor().to_int() else panic("a mirror's angle is finite")
    for steps in [below, below + 1] {
      angle = (gap - F64(steps) * step) / 2.0
      corrections.push(Correction { steps: steps.floor_mod(order), axis, angle })
    }
  }

  corrections.sorted_by(correction => correction.angle.abs())
}

fn Correction.mirror(self, evidence: Evidence) -> AxisMirror {
  if @steps == 0 {
    return AxisMirror { axis: @axis, partners: evidence.mirrored }
  }

  rotated = cycles.repeated(cycles.cycles_of(evidence.rotated), @steps)
  AxisMirror { axis: @axis, partners: evidence.mirrored.map(partner => rotated[partner]) }
}
