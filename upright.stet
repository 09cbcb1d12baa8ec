// Stands a symmetric shape upright, so that one of its mirror lines is horizontal or vertical.

import math { pi, tau }
import ./averaging/cycles
import ./averaging/symmetrized { Axis, AxisMirror, Candidate, Evidence, Symmetrized }
import ./geometry/motion { Motion, angle_of, turn_by }
import ./geometry/ring { Ring, rounding }
import ./geometry/shape { Shape }
import ./outlines/sketch { Sketch }

// One of a group's mirrors, which is the evidence's and then `steps` of the smallest rotation.
// Turning the shape by `angle` would line it up with `axis`.
type Correction { steps: Int, axis: Axis, angle: F64 }

// Takes the smallest turn, of up to `tilt`, that stands a candidate upright and leaves it within
// the tolerance of the original. If there's none, the candidate stays where it lies.
pub fn stand(take made: Candidate, original: Shape, tolerance: F64, tilt: F64) -> Symmetrized {
  require tolerance >= 0.0
  proved require made.is_near(original, tolerance) and made.has_group(original)

  claim result.is_near(original, tolerance) and result.has_group(original)
  claim result.group == made.group
  claim if made.has_no_stray_twins(original) { result.has_no_stray_twins(original) }
  claim if result.is_upright { result.stands_upright(original) }
  claim if made.group is :every_rotation { result.is_upright }
  claim if tilt == 0.0 { made.is_kept_in(result) }

  spec plain = as_it_lies(old made, original)
  claim if tilt == 0.0 or plain.is_upright or not result.is_upright { identical(result, plain) }

  if tilt == 0.0 { return as_it_lies(made, original) }

  unturned = as_it_lies(made, original)
  if unturned.is_upright { return unturned }

  // A mirror's angle is rounded, which mustn't put a lean of just the tilt out of reach.
  around = Ring(made.shape, ring.unit_for(made.shape))
  limit = min(tilt, pi / 4.0) + rounding / around.radius()
  for correction in corrections_for(made) {
    if correction.angle.abs() > limit { break }

    rotation = motion.carrying(around.center, around.center, false, turn_by(correction.angle))
    stood = as_it_lies(turned(made, rotation, original, tolerance) else continue, original)
    if stood.is_upright { return stood }
  }

  unturned
}

// Returns none if the rotation takes the candidate too far from the original.
fn turned(made: Candidate, rotation: Motion, original: Shape, tolerance: F64) -> Candidate? {
  claim if result is some(after) {
    after.is_near(original, tolerance) and after.has_group(original) and after.group == made.group
  }

  claim if result is some(after) { after.has_no_stray_twins(original) }

  points = made.shape.points.map(point => point.moved_to(rotation.apply(point.position())))
  evidence = Evidence {
    ..made.evidence,
    center: rotation.apply(made.evidence.center),
    mirror_turn: turn_by(angle_of(made.evidence.mirror_turn) + 2.0 * angle_of(rotation.turn)),
  }

  if original.kind == :outline {
    return Sketch(original, tolerance).replaced_by(points, made.group, evidence)
  }

  symmetrized.check(
    original,
    points.map(point => point.position()),
    made.group,
    evidence,
    tolerance,
  )
}

// Accepts a candidate where it lies. Only the mirror line that leans least could make it upright.
fn as_it_lies(take made: Candidate, original: Shape) -> Symmetrized {
  proved require made.has_group(original)

  nearest = corrections_for(made).first().map(correction => correction.mirror(made.evidence))
  made.accepted(original, nearest)
}

// The nearest mirror line on each side of an axis, with the smallest turns first.
fn corrections_for(made: Candidate) -> List<Correction> {
  :dihedral(order) = made.group else return []

  // An even number of mirror lines come in pairs at right angles, so one axis stands for both.
  axes: List<Axis> = if order % 2 == 0 { [:horizontal] } else { [:horizontal, :vertical] }
  step = tau / F64(order)

  var corrections = List<Correction>()
  for axis in axes {
    // A mirror's turn is twice the angle of its line.
    gap = angle_of(axis.mirror_turn()) - angle_of(made.evidence.mirror_turn)
    below = (gap / step).floor().to_int() else panic("a mirror's angle is finite")
    for steps in [below, below + 1] {
      angle = (gap - F64(steps) * step) / 2.0
      corrections.push(Correction { steps: steps.floor_mod(order), axis, angle })
    }
  }

  corrections.sorted_by(correction => correction.angle.abs())
}

fn Correction.mirror(self, evidence: Evidence) -> AxisMirror {
  if @steps == 0 {
    return AxisMirror { axis: @axis, partners: evidence.mirrored }
  }

  rotated = cycles.repeated(evidence.rotated, @steps)
  AxisMirror { axis: @axis, partners: evidence.mirrored.map(partner => rotated[partner]) }
}
