// Chooses the group to give an outline, and how that group acts on its line.

import ../averaging/symmetrized { Evidence, Symmetrized }
import ../geometry/ring { Ring }
import ../geometry/shape { Shape }
import ../geometry/walk { Walk }
import ./round
import ./sketch { Sketch }

pub fn most_symmetric(shape: Shape, tolerance: F64) -> Symmetrized {
  require shape.kind == :outline, tolerance >= 0.0

  claim result.is_near(shape, tolerance) and result.has_group(shape)
  claim if shape.is_dot() { result.group is :every_rotation }

  around = Ring(shape, ring.unit_for(shape))
  (in_step, no_pairings) = (Walk.in_step(shape.points.size), Evidence { center: around.center })
  if ring.coincides_at(shape, around.center, tolerance) {
    dot = shape.points.map(point => point.moved_to(around.center))
    return symmetrized.check_outline(shape, dot, in_step, :every_rotation, no_pairings, tolerance)
      else panic("points that coincide are near their center")
  }

  rough = Sketch(shape, tolerance, around)
  if round.circle_of(shape, around, tolerance) is some(circle)
      and rough.made_regular(circle) is some(made) {
    return made
  }

  symmetrized.check_outline(shape, shape.points, in_step, :cyclic(1), no_pairings, tolerance)
    else panic("no point moved")
}
