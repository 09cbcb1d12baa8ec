// Chooses the group to average a shape over.
//
// Near symmetries needn't form a group, since the errors of two can add up to more than the
// tolerance. So this tries the groups that a rotation and a mirror generate, largest first.

import ../geometry/ring
import ../geometry/shape { Shape }
import ../search/search { Search }
import ./averager { Averager }
import ./mending { Mending }
import ./mirrors { Mirrors }
import ./orbits { Action }
import ./steps { steps_to_try }
import ./symmetrized { Candidate, Evidence, size_of }

// Averages over the largest group that moves no point too far. Of two that are the same size, it
// takes the one that moves the points less.
pub fn most_symmetric(shape: Shape, tolerance: F64) -> Candidate {
  require shape.kind != :outline, tolerance >= 0.0

  claim result.is_near(shape, tolerance) and result.has_group(shape)
  claim if shape.is_dot() { result.group is :every_rotation }

  averager = Averager(shape, tolerance)
  center = averager.around.center
  no_pairings = Evidence { center }
  if ring.coincides_at(shape, center, tolerance) {
    centers = List.filled(shape.points.size, center)
    return symmetrized.check(shape, centers, :every_rotation, no_pairings, tolerance)
      else panic("points that coincide are near their center")
  }

  places = shape.points.map(point => point.position())
  rotations = Search(shape, shape, tolerance, false)
  mending = Mending.after(rotations)
  steps = steps_to_try(averager, rotations)
  var mirrors = Mirrors.of(shape, tolerance)

  var best = symmetrized.check(shape, places, :cyclic(1), no_pairings, tolerance)
    else panic("no point moved")
  for step in take steps {
    if 2 * step.order < size_of(best.group) { break }

    action = Action.cyclic(mending.apply(averager, step) else continue)
    cyclic = averager.average(action, :cyclic(action.order)) else continue
    made = mirrors.best_average(averager, action) else cyclic
    if made.is_better_than(best) { best = made }
  }

  best
}
