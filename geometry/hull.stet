// The center of an outline, which is the Steiner point of its convex hull. That's the mean of the
// hull's corners, each weighted by the angle that the hull turns through there.
//
// If two lines are within d of each other, their Steiner points are within 4d/π, however they were
// traced. A mean by vertices or by length has no such bound, and a line may enclose no area.

import math { tau }
import vectors { vec2 }
import ./motion { Vector, angle_of }

pub fn steiner_point(points: [Vector]) -> Vector {
  require points.size > 0

  rising = points.sorted_by(point => (point.x, point.y))
  half_turned = rising.reversed().map(point => -point)

  // The mean is summed by edges and not by corners, so that an edge that's too short to have a sure
  // direction has no weight either.
  (rising[0] + rising[rising.size - 1]) / 2.0
    + (sum_by_angle(lower_hull(half_turned)) - sum_by_angle(lower_hull(rising))) / tau
}

// The points have to be in order of x, and then of y.
fn lower_hull(points: [Vector]) -> List<Vector> {
  var hull = List<Vector>()
  for point in points {
    while hull is [.., before, last] and (last - before).cross(point - last) <= 0.0 {
      _ = hull.pop()
    }

    hull.push(point)
  }

  hull
}

// The sum of a chain's edges, each multiplied by its angle.
fn sum_by_angle(chain: [Vector]) -> Vector {
  edges = List.filled_by(chain.size - 1, i => chain[i + 1] - chain[i])
  terms = edges.map(edge => edge * angle_of(edge))
  vec2(math.exact_sum(terms.map(term => term.x)), math.exact_sum(terms.map(term => term.y)))
}
