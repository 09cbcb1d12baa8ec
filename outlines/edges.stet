// Leaves the short edges out of an outline. Edge i runs from vertex i to the next.

import ../averaging/symmetrized { slack_for }
import ../geometry/motion { distance }
import ../geometry/shape { Shape }

// The edges that are longer than both `length` and rounding. A dot still keeps one.
pub fn edges_over(length: F64, outline: Shape) -> List<Int> {
  (points, limit) = (outline.points[..], max(length, slack_for(outline)))

  // Measuring from the last edge that was kept stops tiny edges from adding up to a long one.
  var kept = List<Int>(), start = points[0].position()
  for edge in 0..points.size {
    end = points[(edge + 1) % points.size].position()
    if distance(start, end) > limit {
      kept.push(edge)
      start = end
    }
  }

  if kept.is_empty() { kept.push(0) }
  kept
}

// The outline with just those edges. It starts where it did, so the last of them ends there.
pub fn with_just(kept: [Int], outline: Shape) -> Shape {
  ends = kept[..kept.size - 1].map(edge => copy outline.points[edge + 1])
  Shape.outline(outline.points[..1] + ends) catch _ { panic("the vertices are from a shape") }
}
