// An outline without its repeats. A *repeat* is a vertex at the same place as the one before it, up
// to rounding, or a last vertex at the place of the first.

import ../averaging/symmetrized { slack_for }
import ../geometry/motion { distance }
import ../geometry/shape { Shape, has_landmark }
import ../geometry/walk { Place, Stop, Walk }

// Edge i of `shape` is edge `edges[i]` of the original, whose other edges have no length.
pub type Trimmed { pub readonly shape: Shape, edges: List<Int>, original_size: Size }

// It's none if the outline has landmarks, since those count even where they're repeated. A vertex
// that's within `hair` of the one before it is dropped too.
pub fn Trimmed.of(original: Shape, hair: F64 = 0.0) -> Trimmed? {
  points = original.points
  if has_landmark(points) { return none }

  // Measuring from the last vertex that was kept stops tiny edges from adding up to a long one.
  slack = max(hair, slack_for(original))
  var kept = copy points[..1], edges = List<Int>()
  for edge in 0..points.size {
    end = points[(edge + 1) % points.size]
    if distance(kept[kept.size - 1].position(), end.position()) > slack {
      kept.push(end)
      edges.push(edge)
    }
  }

  if edges.is_empty() { edges.push(0) }  // A dot keeps one vertex.
  shape = Shape.outline(kept[..edges.size]) catch _ { panic("the vertices are from a shape") }
  Trimmed { shape, edges, original_size: points.size }
}

// Takes a forward walk whose source is `shape`, and gives the same walk from the original. The
// other pen waits while this one passes the repeats.
pub fn Trimmed.with_repeats(self, pens: Walk) -> Walk {
  var stops = List<Stop>(), visits = List.filled(@original_size, 0)
  for stop in pens.stops {
    (lap, at) = (stop.source.edge / @edges.size, stop.source.edge % @edges.size)
    edge = lap * @original_size + @edges[at]
    for vertex in (stops.last()?.source.edge else edge) + 1..edge {
      stops.push(Stop { ..stop, source: Place(vertex) })
    }

    stops.push(Stop { ..stop, source: Place(edge, stop.source.fraction) })
  }

  for at, stop in stops {
    if stop.source.fraction == 0.0 { visits[stop.source.edge % @original_size] = at }
  }

  Walk { is_backward: false, stops, visits }
}
