// An outline without its repeats. A *repeat* is a vertex at the same place as the one before it, up
// to rounding, or a last vertex at the place of the first.

import ../geometry/shape { Shape, has_landmark }
import ../geometry/walk { Place, Stop, Walk }
import ./edges { edges_over, with_just }

// Edge i of `shape` is edge `edges[i]` of the original, whose other edges have no length, up to
// rounding.
pub type Trimmed { pub readonly shape: Shape, edges: List<Int>, original_size: Size }

// It's none if the outline has landmarks, since those count even where they're repeated.
pub fn Trimmed.of(original: Shape) -> Trimmed? {
  if has_landmark(original.points) { return none }

  kept = edges_over(0.0, original)
  Trimmed { shape: with_just(kept, original), edges: kept, original_size: original.points.size }
}

// An outline with nothing left out, not even its repeats.
pub fn Trimmed.whole(original: Shape) -> Trimmed {
  original_size = original.points.size
  Trimmed { shape: original, edges: List.filled_by(original_size, edge => edge), original_size }
}

// Takes a forward walk whose source is `shape`, and gives the same walk from the original. The
// other pen waits while this one passes the repeats.
pub fn Trimmed.with_repeats(self, take pens: Walk) -> Walk {
  if @edges.size == @original_size { return pens }

  var stops = List<Stop>(), visits = List.filled(@original_size, 0)
  for stop in pens.stops {
    (lap, at) = (stop.source.edge / @edges.size, stop.source.edge % @edges.size)
    edge = lap * @original_size + @edges[at]
    for vertex in (stops.last()?.source.edge else edge) + 1..edge {
      stops.push(Stop { ..stop, source: Place(vertex) })
    }

    stops.push(Stop { ..stop, source: Place(edge, stop.source.fraction) })
  }

  for at, stop in stops {
    if stop.source.fraction == 0.0 { visits[stop.source.edge % @original_size] = at }
  }

  Walk { is_backward: false, stops, visits }
}
