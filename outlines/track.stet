// A closed line, measured from its center in a ring's unit, for a pen to go round.

import ../geometry/motion { Motion, Vector }
import ../geometry/shape { Point, Shape }
import ../geometry/walk { Place }

// `landmarks` lists the vertices that have labels. A pen starts at the vertex `lead`, which is the
// first of those, or else the farthest from the center.
pub data Track { points: List<Point>, landmarks: List<Int>, lead: Int, farthest: Vector }
  where 0 <= lead < points.size

pub fn Track.new(take points: List<Point>) -> Track {
  landmarks = List.filled_by(points.size, i => i).filter(i => points[i].is_landmark())
  anchor =
    points.find_max_by(point => point.position().length_squared()) else panic("a line has a vertex")
  farthest = points[anchor].position()
  lead = landmarks.first() else anchor
  Track { points, landmarks, lead, farthest }
}

pub fn Track.around(shape: Shape, center: Vector, unit: F64) -> Track {
  Track(shape.points.map(point => point.moved_to((point.position() - center) / unit)))
}

pub fn Track.reversed(self) -> Track { Track(@points.reversed()) }

pub fn Track.radius(self) -> F64 { @farthest.length() }

// The nearest place to the center.
pub fn Track.nearest(self) -> Vector { @nearest_in(@lap(), Vector.zero()).position_on(@points) }

// Vertices are counted on round the track, in both directions.
pub fn Track.vertex(self, index: Int) -> Vector {
  // This is faster than dividing, since a pen is never more than a few laps from the start.
  var at = index
  while at >= @points.size { at -= @points.size }
  while at < 0 { at += @points.size }

  @points[at].position()
}

// The places from `first` to `last` along a track.
pub data Span { first: Place, last: Place }

pub fn Track.lap(self) -> Span {
  Span { first: Place(@lead), last: Place(@lead + @points.size) }
}

// The place in the span that's nearest to `point`. Of several, it's the first.
pub fn Track.nearest_in(self, span: Span, point: Vector) -> Place {
  var nearest = span.first, least = F64.infinity()
  for edge in span.first.edge..=span.last.edge {
    (start, end) = (@vertex(edge), @vertex(edge + 1))
    var fraction = nearest_fraction(start, end, point)
    if edge == span.first.edge { fraction = max(fraction, span.first.fraction) }
    if edge == span.last.edge { fraction = min(fraction, span.last.fraction) }

    gap = (start + (end - start) * fraction - point).length_squared()
    if gap < least { (nearest, least) = (Place(edge, fraction), gap) }
  }

  nearest
}

// How far along an edge its nearest place to `point` is.
pub fn nearest_fraction(start: Vector, end: Vector, point: Vector) -> F64 {
  along = end - start
  squared = along.length_squared()
  if squared == 0.0 { 0.0 } else { ((point - start).dot(along) / squared).clamp(0.0, 1.0) }
}

// The part of an edge that's within `reach` of `point`, as its first and last fractions.
pub fn part_within(reach: F64, point: Vector, start: Vector, end: Vector) -> (F64, F64)? {
  has_start = (point - start).length_squared() <= reach * reach
  has_end = (point - end).length_squared() <= reach * reach
  if has_start and has_end { return (0.0, 1.0) }

  // Going by the distance from the edge's line stays accurate when the reach is as small as
  // rounding, which the quadratic formula wouldn't.
  along = end - start
  squared = along.length_squared()
  across = (point - start).cross(along)
  spare = reach * reach * squared - across * across
  if spare <= 0.0 {
    return if has_start { (0.0, 0.0) } else if has_end { (1.0, 1.0) } else { none }
  }

  (middle, half) = ((point - start).dot(along), spare.sqrt())
  low = if has_start { 0.0 } else { max(0.0, (middle - half) / squared) }
  high = if has_end { 1.0 } else { min(1.0, (middle + half) / squared) }
  if low <= high {
    (low, high)
  } else if has_start {
    (0.0, 0.0)
  } else if has_end {
    (1.0, 1.0)
  } else {
    none
  }
}
