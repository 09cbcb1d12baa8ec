// A *hoop* is a line that always heads more round its center than toward it or away.
//
// Turning a hoop mostly slides it along itself, which the pens can follow. So its fit changes far
// more slowly with the angle than its points move, and pens that keep to one ray are about as close
// as any can be.

import math { tau }
import ../geometry/motion { Vector, flip_if }
import ../geometry/ring { rounding }
import ./leash { Estimate }
import ./track { Track }

// Short edges only count as hairs if every other edge is this many times the hoop's `stray`.
// Shaving one then tilts its neighbor by under a thousandth of a radian, and the short edges of a
// finely traced line are left alone. It's a rule of thumb, and no trials of other values are on
// record.
const hairs_per_edge = 1000.0

pub type Hoop {
  corners: List<Vector>,  // These go counterclockwise, whichever way the line does.
  laps: Int,              // This is negative if the line goes clockwise.
  stray: F64,             // The line fits the one through the corners on a leash of this length.
  slope: F64,             // The most that the distance from the center changes in a radian.
  inner_radius: F64,      // No corner is nearer the center than this.
}

// The line as a hoop, after a flip over the x axis if `is_mirrored`. Edges that are shorter than
// `short_edge` may point any way. It's none if there are landmarks, since those can't slide.
pub fn Hoop.of(line: Track, is_mirrored: Bool, short_edge: F64) -> Hoop? {
  if not line.landmarks.is_empty() { return none }

  first = flip_if(is_mirrored, line.vertex(0))
  var corners = List<Vector>(), latest = copy first, stray = 0.0
  for at in 1..=line.points.size {
    vertex = flip_if(is_mirrored, line.vertex(at))
    gap = (vertex - latest).length()
    if gap > short_edge {
      corners.push(replace(edit latest, vertex))
    } else {
      stray = max(stray, 2.0 * gap)
    }
  }

  var swept = 0.0, slope = 0.0, inner_radius = F64.infinity()
  for at, start in corners {
    end = corners.get(at + 1) else first
    around = start.cross(end - start)
    outward = max(start.dot(end - start).abs(), end.dot(end - start).abs())
    if outward >= around.abs() or around * swept < 0.0 { return none }

    swept += around.atan2(start.dot(end))
    slope = max(slope, line.radius() * outward / around.abs())
    inner_radius = min(inner_radius, start.length())
  }

  if corners.is_empty() { return none }
  if swept < 0.0 { corners.reverse() }
  laps = (swept / tau).round().to_int() else panic("an angle is finite")
  Hoop { corners, laps, stray, slope, inner_radius }
}

// A *hair* is an edge that was left out, and is tiny beside those that weren't, as when a path is
// closed just off its start. If the line has any, none is longer than this.
pub fn Hoop.hair(self) -> F64? {
  for at, corner in @corners {
    if (@corners[(at + 1) % @corners.size] - corner).length() < hairs_per_edge * @stray {
      return none
    }
  }

  if @stray > rounding { @stray } else { none }
}

// When it's turned by up to `angle`, the line fits where it lay on a leash of this length.
pub fn Hoop.drift(self, angle: F64) -> F64 { @slope * angle + 2.0 * @stray }

// The leash that's needed between this hoop, once it's turned, and another.
pub fn Hoop.estimate(self, turn: Vector, other: Hoop) -> Estimate {
  if @laps.abs() != 1 or @laps != other.laps { return Estimate {} }

  turned = @corners.map(corner => corner.rotate(turn))
  gap = max(widest_gap(turned, other.corners), widest_gap(other.corners, turned))

  // A pen that's within d of a corner is within 2d / radius radians of its ray. That gains it no
  // more than the slope times the angle.
  radius = min(@inner_radius, other.inner_radius)
  least = min(radius, gap / (1.0 + 2.0 * max(@slope, other.slope) / radius))
  doubt = @stray + other.stray + rounding
  Estimate { too_short: least - doubt, enough: gap + doubt }
}

// The farthest that a corner is from the line, along its own ray. Both have to go once round,
// counterclockwise.
fn widest_gap(corners: [Vector], line: [Vector]) -> F64 {
  var at = 0, start = copy line[line.size - 1], end = copy line[0], widest_squared = 0.0
  for corner in corners {
    while corner.cross(end) < 0.0 or corner.cross(start) > 0.0 {
      at = if at + 1 == line.size { 0 } else { at + 1 }
      (start, end) = (end, line[at])
    }

    share = (corner - start).cross(end - start) / corner.cross(end - start)
    squared = share * share * corner.length_squared()
    if squared > widest_squared { widest_squared = squared }
  }

  widest_squared.sqrt()
}
