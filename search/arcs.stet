// The angles by which one spoke can be turned so that it ends near another.

import math { pi, tau }
import ../geometry/ring { Spoke }

// The angles within `half_width` of `middle`. A half width of π is the whole circle.
pub data Arc { middle: F64, half_width: F64 }

pub fn from_to(start: F64, end: F64) -> Arc {
  Arc { middle: (start + end) / 2.0, half_width: (end - start) / 2.0 }
}

// The turns that bring `from` within `reach` of `to`. It's none if there are no such turns, or the
// labels differ.
pub fn between(from: Spoke, to: Spoke, reach: F64) -> Arc? {
  gap = (from.radius - to.radius).abs()
  if gap > reach or from.label != to.label { return none }

  middle = to.angle - from.angle
  if from.radius + to.radius <= reach { return Arc { middle, half_width: pi } }

  // At an angle a from the middle, the distance squared is gap² + 4 · radius · radius · sin²(a /
  // 2).
  sine = ((reach - gap) * (reach + gap) / (4.0 * from.radius * to.radius)).sqrt()
  Arc { middle, half_width: if sine < 1.0 { 2.0 * sine.asin() } else { pi } }
}

pub fn Arc.start(self) -> F64 { @middle - @half_width }

pub fn Arc.width(self) -> F64 { 2.0 * @half_width }

pub fn Arc.has(self, angle: F64) -> Bool { (angle - @start()).floor_mod(tau) <= @width() }

// How far past the start of `other` this arc starts, from 0 up to 2π.
pub fn Arc.start_past(self, other: Arc) -> F64 { (@start() - other.start()).floor_mod(tau) }

pub fn common_angle(arcs: [Arc]) -> F64? { common(arcs)?.middle }

// The widest stretch that's in all the arcs, or none if they have nothing in common.
// Wide arcs can have several stretches in common, so this looks between the parts that they omit.
pub fn common(arcs: [Arc]) -> Arc? {
  narrowest = try arcs.min_by(arc => arc.half_width)

  // These are measured from the start of the narrowest arc.
  var omitted: List<(F64, F64)> = [(narrowest.width(), F64.infinity())]
  for arc in arcs {
    if arc.half_width == pi { continue }

    start = arc.start_past(narrowest)
    end = start + arc.width()
    for (low, high) in [(end - tau, start), (end, start + tau)] {
      if low < narrowest.width() { omitted.push((low, high)) }
    }
  }

  omitted.sort_by(((low, _)) => low)

  var stretches = List<Arc>(), clear_from = 0.0
  for (low, high) in omitted {
    if low >= clear_from {
      half_width = (low - clear_from) / 2.0
      stretches.push(Arc { middle: narrowest.start() + clear_from + half_width, half_width })
    }

    clear_from = max(clear_from, high)
  }

  stretches.max_by(stretch => stretch.half_width)
}
