// The angles by which one spoke can be turned so that it ends near another.

import math { pi }
import ../geometry/ring { Spoke }

// The angles within `half_width` of `middle`. A half width of π is the whole circle.
pub data Arc { middle: F64, half_width: F64 }

// The turns that bring `from` within `reach` of `to`. It's none if there are no such turns, or the
// labels differ.
pub fn between(from: Spoke, to: Spoke, reach: F64) -> Arc? {
  gap = (from.radius - to.radius).abs()
  if gap > reach or from.label != to.label { return none }

  middle = to.angle - from.angle
  if from.radius + to.radius <= reach { return Arc { middle, half_width: pi } }

  // At an angle a from the middle, the distance squared is gap² + 4 · radius · radius · sin²(a /
  // 2).
  sine = ((reach - gap) * (reach + gap) / (4.0 * from.radius * to.radius)).sqrt()
  Arc { middle, half_width: if sine < 1.0 { 2.0 * sine.asin() } else { pi } }
}
