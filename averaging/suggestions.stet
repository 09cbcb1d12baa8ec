// The steps that a shape's near symmetries suggest.

import math { tau }
import ../geometry/verify { Match }
import ../search/bands { Bands }
import ./averager { Averager }
import ./cycles { Step }
import ./ranks { largest_miss }

// A rotation suggests an order by its cycles, and another by its angle. That one is for a crowded
// shape, whose cycles may be tangled.
pub fn from_rotation(averager: Averager, rotation: Match) -> List<Step> {
  anchor = averager.around.spokes[averager.around.anchor].index
  var steps: List<Step> = [cycles.smallest_step(rotation, anchor)]
  if (tau / rotation.motion.angle()).round().to_int(2, max(2, averager.offsets.size))
      is some(order) {
    steps.push(Step { order, partners: rotation.partners })
  }

  steps.retain(step => {
    step.order > 1 and largest_miss(averager, step) <= averager.leeway()
  })

  steps
}

// On a dense circle, the smallest rotation moves the points less than noise does, so the search
// leaves it out. This tries each order that the number of points on the rim allows.
pub fn from_rim(averager: Averager) -> List<Step> {
  bands = Bands(averager.around, averager.scaled_tolerance())
  var steps = List<Step>()
  for order in 2..=bands.rim_size {
    if bands.rim_size % order != 0 { continue }

    pairing = bands.pairing(averager.around, false, tau / F64(order))
    step = Step { order, partners: averager.around.partners_in(averager.around, pairing) }
    if largest_miss(averager, step) > averager.scaled_tolerance() { continue }

    // So small a turn fits many curves that aren't round, and regrouping those would be slow to
    // fail.
    if averager.can_be_exact(step) { steps.push(step) }
  }

  steps
}
