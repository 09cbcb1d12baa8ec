// Mends a step's pairing, so that repeating it brings each point home.

import ../search/search { Search }
import ./averager { Averager }
import ./cycles { Step }
import ./ranks
import ./regroup
import ./tighten
import ./untangle

pub type Mending = leave_alone | untangle | regroup

// The mending that suits the steps from a search. A polygon's vertices have to stay in order.
pub fn Mending.after(rotations: Search) -> Mending {
  match rotations {
    :plain_polygon(_) | :sieved_polygon(_) => :leave_alone
    :sparse_set(_) => :untangle
    :dense_set(_) => :regroup
  }
}

pub fn Mending.apply(self, averager: Averager, take step: Step) -> Step? {
  match self {
    :leave_alone => step
    :untangle => untangled(averager, step)
    :regroup => regroup.into_orbits(step, averager.around, averager.padded_tolerance())
  }
}

fn untangled(averager: Averager, take step: Step) -> Step {
  if ranks.drift(averager, step) > 0.0 and ring_shift(averager, step) is some(steady) {
    step.partners = steady
  }

  step.partners = tighten.partners_for(step.turn(), step.partners, averager.around)
  step.partners = untangle.rotation_partners(step, averager.offsets)
  step
}

// Shifts each label's points round the ring by the step's share of their number, which can't drift.
// It's none if that leaves a point far from its partner.
fn ring_shift(averager: Averager, step: Step) -> List<Int>? {
  turn = step.turn()
  var partners = List.filled(step.partners.size, 0)
  for _, spokes in averager.around.spokes.group_by(spoke => copy spoke.label) {
    for at, spoke in spokes {
      partner = spokes[(at + spokes.size / step.order) % spokes.size]
      if (spoke.offset.rotate(turn) - partner.offset).length() > averager.leeway() { return none }
      partners[spoke.index] = partner.index
    }
  }

  partners
}
