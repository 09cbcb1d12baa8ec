// How well a step's pairing suits its turn.

import math { tau }
import ../geometry/motion { Vector }
import ./averager { Averager }
import ./cycles { Step }

pub data Rank { drift: F64, miss: F64 }

pub fn Rank.of(averager: Averager, step: Step) -> Rank {
  Rank { drift: drift(averager, step), miss: largest_miss(averager, step) }
}

// Of the steps of one order, the best drifts least, and then misses least.
pub fn Rank.is_better_than(self, other: Rank) -> Bool {
  (@drift, @miss) < (other.drift, other.miss)
}

pub fn largest_miss(averager: Averager, step: Step) -> F64 {
  (offsets, turn) = (averager.offsets[..], step.turn())
  var largest = 0.0
  for point, partner in step.partners {
    largest = max(largest, (offsets[point].rotate(turn) - offsets[partner]).length())
  }

  largest
}

// How many places a pairing slides round the center, beyond what its turn accounts for. That can
// happen on a dense stroke, and then repeating the pairing never brings a point home.
pub fn drift(averager: Averager, step: Step) -> F64 {
  turn = step.turn()
  var total = 0.0
  for point, partner in step.partners { total += slip(averager, point, partner, turn) }

  (total / tau).abs().round()
}

// The angle from a point, once it's turned, to its partner.
pub fn slip(averager: Averager, point: Int, partner: Int, turn: Vector) -> F64 {
  if not has_direction(averager, point) { return 0.0 }

  (turned, target) = (averager.offsets[point].rotate(turn), averager.offsets[partner])
  turned.cross(target).atan2(turned.dot(target))
}

// The points that have no direction.
pub fn hub(averager: Averager) -> List<Int> {
  points = List.filled_by(averager.offsets.size, point => point)
  points.filter(point => not has_direction(averager, point))
}

// A point that every turn leaves within the tolerance has no direction to speak of.
fn has_direction(averager: Averager, point: Int) -> Bool {
  2.0 * averager.offsets[point].length() > averager.padded_tolerance()
}
