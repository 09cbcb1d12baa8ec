// The pairings that keep two rings' spokes in order.

import ./arcs { Arc }

// Pairs position 0 with position `first`, and goes round from there by `step`, which is -1 for a
// reversal. `window` has the turns that keep the anchor near enough.
pub data Shift { size: Size, first: Int, step: Int, window: Arc }

// A position in each ring.
pub data Pair { source: Int, target: Int }

pub fn Shift.pair_from(self, source: Int) -> Pair {
  Pair { source, target: (@first + @step * source).floor_mod(@size) }
}

pub fn Shift.pair_onto(self, target: Int) -> Pair {
  Pair { source: (@step * (target - @first)).floor_mod(@size), target }
}

pub fn Shift.pairing(self) -> List<Int> { List.filled_by(@size, at => @pair_from(at).target) }
