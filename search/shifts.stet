// The pairings that keep two rings' spokes in order.

import math { pi, tau }
import ../geometry/ring { rounding }
import ./arcs { Arc }
import ./comparison { Comparison }

// Pairs position 0 with position `first`, and goes round from there by `direction`, which is -1 for
// a reversal. `window` has the turns that keep the anchor near enough.
pub data Shift { size: Size, first: Int, direction: Int, window: Arc }

// A position in each ring.
pub data Pair { source: Int, target: Int }

pub fn Shift.pair_from(self, source: Int) -> Pair {
  Pair { source, target: (@first + @direction * source).floor_mod(@size) }
}

pub fn Shift.pair_onto(self, target: Int) -> Pair {
  Pair { source: (@direction * (target - @first)).floor_mod(@size), target }
}

pub fn Shift.pairing(self) -> List<Int> { List.filled_by(@size, at => @pair_from(at).target) }

// The shifts that could match, with the closest lengths first, and then the smallest turns.
pub fn candidates(comparison: Comparison) -> List<Shift> {
  directions: List<Int> = match comparison.source.kind {
    :polygon | :outline => [1, -1]  // It may be listed in either direction, or cross itself.
    :point_set => [if comparison.is_mirrored { -1 } else { 1 }]
  }

  anchor = comparison.from.spokes[comparison.from.anchor]
  size = comparison.to.spokes.size
  var shifts = List<Shift>(), places = Set<(u64, u64)>()
  for landing, spoke in comparison.to.spokes {
    window = arcs.between(anchor, spoke, comparison.padded_tolerance()) else continue

    // In a point set, points at the same place are interchangeable, so one of them is enough.
    place = (spoke.offset.x.bits(), spoke.offset.y.bits())
    if comparison.source.kind == :point_set and places.has(place) { continue }
    places.add(place)

    for direction in directions {
      first = (landing - direction * comparison.from.anchor).floor_mod(size)
      shifts.push(Shift { size, first, direction, window })
    }
  }

  shifts.sort_by(shift => {
    landing = shift.pair_from(comparison.from.anchor).target
    gap = (comparison.to.spokes[landing].radius - anchor.radius).abs()
    (max(gap, rounding), ((shift.window.middle + pi).floor_mod(tau) - pi).abs())
  })

  shifts
}
