// Points that lie on circles about the center can be paired just by their order round it, as a
// polygon's vertices are.

import math { tau }
import ../geometry/ring { Ring }

// A point set's spokes, split by label and into circles. Each band holds positions in the ring, in
// order of angle. `rim_size` is the size of the one that has the anchor.
pub type Bands { bands: List<List<Int>>, pub readonly rim_size: Int }

// The tolerance is in the ring's unit.
pub fn Bands.new(around: Ring, tolerance: F64) -> Bands {
  // Noise of a quarter of the tolerance can't leave a wider gap than this among one circle's radii.
  widest_gap = tolerance / 2.0
  spokes = around.spokes
  outward =
    List.filled_by(spokes.size, at => at).sorted_by(at => (spokes[at].label, spokes[at].radius))

  var bands = List<List<Int>>(), start = 0
  for end in 1..outward.size {
    (inner, outer) = (spokes[outward[end - 1]], spokes[outward[end]])
    if inner.label != outer.label or outer.radius - inner.radius > widest_gap {
      bands.push(outward[start..end].sorted())
      start = end
    }
  }

  bands.push(outward[start..].sorted())
  rim_size =
    bands.first_where(band => band.has(around.anchor))?.size else panic("a spoke has a band")
  Bands { bands, rim_size }
}

// Gives each position in the ring a partner's. It shifts each band by the number of places that
// comes nearest to a turn by `angle`, after a flip over the x axis if `is_mirrored`.
pub fn Bands.pairing(self, around: Ring, is_mirrored: Bool, angle: F64) -> List<Int> {
  spokes = around.spokes
  var partners = List.filled(spokes.size, 0)
  for band in @bands {
    // Each place that a band is shifted by adds a whole lap to the sum of its angles. A flip
    // negates that sum.
    lost = if is_mirrored { 2.0 * band.sum(at => spokes[at].angle) } else { 0.0 }
    shift =
      ((F64(band.size) * angle - lost) / tau).round().to_int() else panic("an angle is finite")
    for rank, at in band {
      unshifted = if is_mirrored { band.size - 1 - rank } else { rank }
      partners[at] = band[(unshifted + shift).floor_mod(band.size)]
    }
  }

  partners
}
