// The search stops at any pairing that's within the tolerance. In a crowded point set, the errors
// of a loose one add up as a rotation is repeated, so it's tightened before it's used for
// averaging.

import ../geometry/motion { Vector }
import ../geometry/ring { Ring }
import ../search/pool { Pool }

// Swaps partners for as long as that lowers the sum of the squared errors of `turn`.
pub fn partners_for(turn: Vector, take partners: List<Int>, around: Ring) -> List<Int> {
  spokes = around.by_index()
  targets = Pool(spokes)
  images = spokes.map(spoke => spoke.offset.rotate(turn))

  var source_of = List.filled(partners.size, 0)
  for source, target in partners { source_of[target] = source }

  var pending = List.filled_by(partners.size, source => source)
  while pending.pop() is some(source) {
    own = partners[source]
    miss = (images[source] - spokes[own].offset).length()

    // Without the margin, rounding could let in every point that's stacked on its own partner.
    nearer = targets.all_near(spokes[source].label, images[source], max(miss - ring.rounding, 0.0))

    // This is half of what a swap would take off the sum.
    gains = nearer.map(target => {
      (images[source] - images[source_of[target]]).dot(spokes[target].offset - spokes[own].offset)
    })

    best = gains.find_max_by(gain => gain) else continue
    if gains[best] <= ring.rounding * miss { continue }

    other = source_of[nearer[best]]
    partners.swap(source, other)
    source_of.swap(own, nearer[best])
    pending.extend([source, other])
  }

  partners
}
