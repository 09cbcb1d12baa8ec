// Chooses the mirror to add to a group of rotations.

import ../geometry/motion
import ../geometry/ring { rounding }
import ../geometry/shape { Shape }
import ../geometry/verify { Match }
import ../search/lineup { Lineup }
import ../search/search { Search }
import ../search/shuffle
import ../search/sieve { Sieve }
import ./averager { Averager }
import ./orbits { Action, Element, Generator }
import ./symmetrized { Candidate }
import ./untangle

// A dense ring has thousands of mirrors that give much the same average, so only the closest are
// tried.
const most_dense_mirrors = 100

// A closely traced polygon has too many mirrors to average by each. Those that `find` lists won't
// do instead, since a repeat may give a larger group or a smaller move. So they stay in a sieve,
// and are sifted by what averaging could make of them.
pub type Mirrors = listed(List<Match>) | in_sieve(Sieve)

pub fn Mirrors.of(shape: Shape, tolerance: F64) -> Mirrors {
  match Search(shape, shape, tolerance, true) {
    :plain_polygon(scan) => :listed(scan.all_matches())
    :sieved_polygon(scan) => :in_sieve(scan.into_sieve())
    :sparse_set(sparse) => :listed(sparse.all_matches())
    :dense_set(dense) => {
      var closest = dense.symmetries()
      closest.sort_by(mirror => mirror.error)
      closest.truncate(most_dense_mirrors)
      :listed(closest)
    }
  }
}

// Adds a mirror to a cyclic action. Of those that work, it takes the one that moves points least.
pub fn Mirrors.best_average(edit self, averager: Averager, cyclic: Action) -> Candidate? {
  claim if result is some(made) { averager.is_met_by(made) }

  match edit self {
    :listed(listed) => best_listed(averager, cyclic, listed)
    :in_sieve(sieve) => best_sifted(averager, cyclic, edit sieve)
  }
}

fn best_listed(averager: Averager, cyclic: Action, mirrors: [Match]) -> Candidate? {
  claim if result is some(made) { averager.is_met_by(made) }

  turned = cyclic.generators[0].partners
  var best: Candidate? = none
  for mirror in mirrors {
    partners = match averager.shape.kind {
      :polygon | :outline => mirror.partners
      :point_set => untangle.mirror_partners(mirror, turned, averager.offsets)
    }

    element = Element { steps: 0, is_mirrored: true }
    generators = cyclic.generators + [Generator { element, partners }]
    action = Action { order: cyclic.order, generators, mirror_turn: mirror.motion.turn }
    made = averager.average(action, :dihedral(action.order)) else continue
    if made.largest_move == 0.0 { return made }
    if made.largest_move < (best?.largest_move else F64.infinity()) { best = made }
  }

  best
}

// The same as `best_listed` on every mirror that fits, up to ties.
fn best_sifted(averager: Averager, cyclic: Action, edit sieve: Sieve) -> Candidate? {
  claim if result is some(made) { averager.is_met_by(made) }

  // The rotations give each vertex a place, and a mirror takes it on halfway to its partner's
  // image. Its *aim* is the image that would bring it back home, so it moves by half the miss of
  // that.
  places = cyclic.average(averager.offsets)
  aims = List.filled_by(places.size, i => averager.offsets[i] * 2.0 - places[i])
  var moves = Lineup(places.map(place => motion.flip_if(true, place)), aims)
  turned = cyclic.generators[0].partners

  // In a random order, few mirrors are the best so far.
  var best: Candidate? = none, limit = averager.widest_closable()
  for at in shuffle.indexes(sieve.shifts.size) {
    shift = sieve.shifts[at]

    // Each of the group's mirrors has to undo itself. If a pairing doesn't, it merges vertices.
    slips = [
      shift.pair_from(shift.first).target,
      turned[shift.pair_from(turned[shift.first]).target],
    ]

    if slips == [0, 0] {
      if (moves.widest_gap(shift)?.length else 0.0) > limit { continue }
      forecast = sieve.forecast(shift) else continue
      if moves.widest_miss(shift, forecast.turn).length > limit { continue }
    } else if not can_close(averager, slips[0].gcd(slips[1])) {
      continue
    }

    made = best_listed(averager, cyclic, [sieve.match_of(shift) else continue]) else continue
    if made.largest_move == 0.0 { return made }
    if made.largest_move < (best?.largest_move else F64.infinity()) {
      (best, limit) = (made, 2.0 * (made.largest_move / averager.around.unit - rounding))
    }
  }

  best
}

// Whether moves within the tolerance could close the gap between the anchor and each vertex that's
// a multiple of `stride` places from it.
fn can_close(averager: Averager, stride: Int) -> Bool {
  (offsets, anchor) = (averager.offsets[..], averager.around.anchor)
  period = stride.gcd(offsets.size)
  for at in anchor % period..offsets.size by period {
    if (offsets[anchor] - offsets[at]).length() > averager.widest_closable() { return false }
  }

  true
}
