// A closely traced polygon has too many shifts to average by each. Its listed symmetries won't do
// instead, since a repeat may give a larger group or a smaller move. So this sifts its mirrors by
// what averaging could make of them, and steps.stet does the same for its rotations.

part of groups

import ../search/lineup { Lineup }
import ../search/shuffle
import ../search/sieve { Sieve }

// Two vertices that may each move by the tolerance can close a gap of twice that.
fn Averager.widest_closable(self) -> F64 { 2.0 * @padded_tolerance() }

// Whether moves within the tolerance could close the gap between the anchor and each vertex that's
// a multiple of `stride` places from it.
fn Averager.can_close(self, stride: Int) -> Bool {
  period = stride.gcd(@offsets.size)
  for at in @around.anchor % period..@offsets.size by period {
    if (@offsets[@around.anchor] - @offsets[at]).length() > @widest_closable() { return false }
  }

  true
}

// The same as `average_with_mirror` on every mirror that fits, up to ties.
fn Averager.average_with_sifted_mirror(self, cyclic: Action, edit many: Sieve) -> Candidate? {
  claim if result is some(made) { @is_met_by(made) }

  // The rotations give each vertex a place, and a mirror takes it on halfway to its partner's
  // image. Its *aim* is the image that would bring it back home, so it moves by half the miss of
  // that.
  places = cyclic.average(@offsets)
  aims = List.filled_by(places.size, i => @offsets[i] * 2.0 - places[i])
  var moves = Lineup(places.map(place => motion.flip_if(true, place)), aims)
  turned = cyclic.generators[0].partners

  // In a random order, few mirrors are the best so far.
  var best: Candidate? = none, limit = @widest_closable()
  for at in shuffle.indexes(many.shifts.size) {
    shift = many.shifts[at]

    // Each of the group's mirrors has to undo itself. If a pairing doesn't, it merges vertices.
    slips = [
      shift.pair_from(shift.first).target,
      turned[shift.pair_from(turned[shift.first]).target],
    ]

    if slips == [0, 0] {
      if (moves.widest_gap(shift)?.length else 0.0) > limit { continue }
      forecast = many.forecast(shift) else continue
      if moves.widest_miss(shift, forecast.turn).length > limit { continue }
    } else if not @can_close(slips[0].gcd(slips[1])) {
      continue
    }

    made = @average_with_mirror(cyclic, [many.match_of(shift) else continue]) else continue
    if made.largest_move == 0.0 { return made }
    if made.largest_move < (best?.largest_move else F64.infinity()) {
      (best, limit) = (made, 2.0 * (made.largest_move / @around.unit - rounding))
    }
  }

  best
}
