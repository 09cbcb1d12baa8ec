// A closely traced polygon has too many shifts to average by each. Its listed symmetries won't do
// instead, since a repeat may give a larger group or a smaller move. So this sifts the shifts by
// what averaging could make of them.

part of groups

import ../geometry/ring { Spoke }
import ../search/closest
import ../search/lineup { Lineup }
import ../search/sieve { Sieve }

// On a polygon of several laps, a family's steps differ only in the lap that they lead to. A ring
// has thousands that are all but the same.
const most_sound_steps = 16

// A reversal can only be a half turn, and the closest is the best. The other shifts fall into
// families that have the same cycles. A family is done once it gives a step that doesn't drift, and
// whose order is the length of those cycles.
fn Averager.sifted_rotations(self, take many: Sieve) -> List<Match> {
  var rotations = many.closest_matches(many.shifts.filter(shift => shift.step < 0))
  slides = many.shifts.filter(shift => shift.step > 0)
  for stride, family in slides.group_by(shift => shift.first.gcd(shift.size)) {
    // Averaging gives one radius to a whole cycle.
    if not @can_close(stride, (a, b) => a.radius - b.radius) { continue }

    var sound_count = 0
    for shift in family {
      rotation = many.match_of(shift) else continue
      steps = @steps_from(rotation)
      if not steps.is_empty() { rotations.push(rotation) }

      sound = steps.first_where(
        step => @drift(step.partners, turn_by(tau / F64(step.order))) == 0.0
      ) else continue
      sound_count += 1
      if sound.order * stride == shift.size or sound_count == most_sound_steps { break }
    }
  }

  rotations
}

// Whether moves within the tolerance could close the gap between the anchor and each vertex that's
// a multiple of `stride` places from it.
fn Averager.can_close(self, stride: Int, gap: fn(Spoke, Spoke) -> F64) -> Bool {
  spokes = @around.spokes
  period = stride.gcd(spokes.size)
  for at in @around.anchor % period..spokes.size by period {
    if gap(spokes[@around.anchor], spokes[at]) > 2.0 * (@reach() + rounding) { return false }
  }

  true
}

// The same as `average_with_mirror` on every mirror that fits, up to ties.
fn Averager.average_with_sifted_mirror(self, cyclic: Action, edit many: Sieve) -> Candidate? {
  claim if result is some(made) { @is_met_by(made) }

  // The rotations give each vertex a place, and a mirror takes it on halfway to its partner's
  // image. Its *aim* is the image that would bring it back home, so it moves by half the miss of
  // that.
  places = cyclic.average(@offsets)
  aims = List.filled_by(places.size, i => @offsets[i] * 2.0 - places[i])
  var moves = Lineup(places.map(place => motion.flip_if(true, place)), aims)
  turned = cyclic.generators[0].partners

  // In a random order, few mirrors are the best so far.
  var best: Candidate? = none, limit = 2.0 * (@reach() + rounding)
  for at in closest.scattered(many.shifts.size) {
    shift = many.shifts[at]

    // Each of the group's mirrors has to undo itself. If a pairing doesn't, it merges vertices.
    slips = [
      shift.pair_from(shift.first).target,
      turned[shift.pair_from(turned[shift.first]).target],
    ]

    if slips == [0, 0] {
      if (moves.widest_gap(shift)?.length else 0.0) > limit { continue }
      forecast = many.forecast(shift) else continue
      if moves.widest_miss(shift, forecast.turn).length > limit { continue }
    } else if not @can_close(slips[0].gcd(slips[1]), (a, b) => (a.offset - b.offset).length()) {
      continue
    }

    made = @average_with_mirror(cyclic, [many.match_of(shift) else continue]) else continue
    if made.largest_move == 0.0 { return made }
    if made.largest_move < (best?.largest_move else F64.infinity()) {
      (best, limit) = (made, 2.0 * (made.largest_move / @around.unit - rounding))
    }
  }

  best
}
