// Searches a polygon that has many shifts, as a closely traced one does.
//
// Each of its symmetries fits by a whole run of shifts, and nearly all of those are repeats. Making
// a match of each would take quadratic time and memory. So this judges a shift by a few suspect
// pairs, then by quick passes, and only makes a match of one that could still be listed.

import ../geometry/motion { Vector, turn_by }
import ../geometry/ring { Spoke, rounding }
import ../geometry/verify { Match }
import ./arcs { Arc }
import ./comparison { Comparison }
import ./lineup { Lineup }
import ./shifts { Pair, Shift }

pub type Sieve {
  pub readonly comparison: Comparison,
  pub readonly shifts: List<Shift>,  // The likeliest is first.
  lineup: Lineup,

  // The positions in each ring whose label isn't the anchor's.
  source_marks: List<Int>,
  target_marks: List<Int>,
}

// The turn and the error of a shift's match, up to rounding. The error is in the rings' unit.
pub data Forecast { turn: Vector, error: F64 }

// Shift `at` has an error of at least `error`. If its `turn` is known, it has just that error.
type Lead { at: Int, error: F64 = 0.0, turn: Vector? = none }

pub fn Sieve.new(take comparison: Comparison, take shifts: List<Shift>) -> Sieve {
  claim identical(result.comparison, comparison)

  (from, to) = (comparison.from.spokes[..], comparison.to.spokes[..])
  label = from[comparison.from.anchor].label
  Sieve {
    lineup: Lineup(from.map(spoke => spoke.offset), to.map(spoke => spoke.offset)),
    source_marks: marks_in(from, label),
    target_marks: marks_in(to, label),
    comparison,
    shifts,
  }
}

fn marks_in(spokes: [Spoke], usual: Str) -> List<Int> {
  List.filled_by(spokes.size, at => at).filter(at => spokes[at].label != usual)
}

// The match of the likeliest shift that has one.
pub fn Sieve.any_match(take self) -> Match? {
  claim if result is some(found) { (old @comparison).is_met_by(found) }

  for shift in copy @shifts {
    if @match_of(shift) is some(found) { return found }
  }

  none
}

pub fn Sieve.match_of(edit self, shift: Shift) -> Match? {
  claim identical(@comparison, old @comparison)
  claim if result is some(found) { @comparison.is_met_by(found) }

  if @forecast(shift) is none { none } else { @comparison.fit(shift.pairing()) }
}

// The matches of these shifts, apart from those that repeat a closer one. It always follows the
// lead with the least error, so no match that it has made can turn out to be a repeat.
pub fn Sieve.closest_matches(edit self, shifts: [Shift]) -> List<Match> {
  claim every found in result { (old @comparison).is_met_by(found) }

  var leads = Heap<Lead>(), matches = List<Match>()
  for at in 0..shifts.size { leads.push(Lead { at }, is_closer) }

  while leads.pop(is_closer) is some(lead) {
    shift = shifts[lead.at]
    if lead.turn is some(turn) {
      if @has_one_near(matches, turn, 2.0 * lead.error + rounding) { continue }
      if @comparison.fit(shift.pairing()) is some(found) { matches.push(found) }
    } else if @follow(lead, shift, matches) is some(surer) {
      leads.push(surer, is_closer)
    }
  }

  matches
}

fn is_closer(a: Lead, b: Lead) -> Bool {
  (max(a.error, rounding), a.at) < (max(b.error, rounding), b.at)
}

// Learns more about a lead. It's none if its shift doesn't fit, or is sure to repeat a match.
fn Sieve.follow(edit self, lead: Lead, shift: Shift, matches: [Match]) -> Lead? {
  if @lineup.widest_gap(shift) is some(gap) {
    least = max(lead.error, gap.length)
    if least > @comparison.padded_tolerance() { return none }

    anchor = shift.pair_from(@comparison.from.anchor)
    if [gap.pair, anchor].any(pair => @shows_repeat(pair, least, matches)) { return none }
    if least > lead.error + rounding { return Lead { ..lead, error: least } }
  }

  Forecast { turn, error } = try @forecast(shift)
  Lead { ..lead, error, turn }
}

// Whether every motion that fits this pair, with an error of `least` or more, repeats a match.
fn Sieve.shows_repeat(self, pair: Pair, least: F64, matches: [Match]) -> Bool {
  (from, to) = (@comparison.from.spokes[pair.source], @comparison.to.spokes[pair.target])
  gap = (from.radius - to.radius).abs()
  leverage = @comparison.from.radius() / (from.radius * to.radius).sqrt()
  if not (leverage < 2.0) { return false }

  // At the rim, a motion with the error e is within leverage · √(e² - gap²) of the turn that lines
  // the pair up, and repeats any match within 2e. This is the error that leaves least to spare.
  error = max(least, 2.0 * gap / (4.0 - leverage * leverage).sqrt())
  spare = 2.0 * error - leverage * (error * error - gap * gap).sqrt()
  @has_one_near(matches, turn_by(to.angle - from.angle), spare)
}

// Whether one of the matches is within `distance` of a turn, at the rim.
fn Sieve.has_one_near(self, matches: [Match], turn: Vector, distance: F64) -> Bool {
  limit = (distance / @comparison.from.radius()).powi(2)
  matches.any(found => (found.motion.turn - turn).length_squared() <= limit)
}

// The farthest apart that a turn leaves one of a shift's pairs, or none if that's over `limit`.
pub fn Sieve.miss_within(edit self, limit: F64, shift: Shift, turn: Vector) -> F64? {
  (from, to) = (@comparison.from.spokes[..], @comparison.to.spokes[..])
  is_ruled_out = @lineup.suspects.rule_out(shift, pair => {
    (from[pair.source].offset.rotate(turn) - to[pair.target].offset).length() > limit
  })

  if is_ruled_out { return none }

  miss = @lineup.widest_miss(shift, turn).length
  if miss <= limit { miss } else { none }
}

// What `Comparison.fit` would make of a shift, in a small share of the time.
pub fn Sieve.forecast(edit self, shift: Shift) -> Forecast? {
  var allowed: List<Arc> = [shift.window]
  for pair in @lineup.suspects.pairs_in(shift) { allowed.push(try @turns_for(pair)) }

  var common = try arcs.common(allowed)
  if @mislabeled(shift) is some(pair) {
    @lineup.suspect(pair)
    return none
  }

  best = @lineup.least_squares_turn(shift)
  var miss = @lineup.widest_miss(shift, best)
  if miss.length <= @comparison.padded_tolerance() {
    return Forecast { turn: best, error: miss.length }
  }

  // The match would have the middle of the turns that fit every pair. A few pairs decide those, so
  // this adds the worst at each end until there's none that misses.
  loop {
    count = allowed.size
    for side in [-1.0, 1.0, 0.0] {
      miss = @lineup.widest_miss(shift, turn_by(common.middle + side * common.half_width))
      if miss.length > @comparison.padded_tolerance() + rounding {
        allowed.push_unique(try @turns_for(miss.pair))
      }
    }

    if allowed.size == count {
      return Forecast { turn: turn_by(common.middle), error: miss.length }
    }

    common = try arcs.common(allowed)
  }
}

fn Sieve.turns_for(self, pair: Pair) -> Arc? {
  arcs.between(
    @comparison.from.spokes[pair.source],
    @comparison.to.spokes[pair.target],
    @comparison.padded_tolerance(),
  )
}

fn Sieve.mislabeled(self, shift: Shift) -> Pair? {
  (from, to) = (@comparison.from.spokes[..], @comparison.to.spokes[..])
  marked =
    @source_marks.map(at => shift.pair_from(at)) + @target_marks.map(at => shift.pair_onto(at))
  marked.first_where(pair => from[pair.source].label != to[pair.target].label)
}
