// Tries each shift in turn, and pairs the spokes in the order of the rings.

import ../geometry/motion { Vector, turn_by }
import ../geometry/verify { Match }
import ./arcs { Arc }
import ./comparison { Comparison }
import ./shifts { Pair, Shift, candidates }
import ./sieve { Sieve }
import ./suspects { Suspects }

// Up to either of these, it's quick enough to try every shift.
const few_shifts = 64
const few_pairs = 4_000_000

// A flaw seldom spares this many shifts of a very regular shape.
const few_spared = 5

pub type Scan {
  pub readonly comparison: Comparison,
  shifts: List<Shift>,  // These haven't been tried yet. The likeliest is last.
  suspects: Suspects,   // This has just the pair that ended the last walk round the rings.
}

pub fn Scan.new(take comparison: Comparison) -> Scan {
  claim identical(result.comparison, comparison)

  Scan { shifts: candidates(comparison).reversed(), suspects: Suspects(1), comparison }
}

// Whether there are too many shifts to make a match of each.
pub fn Scan.is_too_long(self) -> Bool {
  @shifts.size > few_shifts and @shifts.size * @comparison.to.spokes.size > few_pairs
}

// If there are too many shifts, this drops those that don't fit until a few have been spared. Where
// a flaw rules out the rest, that's quicker than making a sieve.
pub fn Scan.weed_out(edit self) {
  claim identical(@comparison, old @comparison)

  if not @is_too_long() { return }

  var spared = List<Shift>()
  while spared.size < few_spared and @next_shift() is some(shift) {
    if @could_fit(shift) { spared.push(shift) }
  }

  @shifts.append(spared.reversed())
}

// A sieve for the shifts that haven't been tried.
pub fn Scan.into_sieve(take self) -> Sieve {
  claim identical(result.comparison, @comparison)

  Sieve(@comparison, @shifts.reversed())
}

pub fn Scan.next_shift(edit self) -> Shift? { @shifts.pop() }

// The match of the likeliest shift that has one.
pub fn Scan.any_match(take self) -> Match? {
  claim if result is some(found) { (old @comparison).is_met_by(found) }

  while @next_shift() is some(shift) {
    if @match_of(shift) is some(found) { return found }
  }

  none
}

// The same, for a scan that's too long. The likeliest shift usually fits, which saves making the
// sieve.
pub fn Scan.any_match_by_sieve(take self) -> Match? {
  claim if result is some(found) { (old @comparison).is_met_by(found) }

  if @next_shift() is some(shift) and @match_of(shift) is some(found) { return found }
  @into_sieve().any_match()
}

pub fn Scan.all_matches(take self) -> List<Match> {
  claim every found in result { (old @comparison).is_met_by(found) }

  var matches = List<Match>()
  while @next_shift() is some(shift) {
    if @match_of(shift) is some(found) { matches.push(found) }
  }

  matches
}

pub fn Scan.match_of(edit self, shift: Shift) -> Match? {
  if @could_fit(shift) { @comparison.fit(shift.pairing()) } else { none }
}

// It stops early at a pair that no turn in the window could bring together.
fn Scan.could_fit(edit self, shift: Shift) -> Bool {
  size = @comparison.from.spokes.size
  turn = turn_by(shift.window.middle)
  if @suspects.rule_out(shift, pair => @is_hopeless(pair, turn, shift.window)) { return false }

  // A flaw that spoils a run of pairs spoils nearly the same run at the next shift, so the walk
  // goes out from the suspect in both directions.
  start = @suspects.latest()?.source else 0
  for count in 0..size {
    away = if count % 2 == 0 { count / 2 } else { size - (count + 1) / 2 }
    pair = shift.pair_from((start + away) % size)
    if @is_hopeless(pair, turn, shift.window) {
      @suspects.add(pair)
      return false
    }
  }

  true
}

// `turn` is the middle of the window.
fn Scan.is_hopeless(self, pair: Pair, turn: Vector, window: Arc) -> Bool {
  spoke = @comparison.from.spokes[pair.source]
  partner = @comparison.to.spokes[pair.target]
  tolerance = @comparison.padded_tolerance()
  miss = (spoke.offset.rotate(turn) - partner.offset).length()
  miss > tolerance + spoke.radius * window.half_width
    or (spoke.radius - partner.radius).abs() > tolerance
    or spoke.label != partner.label
}
