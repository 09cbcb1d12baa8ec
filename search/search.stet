// Looks for the shifts and reversals of one ring that match another.
//
// Any match lands the source's anchor on a spoke with the same label and about the same length, so
// there's a candidate for each such spoke. A dense point set has too many, and dense.stet searches
// that. So does a closely traced polygon, which sieve.stet searches.

import math { pi, tau }
import ../geometry/motion { Motion, Vector, turn_by }
import ../geometry/ring { rounding }
import ../geometry/shape { Shape }
import ../geometry/verify { Match }
import ./arcs { Arc }
import ./comparison { Comparison }
import ./dense
import ./matcher { Matcher }
import ./shifts { Pair, Shift }
import ./sieve { Sieve }
import ./suspects { Suspects }

// Up to either of these, it's quick enough to try every shift.
const few_shifts = 64
const few_pairs = 4_000_000

// A flaw seldom spares this many shifts of a very regular shape.
const few_spared = 5

// Finds the matches from one shape to another. Two of them may have nearly the same motion.
pub type Search {
  comparison: Comparison,
  shifts: List<Shift>,               // These haven't been tried yet. The likeliest is last.
  suspects: Suspects = Suspects(1),  // This is the pair that ended the last walk round the rings.

  matcher: Matcher? = none,  // A polygon has none, since its vertices have to stay in order.

  // No two of a point set's targets are closer than this, unless their labels differ.
  spacing: F64 = F64.infinity(),

  // The same, for a dense set alone, and with a stack of targets counted as one.
  dense_spacing: F64? = none,
}

pub fn Search.new(source: Shape, target: Shape, tolerance: F64, is_mirrored: Bool) -> Search {
  require source.kind == target.kind, source.points.size == target.points.size

  claim result.is_for(source, target, tolerance, is_mirrored)

  comparison = Comparison(source, target, tolerance, is_mirrored)
  shifts = shifts_for(comparison).reversed()
  if source.kind == :polygon {
    var in_order = Search { comparison, shifts }
    if in_order.needs_sieve() { in_order.weed_out() }
    return in_order
  }

  var matcher = Matcher(comparison.from.spokes, comparison.to.spokes)
  spacing = matcher.spacing(comparison.to.spokes, 4.0 * comparison.scaled_tolerance() + rounding)
  dense_spacing = if spacing < comparison.scaled_tolerance() {
    dense.spacing_if_dense(comparison)
  } else {
    none
  }

  Search { comparison, shifts, matcher, spacing, dense_spacing }
}

spec fn Search.is_for(
  self,
  source: Shape,
  target: Shape,
  tolerance: F64,
  is_mirrored: Bool,
) -> Bool {
  identical(@comparison.source, source)
    and identical(@comparison.target, target)
    and identical(@comparison.tolerance, tolerance)
    and @comparison.is_mirrored == is_mirrored
}

pub fn Search.is_dense(self) -> Bool { @dense_spacing is not none }

// Whether this is a polygon with too many shifts to make a match of each.
pub fn Search.needs_sieve(self) -> Bool {
  @comparison.source.kind == :polygon
    and @shifts.size > few_shifts
    and @shifts.size * @comparison.to.spokes.size > few_pairs
}

// Drops shifts until a few have been spared. If a flaw rules out the rest, that's quicker than
// sifting them.
fn Search.weed_out(edit self) {
  claim identical(@comparison, old @comparison)

  var spared = List<Shift>()
  while spared.size < few_spared and @shifts.pop() is some(shift) {
    if @could_fit(shift) { spared.push(shift) }
  }

  @shifts.append(spared.reversed())
}

pub fn Search.sieve(take self) -> Sieve {
  claim identical(result.comparison, @comparison)

  Sieve(@comparison, @shifts.reversed())
}

// The match of the next shift that has one.
fn Search.next(edit self) -> Match? {
  claim identical(@comparison, old @comparison)
  claim if result is some(found) { @comparison.is_met_by(found) }

  while @shifts.pop() is some(shift) {
    if @match_at(shift) is some(found) { return found }
  }

  none
}

fn Search.rest(edit self) -> List<Match> {
  claim every found in result { (old @comparison).is_met_by(found) }

  var matches = List<Match>()
  while @next() is some(found) { matches.push(found) }

  matches
}

// For a dense set, the search for matches whose error is under an eighth of its spacing. The set
// isn't dense at that tolerance, so none of those is missed.
fn Search.for_close_matches(self) -> Search? {
  claim if result is some(close) {
    every found: Match {
      if close.comparison.is_met_by(found) { @comparison.is_met_by(found) }
    }
  }

  close = ((try @dense_spacing) / 8.0 + 2.0 * rounding) * @comparison.to.unit
  tolerance = if close < @comparison.tolerance { close } else { @comparison.tolerance }
  Search(@comparison.source, @comparison.target, tolerance, @comparison.is_mirrored)
}

// One match, if there's any.
pub fn Search.any_match(take self) -> Match? {
  claim if result is some(found) { (old @comparison).is_met_by(found) }

  if @needs_sieve() {
    // The likeliest shift usually fits, which saves making the sieve.
    if @shifts.pop() is some(shift) and @match_at(shift) is some(found) { return found }
    return @sieve().any_match()
  }

  var close = @for_close_matches() else return @next()
  close.next() else dense.best_match(@comparison)
}

// The source and the target have to be the same shape.
pub fn Search.symmetries(take self) -> List<Match> {
  claim every found in result { (old @comparison).is_met_by(found) }

  if @needs_sieve() {
    var many = @sieve()
    return many.closest_matches(many.shifts)
  }

  var close = @for_close_matches() else return @rest()
  var matches = close.rest()
  matches.append(dense.other_symmetries(@comparison, matches))
  matches
}

// Every match that the search finds from a shape to itself.
pub fn self_matches(shape: Shape, tolerance: F64, is_mirrored: Bool) -> List<Match> {
  claim every found in result {
    found.pairs_points(shape, shape, tolerance) and found.motion.is_mirrored == is_mirrored
  }

  Search(shape, shape, tolerance, is_mirrored).symmetries()
}

// Matches two listings of the very same points. A Search can miss that if the tolerance is finer
// than rounding, since a ring doesn't tell apart points that are so close.
pub fn match_in_place(source: Shape, target: Shape, tolerance: F64) -> Match? {
  require source.points.size == target.points.size

  ranked = in_sorted_order(target)
  var partners = List.filled(ranked.size, 0)
  for rank, index in in_sorted_order(source) { partners[index] = ranked[rank] }

  verify.check(source, target, tolerance, Motion.identity(), partners)
}

fn in_sorted_order(shape: Shape) -> List<Int> {
  List.filled_by(shape.points.size, index => index).sorted_by(index => {
    (shape.points[index].x, shape.points[index].y, shape.points[index].label[..])
  })
}

// The shifts that could match, with the closest lengths first, and then the smallest turns.
fn shifts_for(comparison: Comparison) -> List<Shift> {
  steps: List<Int> = match comparison.source.kind {
    :polygon | :outline => [1, -1]  // It may be listed in either direction, or cross itself.
    :point_set => [if comparison.is_mirrored { -1 } else { 1 }]
  }

  anchor = comparison.from.spokes[comparison.from.anchor]
  size = comparison.to.spokes.size
  var shifts = List<Shift>(), places = Set<(u64, u64)>()
  for landing, spoke in comparison.to.spokes {
    window = arcs.between(anchor, spoke, comparison.padded_tolerance()) else continue

    // In a point set, points at the same place are interchangeable, so one of them is enough.
    place = (spoke.offset.x.bits(), spoke.offset.y.bits())
    if comparison.source.kind == :point_set and places.has(place) { continue }
    places.add(place)

    for step in steps {
      first = (landing - step * comparison.from.anchor).floor_mod(size)
      shifts.push(Shift { size, first, step, window })
    }
  }

  shifts.sort_by(shift => {
    landing = shift.pair_from(comparison.from.anchor).target
    gap = (comparison.to.spokes[landing].radius - anchor.radius).abs()
    (max(gap, rounding), ((shift.window.middle + pi).floor_mod(tau) - pi).abs())
  })

  shifts
}

// Going by the rings' order is fast, but it may pair a point with the farther of two partners.
fn Search.match_at(edit self, shift: Shift) -> Match? {
  may_have_two_partners = @spacing < 2.0 * @comparison.scaled_tolerance() + rounding
  in_order = if may_have_two_partners { none } else { @match_in_order(shift) }
  found = in_order else return @match_by_nearness(shift.window)

  // At another turn in the window, there can only be a closer pairing if two targets are within
  // four times this error of each other.
  if 4.0 * found.error / @comparison.from.unit <= @spacing { return found }

  rival = @match_by_nearness(shift.window) else return found
  if rival.error < found.error { rival } else { found }
}

// Pairs the spokes in the order of the rings.
fn Search.match_in_order(edit self, shift: Shift) -> Match? {
  if @could_fit(shift) { @comparison.fit(shift.pairing()) } else { none }
}

// It stops early at a pair that no turn in the window could bring together.
fn Search.could_fit(edit self, shift: Shift) -> Bool {
  size = @comparison.from.spokes.size
  turn = turn_by(shift.window.middle)
  if @suspects.rule_out(shift, pair => @is_hopeless(pair, turn, shift.window)) { return false }

  // A flaw that spoils a run of pairs spoils nearly the same run at the next shift, so the walk
  // goes out from the suspect in both directions.
  start = @suspects.latest()?.source else 0
  for count in 0..size {
    away = if count % 2 == 0 { count / 2 } else { size - (count + 1) / 2 }
    pair = shift.pair_from((start + away) % size)
    if @is_hopeless(pair, turn, shift.window) {
      @suspects.add(pair)
      return false
    }
  }

  true
}

// `turn` is the middle of the window.
fn Search.is_hopeless(self, pair: Pair, turn: Vector, window: Arc) -> Bool {
  spoke = @comparison.from.spokes[pair.source]
  partner = @comparison.to.spokes[pair.target]
  tolerance = @comparison.padded_tolerance()
  miss = (spoke.offset.rotate(turn) - partner.offset).length()
  miss > tolerance + spoke.radius * window.half_width
    or (spoke.radius - partner.radius).abs() > tolerance
    or spoke.label != partner.label
}

fn Search.match_by_nearness(edit self, window: Arc) -> Match? {
  edit matcher = @matcher else return none
  matcher.match_in(@comparison, window)
}
