// Pairs two point sets by nearness. Noise can reorder spokes that have nearly the same angle, and
// then no shift of one ring lines up with the other.

import ../geometry/motion { Vector, turn_by }
import ../geometry/ring { Spoke, rounding }
import ../geometry/verify { Match }
import ./arcs { Arc }
import ./comparison { Comparison }
import ./pool { Pool }
import ./shuffle

// Spokes are named by their positions in the rings. The state is kept between calls, so that ruling
// out a turn needn't cost a pass over the ring.
pub type Matcher {
  // Every source that isn't paired is waiting, and those likeliest to rule out a turn are last,
  // such as the one that ruled out the turn before. A source is moved up by listing it again.
  waiting: List<Int>,
  paired: List<Int> = [],
  is_paired: List<Bool>,

  shortages: List<Shortage> = [],  // These are from the latest window.
  all_sources: Pool,

  partner_of: List<Int>,  // This is by source, and only means anything for one that's paired.
  source_of: List<Int>,   // This is its inverse.

  unpaired: Pool,   // The targets that no source has.
  unvisited: Pool,  // All the targets, except while a search is under way.

  pub readonly visit_count: Int = 0,  // How often a source has looked for a target.
}

// A place where a source found no target to spare.
type Shortage { label: Text, place: Vector }

// A source that's reached while making room for another. The one at `asked_by` in the same list
// could use this one's partner.
type Visit { source: Int, asked_by: Int? }

type Outcome = paired(List<Int>) | crowded(Crowd)

// Some sources, and all the targets in their reach, which are too few to go round.
type Crowd { sources: List<Int>, targets: List<Int> }

pub fn Matcher.new(sources: [Spoke], targets: [Spoke]) -> Matcher {
  full = Pool(targets)
  blank = List.filled(targets.size, 0)
  waiting = List.filled_by(targets.size, at => at)
  Matcher {
    waiting,
    is_paired: List.filled(sources.size, false),
    all_sources: Pool(sources),
    partner_of: blank,
    source_of: blank,
    unpaired: full,
    unvisited: full,
  }
}

// A matcher for dense sets, where pairing the sources in order along a curve would make ever longer
// chains. For others, the ring's order is faster, since it suits the cache.
pub fn Matcher.shuffled(comparison: Comparison) -> Matcher {
  var matcher = Matcher(comparison.from.spokes, comparison.to.spokes)
  matcher.waiting = shuffle.indexes(matcher.waiting.size)
  matcher
}

// The least distance between two targets with the same label, or `limit` if that's less.
pub fn Matcher.spacing(edit self, targets: [Spoke], limit: F64) -> F64 {
  var least = limit
  for at, spoke in targets {
    @unpaired.take_out(at)
    neighbor = @unpaired.nearest(spoke.label, spoke.offset, least)
    @unpaired.put_back(at)
    if neighbor is some(other) { least = (targets[other].offset - spoke.offset).length() }
  }

  least
}

// Finds a pairing at some turn in the window, trying its middle first, and fits a motion to it.
pub fn Matcher.match_in(edit self, comparison: Comparison, window: Arc) -> Match? {
  claim if result is some(found) { comparison.is_met_by(found) }

  // A pairing at the very edge of the tolerance may fail verification and hide one that's safely
  // inside it, so the second try stays clear of the edge.
  for reach in [comparison.padded_tolerance(), comparison.scaled_tolerance() - 2.0 * rounding] {
    if reach < 0.0 { break }

    pairing = try @pair(comparison.from.spokes, comparison.to.spokes, window, reach)
    if comparison.fit(pairing) is some(found) { return found }
  }

  none
}

// Finds a pairing at some turn in the window, if there is one with every source within `reach` of
// its partner. To be sure of that, it accepts pairs that are beyond reach by a rounding error.
fn Matcher.pair(
  edit self,
  sources: [Spoke],
  targets: [Spoke],
  window: Arc,
  reach: F64,
) -> List<Int>? {
  @part_where((_, _) => true)  // Starting afresh lets each source have its nearest target.
  @revisit_shortages(window, reach)
  if @pair_at(sources, targets, window.middle, reach + rounding) is :paired(pairing) {
    return pairing
  }

  var swept = 0.0
  while swept <= window.width() {
    match take @pair_at(sources, targets, window.start() + swept, reach + rounding) {
      :paired(pairing) => return pairing
      :crowded(crowd) => {
        // No turn can work until one of the crowd comes in reach of a new target.
        for target in crowd.targets { @unvisited.take_out(target) }
        openings =
          crowd.sources.map(at => @next_opening(sources[at], targets, window, swept, reach))
        for target in crowd.targets { @unvisited.put_back(target) }

        swept = openings.min() else panic("a crowd has a source")
      }
    }
  }

  none
}

// Moves up the sources that this window brings to the last one's shortages. A flaw among the
// targets rules out each window by a different source, but always at the same place.
fn Matcher.revisit_shortages(edit self, window: Arc, reach: F64) {
  back = turn_by(-window.middle)
  for shortage in replace(edit @shortages, []) {
    range = reach + shortage.place.length() * window.half_width
    @waiting.append(@all_sources.all_near(shortage.label, shortage.place.rotate(back), range))
  }
}

// How far into the window, beyond `swept`, the source first comes in reach of an unvisited target.
// It's past the window's end if that never happens.
fn Matcher.next_opening(
  self,
  source: Spoke,
  targets: [Spoke],
  window: Arc,
  swept: F64,
  reach: F64,
) -> F64 {
  half_left = (window.width() - swept) / 2.0
  halfway = source.offset.rotate(turn_by(window.start() + swept + half_left))
  range = reach + rounding + source.radius * half_left

  var first = F64.infinity()
  for target in @unvisited.all_near(source.label, halfway, range) {
    arc = arcs.between(source, targets[target], reach) else continue
    opening = arc.start_past(window)
    if opening > swept { first = min(first, opening) }
  }

  first
}

// Gives each source, turned by `angle`, its own target in reach, if there's any way to. It starts
// from the pairs that are still in reach.
fn Matcher.pair_at(
  edit self,
  sources: [Spoke],
  targets: [Spoke],
  angle: F64,
  reach: F64,
) -> Outcome {
  turn = turn_by(angle)
  @part_where((source, target) => {
    (sources[source].offset.rotate(turn) - targets[target].offset).length() >= reach
  })

  while @waiting.last() is some(source) {
    if not @is_paired[source] {
      if @add(source, sources, turn, reach) is some(crowd) {
        spoke = sources[source]
        @shortages.push(Shortage { label: spoke.label, place: spoke.offset.rotate(turn) })
        return :crowded(crowd)
      }

      @paired.push(source)
      @is_paired[source] = true
    }

    _ = @waiting.pop()
  }

  :paired(@partner_of)
}

fn Matcher.part_where(edit self, should_part: fn(Int, Int) -> Bool) {
  suspect = @waiting.pop()
  for source in replace(edit @paired, []) {
    if should_part(source, @partner_of[source]) {
      @unpaired.put_back(@partner_of[source])
      @is_paired[source] = false
      @waiting.push(source)
    } else {
      @paired.push(source)
    }
  }

  if suspect is some(source) { @waiting.push(source) }
}

// Pairs one more source with the nearest unpaired target. If none is in reach, it searches breadth
// first for a chain of sources that can make room, and returns the crowd if there's no such chain.
fn Matcher.add(edit self, source: Int, sources: [Spoke], turn: Vector, reach: F64) -> Crowd? {
  var visits: List<Visit> = [Visit { source, asked_by: none }], targets = List<Int>(), next = 0
  while next < visits.size {
    @visit_count += 1
    spoke = sources[visits[next].source]
    place = spoke.offset.rotate(turn)
    if @unpaired.nearest(spoke.label, place, reach) is some(target) {
      @hand_back(visits, next, target)
      break
    }

    for target in @unvisited.all_near(spoke.label, place, reach) {
      @unvisited.take_out(target)
      targets.push(target)
      visits.push(Visit { source: @source_of[target], asked_by: next })
    }

    next += 1
  }

  for target in targets { @unvisited.put_back(target) }

  if next < visits.size { return none }
  Crowd { sources: visits.map(visit => visit.source), targets }
}

// Gives the last source of a chain an unpaired target. Each one's old partner goes to the source
// that asked for it.
fn Matcher.hand_back(edit self, visits: [Visit], last: Int, unpaired_target: Int) {
  @unpaired.take_out(unpaired_target)

  var target = unpaired_target, link: Int? = last
  while link is some(at) {
    source = visits[at].source
    @source_of[target] = source
    target = replace(edit @partner_of[source], target)
    link = visits[at].asked_by
  }
}
