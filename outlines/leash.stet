// Decides whether two pens that are tied together can go once round two tracks, and finds how.
//
// A vertex's *landing* is where the other pen is when this one reaches that vertex. Every landing
// starts as early as it could be, and is only moved on when no walk could have it there. So this
// ends at the earliest walk if there's any, and its memory doesn't grow with the leash's length.

import ../geometry/motion { Motion, Vector }
import ../geometry/ring { rounding }
import ../geometry/walk { Place, Stop, Walk }
import ./track { Span, Track, nearest_fraction, part_within }

// One pen is on `from`, moved by `motion`, and the other is on `to`. The lead has to land in
// `start`.
pub data Leash {
  from: read Track,
  to: read Track,
  motion: Motion,
  length: F64,
  start: Span,
  estimate: Estimate = Estimate {},
}

// What's known without a walk. Only a length that's between these two needs one.
pub data Estimate { too_short: F64 = 0.0, enough: F64 = F64.infinity() }

pub fn Leash.new(from: Track, to: Track, motion: Motion, length: F64) -> Leash {
  Leash { from, to, motion, length, start: to.lap() }
}

pub fn Leash.is_long_enough(self) -> Bool {
  if @length < @estimate.too_short { return false }
  @length > @estimate.enough or @earliest_landings() is not none
}

// The first place where the lead can land.
pub fn Leash.earliest_start(self) -> Place? { @earliest_landings().map(landings => landings[0]) }

// About the least length that's long enough, or none if this one isn't. It may be over by a
// hundredth, or by `precision`. The caller may know of a length that's `too_short`.
pub fn Leash.shortest(self, precision: F64 = rounding, too_short: F64 = 0.0) -> F64? {
  if not @is_long_enough() { return none }
  if Leash { ..self, length: rounding }.is_long_enough() { return rounding }

  var short = too_short, long = @length
  while long - short > max(long / 100.0, precision) {
    length = (short + long) / 2.0
    if Leash { ..self, length }.is_long_enough() { long = length } else { short = length }
  }

  long
}

// A walk from the lead, in which each vertex lands as near as its neighbors let it.
pub fn Leash.walk(self) -> Walk? {
  var landings = try @earliest_landings()
  @slacken(edit landings)

  size = landings.size
  var stops = List<Stop>(), visits = List.filled(size, 0)
  for at, landing in landings {
    visits[(@from.lead + at) % size] = stops.size
    stops.push(Stop { source: Place(@from.lead + at), target: landing })
    @add_stops_between(edit stops, at, Span { first: landing, last: @landing(landings, at + 1) })
  }

  stops.push(Stop { source: Place(@from.lead + size), target: @landing(landings, size) })
  Walk { is_backward: false, stops, visits }
}

// The same, on about the shortest leash that allows one.
pub fn Leash.closest_walk(self) -> Walk? { Leash { ..self, length: try @shortest() }.walk() }

// From here on, the vertices and edges of `from` are counted from its lead.
fn Leash.vertex(self, at: Int) -> Vector { @motion.apply(@from.vertex(@from.lead + at)) }

// `at` may be one past either end.
fn Leash.landing(self, landings: [Place], at: Int) -> Place {
  if at == landings.size { return landings[0].ahead(@to.points.size) }
  if at < 0 { landings[landings.size - 1].ahead(-@to.points.size) } else { landings[at] }
}

// The landmarks have to stay in order, so a `shift` along the target's list pairs them all.
fn Leash.earliest_landings(self) -> List<Place>? {
  count = @from.landmarks.size
  if count != @to.landmarks.size { return none }
  if count == 0 { return @settle(0) }

  // The lead is the first landmark, and may land on any that's in `start`. That includes the
  // target's first as it comes round again.
  first = @to.landmarks.partition_point(index => Place(index).is_before(@start.first))
  for shift in first..first + count {
    if @start.last.is_before(Place(@landmark(shift))) { break }
    if @pairs_landmarks(shift) and @settle(shift) is some(landings) { return landings }
  }

  none
}

fn Leash.pairs_landmarks(self, shift: Int) -> Bool {
  for rank, index in @from.landmarks {
    (point, partner) = (@from.points[index], @to.points[@landmark(rank + shift) % @to.points.size])
    gap = (@motion.apply(point.position()) - partner.position()).length()
    if gap > @length or point.label != partner.label { return false }
  }

  true
}

// The target's vertex that has this rank among its landmarks, which are counted on for a second
// lap.
fn Leash.landmark(self, rank: Int) -> Int {
  @to.landmarks.get(rank) else (@to.landmarks[rank - @to.landmarks.size] + @to.points.size)
}

fn Leash.settle(self, shift: Int) -> List<Place>? {
  size = @from.points.size
  var landings: List<Place> = [try @next_landing(0, @start.first, shift)]

  // The pens are known to get along the `settled` edges that come before edge `at`.
  var at = 0, settled = 0
  while settled < size {
    (next, lap) = if at + 1 == size { (0, @to.points.size) } else { (at + 1, 0) }
    earliest = landings[at].ahead(-lap)
    if next == landings.size {
      landings.push(try @next_landing(next, earliest, shift))
    } else if landings[next].is_before(earliest) {
      landings[next] = try @next_landing(next, earliest, shift)
      settled = min(settled, size - 2)  // The next edge has to be looked at again.
    }

    if @snag(at, Span { first: landings[at], last: landings[next].ahead(lap) }) is some(vertex) {
      landings[at] = try @next_landing(at, Place(vertex), shift)
      if settled > 0 {
        (at, settled) = (if at == 0 { size - 1 } else { at - 1 }, settled - 1)
      }
    } else {
      (at, settled) = (next, settled + 1)
    }
  }

  landings
}

// The first place from `earliest` on where a vertex could land.
fn Leash.next_landing(self, at: Int, earliest: Place, shift: Int) -> Place? {
  latest = if at == 0 { @start.last } else { @start.last.ahead(@to.points.size) }
  landing = @pinned_landing(at, shift) else try @first_in_reach(@vertex(at), earliest)
  if landing.is_before(earliest) or latest.is_before(landing) { none } else { landing }
}

fn Leash.pinned_landing(self, at: Int, shift: Int) -> Place? {
  index = @from.lead + at
  rank = @from.landmarks.partition_point(landmark => landmark < index)
  if @from.landmarks.get(rank) == index { Place(@landmark(rank + shift)) } else { none }
}

fn Leash.first_in_reach(self, point: Vector, earliest: Place) -> Place? {
  for edge in earliest.edge..=earliest.edge + @to.points.size {
    (low, high) = part_within(@length, point, @to.vertex(edge), @to.vertex(edge + 1)) else continue
    fraction = if edge == earliest.edge { max(low, earliest.fraction) } else { low }
    if fraction <= high { return Place(edge, fraction) }
  }

  none
}

// The last of the target's vertices in the span that its pen can't pass while the other is on edge
// `at`, and still pass the later ones.
fn Leash.snag(self, at: Int, span: Span) -> Int? {
  (start, end) = (@vertex(at), @vertex(at + 1))
  var latest = 1.0
  for vertex in reverse span.first.edge + 1..span.last.next_vertex() {
    (low, high) = part_within(@length, @to.vertex(vertex), start, end) else return vertex
    latest = min(latest, high)
    if latest < low { return vertex }
  }

  none
}

// In the earliest walk, the target's pen trails by the whole leash. This lets it catch up. The last
// landings are held back by the first until that has moved, so it goes round twice.
fn Leash.slacken(self, edit landings: List<Place>) {
  for step in reverse 0..2 * landings.size {
    at = step % landings.size
    if @from.points[(@from.lead + at) % landings.size].is_landmark() { continue }

    nearest =
      @to.nearest_in(Span { first: landings[at], last: @landing(landings, at + 1) }, @vertex(at))
    if @snag(at - 1, Span { first: @landing(landings, at - 1), last: nearest }) is none {
      landings[at] = nearest
    }
  }
}

// Adds a stop for each of the target's vertices inside the span, with the other pen on edge `at`.
fn Leash.add_stops_between(self, edit stops: List<Stop>, at: Int, span: Span) {
  (start, end) = (@vertex(at), @vertex(at + 1))
  var wishes = List<(Int, F64)>(), latest = 1.0
  for vertex in reverse span.first.edge + 1..span.last.next_vertex() {
    (_, high) = part_within(@length, @to.vertex(vertex), start, end) else panic("there's no snag")
    latest = min(latest, high)
    wishes.push((vertex, min(latest, nearest_fraction(start, end, @to.vertex(vertex)))))
  }

  var fraction = 0.0
  while wishes.pop() is some((vertex, wish)) {
    fraction = max(fraction, wish)
    stops.push(Stop { source: Place(@from.lead + at, fraction), target: Place(vertex) })
  }
}
