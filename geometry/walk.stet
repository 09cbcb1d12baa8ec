// Two pens going once round two outlines, and the check that they do so within a tolerance.

import ./motion { Motion, Vector, distance }
import ./shape { Point }

// The place that's `fraction` of the way from vertex `edge` to the next vertex.
pub data Place { edge: Int, fraction: F64 }

// The end of an edge is given as the start of the next, so that each place has just one form.
pub fn Place.new(edge: Int, fraction: F64 = 0.0) -> Place {
  if fraction == 1.0 { Place { edge: edge + 1, fraction: 0.0 } } else { Place { edge, fraction } }
}

pub fn Place.ahead(self, edges: Int) -> Place { Place { ..self, edge: @edge + edges } }

pub fn Place.is_before(self, other: Place) -> Bool {
  (@edge, @fraction) < (other.edge, other.fraction)
}

pub fn Place.edges_to(self, other: Place) -> F64 {
  F64(other.edge - @edge) + (other.fraction - @fraction)
}

// The first vertex that's here or later.
pub fn Place.next_vertex(self) -> Int {
  if @fraction == 0.0 { @edge } else { @edge + 1 }
}

// Where this place is on the closed line through `vertices`.
pub fn Place.position_on(self, vertices: [Point]) -> Vector {
  require vertices.size > 0

  at = @edge.floor_mod(vertices.size)
  start = vertices[at].position()
  if @fraction == 0.0 { return start }
  start
    + (vertices[if at + 1 == vertices.size { 0 } else { at + 1 }].position() - start) * @fraction
}

// Where both pens are at one moment. Their edges are counted on past the end of an outline, so
// that a lap can be told from standing still.
pub data Stop { source: Place, target: Place }

// Both pens go straight, and at a steady speed, from each stop to the next. So they're never
// farther apart than they are at some stop. The source's pen is at vertex i at stop `visits[i]`,
// and goes against the order of its vertices if `is_backward`.
pub data Walk { is_backward: Bool, stops: List<Stop>, visits: List<Int> }

// Both pens go from vertex to vertex, on outlines of `size` vertices.
pub fn Walk.in_step(size: Size) -> Walk {
  stops = List.filled_by(size + 1, i => Stop { source: Place(i), target: Place(i) })
  Walk { is_backward: false, stops, visits: List.filled_by(size, i => i) }
}

// The source's pen goes round `size` vertices, while the target's waits at its only one.
pub fn Walk.round_dot(size: Size) -> Walk {
  var pens = Walk.in_step(size)
  for edit stop in pens.stops { stop.target.edge /= size }

  pens
}

// Makes this the same walk on a source whose vertices are listed in the opposite order.
pub fn Walk.reverse_source(edit self) {
  last = @visits.size - 1
  for edit stop in @stops {
    stop.source = Place(last - stop.source.edge - 1, 1.0 - stop.source.fraction)
  }

  @visits.reverse()
  @is_backward = not @is_backward
}

// Each pen goes round exactly once, never turns back, and stops at every vertex.
pub spec fn goes_round(
  stops: [Stop],
  is_backward: Bool,
  source_size: Int,
  target_size: Int,
) -> Bool {
  stops.size > 0
    and is_lap(stops[0], stops[stops.size - 1], is_backward, source_size, target_size)
    and every i in 1..stops.size { is_step(stops[i - 1], stops[i], is_backward) }
}

spec fn is_lap(
  first: Stop,
  last: Stop,
  is_backward: Bool,
  source_size: Int,
  target_size: Int,
) -> Bool {
  last.source.edge - first.source.edge == (if is_backward { -source_size } else { source_size })
    and last.target.edge - first.target.edge == target_size
    and last.source.fraction == first.source.fraction
    and last.target.fraction == first.target.fraction
}

spec fn is_step(from: Stop, to: Stop, is_backward: Bool) -> Bool {
  is_stroke(from.target, to.target)
    and if is_backward {
      is_stroke(to.source, from.source)
    } else {
      is_stroke(from.source, to.source)
    }
}

// `to` is on the same edge as `from` and no earlier, or is at the end of that edge.
spec fn is_stroke(from: Place, to: Place) -> Bool {
  (to.edge == from.edge and 0.0 <= from.fraction <= to.fraction < 1.0)
    or (to.edge == from.edge + 1 and 0.0 <= from.fraction < 1.0 and to.fraction == 0.0)
}

// `error` is the pens' largest gap.
pub spec fn has_error(
  stops: [Stop],
  error: F64,
  source: [Point],
  target: [Point],
  motion: Motion,
) -> Bool {
  source.size > 0
    and target.size > 0
    and (every stop in stops { gap_at(stop, source, target, motion) <= error })
    and (error == 0.0 or any stop in stops { gap_at(stop, source, target, motion) == error })
}

fn gap_at(stop: Stop, source: [Point], target: [Point], motion: Motion) -> F64 {
  require source.size > 0, target.size > 0

  distance(motion.apply(stop.source.position_on(source)), stop.target.position_on(target))
}

// For each vertex of the source, `places` has where the other pen was when this one was there.
pub spec fn passes(stops: [Stop], places: [Place], source_size: Int, target_size: Int) -> Bool {
  places.size == source_size and target_size > 0 and every i, place in places {
    any stop in stops {
      is_at(stop.source, Place { edge: i, fraction: 0.0 }, source_size)
        and is_at(stop.target, place, target_size)
    }
  }
}

spec fn is_at(pen: Place, place: Place, size: Int) -> Bool {
  size > 0 and pen.edge.floor_mod(size) == place.edge and pen.fraction == place.fraction
}

// The landmarks pair one to one, with the same label.
pub spec fn pairs_landmarks(places: [Place], source: [Point], target: [Point]) -> Bool {
  places.size == source.size
    and (every i, point in source {
      not point.is_landmark() or has_own_partner(i, places, source, target)
    })
    and every j, point in target {
      not point.is_landmark()
        or any i, place in places { source[i].is_landmark() and place.edge == j }
    }
}

spec fn has_own_partner(i: Int, places: [Place], source: [Point], target: [Point]) -> Bool {
  0 <= places[i].edge < target.size
    and places[i].fraction == 0.0
    and target[places[i].edge].label == source[i].label
    and every earlier in 0..i {
      not source[earlier].is_landmark() or places[earlier].edge != places[i].edge
    }
}

pub fn Walk.is_one_lap(self, source_size: Size, target_size: Size) -> Bool {
  claim result == goes_round(@stops, @is_backward, source_size, target_size)

  if @stops.is_empty() { return false }
  for i in 1..@stops.size {
    (from, to) = (@stops[i - 1], @stops[i])
    (earlier, later) = if @is_backward {
      (to.source, from.source)
    } else {
      (from.source, to.source)
    }

    if not leads_to(earlier, later) or not leads_to(from.target, to.target) { return false }
  }

  (first, last) = (@stops[0], @stops[@stops.size - 1])
  lap = if @is_backward { -source_size } else { source_size }
  last.source == first.source.ahead(lap) and last.target == first.target.ahead(target_size)
}

fn leads_to(from: Place, to: Place) -> Bool {
  claim result == is_stroke(from, to)

  if not (0.0 <= from.fraction < 1.0) { return false }
  if to.edge == from.edge { from.fraction <= to.fraction < 1.0 } else { to == Place(from.edge + 1) }
}

// The pens' largest gap, or none if it's over the tolerance.
pub fn Walk.error_within(
  self,
  tolerance: F64,
  source: [Point],
  target: [Point],
  motion: Motion,
) -> F64? {
  require source.size > 0, target.size > 0, tolerance >= 0.0

  claim if result is some(error) {
    0.0 <= error <= tolerance and has_error(@stops, error, source, target, motion)
  }

  var error = 0.0
  for stop in @stops {
    gap = gap_at(stop, source, target, motion)
    if not (gap <= tolerance) { return none }  // Unlike `>`, this refuses a NaN too.
    error = max(error, gap)
  }

  error
}

// Where the target's pen is at each visit, or none if a visit isn't to its vertex.
pub fn Walk.places(self, source_size: Size, target_size: Size) -> List<Place>? {
  require source_size > 0, target_size > 0

  claim if result is some(places) { passes(@stops, places, source_size, target_size) }

  if @visits.size != source_size { return none }

  var places = List<Place>()
  for i, visit in @visits {
    Stop { source, target } = try @stops.get(visit)
    if source.edge.floor_mod(source_size) != i
        or source.fraction != 0.0
        or target.fraction.is_nan() {
      return none
    }

    places.push(Place { ..target, edge: target.edge.floor_mod(target_size) })
  }

  places
}

pub fn keeps_landmarks(places: [Place], source: [Point], target: [Point]) -> Bool {
  require places.size == source.size

  claim if result { pairs_landmarks(places, source, target) }

  var is_used = List.filled(target.size, false)
  for i, place in places {
    invariant every done in 0..i {
      not source[done].is_landmark() or is_used.get(places[done].edge) == true
    }

    invariant every j, used in is_used {
      not used or any done in 0..i { source[done].is_landmark() and places[done].edge == j }
    }

    if not source[i].is_landmark() { continue }

    partner = target.get(place.edge) else return false
    if place.fraction != 0.0 or partner.label != source[i].label or is_used[place.edge] {
      return false
    }

    is_used[place.edge] = true
  }

  for j, point in target {
    if point.is_landmark() and not is_used[j] { return false }
  }

  true
}
