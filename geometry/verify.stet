// What it means for two shapes to match, and the check that every candidate has to pass. Only this
// module can make a Match, so a mistake in the search can lose one but can't invent one.

import ./motion { Motion, distance }
import ./shape { Point, Shape }
import ./walk { Place, Stop, Walk, keeps_landmarks, pairs_landmarks }

// `motion` takes point i of one shape to point `partners[i]` of the other, or of the same shape if
// this is a symmetry. `error` is the farthest that any point lands from its partner.
//
// A match between outlines has `places` instead of `partners`. When one pen was at vertex i, the
// other was at `places[i]` on the target, and `error` is the pens' largest gap.
pub type Match {
  pub readonly motion: Motion,
  pub readonly partners: List<Int>,
  pub readonly places: List<Place>,
  pub readonly error: F64,
}

pub Match is Equal

// The pens' stops. Unlike a list in the code, this may be of any length.
spec data Route { stops: List<Stop> }

pub spec fn Match.holds(self, source: Shape, target: Shape, tolerance: F64) -> Bool {
  if source.kind == :outline {
    any route: Route { @follows(route.stops, source, target, tolerance) }
  } else {
    @pairs_points(source, target, tolerance)
  }
}

spec fn Match.follows(self, stops: [Stop], source: Shape, target: Shape, tolerance: F64) -> Bool {
  @motion.is_rigid()
    and target.kind == :outline
    and 0.0 <= @error <= tolerance
    and (walk.goes_round(stops, false, source.points.size, target.points.size)
      or walk.goes_round(stops, true, source.points.size, target.points.size))
    and walk.has_error(stops, @error, source.points, target.points, @motion)
    and walk.passes(stops, @places, source.points.size, target.points.size)
    and pairs_landmarks(@places, source.points, target.points)
}

pub spec fn Match.pairs_points(self, source: Shape, target: Shape, tolerance: F64) -> Bool {
  is_match(source, target, tolerance, @motion, @partners)
    and is_largest_miss(@error, source, target, @motion, @partners)
}

spec fn is_match(
  source: Shape,
  target: Shape,
  tolerance: F64,
  motion: Motion,
  partners: [Int],
) -> Bool {
  motion.is_rigid()
    and source.kind == target.kind
    and source.points.size == partners.size
    and target.points.size == partners.size
    and is_one_to_one(partners)
    and (source.kind == :point_set or keeps_edges(partners))
    and every i, partner in partners {
      lands_on(motion, source.points[i], target.points[partner], tolerance)
    }
}

pub spec fn Match.is_identity(self) -> Bool {
  @motion == Motion.identity()
    and @error == 0.0
    and (every i, partner in @partners { partner == i })
    and every i, place in @places { place.edge == i and place.fraction == 0.0 }
}

spec fn is_one_to_one(partners: [Int]) -> Bool {
  every i in 0..partners.size { is_fresh(partners, i) }
}

// The partner of point i exists, and no earlier point has it.
spec fn is_fresh(partners: [Int], i: Int) -> Bool {
  0 <= partners[i] < partners.size and every earlier in 0..i { partners[earlier] != partners[i] }
}

// Each vertex and the next one have partners that are next to each other too.
spec fn keeps_edges(partners: [Int]) -> Bool {
  every i, partner in partners {
    gap = (partner - partners[if i + 1 == partners.size { 0 } else { i + 1 }]).abs()
    gap == 1 or gap == partners.size - 1
  }
}

spec fn lands_on(motion: Motion, point: Point, partner: Point, tolerance: F64) -> Bool {
  point.label == partner.label and miss_of(motion, point, partner) <= tolerance
}

spec fn miss_of(motion: Motion, point: Point, partner: Point) -> F64 {
  distance(motion.apply(point.position()), partner.position())
}

spec fn is_largest_miss(
  error: F64,
  source: Shape,
  target: Shape,
  motion: Motion,
  partners: [Int],
) -> Bool {
  error >= 0.0
    and (every i, partner in partners {
      miss_of(motion, source.points[i], target.points[partner]) <= error
    })
    and (error == 0.0 or any i, partner in partners {
      miss_of(motion, source.points[i], target.points[partner]) == error
    })
}

// Returns the candidate as a Match, or none if it isn't one. An outline is checked vertex to
// vertex, as a polygon is.
pub fn check(
  source: Shape,
  target: Shape,
  tolerance: F64,
  motion: Motion,
  partners: [Int],
) -> Match? {
  claim if result is some(found) {
    found.pairs_points(source, target, tolerance)
      and identical(found.motion, motion)
      and found.partners == partners
      and found.places.size == 0
  }

  claim if is_match(source, target, tolerance, motion, partners) { result is not none }

  if not motion.is_rigid() or source.kind != target.kind { return none }
  if source.points.size != partners.size or target.points.size != partners.size { return none }
  if not uses_each_once(partners) { return none }
  if source.kind != :point_set and not keeps_neighbors(partners) { return none }

  var error = 0.0
  for i, partner in partners {
    invariant error >= 0.0

    miss = distance(motion.apply(source.points[i].position()), target.points[partner].position())
    if source.points[i].label != target.points[partner].label { return none }
    if not (miss <= tolerance) { return none }  // Unlike `>`, this refuses a NaN too.
    error = max(error, miss)
  }

  Match { motion, partners, places: [], error }
}

// Returns the pens' walk round two outlines as a Match, or none if it isn't one.
pub fn check_walk(
  source: Shape,
  target: Shape,
  tolerance: F64,
  motion: Motion,
  pens: Walk,
) -> Match? {
  require tolerance >= 0.0

  claim if result is some(found) {
    found.holds(source, target, tolerance) and identical(found.motion, motion)
  }

  if not motion.is_rigid() or source.kind != :outline or target.kind != :outline { return none }
  if not pens.is_one_lap(source.points.size, target.points.size) { return none }

  places = try pens.places(source.points.size, target.points.size)
  if not keeps_landmarks(places, source.points, target.points) { return none }

  error = try pens.error_within(tolerance, source.points, target.points, motion)
  Match { motion, partners: [], places, error }
}

// The symmetry that leaves every point where it is.
pub fn identity(shape: Shape, tolerance: F64) -> Match {
  require tolerance >= 0.0
  claim result.holds(shape, shape, tolerance) and result.is_identity()
  claim not result.motion.is_mirrored
  claim never panics

  themselves = List.filled_by(shape.points.size, i => i)

  // The identity's arithmetic is exact, since a shape's coordinates are finite.
  prove every point in shape.points { miss_of(Motion.identity(), point, point) == 0.0 } by {
    prove Motion.identity().apply(point.position()) == point.position()
  }

  if shape.kind == :outline {
    places = themselves.map(edge => Place { edge, fraction: 0.0 })
    still = Match { motion: Motion.identity(), partners: [], places, error: 0.0 }

    // Both pens go from vertex to vertex together.
    spec size = shape.points.size
    spec stops = range_list(0, size + 1).map(edge => Stop {
      source: Place { edge, fraction: 0.0 },
      target: Place { edge, fraction: 0.0 },
    })

    prove walk.goes_round(stops, false, size, size)
    prove walk.has_error(stops, 0.0, shape.points, shape.points, Motion.identity())
    prove walk.passes(stops, still.places, size, size)
    prove pairs_landmarks(still.places, shape.points, shape.points)
    return still
  }

  check(shape, shape, tolerance, Motion.identity(), themselves)
    else panic("the identity moves no point")
}

fn uses_each_once(partners: [Int]) -> Bool {
  claim result == is_one_to_one(partners)

  var is_used = List.filled(partners.size, false)
  for partner in partners {
    if partner < 0 or partner >= partners.size or is_used[partner] { return false }
    is_used[partner] = true
  }

  true
}

fn keeps_neighbors(partners: [Int]) -> Bool {
  claim result == keeps_edges(partners)

  for i, partner in partners {
    next = partners.get(i + 1) else partners[0]
    gap = (partner - next).abs()
    if gap != 1 and gap != partners.size - 1 { return false }
  }

  true
}
