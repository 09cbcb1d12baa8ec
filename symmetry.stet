// Finds the rotations and mirror lines of a labeled point set, polygon or outline, tests two shapes
// for congruence, and makes nearly symmetric shapes symmetric.

pub module

import ./averaging/groups
import ./averaging/symmetrized
import ./geometry/motion
import ./geometry/ring { Ring }
import ./geometry/shape as shapes
import ./geometry/verify
import ./geometry/walk
import ./outlines/matches
import ./outlines/recipes
import ./outlines/round
import ./search/repeats
import ./search/search { Search }
import ./upright

pub type Point = shapes.Point
pub type Shape = shapes.Shape
pub type Kind = shapes.Kind
pub type Problem = shapes.Problem
pub type Vector = motion.Vector
pub type Motion = motion.Motion
pub type Match = verify.Match
pub type Place = walk.Place
pub type Group = symmetrized.Group
pub type Symmetrized = symmetrized.Symmetrized

pub data Symmetries {
  center: Vector,  // Every rotation is about this point, and every mirror line passes through it.
  rotations: List<Match>,  // These are in order of angle, and the first is the identity.
  mirrors: List<Match>,  // These are in order of angle too.

  // The points all coincide, or the shape is a round outline, so every rotation and mirror line
  // fits. Only the identity is listed.
  has_every_rotation: Bool,
}

// Finds the rotations and mirror lines that land each point within `tolerance` of a partner. An
// outline has to fit along its whole line.
pub fn find(shape: Shape, tolerance: F64) -> Symmetries fails Problem {
  claim succeeds == (tolerance.is_finite() and tolerance >= 0.0)
  claim if succeeds {
    result.rotations.size > 0 and result.rotations[0].is_identity()
  }

  claim if succeeds {
    every found in result.rotations {
      found.holds(shape, shape, tolerance) and not found.motion.is_mirrored
    }
  }

  claim if succeeds {
    every found in result.mirrors {
      found.holds(shape, shape, tolerance) and found.motion.is_mirrored
    }
  }

  claim if succeeds {
    repeats.is_in_order(result.rotations[1..]) and repeats.is_in_order(result.mirrors)
  }

  claim if succeeds {
    repeats.has_no_repeats(result.rotations, Ring(shape, ring.unit_for(shape)))
      and repeats.has_no_repeats(result.mirrors, Ring(shape, ring.unit_for(shape)))
  }

  claim if succeeds {
    result.has_every_rotation == (every point in shape.points {
      2.0 * motion.distance(point.position(), result.center) <= tolerance
    }) or (result.has_every_rotation and shape.is_plain_outline())
  }

  claim if succeeds and result.has_every_rotation {
    result.rotations.size == 1 and result.mirrors.size == 0
  }

  // Points at the very same place have every rotation, however fine the tolerance is.
  claim if succeeds and shape.is_dot() {
    result.has_every_rotation and shape.is_all_at(result.center)
  }

  check_tolerance(tolerance)
  around = Ring(shape, ring.unit_for(shape))
  center = around.center
  identity = verify.identity(shape, tolerance)
  if ring.coincides_at(shape, center, tolerance)
      or round.circle_of(shape, around, tolerance) is not none {
    return Symmetries { center, rotations: [identity], mirrors: [], has_every_rotation: true }
  }

  turns = repeats.distinct(self_matches(shape, tolerance, false), [identity], around)
  mirrors = repeats.distinct(self_matches(shape, tolerance, true), [], around)
  Symmetries { center, rotations: [identity] + turns, mirrors, has_every_rotation: false }
}

fn self_matches(shape: Shape, tolerance: F64, is_mirrored: Bool) -> List<Match> {
  claim every found in result {
    found.holds(shape, shape, tolerance) and found.motion.is_mirrored == is_mirrored
  }

  match shape.kind {
    :point_set | :polygon => search.self_matches(shape, tolerance, is_mirrored)
    :outline => matches.self_matches(shape, tolerance, is_mirrored)
  }
}

// Returns a motion and a pairing that take `source` onto `target`. None means that no motion fits
// that takes center to center. The motion is mirrored only if no such rotation fits. If several
// fit, it's one of them, and not always the closest. Between outlines, a motion that needs over
// 99.9% of the tolerance may be missed.
pub fn congruence(source: Shape, target: Shape, tolerance: F64, allow_mirror: Bool = true) -> Match?
    fails Problem {
  claim succeeds == (tolerance.is_finite() and tolerance >= 0.0)
  claim if succeeds and result is some(found) {
    found.holds(source, target, tolerance) and (allow_mirror or not found.motion.is_mirrored)
  }

  check_tolerance(tolerance)
  if source.kind != target.kind { return none }

  if source.kind == :outline {
    if matches.any_match(source, target, tolerance, false) is some(found) { return found }
    if matches.match_in_place(source, target, tolerance) is some(found) { return found }
    return if allow_mirror { matches.any_match(source, target, tolerance, true) } else { none }
  }

  if source.points.size != target.points.size { return none }
  if Search(source, target, tolerance, false).any_match() is some(found) { return found }
  if search.match_in_place(source, target, tolerance) is some(found) { return found }
  if not allow_mirror { return none }

  Search(source, target, tolerance, true).any_match()
}

// Averages matched points, so that the shape's near symmetries become exact. Of the groups that
// they generate, it takes the largest that it can without moving any point by more than
// `tolerance`. An outline is redrawn, with up to twice as many vertices.
//
// If a mirror line is within `tilt` radians of horizontal or vertical, the result is then turned
// about its center to stand upright, unless that would take it beyond `tolerance` from `shape`.
pub fn symmetrize(shape: Shape, tolerance: F64, tilt: F64 = 0.0) -> Symmetrized fails Problem {
  spec is_good_tolerance = tolerance.is_finite() and tolerance >= 0.0

  claim succeeds == (is_good_tolerance and tilt.is_finite() and tilt >= 0.0)
  claim if fails {
    if is_good_tolerance { fails :bad_tilt } else { fails :bad_tolerance }
  }

  claim if succeeds { result.is_near(shape, tolerance) and result.has_group(shape) }
  claim if succeeds { result.has_no_stray_twins(shape) }
  claim if succeeds and shape.is_dot() { result.group is :every_rotation }
  claim if succeeds and result.is_upright { result.stands_upright(shape) }
  claim if succeeds and result.group is :every_rotation { result.is_upright }

  check_tolerance(tolerance)
  if not tilt.is_finite() or tilt < 0.0 { fail :bad_tilt }

  made = match shape.kind {
    :point_set | :polygon => groups.most_symmetric(shape, tolerance)
    :outline => recipes.most_symmetric(shape, tolerance)
  }

  upright.stand(made, shape, tolerance, tilt)
}

// A tilt keeps the group, and only ever changes a result that leans into one that's upright.
pub proof fn tilt_only_stands_upright(shape: Shape, tolerance: F64, tilt: F64) {
  claim if symmetrize(shape, tolerance) returns plain
      and symmetrize(shape, tolerance, tilt) returns stood {
    stood.group == plain.group
      and (identical(stood, plain) or (stood.is_upright and not plain.is_upright))
  }
}

fn check_tolerance(tolerance: F64) fails Problem {
  if not tolerance.is_finite() or tolerance < 0.0 { fail :bad_tolerance }
}
