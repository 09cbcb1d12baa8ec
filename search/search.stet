// Looks for the shifts and reversals of one ring that match another.
//
// Any match lands the source's anchor on a spoke with the same label and about the same length, so
// there's a candidate for each such spoke. A dense point set has too many to try, and so does a
// closely traced polygon. This chooses the search that suits the shapes.

import ../geometry/motion { Motion }
import ../geometry/shape { Shape }
import ../geometry/verify { Match }
import ./comparison { Comparison }
import ./dense { Dense }
import ./scan { Scan }
import ./sparse { Sparse }

// Finds the matches from one shape to another. Two of them may have nearly the same motion.
pub type Search =
  | plain_polygon(Scan)
  | sieved_polygon(Scan)  // Its sieve is only made when it's needed.
  | sparse_set(Sparse)
  | dense_set(Dense)

pub fn Search.new(source: Shape, target: Shape, tolerance: F64, is_mirrored: Bool) -> Search {
  require source.kind == target.kind, source.points.size == target.points.size

  claim result.comparison().is_for(source, target, tolerance, is_mirrored)

  comparison = Comparison(source, target, tolerance, is_mirrored)
  if source.kind == :polygon {
    var scan = Scan(comparison)
    scan.weed_out()
    return if scan.is_too_long() { :sieved_polygon(scan) } else { :plain_polygon(scan) }
  }

  sparse = Sparse(comparison)
  if sparse.has_close_pair() and dense.spacing_if_dense(sparse.scan.comparison) is some(spacing) {
    return :dense_set(Dense { comparison: sparse.scan.comparison, spacing })
  }

  :sparse_set(sparse)
}

spec fn Search.comparison(self) -> Comparison {
  match self {
    :plain_polygon(scan) | :sieved_polygon(scan) => scan.comparison
    :sparse_set(sparse) => sparse.scan.comparison
    :dense_set(crowded) => crowded.comparison
  }
}

// One match, if there's any.
pub fn Search.any_match(take self) -> Match? {
  claim if result is some(found) { (old self).comparison().is_met_by(found) }

  match take self {
    :plain_polygon(scan) => scan.any_match()
    :sieved_polygon(scan) => scan.any_match_by_sieve()
    :sparse_set(sparse) => sparse.any_match()
    :dense_set(crowded) => crowded.any_match()
  }
}

// The source and the target have to be the same shape.
pub fn Search.symmetries(take self) -> List<Match> {
  claim every found in result { (old self).comparison().is_met_by(found) }

  match take self {
    :plain_polygon(scan) => scan.all_matches()
    :sieved_polygon(scan) => {
      var sieve = scan.into_sieve()
      sieve.closest_matches(sieve.shifts)
    }
    :sparse_set(sparse) => sparse.all_matches()
    :dense_set(crowded) => crowded.symmetries()
  }
}

// Every match that the search finds from a shape to itself.
pub fn self_matches(shape: Shape, tolerance: F64, is_mirrored: Bool) -> List<Match> {
  claim every found in result {
    found.pairs_points(shape, shape, tolerance) and found.motion.is_mirrored == is_mirrored
  }

  Search(shape, shape, tolerance, is_mirrored).symmetries()
}

// Matches two listings of the very same points. A Search can miss that if the tolerance is finer
// than rounding, since a ring doesn't tell apart points that are so close.
pub fn match_in_place(source: Shape, target: Shape, tolerance: F64) -> Match? {
  require source.points.size == target.points.size

  ranked = in_sorted_order(target)
  var partners = List.filled(ranked.size, 0)
  for rank, index in in_sorted_order(source) { partners[index] = ranked[rank] }

  verify.check(source, target, tolerance, Motion.identity(), partners)
}

fn in_sorted_order(shape: Shape) -> List<Int> {
  List.filled_by(shape.points.size, index => index).sorted_by(index => {
    (shape.points[index].x, shape.points[index].y, shape.points[index].label[..])
  })
}
