// Where points are closer together than the tolerance, the search finds one symmetry several times,
// with slightly different motions and pairings. This keeps the best of each.

import ../geometry/ring { Ring, rounding }
import ../geometry/verify { Match }

// The candidates that repeat neither a closer one nor one that's `known`, in order of angle. They
// have to be all rotations or all mirrors.
pub fn distinct(take candidates: List<Match>, known: [Match], around: Ring) -> List<Match> {
  claim every one in result {
    any candidate in old candidates { identical(one, candidate) }
  }

  candidates.sort_by(candidate => candidate.error)

  var kept = List<Match>()
  for candidate in take candidates {
    if not repeats_any(candidate, known, around) and not repeats_any(candidate, kept, around) {
      kept.push(candidate)
    }
  }

  kept.sort_by(candidate => candidate.motion.angle())
  kept
}

// Two motions can't be told apart if they differ by no more than their errors could add up to.
// Going by the tolerance instead would lose the exact symmetries of a polygon with short edges.
fn repeats_any(candidate: Match, closer: [Match], around: Ring) -> Bool {
  blur = 2.0 * candidate.error / around.unit + rounding
  closer.any(
    other => (candidate.motion.turn - other.motion.turn).length() * around.radius() <= blur
  )
}
