// Where points are closer together than the tolerance, the search finds one symmetry several times,
// with slightly different motions and pairings. This keeps the best of each.

import ../geometry/ring { Ring, rounding }
import ../geometry/verify { Match }

// Two motions can't be told apart if they differ by no more than their errors could add up to.
// Going by the tolerance instead would lose the exact symmetries of a polygon with short edges.
spec fn repeats(a: Match, b: Match, around: Ring) -> Bool {
  opaque
  (a.motion.turn - b.motion.turn).length() * around.radius()
    <= 2.0 * max(a.error, b.error) / around.unit + rounding
}

// The order makes no difference to `repeats`, but the prover can't see that through the rounding.
spec fn are_distinct(a: Match, b: Match, around: Ring) -> Bool {
  not repeats(a, b, around) or not repeats(b, a, around)
}

pub spec fn has_no_repeats(listed: [Match], around: Ring) -> Bool {
  every i, a in listed {
    every j in 0..i { are_distinct(a, listed[j], around) }
  }
}

pub spec fn is_in_order(listed: [Match]) -> Bool {
  every i in 1..listed.size {
    not (listed[i].motion.angle() < listed[i - 1].motion.angle())
  }
}

// The candidate is listed, or it repeats one that's known, or one whose error is no larger.
spec fn is_covered(candidate: Match, listed: [Match], known: [Match], around: Ring) -> Bool {
  any one in known { repeats(candidate, one, around) }
    or any one in listed { stands_for(one, candidate, around) }
}

spec fn stands_for(one: Match, candidate: Match, around: Ring) -> Bool {
  identical(one, candidate)
    or (repeats(candidate, one, around) and not (candidate.error < one.error))
}

spec fn is_among(one: Match, matches: [Match]) -> Bool {
  any other in matches { identical(one, other) }
}

// The candidates that repeat neither a closer one nor one that's `known`, in order of angle. They
// have to be all rotations or all mirrors.
pub fn distinct(take candidates: List<Match>, known: [Match], around: Ring) -> List<Match> {
  claim every one in result { is_among(one, old candidates) }
  claim is_in_order(result) and has_no_repeats(result, around)
  claim if has_no_repeats(known, around) { has_no_repeats(known + result, around) }
  claim every candidate in old candidates { is_covered(candidate, result, known, around) }

  candidates.sort_by(candidate => candidate.error)
  spec by_error = candidates

  var kept = List<Match>()
  for at, candidate in take candidates {
    invariant every one in kept {
      any done in 0..at { identical(one, by_error[done]) }
    }

    invariant every done in 0..at { is_covered(by_error[done], kept, known, around) }

    if not repeats_any(candidate, known, around) and not repeats_any(candidate, kept, around) {
      kept.push(candidate)
    }
  }

  prove every candidate in old candidates { is_covered(candidate, kept, known, around) }
  sort_by_angle(edit kept)
  kept
}

fn sort_by_angle(edit matches: List<Match>) {
  claim is_in_order(matches) and is_permutation(matches, old matches)
  claim every one in matches { is_among(one, old matches) }
  claim every one in old matches { is_among(one, matches) }

  matches.sort_by(one => one.motion.angle())
}

fn repeats_any(candidate: Match, listed: [Match], around: Ring) -> Bool {
  claim result == any other in listed { repeats(candidate, other, around) }

  listed.any(other => {
    blur = 2.0 * max(candidate.error, other.error) / around.unit + rounding
    (candidate.motion.turn - other.motion.turn).length() * around.radius() <= blur
  })
}
