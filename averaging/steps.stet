// Finds the steps to average a shape by.

import ../geometry/verify { Match }
import ../search/search { Search }
import ../search/sieve { Sieve }
import ./averager { Averager }
import ./cycles { Step }
import ./ranks { Rank }
import ./sifting
import ./suggestions

type Ranked { step: Step, rank: Rank }

// The best step of each order that the rotations suggest, from the largest down to the identity.
pub fn steps_to_try(averager: Averager, take rotations: Search) -> List<Step> {
  // At a tolerance that's as wide as the radius, any step can be made exact by collapsing the
  // shape, so sifting would rule none out.
  can_collapse = averager.around.radius() <= averager.padded_tolerance()

  steps = match take rotations {
    :plain_polygon(scan) => best_of_matches(averager, scan.all_matches())
    :sieved_polygon(scan) if can_collapse => best_of_shifts(averager, scan.into_sieve())
    :sieved_polygon(scan) => sifting.best_steps(averager, scan.into_sieve())
    :sparse_set(sparse) => best_of_matches(averager, sparse.all_matches())
    :dense_set(dense) =>
      best_of_matches(averager, dense.symmetries(), others: suggestions.from_rim(averager))
  }

  steps + [Step { order: 1, partners: List.filled_by(averager.offsets.size, point => point) }]
}

// Chooses among the steps that the rotations suggest, and any `others`.
fn best_of_matches(
  averager: Averager,
  take rotations: List<Match>,
  take others: List<Step> = [],
) -> List<Step> {
  var by_order = Map<Int, List<Step>>()
  for rotation in take rotations {
    for step in take suggestions.from_rotation(averager, rotation) {
      by_order.get_or_insert(step.order, []).push_unique(step)
    }
  }

  for step in take others { by_order.get_or_insert(step.order, []).push_unique(step) }

  largest_first(by_order.map((_, rivals) => best_of(averager, rivals)))
}

// Of two that tie, it's the first.
fn best_of(averager: Averager, rivals: [Step]) -> Step {
  var best = 0, best_rank = Rank.of(averager, rivals[0])
  for at in 1..rivals.size {
    rank = Rank.of(averager, rivals[at])
    if rank.is_better_than(best_rank) { (best, best_rank) = (at, rank) }
  }

  rivals[best]
}

// Matches every shift. Their steps would fill memory, so it only keeps the best so far.
fn best_of_shifts(averager: Averager, take sieve: Sieve) -> List<Step> {
  var best = Map<Int, Ranked>()
  for shift in copy sieve.shifts {
    for step in take suggestions.from_rotation(averager, sieve.match_of(shift) else continue) {
      if best.get(step.order) is some(known) and known.step == step { continue }

      rank = Rank.of(averager, step)
      if best.get(step.order) is some(known) and not rank.is_better_than(known.rank) { continue }
      best[step.order] = Ranked { step, rank }
    }
  }

  largest_first(best.map((_, ranked) => copy ranked.step))
}

fn largest_first(take steps: List<Step>) -> List<Step> {
  steps.sort_by(step => -step.order)
  steps
}
