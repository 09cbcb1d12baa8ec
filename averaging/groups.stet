// Chooses the group to average a shape over.
//
// Near symmetries needn't form a group, since the errors of two can add up to more than the
// tolerance. So this tries the groups that a rotation and a mirror generate, largest first.

part steps

import math { tau }
import ../geometry/motion { Vector, turn_by }
import ../geometry/ring { Ring, rounding }
import ../geometry/shape { Shape }
import ../geometry/verify { Match }
import ../search/bands { Bands }
import ../search/search { Search }
import ./cycles { Step }
import ./mending { Mending }
import ./mirrors { Mirrors }
import ./orbits { Action }
import ./ranks { Rank }
import ./symmetrized { Candidate, Evidence, Group, size_of }

// `offsets` has the points in the shape's order, measured from the center in the ring's unit.
pub data Averager {
  shape: read Shape,
  tolerance: F64,
  around: Ring,
  offsets: List<Vector>,
  is_dense: Bool,
}

pub spec fn Averager.is_met_by(self, made: Candidate) -> Bool {
  made.is_near(@shape, @tolerance) and made.has_group(@shape)
}

// Averages over the largest group that moves no point too far. Of two that are the same size, it
// takes the one that moves the points less.
pub fn most_symmetric(shape: Shape, tolerance: F64) -> Candidate {
  require shape.kind != :outline, tolerance >= 0.0

  claim result.is_near(shape, tolerance) and result.has_group(shape)
  claim if shape.is_dot() { result.group is :every_rotation }

  around = Ring(shape, ring.unit_for(shape))
  no_pairings = Evidence { center: around.center }
  if ring.coincides_at(shape, around.center, tolerance) {
    centers = List.filled(shape.points.size, around.center)
    return symmetrized.check(shape, centers, :every_rotation, no_pairings, tolerance)
      else panic("points that coincide are near their center")
  }

  places = shape.points.map(point => point.position())
  offsets = places.map(place => (place - around.center) / around.unit)
  rotations = Search(shape, shape, tolerance, false)
  averager = Averager { shape, tolerance, around, offsets, is_dense: rotations is :dense_set(_) }
  mending = Mending.after(rotations)
  steps = averager.steps_for(rotations)
  var mirrors = Mirrors.of(shape, tolerance)

  var best = symmetrized.check(shape, places, :cyclic(1), no_pairings, tolerance)
    else panic("no point moved")
  for step in take steps {
    if 2 * step.order < size_of(best.group) { break }

    mended = mending.apply(averager, step) else continue
    action = Action.cyclic(mended.order, mended.partners)
    cyclic = averager.average(action, :cyclic(action.order)) else continue
    made = mirrors.best_average(averager, action) else cyclic
    if made.is_better_than(best) { best = made }
  }

  best
}

fn Averager.steps_for(self, take rotations: Search) -> List<Step> {
  match take rotations {
    :sieved_polygon(scan) => @sifted_steps(scan.into_sieve())
    other => @steps_to_try(other.symmetries())
  }
}

fn Averager.identity_step(self) -> Step {
  Step { order: 1, partners: List.filled_by(@offsets.size, point => point) }
}

// A step for each order that some rotation suggests, from the largest down to 1.
fn Averager.steps_to_try(self, take rotations: List<Match>) -> List<Step> {
  var by_order = Map<Int, List<Step>>()
  by_order[1] = [@identity_step()]
  for rotation in take rotations {
    for step in take @steps_from(rotation) {
      by_order.get_or_insert(step.order, []).push_unique(step)
    }
  }

  if @is_dense {
    for step in take @round_steps() { by_order.get_or_insert(step.order, []).push_unique(step) }
  }

  var steps = by_order.map((_, rivals) => best_of(self, rivals))
  steps.sort_by(step => -step.order)
  steps
}

// Of two that tie, it's the first.
fn best_of(averager: Averager, rivals: [Step]) -> Step {
  var best = 0, best_rank = Rank.of(averager, rivals[0])
  for at in 1..rivals.size {
    rank = Rank.of(averager, rivals[at])
    if rank.is_better_than(best_rank) { (best, best_rank) = (at, rank) }
  }

  rivals[best]
}

// On a dense circle, the smallest rotation moves the points less than noise does, so the search
// leaves it out. This tries each order that the number of points on the rim allows.
fn Averager.round_steps(self) -> List<Step> {
  bands = Bands(@around, @scaled_tolerance())
  var steps = List<Step>()
  for order in 2..=bands.rim_size {
    if bands.rim_size % order != 0 { continue }

    pairing = bands.pairing(@around, false, tau / F64(order))
    step = Step { order, partners: @around.partners_in(@around, pairing) }
    if ranks.largest_miss(self, step) > @scaled_tolerance() { continue }

    // So small a turn fits many curves that aren't round, and regrouping those would be slow to
    // fail.
    if @can_be_exact(step.partners, order) { steps.push(step) }
  }

  steps
}

// A rotation suggests an order by its cycles, and another by its angle. That one is for a crowded
// shape, whose cycles may be tangled.
fn Averager.steps_from(self, rotation: Match) -> List<Step> {
  var steps: List<Step> = [cycles.smallest_step(rotation, @around.spokes[@around.anchor].index)]
  if (tau / rotation.motion.angle()).round().to_int(2, max(2, @offsets.size)) is some(order) {
    steps.push(Step { order, partners: rotation.partners })
  }

  steps.retain(step => {
    step.order > 1 and ranks.largest_miss(self, step) <= @leeway()
  })

  steps
}

// The tolerance in the ring's unit.
pub fn Averager.scaled_tolerance(self) -> F64 { @tolerance / @around.unit }

// The same, with room for rounding, so that a search rules out nothing that would pass the check.
pub fn Averager.padded_tolerance(self) -> F64 { @scaled_tolerance() + rounding }

// Two vertices that may each move by the tolerance can close a gap of twice that.
pub fn Averager.widest_closable(self) -> F64 { 2.0 * @padded_tolerance() }

// A point may land the tolerance from its partner, and then each may move by as much again.
pub fn Averager.leeway(self) -> F64 { 3.0 * @scaled_tolerance() + rounding }

pub fn Averager.average(self, action: Action, group: Group) -> Candidate? {
  var places = List<Vector>()
  for i, offset in action.average(@offsets) {
    // A point that's off only by rounding stays put, so a symmetric shape comes back unchanged.
    is_in_place = (offset - @offsets[i]).length() <= rounding
    places.push(
      if is_in_place { @shape.points[i].position() } else { @around.center + offset * @around.unit }
    )
  }

  evidence = Evidence {
    center: @around.center,
    rotated: action.generators[0].partners,
    mirrored: action.generators.get(1)?.partners else [],
    mirror_turn: action.mirror_turn,
  }

  symmetrized.check(@shape, places, group, evidence, @tolerance)
}
