// Chooses the group to average a shape over.
//
// Near symmetries needn't form a group, since the errors of two can add up to more than the
// tolerance. So this tries the groups that a rotation and a mirror generate, largest first.

part steps

import math { tau }
import ../geometry/motion { Vector, turn_by }
import ../geometry/ring { Ring, rounding }
import ../geometry/shape { Shape }
import ../geometry/verify { Match }
import ../search/bands { Bands }
import ../search/search { Search }
import ./cycles { Step }
import ./mirrors { Mirrors }
import ./orbits { Action }
import ./regroup
import ./symmetrized { Candidate, Evidence, Group, size_of }
import ./tighten
import ./untangle

// `offsets` has the points in the shape's order, measured from the center in the ring's unit.
pub data Averager {
  shape: read Shape,
  tolerance: F64,
  around: Ring,
  offsets: List<Vector>,
  is_dense: Bool,
}

pub spec fn Averager.is_met_by(self, made: Candidate) -> Bool {
  made.is_near(@shape, @tolerance) and made.has_group(@shape)
}

// Averages over the largest group that moves no point too far. Of two that are the same size, it
// takes the one that moves the points less.
pub fn most_symmetric(shape: Shape, tolerance: F64) -> Candidate {
  require shape.kind != :outline, tolerance >= 0.0

  claim result.is_near(shape, tolerance) and result.has_group(shape)
  claim if shape.is_dot() { result.group is :every_rotation }

  around = Ring(shape, ring.unit_for(shape))
  no_pairings = Evidence { center: around.center }
  if ring.coincides_at(shape, around.center, tolerance) {
    centers = List.filled(shape.points.size, around.center)
    return symmetrized.check(shape, centers, :every_rotation, no_pairings, tolerance)
      else panic("points that coincide are near their center")
  }

  places = shape.points.map(point => point.position())
  offsets = places.map(place => (place - around.center) / around.unit)
  rotations = Search(shape, shape, tolerance, false)
  averager = Averager { shape, tolerance, around, offsets, is_dense: rotations is :dense_set(_) }
  steps = averager.steps_for(rotations)
  var mirrors = Mirrors.of(shape, tolerance)

  var best = symmetrized.check(shape, places, :cyclic(1), no_pairings, tolerance)
    else panic("no point moved")
  for step in steps {
    if 2 * step.order < size_of(best.group) { break }

    action = averager.cyclic_action(step) else continue
    cyclic = averager.average(action, :cyclic(action.order)) else continue
    made = mirrors.best_average(averager, action) else cyclic
    if made.is_better_than(best) { best = made }
  }

  best
}

fn Averager.steps_for(self, take rotations: Search) -> List<Step> {
  match take rotations {
    :sieved_polygon(scan) => @sifted_steps(scan.into_sieve())
    other => @steps_to_try(other.symmetries())
  }
}

fn Averager.identity_step(self) -> Step {
  Step { order: 1, partners: List.filled_by(@offsets.size, point => point) }
}

// A step for each order that some rotation suggests, from the largest down to 1.
fn Averager.steps_to_try(self, take rotations: List<Match>) -> List<Step> {
  var by_order = Map<Int, List<List<Int>>>()
  by_order[1] = [@identity_step().partners]
  for rotation in take rotations {
    for step in take @steps_from(rotation) {
      by_order.get_or_insert(step.order, []).push_unique(step.partners)
    }
  }

  if @is_dense {
    for step in take @round_steps() {
      by_order.get_or_insert(step.order, []).push_unique(step.partners)
    }
  }

  var steps = by_order.map((order, pairings) => @best_step(order, pairings))
  steps.sort_by(step => -step.order)
  steps
}

// On a dense circle, the smallest rotation moves the points less than noise does, so the search
// leaves it out. This tries each order that the number of points on the rim allows.
fn Averager.round_steps(self) -> List<Step> {
  bands = Bands(@around, @scaled_tolerance())
  var steps = List<Step>()
  for order in 2..=bands.rim_size {
    if bands.rim_size % order != 0 { continue }

    angle = tau / F64(order)
    partners = @around.partners_in(@around, bands.pairing(@around, false, angle))
    if @largest_miss(partners, turn_by(angle)) > @scaled_tolerance() { continue }

    // So small a turn fits many curves that aren't round, and regrouping those would be slow to
    // fail.
    if @average(Action.cyclic(order, partners), :cyclic(order)) is not none {
      steps.push(Step { order, partners })
    }
  }

  steps
}

// A rotation suggests an order by its cycles, and another by its angle. That one is for a crowded
// shape, whose cycles may be tangled.
fn Averager.steps_from(self, rotation: Match) -> List<Step> {
  var steps: List<Step> = [cycles.smallest_step(rotation, @around.spokes[@around.anchor].index)]
  if (tau / rotation.motion.angle()).round().to_int(2, max(2, @offsets.size)) is some(order) {
    steps.push(Step { order, partners: rotation.partners })
  }

  steps.retain(step => {
    step.order > 1 and @largest_miss(step.partners, turn_by(tau / F64(step.order))) <= @leeway()
  })

  steps
}

// The tolerance in the ring's unit.
pub fn Averager.scaled_tolerance(self) -> F64 { @tolerance / @around.unit }

// The same, with room for rounding, so that a search rules out nothing that would pass the check.
pub fn Averager.padded_tolerance(self) -> F64 { @scaled_tolerance() + rounding }

// Two vertices that may each move by the tolerance can close a gap of twice that.
pub fn Averager.widest_closable(self) -> F64 { 2.0 * @padded_tolerance() }

// A point may land the tolerance from its partner, and then each may move by as much again.
pub fn Averager.leeway(self) -> F64 { 3.0 * @scaled_tolerance() + rounding }

fn Averager.largest_miss(self, partners: [Int], turn: Vector) -> F64 {
  var largest = 0.0
  for point, partner in partners {
    largest = max(largest, (@offsets[point].rotate(turn) - @offsets[partner]).length())
  }

  largest
}

fn Averager.best_step(self, order: Int, pairings: [List<Int>]) -> Step {
  partners = pairings.min_by(pairing => @rank(pairing, order)) else panic("an order has a pairing")
  Step { order, partners }
}

// Of the steps of one order, the best drifts least, and then misses least.
fn Averager.rank(self, partners: [Int], order: Int) -> (F64, F64) {
  turn = turn_by(tau / F64(order))
  (@drift(partners, turn), @largest_miss(partners, turn))
}

// Mends the step's pairing, so that repeating it brings each point home.
fn Averager.cyclic_action(self, step: Step) -> Action? {
  Step { order, partners } = step
  mended = match @shape.kind {
    :polygon | :outline => partners
    :point_set if @is_dense => try regroup.rotation_partners(step, @around, @padded_tolerance())
    :point_set => {
      turn = turn_by(tau / F64(order))
      slides = @drift(partners, turn) > 0.0
      start = if slides { @ring_shift(order, turn) else partners } else { partners }
      untangle.rotation_partners(tighten.partners_for(turn, start, @around), order, @offsets)
    }
  }

  Action.cyclic(order, mended)
}

// How many places a pairing slides round the center, beyond what `turn` accounts for. That can
// happen on a dense stroke, and then repeating the pairing never brings a point home.
fn Averager.drift(self, partners: [Int], turn: Vector) -> F64 {
  var total = 0.0
  for point, partner in partners { total += @slip(point, partner, turn) }

  (total / tau).abs().round()
}

// The angle from a point, once it's turned, to its partner.
fn Averager.slip(self, point: Int, partner: Int, turn: Vector) -> F64 {
  if not @has_direction(point) { return 0.0 }

  turned = @offsets[point].rotate(turn)
  turned.cross(@offsets[partner]).atan2(turned.dot(@offsets[partner]))
}

// A point that every turn leaves within the tolerance has no direction to speak of.
fn Averager.has_direction(self, point: Int) -> Bool {
  2.0 * @offsets[point].length() > @padded_tolerance()
}

// Shifts each label's points round the ring by a share of their number, which can't drift. It's
// none if that leaves a point far from its partner.
fn Averager.ring_shift(self, order: Int, turn: Vector) -> List<Int>? {
  var partners = List.filled(@offsets.size, 0)
  for _, spokes in @around.spokes.group_by(spoke => copy spoke.label) {
    for at, spoke in spokes {
      partner = spokes[(at + spokes.size / order) % spokes.size]
      if (spoke.offset.rotate(turn) - partner.offset).length() > @leeway() { return none }
      partners[spoke.index] = partner.index
    }
  }

  partners
}

pub fn Averager.average(self, action: Action, group: Group) -> Candidate? {
  var places = List<Vector>()
  for i, offset in action.average(@offsets) {
    // A point that's off only by rounding stays put, so a symmetric shape comes back unchanged.
    is_in_place = (offset - @offsets[i]).length() <= rounding
    places.push(
      if is_in_place { @shape.points[i].position() } else { @around.center + offset * @around.unit }
    )
  }

  evidence = Evidence {
    center: @around.center,
    rotated: action.generators[0].partners,
    mirrored: action.generators.get(1)?.partners else [],
    mirror_turn: action.mirror_turn,
  }

  symmetrized.check(@shape, places, group, evidence, @tolerance)
}
