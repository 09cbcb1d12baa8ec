// Finds the steps of a polygon that has too many shifts to make a match of each.
//
// Few shifts could be averaged as a step of a given order. So this starts from those, and only
// makes matches to see whether a rotation that fits suggests the best of them.

part of groups

import ../search/arcs { Arc }
import ../search/shifts { Shift }
import ../search/shuffle
import ../search/sieve { Sieve }

// A *slide* is a shift that isn't a reversal. Slides with the same *stride* have the same cycles.
type Rotations {
  sieve: Sieve,
  untried: Map<Int, List<Shift>>,  // These are the slides, by their stride.
  suggested: Set<(Int, Int)>,  // Each step's order and `first`, from the slides that were tried.
}

// Has each step from `steps_to_try` that could give the best group, if every shift were matched.
fn Averager.sifted_steps(self, take sieve: Sieve) -> List<Step> {
  if @around.radius() <= @padded_tolerance() { return @unsifted_steps(sieve) }

  untried = sieve.shifts.filter(shift => shift.step > 0).group_by(shift => stride_of(shift))
  var many = Rotations { sieve, untried, suggested: Set() }
  var steps = List<Step>(), largest_exact = 1
  for order in reverse 2..=@offsets.size {
    if 2 * order < largest_exact { break }

    // A reversal can be a half turn of any number of vertices.
    if order > 2 and @offsets.size % order != 0 { continue }

    partners = (@best_shift(order, edit many) else continue).pairing()
    if order > largest_exact and @can_be_exact(partners, order) { largest_exact = order }
    steps.push(Step { order, partners })
  }

  // A reversal may seem to drift where it passes the center, so the closest is tried as well.
  for rotation in many.sieve.closest_matches(many.reversals()) {
    for step in take @steps_from(rotation) {
      if step.order == 2 { steps.push_unique(step) }
    }
  }

  steps + [@identity_step()]
}

// At a tolerance that's as wide as the radius, any step can be made exact by collapsing the shape.
// So this matches every shift, but only keeps the best step of each order.
fn Averager.unsifted_steps(self, take sieve: Sieve) -> List<Step> {
  var best = Map<Int, (Rank, Step)>()
  for shift in copy sieve.shifts {
    for step in take @steps_from(sieve.match_of(shift) else continue) {
      if best.get(step.order) is some((_, known)) and known == step { continue }

      rank = Rank.of(self, step)
      if best.get(step.order) is some((least, _)) and not rank.is_better_than(least) { continue }
      best[step.order] = (rank, step)
    }
  }

  best.map((_, ranked) => copy ranked.1).sorted_by(step => -step.order) + [@identity_step()]
}

// Of the suggested steps that might be made exact, the one that ranks first.
fn Averager.best_shift(self, order: Int, edit many: Rotations) -> Shift? {
  turns = List.filled_by(order, power => turn_by(tau * F64(power) / F64(order)))
  shifts = @slides_near(order) + (if order == 2 { many.reversals() } else { [] })
  hub = if order == 2 { @hub() } else { [] }

  // In a random order, few shifts are the best so far.
  var tied = List<Shift>()
  var least = Rank { drift: F64.infinity(), miss: 0.0 }
  var limit = @widest_closable()
  for at in shuffle.indexes(shifts.size) {
    shift = shifts[at]
    if not @spares_anchor(shift, turns) { continue }

    miss = many.sieve.miss_within(limit, shift, turns[1]) else continue
    if shift.step < 0 {
      // If a half turn fits a reversal, its slips cancel in pairs, apart from those into the hub.
      slips = hub.sum(vertex => ranks.slip(self, shift.pair_onto(vertex).source, vertex, turns[1]))
      if miss <= @scaled_tolerance() and (slips / tau).abs() >= least.drift + 1.0 { continue }
      if many.sieve.forecast(shift) is none { continue }
    }

    rank = Rank.of(self, Step { order, partners: shift.pairing() })
    if rank == least {
      tied.push(shift)
    } else if rank.is_better_than(least) and @is_suggested(shift, order, edit many) {
      (tied, least) = ([shift], rank)
      if rank.drift == 0.0 { limit = rank.miss + rounding }
    }
  }

  if tied.size > 1 { @first_suggested(tied, order, edit many.sieve) } else { tied.pop() }
}

// The slides that take the anchor to about where a step of this order would turn it.
fn Averager.slides_near(self, order: Int) -> List<Shift> {
  (size, window) = (@offsets.size, Arc { middle: tau / F64(order), half_width: 0.0 })
  turned = @offsets[@around.anchor].rotate(turn_by(window.middle))
  var slides = List<Shift>()
  for landing, offset in @offsets {
    if (offset - turned).length() > @widest_closable() { continue }
    slides.push(Shift { size, first: (landing - @around.anchor).floor_mod(size), step: 1, window })
  }

  slides
}

// The vertices that have no direction.
fn Averager.hub(self) -> List<Int> {
  List
    .filled_by(@offsets.size, vertex => vertex)
    .filter(vertex => not ranks.has_direction(self, vertex))
}

// Whether averaging by a shift would keep the anchor within the tolerance. `turns` has the powers
// of the step's turn.
fn Averager.spares_anchor(self, shift: Shift, turns: [Vector]) -> Bool {
  var member = @around.anchor, length = 0, total = Vector.zero()
  while length == 0 or member != @around.anchor {
    (member, length) = (shift.pair_onto(member).source, length + 1)
    miss = @offsets[member].rotate(turns[length % turns.size]) - @offsets[@around.anchor]
    if miss.length() > @widest_closable() { return false }

    total += miss
  }

  // A cycle that comes home partway through a turn is averaged to the center.
  length % turns.size == 0 and total.length() / F64(length) <= @scaled_tolerance() + 2.0 * rounding
}

fn Averager.can_be_exact(self, partners: [Int], order: Int) -> Bool {
  @average(Action.cyclic(order, partners), :cyclic(order)) is not none
}

// Whether a rotation that fits suggests this step. Most suggest themselves. Looking further is
// slow, so that's only done for a step that can be made exact.
fn Averager.is_suggested(self, shift: Shift, order: Int, edit many: Rotations) -> Bool {
  wanted = (order, shift.first)
  itself = many.sieve.shifts.first_where(one => one.first == shift.first and one.step == shift.step)
  if itself is some(rotation) and @suggestions(rotation, edit many.sieve).has(wanted) {
    return true
  }

  if shift.step < 0 or not @can_be_exact(shift.pairing(), order) { return false }

  for stride, edit family in many.untried {
    if not repeats_into(stride, stride_of(shift), order) { continue }

    while not many.suggested.has(wanted) and family.pop() is some(rotation) {
      many.suggested.extend(@suggestions(rotation, edit many.sieve))
    }
  }

  many.suggested.has(wanted)
}

// A tie goes to the step that the likeliest rotation suggests.
fn Averager.first_suggested(self, tied: [Shift], order: Int, edit sieve: Sieve) -> Shift {
  strides = Set.of(tied.filter(shift => shift.step > 0).map(shift => stride_of(shift)))
  wanted = Set.of(tied.map(shift => (order, shift.first, shift.step)))
  for rotation in copy sieve.shifts {
    could_repeat =
      rotation.step > 0 and strides.any(stride => repeats_into(stride_of(rotation), stride, order))
    if not could_repeat and not wanted.has((order, rotation.first, rotation.step)) { continue }

    for (its_order, first) in @suggestions(rotation, edit sieve) {
      if wanted.has((its_order, first, rotation.step)) { return Shift { ..rotation, first } }
    }
  }

  panic("one of the steps was suggested")
}

// The order and the `first` of each step that a shift suggests. They all run the same way as it.
fn Averager.suggestions(self, shift: Shift, edit sieve: Sieve) -> List<(Int, Int)> {
  rotation = sieve.match_of(shift) else return []
  @steps_from(rotation).map(step => (step.order, step.partners[0]))
}

fn Rotations.reversals(self) -> List<Shift> { @sieve.shifts.filter(shift => shift.step < 0) }

fn stride_of(slide: Shift) -> Int { slide.first.gcd(slide.size) }

// A step is its rotation, repeated a number of times that's under `order` and coprime to it.
fn repeats_into(rotation_stride: Int, step_stride: Int, order: Int) -> Bool {
  factor = step_stride / rotation_stride
  step_stride % rotation_stride == 0 and factor < order and factor.gcd(order) == 1
}
