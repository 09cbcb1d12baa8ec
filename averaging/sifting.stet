// Finds the steps of a polygon that has too many shifts to make a match of each.
//
// Few shifts could be averaged as a step of a given order. So this starts from those, and only
// makes matches to see whether a rotation that fits suggests the best of them.

import math { tau }
import ../geometry/motion { Vector, turn_by }
import ../geometry/ring { rounding }
import ../search/arcs { Arc }
import ../search/shifts { Shift }
import ../search/shuffle
import ../search/sieve { Sieve }
import ./averager { Averager }
import ./cycles { Step }
import ./ranks { Rank }
import ./suggestions

// Identifies a polygon's step without listing its partners, since they're those of a shift.
type StepKey { order: Int, first: Int, direction: Int }

// A *slide* is a shift that isn't a reversal. Slides with the same *stride* have the same cycles.
type Sifter {
  averager: read Averager,
  sieve: Sieve,
  untried: Map<Int, List<Shift>>,  // These are the slides, by their stride.
  suggested: Set<StepKey>,         // These are from the slides that were tried.
}

// Of the steps that matching every shift would lead to, this has each that could give the best
// group.
pub fn best_steps(averager: Averager, take sieve: Sieve) -> List<Step> {
  untried = sieve.shifts.filter(shift => shift.direction > 0).group_by(shift => stride_of(shift))
  var sifter = Sifter { averager, sieve, untried, suggested: Set() }
  var steps = List<Step>(), largest_exact = 1
  for order in reverse 2..=averager.offsets.size {
    if 2 * order < largest_exact { break }

    // A reversal can be a half turn of any number of vertices.
    if order > 2 and averager.offsets.size % order != 0 { continue }

    step = sifter.best_step(order) else continue
    if order > largest_exact and averager.can_be_exact(step) { largest_exact = order }
    steps.push(step)
  }

  // A reversal may seem to drift where it passes the center, so the closest is tried as well.
  for rotation in sifter.sieve.closest_matches(sifter.reversals()) {
    for step in take suggestions.from_rotation(averager, rotation) {
      if step.order == 2 { steps.push_unique(step) }
    }
  }

  steps
}

// Of the suggested steps that might be made exact, the one that ranks first.
fn Sifter.best_step(edit self, order: Int) -> Step? {
  turns = List.filled_by(order, power => turn_by(tau * F64(power) / F64(order)))
  shifts = @slides_near(order) + (if order == 2 { @reversals() } else { [] })
  hub = if order == 2 { ranks.hub(@averager) } else { [] }

  // In a random order, few shifts are the best so far.
  var tied = List<Shift>()
  var least = Rank { drift: F64.infinity(), miss: 0.0 }
  var limit = @averager.widest_closable()
  for at in shuffle.indexes(shifts.size) {
    shift = shifts[at]
    if not @spares_anchor(shift, turns) { continue }

    miss = @sieve.miss_within(limit, shift, turns[1]) else continue
    if shift.direction < 0 {
      // If a half turn fits a reversal, its slips cancel in pairs, apart from those into the hub.
      slips =
        hub.sum(vertex => ranks.slip(@averager, shift.pair_onto(vertex).source, vertex, turns[1]))
      if miss <= @averager.scaled_tolerance() and (slips / tau).abs() >= least.drift + 1.0 {
        continue
      }

      if @sieve.forecast(shift) is none { continue }
    }

    rank = Rank.of(@averager, step_by(shift, order))
    if rank == least {
      tied.push(shift)
    } else if rank.is_better_than(least) and @is_suggested(shift, order) {
      (tied, least) = ([shift], rank)
      if rank.drift == 0.0 { limit = rank.miss + rounding }
    }
  }

  step_by(if tied.size > 1 { @first_suggested(tied, order) } else { try tied.pop() }, order)
}

// The slides that take the anchor to about where a step of this order would turn it.
fn Sifter.slides_near(self, order: Int) -> List<Shift> {
  (offsets, anchor) = (@averager.offsets[..], @averager.around.anchor)
  (size, window) = (offsets.size, Arc { middle: tau / F64(order), half_width: 0.0 })
  turned = offsets[anchor].rotate(turn_by(window.middle))
  var slides = List<Shift>()
  for landing, offset in offsets {
    if (offset - turned).length() > @averager.widest_closable() { continue }
    slides.push(Shift { size, first: (landing - anchor).floor_mod(size), direction: 1, window })
  }

  slides
}

// Whether averaging by a shift would keep the anchor within the tolerance. `turns` has the powers
// of the step's turn.
fn Sifter.spares_anchor(self, shift: Shift, turns: [Vector]) -> Bool {
  (offsets, anchor) = (@averager.offsets[..], @averager.around.anchor)
  var member = anchor, length = 0, total = Vector.zero()
  while length == 0 or member != anchor {
    (member, length) = (shift.pair_onto(member).source, length + 1)
    miss = offsets[member].rotate(turns[length % turns.size]) - offsets[anchor]
    if miss.length() > @averager.widest_closable() { return false }

    total += miss
  }

  // A cycle that comes home partway through a turn is averaged to the center.
  length % turns.size == 0
    and total.length() / F64(length) <= @averager.scaled_tolerance() + 2.0 * rounding
}

// Whether a rotation that fits suggests this step. Most suggest themselves. Looking further is
// slow, so that's only done for a step that can be made exact.
fn Sifter.is_suggested(edit self, shift: Shift, order: Int) -> Bool {
  wanted = key_of(shift, order)
  itself =
    @sieve.shifts.first_where(one => one.first == shift.first and one.direction == shift.direction)
  if itself is some(rotation) and suggested_by(rotation, @averager, edit @sieve).has(wanted) {
    return true
  }

  if shift.direction < 0 or not @averager.can_be_exact(step_by(shift, order)) { return false }

  for stride, edit family in @untried {
    if not repeats_into(stride, stride_of(shift), order) { continue }

    while not @suggested.has(wanted) and family.pop() is some(rotation) {
      @suggested.extend(suggested_by(rotation, @averager, edit @sieve))
    }
  }

  @suggested.has(wanted)
}

// A tie goes to the step that the likeliest rotation suggests.
fn Sifter.first_suggested(edit self, tied: [Shift], order: Int) -> Shift {
  strides = Set.of(tied.filter(shift => shift.direction > 0).map(shift => stride_of(shift)))
  wanted = Set.of(tied.map(shift => key_of(shift, order)))
  for rotation in copy @sieve.shifts {
    could_repeat = rotation.direction > 0
      and strides.any(stride => repeats_into(stride_of(rotation), stride, order))
    if not could_repeat and not wanted.has(key_of(rotation, order)) { continue }

    for key in suggested_by(rotation, @averager, edit @sieve) {
      if wanted.has(key) { return Shift { ..rotation, first: key.first } }
    }
  }

  panic("one of the steps was suggested")
}

// The steps that a shift suggests, if it fits. They all run the same way as it.
fn suggested_by(shift: Shift, averager: Averager, edit sieve: Sieve) -> List<StepKey> {
  rotation = sieve.match_of(shift) else return []
  suggestions.from_rotation(averager, rotation).map(step => {
    StepKey { order: step.order, first: step.partners[0], direction: shift.direction }
  })
}

fn Sifter.reversals(self) -> List<Shift> { @sieve.shifts.filter(shift => shift.direction < 0) }

fn step_by(shift: Shift, order: Int) -> Step { Step { order, partners: shift.pairing() } }

fn key_of(shift: Shift, order: Int) -> StepKey {
  StepKey { order, first: shift.first, direction: shift.direction }
}

fn stride_of(slide: Shift) -> Int { slide.first.gcd(slide.size) }

// A step is its rotation, repeated a number of times that's under `order` and coprime to it.
fn repeats_into(rotation_stride: Int, step_stride: Int, order: Int) -> Bool {
  factor = step_stride / rotation_stride
  step_stride % rotation_stride == 0 and factor < order and factor.gcd(order) == 1
}
