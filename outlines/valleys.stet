// Outlines fit over whole ranges of angles. The leash that they need has a valley in each range,
// and this finds the bottom of each valley.

import math { pi, tau }
import ../geometry/ring { rounding }
import ../search/arcs { Arc }
import ./angles { Cell, exact_angles, fitting_angle, margin, possible_cells }
import ./edges { edges_over, with_just }
import ./hoop { Hoop }
import ./overlay { Overlay }

// Angles that fit are sampled about a reach apart at the rim, within these limits. Loose fits that
// are closer than that may be taken for one.
const finest_step = tau / 8192.0
const coarsest_step = tau / 256.0

// As a share of the reach. A fit that needs three quarters of it still fits without such hairs.
const longest_hair = 0.1

// The numbers from here on trade walks for accuracy in `descend`. They're rules of thumb, and no
// trials of other values are on record.

// A valley's *floor* is the angles that need up to this many times the best leash so far. It has to
// be high enough to span bumps of noise, and low enough that its middle is near the bottom.
const floor_level = 1.2

// A leash is measured to this share of its length. That takes five halvings, and is fine enough
// beside the fifth that `floor_level` adds.
const leash_precision = 1.0 / 32.0

// Each end of a floor is found by this many walks, to 1/64 of the way to its last end. That's fine
// enough to show a floor that has shrunk by `gainful_narrowing`.
const floor_halvings = 6

// A round costs about twenty walks, so there's only another if it cut the leash or the floor's
// width to under one of these shares. Until it fits, it's worth going on for a smaller gain, since
// stopping would lose the valley.
const gainful_shortening = 0.7
const gainful_narrowing = 0.125
const gainful_narrowing_until_fit = 0.9

// A floor is narrow enough once its width at the rim goes into the leash this many times. No angle
// on it could then gain over a hundredth, and `Leash.shortest` may be off by that anyway.
const floors_per_leash = 100.0

// The outlines fit at `angle` on a leash of `length`. The angles in `range` are the same fit.
pub data Fit { angle: F64, length: F64, range: Arc }

type Sample { cell: Cell, length: F64 }

// Every exact fit, and the best fit in each valley that has none. The source and the target have to
// be the same shape.
pub fn all_fits(pair: Overlay) -> List<Fit> {
  if hair_of(pair) is some(hair) { return fits_despite_hairs(pair, hair) }

  fits_in(pair, pair, fine_cells(pair), valley => descend(pair, valley))
}

fn fine_cells(pair: Overlay) -> List<Cell> {
  possible_cells(pair, (pair.reach() / pair.radius()).clamp(finest_step, coarsest_step))
}

// The exact fits of `pair`, and the bottom of each valley of `guide` that has none.
fn fits_in(pair: Overlay, guide: Overlay, cells: [Cell], bottom_of: fn(Fit) -> Fit?) -> List<Fit> {
  exact = exact_angles(pair, cells)
  loose = valleys_in(guide, cells).filter(valley => not exact.any(angle => valley.range.has(angle)))
  exact.map(angle => exact_fit(pair, angle)) + loose.filter_map(valley => bottom_of(valley))
}

// If the target is a hoop with hairs, none of them is longer than this.
fn hair_of(pair: Overlay) -> F64? { Hoop.of(pair.to, false, longest_hair * pair.reach())?.hair() }

// A hair leaves a hoop's estimates in doubt, so that most angles would take a walk. So this finds
// the angles without the hairs, and only then measures the real fits.
fn fits_despite_hairs(pair: Overlay, hair: F64) -> List<Fit> {
  shaved = with_just(edges_over(hair * pair.unit, pair.source), pair.source)
  smooth = Overlay(shaved, shaved, pair.tolerance, pair.is_mirrored, pair.is_backward)
  cells = fine_cells(smooth)
  exact = exact_angles(smooth, cells).map(angle => exact_fit(smooth, angle))
  fits_in(pair, smooth, cells, valley => {
    guess = exact.first_where(fit => valley.range.has(fit.angle)) else try descend(smooth, valley)
    limit = min(guess.length + hair, pair.reach())
    length = length_at(pair, guess.angle, limit, leash_precision * limit)
      else return descend(pair, Fit { ..valley, length: rough_length_at(pair, valley.angle) })
    Fit { ..valley, angle: guess.angle, length }
  })
}

// An exact fit, or else the best in the valley that looks deepest.
pub fn any_fit(pair: Overlay) -> Fit? {
  cells = possible_cells(pair, tau)
  if exact_angles(pair, cells).first() is some(angle) { return exact_fit(pair, angle) }

  for valley in valleys_in(pair, cells).sorted_by(one => one.length) {
    if descend(pair, valley) is some(fit) { return fit }
  }

  // A fit that's barely within the reach can lie in a narrow dip, away from a valley's lowest
  // sample.
  angle = try fitting_angle(pair, cells)
  Fit { angle, length: pair.reach(), range: Arc { middle: angle, half_width: 0.0 } }
}

fn exact_fit(pair: Overlay, angle: F64) -> Fit {
  Fit {
    angle,
    length: rounding,
    range: Arc { middle: angle, half_width: rounding / pair.radius() },
  }
}

// About the shortest leash at an angle, up to `limit`. It's only over the reach if it has to be.
fn length_at(pair: Overlay, angle: F64, limit: F64, precision: F64) -> F64? {
  reach = pair.reach()
  if limit <= reach { return pair.leash(angle, limit).shortest(precision) }
  pair.leash(angle, reach).shortest(precision)
    else pair.leash(angle, limit).shortest(precision, too_short: reach)
}

fn rough_length_at(pair: Overlay, angle: F64) -> F64 {
  longest = pair.reach() + margin * pair.reach()
  length_at(pair, angle, longest, pair.reach() / 16.0) else longest
}

// The lowest sample in each valley. It may need a leash that's longer than the reach.
fn valleys_in(pair: Overlay, cells: [Cell]) -> List<Fit> {
  reach = pair.reach()
  samples = cells.map(cell => Sample { cell, length: rough_length_at(pair, cell.arc().middle) })

  // If every angle fits, the valleys are judged by the highest ridge instead of the reach.
  height = min(reach, samples.max_by(sample => sample.length)?.length else return [])

  // Cells that go all the way round have only ridges to part their valleys, so low ones count.
  goes_round = math.exact_sum(cells.map(cell => cell.arc().width())).is_near(tau, 1e-9)
  high_ridge = if goes_round { margin * height } else { 2.0 * margin * height }

  var valleys = List<Fit>()
  for at, sample in samples {
    // A valley ends where the outlines stop fitting. But a bump of noise doesn't end one, and a
    // high ridge does, even if it fits.
    wall = height.clamp(sample.length + margin * height, sample.length + high_ridge)
    before = angle_to_wall(samples, at, -1, wall) else continue
    after = angle_to_wall(samples, at, 1, wall) else continue
    angle = sample.cell.arc().middle
    valleys.push(Fit {
      angle,
      length: sample.length,
      range: arcs.from_to(angle - before, angle + after),
    })
  }

  valleys
}

// How far it is from a sample to where the leash is longer than `wall`, or the cells end. It's none
// if there's a lower sample on the way. Of two that tie, the first counts as lower.
fn angle_to_wall(samples: [Sample], start: Int, step: Int, wall: F64) -> F64? {
  var at = start, angle = samples[start].cell.arc().half_width
  loop {
    next = (at + step).floor_mod(samples.size)
    (here, there) = (samples[at].cell, samples[next].cell)
    if not (if step > 0 { here.leads_to(there) } else { there.leads_to(here) }) { return angle }
    if next == start { return pi }
    if samples[next].length > wall { return angle + there.arc().half_width }
    if (samples[next].length, next) < (samples[start].length, start) { return none }

    angle += there.arc().width()
    at = next
  }
}

// Noise roughens a valley's floor, and one flaw flattens it. So this takes the middle of the angles
// that fit nearly as well as the best so far, until that stops helping.
fn descend(pair: Overlay, valley: Fit) -> Fit? {
  reach = pair.reach()
  var best = valley, floor = valley.range
  loop {
    (old_length, old_width) = (best.length, floor.width())
    level = max(best.length, min(floor_level * best.length, reach))
    floor = arcs.from_to(
      first_miss(pair, level, best.angle, floor.start()),
      first_miss(pair, level, best.angle, floor.start() + floor.width()),
    )

    precision = if level <= reach { leash_precision * level } else { rounding }
    if length_at(pair, floor.middle, level, precision) is some(length) {
      best = Fit { ..best, angle: floor.middle, length }
    }

    narrowing = if best.length <= reach { gainful_narrowing } else { gainful_narrowing_until_fit }
    is_gaining =
      best.length < gainful_shortening * old_length or floor.width() < narrowing * old_width
    if not is_gaining or pair.radius() * floor.width() <= best.length / floors_per_leash {
      return if best.length <= reach { best } else { none }
    }
  }
}

// An angle that's just past the last one to fit, on the way from `inside` to `outside`.
fn first_miss(pair: Overlay, length: F64, inside: F64, outside: F64) -> F64 {
  var hit = inside, miss = outside
  for _ in 0..floor_halvings {
    angle = (hit + miss) / 2.0
    if pair.leash(angle, length).is_long_enough() { hit = angle } else { miss = angle }
  }

  miss
}
