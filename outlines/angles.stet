// Narrows down the angles at which an overlay could fit, without losing any.
//
// If the outlines fit at some angle in an arc, they fit at its middle on a leash that's longer by
// the radius times the arc's half width. So one walk that fails rules out a whole arc.

import math { tau }
import ../geometry/motion { Vector, angle_of, flip_if }
import ../geometry/ring { rounding }
import ../search/arcs { Arc }
import ./overlay { Overlay }
import ./track { Track, part_within }

// Angles that miss by up to this share of the reach are kept too, so that noise at the edge of a
// range of angles doesn't break it up.
pub const margin = 0.25

// However wide the tolerance is, the angles are sampled at least this closely.
const widest_cell = tau / 64.0

const probe_count = 32

// The angles from `start` to `end`, which are from 0 to 2π. Neighbors share an end exactly.
pub data Cell { start: F64, end: F64 }

pub fn Cell.arc(self) -> Arc { arcs.from_to(@start, @end) }

// The later half is first, so that a stack gives them back in order.
fn Cell.halves(self) -> [Cell; 2] {
  [Cell { ..self, start: @arc().middle }, Cell { ..self, end: @arc().middle }]
}

pub fn Cell.leads_to(self, next: Cell) -> Bool {
  @end == next.start or (@end == tau and next.start == 0.0)
}

// Cells that cover every angle that fits, in order. Each one either fits at its middle and is no
// wider than `fine_width`, or is so narrow that its middle is within `margin` of its best fit.
pub fn possible_cells(pair: Overlay, fine_width: F64) -> List<Cell> {
  reach = pair.reach()
  var waiting = windows(pair, (1.0 + margin) * reach).reversed(), cells = List<Cell>()
  while waiting.pop() is some(cell) {
    arc = cell.arc()
    slack = pair.slack(arc.half_width)
    if arc.width() <= widest_cell {
      is_fine = arc.width() <= fine_width and pair.leash(arc.middle, reach).is_long_enough()
      if not is_fine
          and not pair.leash(arc.middle, reach + max(slack, margin * reach)).is_long_enough() {
        continue
      }

      if is_fine or slack <= margin * reach {
        cells.push(cell)
        continue
      }
    }

    waiting.extend(cell.halves())
  }

  cells
}

// An angle in the cells that fits. It only misses those that need over 99.9% of the reach, since
// the time to rule those out has no limit.
pub fn fitting_angle(pair: Overlay, cells: [Cell]) -> F64? {
  reach = pair.reach()
  var waiting = narrowed(pair, cells, 0.999 * reach + rounding).reversed()
  while waiting.pop() is some(part) {
    arc = part.arc()
    slack = pair.slack(arc.half_width)
    if not pair.leash(arc.middle, reach + slack).is_long_enough() { continue }
    if pair.leash(arc.middle, reach).is_long_enough() { return arc.middle }
    if slack > max(reach / 1000.0, margin * rounding) { waiting.extend(part.halves()) }
  }

  none
}

// The angles in the cells at which the outlines fit up to rounding. The farthest vertex is a true
// corner, so such a fit takes it to a vertex.
pub fn exact_angles(pair: Overlay, cells: [Cell]) -> List<F64> {
  anchor = flip_if(pair.is_mirrored, pair.from.farthest)
  landings = pair.to.points
    .map(point => point.position())
    .filter(place => (place.length() - anchor.length()).abs() <= rounding)

  var exact = List<F64>()
  for angle in landings
      .map(place => anchor.cross(place).atan2(anchor.dot(place)).floor_mod(tau))
      .sorted() {
    if exact.last() is some(last) and (angle - last) * pair.radius() <= rounding { continue }

    cell = cells.get(cells.partition_point(earlier => earlier.end < angle)) else continue
    if cell.start <= angle and pair.leash(angle, rounding).is_long_enough() { exact.push(angle) }
  }

  exact
}

// Covers the angles that bring each of a few places on the source within `reach` of the target's
// line. On a line that hugs a circle, this rules out far more than walks could in the time.
fn windows(pair: Overlay, reach: F64) -> List<Cell> {
  if (pair.from.radius() - pair.to.radius()).abs() > reach { return [] }

  size = pair.from.points.size
  var probes: List<Vector> = [pair.from.farthest, pair.from.nearest()]
  for vertex in 0..size by size.ceil_div(probe_count) { probes.push(pair.from.vertex(vertex)) }

  var cells: List<Cell> = [Cell { start: 0.0, end: tau }]
  for probe in probes {
    cells = common(cells, windows_for(flip_if(pair.is_mirrored, probe), pair.to, reach))
  }

  cells
}

// The parts of the cells that bring vertices of each line within `reach` of the other. Two circles
// can barely miss at every angle, each time by another vertex, and walks are slow to show that. A
// probe costs about as much as a walk, so there's up to one for each cell.
fn narrowed(pair: Overlay, cells: [Cell], reach: F64) -> List<Cell> {
  (from_size, to_size) = (pair.from.points.size, pair.to.points.size)
  count = min(cells.size, max(from_size, to_size))
  source = Track(pair.from.points.map(p => p.moved_to(flip_if(pair.is_mirrored, p.position()))))

  var left = merged(cells)
  for step in 0..count {
    if left.is_empty() { break }

    onto_target = windows_for(source.vertex(step * from_size / count), pair.to, reach)
    onto_source = windows_for(pair.to.vertex(step * to_size / count), source, reach)
    turned_back = onto_source.map(cell => Cell { start: tau - cell.end, end: tau - cell.start })
    left = common(left, common(onto_target, turned_back.reversed()))
  }

  left
}

fn windows_for(probe: Vector, line: Track, reach: F64) -> List<Cell> {
  (radius, probe_angle) = (probe.length(), angle_of(probe))
  if radius <= 2.0 * reach { return [Cell { start: 0.0, end: tau }] }

  leeway = (reach / radius).asin()
  var cells = List<Cell>()
  for edge in 0..line.points.size {
    (start, end) = (line.vertex(edge), line.vertex(edge + 1))

    // The probe can't land on a part of the edge that's too far from the center, or too near.
    outer = part_within(radius + reach, Vector.zero(), start, end) else continue
    inner = part_within(radius - reach, Vector.zero(), start, end) else (outer.1, outer.1)
    for (first, last) in [(outer.0, inner.0), (inner.1, outer.1)] {
      if first == last { continue }

      (a, b) = (start.mix(end, first), start.mix(end, last))
      sweep = a.cross(b).atan2(a.dot(b))
      from = (angle_of(a) + min(sweep, 0.0) - leeway - probe_angle).floor_mod(tau)
      to = from + sweep.abs() + 2.0 * leeway
      cells.push(Cell { start: from, end: min(to, tau) })
      if to > tau { cells.push(Cell { start: 0.0, end: to - tau }) }
    }
  }

  merged(cells)
}

fn merged(cells: [Cell]) -> List<Cell> {
  var apart = List<Cell>()
  for cell in cells.sorted_by(one => one.start) {
    if edit apart.last() is some(last) and cell.start <= last.end {
      last.end = max(last.end, cell.end)
    } else {
      apart.push(cell)
    }
  }

  apart
}

// The angles that are in both lists, each of which is in order.
fn common(cells: [Cell], others: [Cell]) -> List<Cell> {
  var shared = List<Cell>(), at = 0, other_at = 0
  while cells.get(at) is some(cell) and others.get(other_at) is some(other) {
    both = Cell { start: max(cell.start, other.start), end: min(cell.end, other.end) }
    if both.start < both.end { shared.push(both) }
    if cell.end < other.end { at += 1 } else { other_at += 1 }
  }

  shared
}
