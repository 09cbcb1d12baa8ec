// The stretch of line that a symmetric outline repeats, and how to draw it with few vertices.

import ../geometry/motion { Motion }
import ../geometry/ring { rounding }
import ../geometry/shape { Point }
import ./track { nearest_fraction }

// The line follows `points`, and then their image under `fold` backward, if there's one. Each of
// `steps` makes a copy of all that, which starts where the one before it ended.
pub data Motif { points: List<Point>, fold: Motion?, steps: List<Motion> } where points.size >= 2

// Choices of points that draw the whole line with at most `budget` vertices. Each has every
// landmark.
pub fn Motif.choices(self, budget: Int) -> List<List<Int>> {
  last = @points.size - 1
  landmarks = List.filled_by(last - 1, i => i + 1).filter(i => @points[i].is_landmark())
  ranked = by_importance(@points)

  // A line may cross a fold in the middle of an edge, with no vertex there.
  ends: List<List<Int>> = if @fold is none { [[0]] } else { [[0, last], [0], [last], []] }
  var choices = List<List<Int>>()
  for kept_ends in ends {
    if ends[0].any(end => @points[end].is_landmark() and not kept_ends.has(end)) { continue }

    room = (budget / @steps.size - kept_ends.size).floor_div(if @fold is none { 1 } else { 2 })
    if room < landmarks.size { continue }

    kept = kept_ends + landmarks + ranked.first_items(room - landmarks.size)
    if not kept.is_empty() { choices.push(kept.sorted()) }
  }

  choices
}

pub fn Motif.drawing(self, chosen: [Int]) -> List<Point> { @repeated(@sector(chosen)) }

pub fn Motif.sector(self, chosen: [Int]) -> List<Point> {
  var sector = chosen.map(at => @points[at])
  if @fold is some(fold) {
    inner = chosen.filter(at => 0 < at < @points.size - 1)
    sector += image(fold, inner.reversed().map(at => @points[at]))
  }

  sector
}

fn Motif.repeated(self, sector: [Point]) -> List<Point> {
  @steps.flat_map(step => image(step, sector))
}

// A drawing with no *twin*, which is an unlabeled vertex that's within `twin_gap` of a neighbor.
// Twins are merged before the sector is repeated, so that rounding can't make its copies differ.
pub fn Motif.drawing_without_twins(self, chosen: [Int], twin_gap: F64) -> List<Point> {
  kept = @without_twins(chosen, twin_gap)
  var sector = @sector(kept)

  // The motif's last point may meet its own image under the fold.
  last = kept.size - 1
  if sector.size > kept.size and are_twins(sector[last], sector[last + 1], twin_gap) {
    twin = sector.remove(last + 1)
    sector[last] = merged(sector[last], twin)
  }

  // The sector before this one ends where it starts.
  loop {
    before = image(@steps[@steps.size - 1], sector.last_items(1))[0]
    if not are_twins(before, sector[0], twin_gap) { break }
    if sector.size == 1 { return sector }  // The whole line is at one place.

    sector[0] = merged(before, sector[0])
    _ = sector.pop()
  }

  @repeated(sector)
}

// Of two twins, this keeps the landmark, or else the first.
fn Motif.without_twins(self, chosen: [Int], twin_gap: F64) -> List<Int> {
  var kept = List<Int>()
  for at in chosen {
    point = @points[at]
    apart =
      kept.find_last_where(earlier => not are_twins(@points[earlier], point, twin_gap)) else -1
    if point.is_landmark() { kept.truncate(apart + 1) }
    if kept.size == apart + 1 { kept.push(at) }
  }

  kept
}

fn are_twins(a: Point, b: Point, twin_gap: F64) -> Bool {
  not (a.is_landmark() and b.is_landmark()) and (a.position() - b.position()).length() <= twin_gap
}

// Going halfway puts twins that are each other's images on their fold.
fn merged(a: Point, b: Point) -> Point {
  if a.is_landmark() { return a }
  if b.is_landmark() { b } else { a.moved_to(a.position().mix(b.position(), 0.5)) }
}

fn image(motion: Motion, points: [Point]) -> List<Point> {
  points.map(point => point.moved_to(motion.apply(point.position())))
}

// A vertex of a line that's being thinned. `drift` bounds how far the edge to `next` is from the
// stretch that it stands for, and `cost` is what that would be if this vertex were dropped.
type Link { previous: Int, next: Int, drift: F64 = 0.0, cost: F64? = none }

// An open line's inner vertices, starting with those that would be missed most. It leaves out
// landmarks, and vertices that make no difference.
fn by_importance(points: [Point]) -> List<Int> {
  var links = List.filled_by(points.size, at => Link { previous: at - 1, next: at + 1 })
  var queue = Heap<(F64, Int)>(), dropped = List<Int>()
  for at in 0..points.size { reprice(points, edit links, edit queue, at) }

  while queue.pop((a, b) => a < b) is some((cost, at)) {
    if links[at].cost != cost { continue }

    Link { previous, next, .. } = links[at]
    links[at].cost = none
    links[previous] = Link { ..links[previous], next, drift: cost }
    links[next].previous = previous
    for neighbor in [previous, next] { reprice(points, edit links, edit queue, neighbor) }

    if cost > rounding { dropped.push(at) }
  }

  dropped.reversed()
}

fn reprice(points: [Point], edit links: List<Link>, edit queue: Heap<(F64, Int)>, at: Int) {
  if at == 0 or at == points.size - 1 or points[at].is_landmark() { return }

  link = links[at]
  (start, place, end) =
    (points[link.previous].position(), points[at].position(), points[link.next].position())
  gap = (start.mix(end, nearest_fraction(start, end, place)) - place).length()
  cost = gap + max(links[link.previous].drift, link.drift)
  links[at].cost = cost
  queue.push((cost, at), (a, b) => a < b)
}
