// Outlines to test with, and a plain check of a match that sees only what a caller does.

import random { Rng }
import symmetry { Match, Place, Point, Shape, Symmetrized }
import ../test/helpers/curves { shaken, unevenly_traced }
import ./figures { apart, jittered }

pub fn outline(places: [(F64, F64)]) -> Shape { Shape.outline(places.map(((x, y)) => Point(x, y))) }

// A curve as a hand might trace it, unevenly and with noise of 0.2.
pub fn hand_traced(count: Int, point_at: fn(F64) -> Point) -> List<Point> {
  shaken(unevenly_traced(count, point_at), 0.2)
}

fn between(a: Point, b: Point, fraction: F64) -> Point {
  Point(a.x + (b.x - a.x) * fraction, a.y + (b.y - a.y) * fraction)
}

// The same line to within `noise`, with many more vertices on some edges than on others.
pub fn retraced(edit rng: Rng, vertices: [Point], noise: F64) -> List<Point> {
  var more = List<Point>()
  for i, vertex in vertices {
    more.push(vertex)
    count = if rng.chance(0.2) { rng.below(12) } else { rng.below(2) }
    for fraction in List.filled_by(count, _ => max(0.0, 1.1 * rng.float() - 0.1)).sorted() {
      more.push(between(vertex, vertices[(i + 1) % vertices.size], fraction))
    }
  }

  jittered(edit rng, more, noise)
}

// Checks that pens which pass through the match's places can go once round within its error.
pub fn expect_fits(found: Match, source: Shape, target: Shape, tolerance: F64) {
  expect found.error <= tolerance and found.places.size == source.points.size
  expect found.places.all(
    place => 0 <= place.edge < target.points.size and 0.0 <= place.fraction < 1.0
  )
  expect found.motion.turn.length().is_near(1.0, 1e-15)

  var labels = List<Text>.filled(target.points.size, "")
  for i, place in found.places {
    if source.points[i].label == "" { continue }

    expect place.fraction == 0.0 and labels[place.edge] == ""
    labels[place.edge] = source.points[i].label
  }

  expect labels == target.points.map(point => point.label)

  image = source.points.map(p => found.motion.apply(p.position())).map(p => Point(p.x, p.y))
  leash = found.error + rounding_of(source.points + target.points)
  expect goes_round(image, found.places, target.points, leash)
    or goes_round(image.reversed(), found.places.reversed(), target.points, leash)
}

fn goes_round(image: [Point], places: [Place], target: [Point], leash: F64) -> Bool {
  edges = List.filled_by(image.size, i => i)

  // The target's pen passes the end of its list while the other is on just one edge.
  wraps = edges.filter(i => {
    (from, to) = (places[i], places[(i + 1) % places.size])
    (to.edge, to.fraction) < (from.edge, from.fraction)
  })

  wraps.size <= 1 and (if wraps.is_empty() { edges } else { wraps }).any(wrap => edges.all(i => {
    next = (i + 1) % image.size
    var path: List<Point> = [point_at(places[i], target)]
    for vertex in places[i].edge + 1
        ..=places[next].edge + (if i == wrap { target.size } else { 0 }) {
      path.push(target[vertex % target.size])
    }

    keeps_up(image[i], image[next], path + [point_at(places[next], target)], leash)
  }))
}

pub fn point_at(place: Place, vertices: [Point]) -> Point {
  between(vertices[place.edge], vertices[(place.edge + 1) % vertices.size], place.fraction)
}

// Whether a pen can go from `start` to `end` while the other follows the path. It only moves when
// the leash pulls it.
fn keeps_up(start: Point, end: Point, path: [Point], leash: F64) -> Bool {
  length = apart(start, end)
  if length <= leash * 1e-15 { return path.all(point => apart(point, start) <= leash) }

  angle = (end.y - start.y).atan2(end.x - start.x)
  var gone = 0.0
  for point in path {
    (x, y) = (point.x - start.x, point.y - start.y)
    (along, across) = (x * angle.cos() + y * angle.sin(), y * angle.cos() - x * angle.sin())
    if across.abs() > leash { return false }

    play = leash * (1.0 - (across / leash).powi(2)).sqrt()
    gone = max(gone, along - play)
    if gone > min(length, along + play) { return false }
  }

  apart(start, path[0]) <= leash and apart(end, path[path.size - 1]) <= leash
}

// Checks that no unlabeled vertex is on top of its neighbor, unless the vertices had to be kept.
pub fn expect_no_twins(made: Symmetrized, original: Shape) {
  vertices = made.shape.points
  if made.group == :cyclic(1) {
    expect made.shape == original
  } else if made.group == :every_rotation {
    has_landmarks = original.points.any(point => point.label != "")
    expect vertices.size == if has_landmarks { original.points.size } else { 1 }
  } else if vertices.size > 1 {
    rounding = rounding_of(original.points)
    for i, vertex in vertices {
      next = vertices[(i + 1) % vertices.size]
      expect apart(vertex, next) > rounding or (vertex.label != "" and next.label != "")
    }
  }
}

fn rounding_of(points: [Point]) -> F64 {
  var rounding = 1e-322
  for p in points { rounding = max(rounding, 1e-13 * max(p.x.abs(), p.y.abs())) }

  rounding
}

test "the plain check refuses a path that strays or doubles back too far" {
  (start, end) = (Point(0, 0), Point(10, 0))
  expect keeps_up(start, end, [start, Point(6, 0), Point(4.1, 0), end], 1.0)
  expect not keeps_up(start, end, [start, Point(6, 0), Point(3.9, 0), end], 1.0)
  expect not keeps_up(start, end, [start, Point(6, 1.1), end], 1.0)
}
