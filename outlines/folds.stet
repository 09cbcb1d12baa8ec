// Averages a line with its image under a motion that runs it backward, as a mirror usually does.

import ../geometry/motion { Motion, Vector }
import ../geometry/shape { Point }
import ./leash { Leash }
import ./motif { Motif }
import ./track { Track }

// Before it's folded, a line is thinned to this many times the vertices that the caller gave.
const detail = 8

// `point` is the mean of the two pens, when they're `spread` edges past the first crease.
type Mean { spread: F64, point: Point }

// Folds a sector in half, or returns none if the motion doesn't fit its line within
// `longest_leash`.
//
// The pens go opposite ways. Whenever they're a whole number of sectors apart, their mean is on a
// *crease*, where the result meets its own image. The new motif runs from one crease to the next.
pub fn folded(sector: Motif, motion: Motion, longest_leash: F64, given_size: Int) -> Motif? {
  line = Track(sector.drawing(try sector.choices(detail * given_size).first()))
  backward = line.reversed()
  var pens = try Leash(backward, line, motion, longest_leash).closest_walk()
  pens.reverse_source()

  (size, period) = (line.points.size, line.points.size / sector.steps.size)
  first = pens.stops[0]
  sectors_apart = (first.target.next_vertex() - first.source.edge).ceil_div(period)

  var means = List<Mean>()
  for at, stop in pens.stops {
    vertex = stop.source.edge.floor_mod(size)
    mean = (
      motion.apply(stop.source.position_on(line.points)) + stop.target.position_on(line.points)
    ) / 2.0
    point =
      Point(mean.x, mean.y, if pens.visits[vertex] == at { line.points[vertex].label } else { "" })
    means.push(Mean {
      spread: stop.source.ahead(sectors_apart * period).edges_to(stop.target),
      point,
    })
  }

  (near_fold, far_fold) =
    (stepped(motion, sector, sectors_apart), stepped(motion, sector, sectors_apart + 1))
  var points: List<Point> = [crease(means, 0.0, near_fold)]
  points += means.filter(mean => 0.0 < mean.spread < F64(period)).map(mean => mean.point)
  points.push(crease(means, F64(period), far_fold))
  Motif { points, fold: far_fold, steps: sector.steps }
}

// The motion, followed by that many of the sector's steps.
fn stepped(motion: Motion, sector: Motif, count: Int) -> Motion {
  step = sector.steps[count.floor_mod(sector.steps.size)]
  Motion {
    is_mirrored: motion.is_mirrored != step.is_mirrored,
    turn: step.apply(motion.turn),
    shift: Vector.zero(),
  }
}

// The point where the pens' spread is the given one. It's made exact, so that `fold` doesn't move
// it.
fn crease(means: [Mean], spread: F64, fold: Motion) -> Point {
  at = means.find_where(mean => mean.spread == spread and mean.point.is_landmark())
    else means.find_where(mean => mean.spread >= spread)
    else panic("the pens spread by two laps")

  var point = copy means[at].point
  if means[at].spread > spread {
    before = means[at - 1]
    place = before.point.position()
      .mix(point.position(), (spread - before.spread) / (means[at].spread - before.spread))
    point = Point(place.x, place.y)
  }

  fixed_by(fold, point)
}

// The nearest point that a mirror or a half turn doesn't move.
pub fn fixed_by(fold: Motion, point: Point) -> Point {
  point.moved_to((point.position() + fold.apply(point.position())) / 2.0)
}
