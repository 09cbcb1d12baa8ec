// A flaw in a very regular shape rules out nearly every shift. Whatever the flaw is, and whichever
// shape has it, finding it again for each shift mustn't cost a pass over the points.

import math { tau }
import symmetry { Kind, Point, Shape }
import ./helpers/curves { polar }

const count = 30_000
const tolerance = 1e-7

// Quadratic time is thousands of passes, and linear time is about thirty.
const most_passes = 300

// A `double` lies on its neighbor. A `single` has lost the twin that every other point has.
type Flaw = mark | dent | bump | slide | gap | double | single

fn Flaw.points_at(self, angle: F64) -> List<Point> {
  point = polar(1.0, angle)
  match self {
    :mark => [Point(point.x, point.y, "mark")]
    :dent => [polar(1.0 - 1.5 * tolerance, angle)]
    :bump => [polar(1.0 + 1.5 * tolerance, angle)]
    :slide => [polar(1.0, angle + 5.0 * tolerance)]
    :gap => [Point(0, 0)]
    :double => [polar(1.0, angle + tau / F64(count))]
    :single => [point, Point(0, 0)]
  }
}

// The flaws are opposite each other, so they leave the center where it is.
fn Flaw.on_circle(self) -> List<Point> {
  List.filled_by(count, i => i).flat_map(i => {
    angle = tau * F64(i) / F64(count)
    if i % (count / 2) == 7 { @points_at(angle) } else { @sound_points_at(angle) }
  })
}

fn Flaw.sound_points_at(self, angle: F64) -> List<Point> {
  List.filled(if self is :single { 2 } else { 1 }, polar(1.0, angle))
}

fn run(kind: Kind, flaw: Flaw) {
  angles = List.filled_by(count, i => tau * F64(i) / F64(count))
  sound = Shape(kind, angles.flat_map(angle => flaw.sound_points_at(angle)))
  flawed = Shape(kind, flaw.on_circle())

  start = Clock.monotonic()
  if symmetry.congruence(sound, sound, tolerance) is none { panic("not congruent") }
  one_pass = Clock.monotonic() - start

  if symmetry.congruence(sound, flawed, tolerance) is not none { panic("congruent") }
  if symmetry.congruence(flawed, sound, tolerance) is not none { panic("congruent") }
  if symmetry.find(flawed, tolerance).rotations.size != 2 { panic("wrong symmetries") }

  took = Clock.monotonic() - start
  Log.line("a {kind} with a {flaw} took {took}, and one pass takes {one_pass}")
  if took > one_pass * most_passes { panic("too slow") }
}

fn main() {
  for kind in [Kind.point_set, :polygon] {
    for flaw in Flaw.all { run(kind, flaw) }
  }
}
