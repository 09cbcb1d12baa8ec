// Times circles that have a vertex a hair off its neighbor, against those where it's right on it.

import math { tau }
import random
import symmetry { Point, Shape }
import unix { Process }
import ./helpers/fine_circles { circle, time_limit }
import ./helpers/timing { timed }

// Scripts run side by side, so the processor's time is steadier than the clock's.
fn micros_worked() -> Int {
  :ok(user, _, _) = Process.resource_usage() else panic("can't measure time")
  user
}

// How long it takes to find each motion of a circle that has one extra vertex.
fn micros_to_find(vertices: [Point], tolerance: F64, largest_error: F64) -> Int {
  (start, count) = (micros_worked(), vertices.size - 1)
  timed("find on a closed path of {count} at {tolerance}", time_limit, () => {
    found = symmetry.find(Shape.outline(vertices), tolerance)
    [found.rotations, found.mirrors].all(listed => {
      listed.size == count and listed.all(one => one.error <= largest_error)
    })
  })

  micros_worked() - start
}

fn try_closing_by_a_hair() {
  ring = circle(999).points
  exact = micros_to_find(ring + [Point(100, 0)], 0.000445, 1e-11)
  if micros_to_find(ring + [Point(100, 1e-6)], 0.000445, 6e-7) > 2 * exact { panic("too slow") }
}

// A hair may point any way, be anywhere on the line, and be far shorter than its circle's noise.
fn try_any_hair(count: Int, tolerance: F64) {
  var rng = random.new(1)
  for decimals in [none, some(6)] {
    (ring, noise) = (circle(count, decimals).points, if decimals is none { 1e-11 } else { 2e-6 })
    for share in [1e-6, 1e-4, 1e-3, 0.02, 0.09] {
      (at, length, angle) = (rng.below(count), share * tolerance, tau * rng.float())
      tip = Point(ring[at].x + length * angle.cos(), ring[at].y + length * angle.sin())
      (before, after, error) = (ring[..at] + [tip], ring[at + 1..], noise + 2.0 * length)
      exact = micros_to_find(before + [tip] + after, tolerance, error)
      hairy = micros_to_find(before + [ring[at]] + after, tolerance, error)
      if hairy > 2 * exact { panic("too slow") }
    }
  }
}

fn main() {
  try_closing_by_a_hair()
  try_any_hair(359, 0.003446)  // This is just too fine for the circle to fit at every angle.
}
