// Curves for the scripts and the tests to trace.

import math { tau }
import symmetry { Point }

pub fn polar(radius: F64, angle: F64, label: Str = "") -> Point {
  Point(radius * angle.cos(), radius * angle.sin(), label)
}

// Points at even steps of a parameter that runs from 0 up to 2π.
pub fn traced(count: Int, point_at: fn(F64) -> Point) -> List<Point> {
  List.filled_by(count, i => point_at(tau * F64(i) / F64(count)))
}

// The same, with steps that are four times as long on one side as on the other.
pub fn unevenly_traced(count: Int, point_at: fn(F64) -> Point) -> List<Point> {
  traced(count, u => point_at(u + 0.6 * (u + 1.0).sin()))
}

// Moves point i by `noise`, in the direction i².
pub fn shaken(points: [Point], noise: F64) -> List<Point> {
  List.filled_by(points.size, i => {
    nudge = polar(noise, F64(i * i))
    Point(points[i].x + nudge.x, points[i].y + nudge.y, points[i].label)
  })
}

pub fn regular(count: Int, radius: F64 = 1.0) -> List<Point> {
  traced(count, t => polar(radius, t))
}

// A circle whose radius rises and falls by `depth`, once for each petal.
pub fn petaled(angle: F64, petals: Int, radius: F64, depth: F64) -> Point {
  polar(radius + depth * (F64(petals) * angle).cos(), angle)
}

// Five petals, whose tips are 100 from the center.
pub fn flower(angle: F64) -> Point { petaled(angle, petals: 5, radius: 80.0, depth: 20.0) }

// Five petals, with a radius of about 1. `count` should be a multiple of 5.
pub fn small_flower(count: Int) -> List<Point> {
  traced(count, t => petaled(t, petals: 5, radius: 1.0, depth: 0.3))
}
