// Checks of whole answers, which the tests of several features share.

import symmetry { Match, Point, Shape, Symmetrized, congruence, find, symmetrize }
import ./figures { expect_real, expect_well_listed }
import ./group_model { has_group }
import ./lines { expect_fits, expect_no_twins }

// The angle is in degrees, and is measured round a circle of `period`.
pub fn is_at_angle(found: Match, degrees: F64, period: F64, slack: F64) -> Bool {
  (found.motion.angle().to_degrees() - degrees + slack).floor_mod(period) <= 2.0 * slack
}

// Checks that there are `count` matches, in order, whose angles divide `period` evenly from `first`
// on, to within `slack`. Those are all in degrees.
pub fn expect_evenly_spaced(listed: [Match], count: Int, first: F64, period: F64, slack: F64) {
  expect listed.size == count and listed.map(one => one.motion.angle()).is_sorted()
  for step in 0..count {
    degrees = first + period * F64(step) / F64(count)
    expect listed.any(one => is_at_angle(one, degrees, period, slack))
  }
}

// Makes each call on a shape of any kind, and checks that its answer is real.
pub fn expect_sound(shape: Shape, tolerance: F64) {
  is_outline = shape.kind == :outline
  start = if is_outline { 1 } else { 0 }
  backward = Shape(shape.kind, (shape.points[start..] + shape.points[..start]).reversed())

  found = find(shape, tolerance)
  same = congruence(shape, backward, tolerance) else panic("a shape is congruent to itself")
  plain = symmetrize(shape, tolerance)
  stood = symmetrize(shape, tolerance, tilt: 1.0)
  expect plain.largest_move <= tolerance
  expect stood.largest_move <= tolerance and (stood.is_upright or stood == plain)

  if is_outline {
    for one in found.rotations + found.mirrors { expect_fits(one, shape, shape, tolerance) }
    for made in [plain, stood] { expect_no_twins(made, shape) }

    expect_fits(same, shape, backward, tolerance)
  } else {
    expect_well_listed(found, shape, tolerance)
    expect_real(same, shape, backward, tolerance)
  }
}

// Makes an outline symmetric, and checks what every result has to meet.
pub fn tidied(shape: Shape, tolerance: F64, tilt: F64 = 0.0) -> Symmetrized {
  made = symmetrize(shape, tolerance, tilt)
  expect made.shape.kind == :outline and made.shape.points.size <= 2 * shape.points.size
  expect labels_of(made.shape) == labels_of(shape)
  expect_no_twins(made, shape)
  expect has_group(made.shape, made.group, 1e-10)
  expect made.largest_move <= tolerance
  expect farthest_from(shape.points, made.shape.points) <= made.largest_move + 1e-12
  expect farthest_from(made.shape.points, shape.points) <= made.largest_move + 1e-12

  same =
    congruence(shape, made.shape, tolerance + 1e-12, allow_mirror: false) else panic("no match")
  expect_fits(same, shape, made.shape, tolerance + 1e-12)
  made
}

fn labels_of(shape: Shape) -> List<Text> {
  shape.points.map(point => point.label).filter(label => label != "")
}

// How far the farthest of the points is from a closed line.
fn farthest_from(line: [Point], points: [Point]) -> F64 {
  var farthest = 0.0
  for at in 0..points.size by 1 + points.size / 100 {
    var nearest = F64.infinity()
    for i, start in line {
      along = line[(i + 1) % line.size].position() - start.position()
      offset = points[at].position() - start.position()
      fraction = (offset.dot(along) / along.length_squared()).max_ignoring_nan(0.0)
      nearest = min(nearest, (offset - along * min(fraction, 1.0)).length())
    }

    farthest = max(farthest, nearest)
  }

  farthest
}
