import math { tau }
import random
import symmetry { Group, Point, Shape, find }
import ../test/helpers/curves { flower, polar, regular }
import ./checks { tidied }
import ./figures { apart, jittered, moved, relisted, rosette, scatter }
import ./group_model { size_of }
import ./lines { hand_traced, outline, retraced }

test "a traced ring becomes a regular polygon" {
  made = tidied(Shape.outline(hand_traced(500, t => polar(100.0, t))), 2.0)
  expect made.group == :dihedral(500) and made.shape.points.size == 500
  expect made.largest_move < 0.25
}

test "any outline that's only just round becomes a regular polygon" (seed: u64, is_scribble: Bool) {
  var rng = random.new(seed)
  count = 2 + rng.below(7)
  line = if is_scribble {
    scatter(edit rng, count).map(p => Point(p.x, p.y))
  } else {
    jittered(edit rng, regular(count), rng.float().powi(4))
  }

  shape = relisted(
    edit rng,
    Shape.outline(if rng.chance(0.5) { line } else { retraced(edit rng, line, 0.0) }),
  )

  var tolerance = 0.05
  while not find(shape, tolerance).has_every_rotation { tolerance *= 1.3 }

  made = tidied(shape, tolerance)
  center = find(shape, tolerance).center
  coincides = shape.points.all(point => apart(point, Point(center.x, center.y)) <= tolerance / 2.0)
  expect made.group == if coincides { :every_rotation } else { :dihedral(made.shape.points.size) }
}

test "points that coincide are moved to their center" {
  made = tidied(Shape.outline([Point(0, 0, "pin"), Point(1, 0), Point(0.25, 0)]), 1.0)
  expect made.group == :every_rotation and made.largest_move == 0.5
}

test "an outline with no symmetry comes back as it was" {
  shape = Shape.outline([Point(0, 0), Point(1, 0), Point(4, 0), Point(0, 3), Point(0, 0)])
  made = tidied(shape, each(0.0, 0.1))
  expect made.shape == shape and made.group == :cyclic(1) and made.largest_move == 0.0
}

test "any rosette gets its group, however it's traced" (
  seed: u64,
  has_labels: Bool,
  has_mirrors: Bool,
) {
  var rng = random.new(seed)
  order = 1 + rng.below(7)
  tolerance = F64(10).pow(-1.5 - 6.0 * rng.float().powi(2))
  noise = each(0.0, tolerance / 4.0)
  exact =
    rosette(edit rng, order, has_mirrors).map(p => if has_labels { p } else { Point(p.x, p.y) })
  line = moved(retraced(edit rng, exact, noise), tau * rng.float(), 30.0, -7.0)
  made = tidied(relisted(edit rng, Shape.outline(line)), tolerance)
  expect made.group == if has_mirrors { :dihedral(order) } else { :cyclic(order) }
  expect noise > 0.0 or made.largest_move < 1e-12
}

test "a rough square with an extra vertex becomes a square" {
  made = tidied(outline([(0, 0), (3, 0.05), (10.1, 0), (10, 9.9), (0, 10)]), 1.0)
  expect made.group == :dihedral(4) and made.shape.points.size == 4
  expect made.largest_move < 0.15
}

test "an exact square keeps its corners" {
  made = tidied(outline([(0, 0), (5, 0), (10, 0), (10, 10), (0, 10), (0, 0)]), each(0.0, 1.0))
  expect made.group == :dihedral(4) and made.largest_move == 0.0
  expect made.shape == outline([(0, 0), (10, 0), (10, 10), (0, 10)])
}

test "an unevenly traced flower gets five rotations and five mirror lines" {
  made = tidied(Shape.outline(hand_traced(5003, flower)), 2.0)
  expect made.group == :dihedral(5) and made.largest_move < 0.4
}

test "a line that crosses or retraces itself gets its group" (seed: u64) {
  var rng = random.new(seed)
  (line, group) = each<(Shape, Group)>(
    (outline([(0, 0), (10, 10), (10, 0), (0, 10)]), :dihedral(2)),
    (outline([(5, 1), (2, 3), (0, 0), (-2, -3), (-5, -1)]), :cyclic(2)),
    (outline([(0, 0), (5, 1), (3, 4), (0, 0), (-5, 1), (-3, 4)]), :dihedral(1)),
    (outline([(0, 0), (10, 0)]), :dihedral(2)),
    (outline([(0, 0), (4, 0), (1, 0), (10, 0)]), :dihedral(1)),
    (outline([(0, 0), (7, 0), (3, 0), (10, 0)]), :dihedral(2)),
    (outline([(0, 0), (4, 0), (1, 0), (10, 0), (6, 0), (9, 0)]), :dihedral(2)),
    (Shape.outline([0, 2, 4, 1, 3].map(i => regular(5)[i])), :dihedral(5)),
    (Shape.outline(regular(4) + regular(4)), :dihedral(4)),
    (Shape.outline(regular(3) + regular(3) + regular(3)), :dihedral(3)),
  )

  rough =
    moved(retraced(edit rng, line.points, 0.025 * F64(rng.below(2))), tau * rng.float(), 3.0, 4.0)
  expect tidied(relisted(edit rng, Shape.outline(rough)), 0.1).group == group
}

type Digit = Int where 0 <= it <= 2

test "a line on a small grid gets a motion for each symmetry that it has" (
  places: List<(Digit, Digit)>,
) {
  shape = Shape.outline(places.map(((x, y)) => Point(F64(x), F64(y))) + [Point(0, 0)])
  found = find(shape, 0.001)
  if not found.has_every_rotation {
    expect size_of(tidied(shape, 0.001).group) == found.rotations.size + found.mirrors.size
  }
}

test "a redrawn kite's vertices have partners as a polygon" {
  kite = [Point(0, 20, "tip"), Point(-10, 0), Point(0, -10), Point(10, 0)]
  made = tidied(Shape.outline(kite[..2] + [Point(-5, -5)] + kite[2..]), 0.01)
  expect made.shape.points == kite and made.group == :dihedral(1) and made.largest_move < 1e-12

  [mirror] = find(Shape.polygon(made.shape.points), 1e-9).mirrors else panic("not one mirror")
  expect mirror.motion.angle().to_degrees().is_near(90.0, 1e-9) and mirror.partners == [0, 3, 2, 1]
}
