// Does what a drawing tool might: reports each part's symmetries, spots duplicates, and tidies a
// part that was drawn by hand.

import symmetry { Match, Point, Shape }

const tolerance = 0.5

type Part { name: Text, shape: Shape }

fn main() {
  plate = Shape.point_set([
    Point(10.1, 0, "bolt"),
    Point(-4.9, 8.7, "bolt"),
    Point(-5.1, -8.6, "bolt"),
    Point(0.1, -0.1, "shaft"),
  ])

  bracket = [Point(0, 0), Point(8, 0), Point(8, 2), Point(2, 2), Point(2, 5), Point(0, 5)]
  parts = [
    Part { name: "plate", shape: plate },
    Part { name: "left bracket", shape: Shape.polygon(bracket) },
    Part { name: "right bracket", shape: Shape.polygon(bracket.map(p => Point(40.0 - p.x, p.y))) },
    Part { name: "dot", shape: Shape.point_set([Point(3, 3)]) },
  ]

  for index, one in parts {
    describe(one)
    for earlier in parts[..index] { report_if_duplicate(earlier, one) }
  }

  tidied = symmetry.symmetrize(plate, tolerance)
  Console.print("plate, made {tidied.group} by moves of up to {tidied.largest_move.to_fixed(2)}:")
  for point in tidied.shape.points {
    Console.print("  {point.label} at {point.x.to_fixed(2)}, {point.y.to_fixed(2)}")
  }
}

fn describe(one: Part) {
  found = symmetry.find(one.shape, tolerance)
  Console.print("{one.name}, about {found.center.x.to_fixed(2)}, {found.center.y.to_fixed(2)}:")
  if found.has_every_rotation {
    Console.print("  every rotation")
    return
  }

  for symmetric in found.rotations + found.mirrors { Console.print("  {in_words(symmetric)}") }
}

fn report_if_duplicate(earlier: Part, later: Part) {
  found = symmetry.congruence(earlier.shape, later.shape, tolerance) else return
  Console.print("  a copy of the {earlier.name}, by a {in_words(found)}")
}

fn in_words(found: Match) -> Text {
  kind = if found.motion.is_mirrored { "mirror at" } else { "rotation of" }
  "{kind} {found.motion.angle().to_degrees().to_fixed(1)}°, with partners {found.partners}"
}
