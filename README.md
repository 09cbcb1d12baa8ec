# symmetry

A Stet package that finds the rotations and mirror lines of a flat labeled point set or polygon,
tests two shapes for congruence, and makes nearly symmetric shapes symmetric.

Add it to a project with `stet add PATH/TO/THIS/FOLDER shapes/symmetry`.

```stet
import shapes/symmetry { Point, Shape }

fn main() {
  sketch = Shape.polygon([Point(0, 0), Point(10.1, 0), Point(10, 9.9), Point(0, 10)])
  tolerance = 0.5

  found = symmetry.find(sketch, tolerance)
  if found.has_every_rotation { Console.print("it's just a dot") }
  for mirror in found.mirrors {
    degrees = mirror.motion.angle().to_degrees().to_fixed(0)
    Console.print("a mirror at {degrees}° takes vertex 0 to vertex {mirror.partners[0]}")
  }

  square = symmetry.symmetrize(sketch, tolerance)
  Console.print("{square.group}")  // dihedral(4), which is four rotations and four mirror lines

  if symmetry.congruence(sketch, square.shape, tolerance) is some(same) {
    Console.print("it's the same part, to within {same.error.to_fixed(2)}")
  }
}
```

demo/main.stet is a longer example, with labels.

| Call | What it gives |
|-|-|
| `Point(x, y)`, `Point(x, y, "bolt")` | A point. It's only matched with points that have the same label. |
| `Shape.point_set(points)` | Loose points, in any order. |
| `Shape.polygon(vertices)` | A closed outline, in either direction. Don't repeat the first vertex. |
| `find(shape, tolerance)` | The `center`, and the `rotations` and `mirrors` in order of angle. The first rotation is the identity. If the points all coincide, `has_every_rotation` is true and only the identity is listed. |
| `congruence(source, target, tolerance)` | A match from one to the other, or none. Pass `allow_mirror: false` to tell left from right. |
| `symmetrize(shape, tolerance)` | The averaged `shape`, the `group` that it now has, and the `largest_move`. |

Each symmetry or congruence is a `Match`. Its `motion` takes point `i` to within `error` of point
`partners[i]`. `motion.apply(position)` moves any other place the same way, and `motion.angle()` is
the turn, or the direction of the mirror line, in radians from the x axis toward the y axis.

A call fails with a `Problem` if a shape has no points, a coordinate is NaN or beyond ±1e307, or the
tolerance is negative or isn't finite.

## Choosing a tolerance
The tolerance is a distance, in the units of your coordinates.

- **Allow about four times your noise.** A point and its partner may both be off, and so may the
  center, which is the mean of the points. Motions take center to center.
- **Stay above rounding,** which is about 1e-13 of the largest coordinate. A tolerance of 0 asks for
  exact floats, which suits quarter turns and mirrors of whole numbers, and little else.
- **If you can, stay under a quarter of the distance between points** with the same label. Above
  that, answers are still valid, but a pairing may not be the closest one, `find` may list motions
  that slide points onto their neighbors, and `symmetrize` may merge near points or settle for a
  smaller group than is possible.

Time and memory grow with the number of points times the number of motions that fit. `find` takes
about half a second on a five-petaled outline of a million vertices or a regular 3,000-gon, and 7
seconds on a noisy grid of a million points. A tolerance of several times the spacing is far slower,
at up to 5 seconds for a cloud of 1,000 points.

## What's proved
Each candidate is checked on every call, and those checks are proved against the rules below.
Distances are as floats compute them.

- Every symmetry or congruence that's returned pairs the points one to one, keeps their labels and a
  polygon's edges, and lands each point within the tolerance of its partner.
- Mirrors and rotations are listed apart, and `allow_mirror: false` never gives a mirrored motion.
- The first rotation is the identity. That it passes the check is confirmed on every call.
- A shape has every rotation exactly when all its points are within half the tolerance of the
  center that's reported. Finding that center is only tested.
- `symmetrize` keeps the points' order and labels, and moves none by more than the tolerance.
- A shape or a tolerance is refused only for the reasons above.

## What's only tested
- That no match is missed or repeated, against an exhaustive search of small shapes, and on noisy
  shapes whose symmetries are known.
- That motions are rigid, and that applying one, distances, `error` and `largest_move` are right.
- That a symmetrized shape has the group that's reported, up to rounding.
- That calls end without a panic, on extreme floats, ties, duplicates and large shapes.
