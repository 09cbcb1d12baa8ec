# symmetry

This Stet package finds the rotations and mirror lines of a flat shape, tests whether two shapes are
congruent, and makes a nearly symmetric shape exactly symmetric. A drawing tool can use it to offer
mirrored editing, to spot duplicate parts, or to tidy a shape that was drawn by hand.

[LIMITS.md](LIMITS.md) says where its answers may fall short, and how long large shapes take. Those
times vary with the machine.

## Getting started
Add the package to your project with `stet add PATH/TO/THIS/FOLDER shapes/symmetry`. Then give it a
shape and a *tolerance*, which is how far a point may land from its partner and still match. This
program finds the mirror lines of a rough square, and makes it a true one.

```stet
import shapes/symmetry { Point, Shape }

fn main() {
  sketch = Shape.polygon([Point(0, 0), Point(10.1, 0), Point(10, 9.9), Point(0, 10)])
  tolerance = 0.5

  for mirror in symmetry.find(sketch, tolerance).mirrors {
    degrees = mirror.motion.angle().to_degrees().to_fixed(0)
    Console.print("a mirror at {degrees}° takes vertex 0 to vertex {mirror.partners[0]}")
  }

  square = symmetry.symmetrize(sketch, tolerance)
  Console.print("its group is now {square.group}")

  if symmetry.congruence(sketch, square.shape, tolerance) is some(same) {
    Console.print("it's the same part, to within {same.error.to_fixed(2)}")
  }
}
```

It prints the lines below. The group `dihedral(4)` has four rotations and four mirror lines, and
`cyclic(4)` would have just the rotations. demo/main.stet is a longer example, with labels.

```text
a mirror at 45° takes vertex 0 to vertex 0
a mirror at 90° takes vertex 0 to vertex 1
a mirror at 135° takes vertex 0 to vertex 2
a mirror at 180° takes vertex 0 to vertex 3
its group is now dihedral(4)
it's the same part, to within 0.08
```

### Shapes
A shape is made of points. A point may have a label, as in `Point(3, 4, "bolt")`, and it's only
matched with points that have the same one. There are three kinds of shape, and shapes of different
kinds are never congruent.

- `Shape.point_set(points)` takes loose points, in any order.
- `Shape.polygon(vertices)` takes vertices that are matched one to one, in either direction. An
  extra vertex partway along an edge counts, and you shouldn't repeat the first at the end.
- `Shape.outline(vertices)` stands for the whole closed line through the vertices, wherever on it
  they fall. It suits a traced drawing, and has [rules of its own](#outlines).

The center of a point set or a polygon is the mean of its points. A shape's points *coincide* if
they're all within half the tolerance of its center.

### Calls
- `find(shape, tolerance)` gives the shape's `center`, and its `rotations` and `mirrors` in order of
  angle. The first rotation is the identity. If the points coincide, or an outline is round,
  `has_every_rotation` is true and only the identity is listed.
- `congruence(source, target, tolerance)` gives a match from one shape to the other, or none. It's
  mirrored only if no rotation fits. Pass `allow_mirror: false` to tell left from right.
- `symmetrize(shape, tolerance)` gives the averaged `shape`, the `group` that it now has, the
  `largest_move`, and whether it `is_upright`. Pass a `tilt` to
  [stand it upright](#standing-a-shape-upright).

Each symmetry or congruence is a `Match`. Its `motion` takes point `i` to within `error` of point
`partners[i]`. `motion.apply(position)` moves any other place the same way, and `motion.angle()` is
the turn, or the direction of the mirror line, in radians from the x axis toward the y axis.

A call fails with a `Problem` if a shape has no points, a coordinate is NaN or beyond ±1e307, or the
tolerance or the tilt is negative or isn't finite. `bad_tolerance` is reported before `bad_tilt`.

### Choosing a tolerance
The tolerance is a distance, in the units of your coordinates. Allow about four times your noise,
since a point, its partner and the center may all be off. Keep it above rounding, and under the
shape's radius. For a point set or a polygon, answers are best if it's also under a quarter of the
*spacing*, which is the least distance between points with the same label.
[LIMITS.md](LIMITS.md#the-tolerance) says what happens outside that range.

## What's proved
The proofs show that the matches and groups that you're given are real. They don't show that none
is missed, or that a call ends, is quick or doesn't panic. Those things are
[only tested](#whats-only-tested). Distances and angles are as floats compute them, and an outline's
*pens* and *landmarks* are [explained below](#outlines).

**Checked on every call.** The search and the averaging aren't proved. What they propose goes
through a check, and it's proved that nothing is returned unless it meets these rules.

- Every match of point sets or polygons pairs the points one to one, keeps their labels and a
  polygon's edges, and lands each point within the tolerance of its partner. Its `error` is the
  largest miss.
- Every match of outlines comes from a walk in which each pen goes exactly once round, never turns
  back, and stops at every vertex of both outlines. The walk passes through the match's `places`,
  and pairs the landmarks one to one by label. `error` is the largest gap at a stop, and is within
  the tolerance. Between stops both pens go straight, so the gap is no larger there. That last step
  is plain geometry, and isn't part of the proof.
- A match's motion is rigid, up to rounding: the squares of its cosine and sine add up to within
  2e-15 of 1. For points within ±1 and a shift within ±3, such a motion is proved to change no
  squared distance by more than 1e-13.
- `symmetrize` keeps the order and labels of a point set or a polygon, and moves no point by more
  than the tolerance. Its `largest_move` is the largest.
- A symmetrized outline has at most twice the vertices, and the same labels in the same order. Left
  where it lies, it matches your outline by a walk as above, whose error is `largest_move`.
- Any two neighbors in a symmetrized outline are both landmarks, or else are farther apart than
  1e-13 of the original's largest coordinate, plus 1e-322. That leaves out one that's unchanged with
  `cyclic(1)`, and one with landmarks whose group is `every_rotation`.
- A symmetrized shape has its group's smallest rotation, and a mirror if the group is dihedral,
  point to point and to within 1e-13 of the original's largest coordinate, plus 1e-322. If its group
  is `every_rotation`, its points are at the very same place.
- A result that `is_upright` has its points at the very same place, or else has a dihedral group and
  a mirror whose line is exactly horizontal or vertical, point to point and to within that rounding.

**Proved outright.** These rules need no check as the program runs.

- The first rotation is the identity, with an error of 0, and it always meets the rules above.
- Mirrors and rotations are listed apart, and `allow_mirror: false` never gives a mirrored motion.
- The mirrors, and the rotations after the identity, are in order of angle.
- No motion is listed twice: any two in a list differ, at the shape's rim, by more than twice the
  larger of their errors. A repeat is only dropped in favor of the identity, or of a listed motion
  whose error is no larger. That each symmetry of an outline or a dense set gets just one angle from
  its range is only tested.
- Points at the very same place get every rotation at any tolerance, from `find` and `symmetrize`,
  and `find` gives that place as their center.
- `find` reports every rotation when all the points are within half the tolerance of the center that
  it reports, and otherwise only for an outline without landmarks. It then lists only the identity.
- A result whose group is `every_rotation` is reported as upright.
- A tilt never changes the group. It either changes nothing, or gives an upright result in place of
  one that wasn't. That the change is a turn of no more than your tilt is only tested.
- A shape is refused just when it has no points, or a coordinate is NaN or beyond ±1e307. A
  tolerance or a tilt is refused just when it's negative or isn't finite, and a bad tolerance is
  reported first.

## What's only tested
The tests check these things, and no proof covers them.

- `find` misses nothing. Point sets and polygons of up to seven points are compared with a list of
  all their pairings. Under a quarter of the spacing, each pairing that fits has to be listed. Above
  it, the close ones do, a polygon's others have to be repeats, and any motion that fits has to be
  within four tolerances of a listed one. Larger shapes are tested where their symmetries are known.
- `congruence` misses nothing that takes center to center, and prefers a rotation to a mirror. It's
  compared with an exhaustive search of small shapes.
- The center is the mean of the points, or an outline's Steiner point, and each symmetry leaves it
  in place.
- The terms that the proofs share with the code are right. Those are the distance between two
  different places, a motion's angle, a shape's radius, which vertices are landmarks, where a place
  is on its edge, and the way that `apply` turns and shifts. For outlines, a separate check walks
  the pens through the `places` of each match that the tests get.
- A symmetrized shape has the rest of its group's motions, without rounding adding up. The test
  tries each one, and doesn't use the package's search.
- `symmetrize` finds a large group, and of two that are the same size, the one that moves the points
  less. Under a quarter of the spacing, it's compared with a plain average by each listed rotation
  and mirror. Above that, exact and stacked shapes have to get a group as large as their own.
  Reporting `cyclic(1)` for any shape whose points differ would satisfy the proofs.
- A dihedral result is called upright just when one of its group's mirror lines is, and a tilt takes
  the smallest turn that it may, about the center. The turn is compared with a plain search of the
  mirror lines. Never turning a shape would satisfy the proofs.
- A dense curve gets just its true motions, to within 0.2°, and its whole group. The tests add noise
  to curves and rings whose symmetries are known.
- The shortcuts for a closely traced polygon lose nothing. Its matches, the rotations that it's
  averaged by and its least move are compared with trying every pairing. For the rotations, that
  includes many laps, and tolerances wider than its radius.
- The search of outlines misses nothing. The pens' least gap is compared with a plain search of
  samples. Random outlines that are retraced and bent by a quarter of the tolerance have to be
  congruent, and retraced stars and rosettes have to get each of their symmetries once.
- The right outlines are round, and become regular polygons whatever their repeats. The others get
  their whole group whatever their laps.
- Merging an outline's doubled vertices costs it none of its group, and an exact rosette comes back
  with just its own vertices.
- The shortcuts for circles lose nothing. Their bounds are compared with the pens' walks, and a ring
  with a vertex a hair off its neighbor has to keep its symmetries.
- Calls end without a panic, on extreme floats, ties, duplicates and large shapes.
- Calls are quick on large shapes. A dense curve of 8,000 points or a traced outline of 5,000 has to
  take under five seconds, a circle of up to 1,000 under ten, and a polygon of 200,000 under ten
  seconds and 1 GB. A flaw in a very regular shape, or a stack of points, mustn't make a call take
  quadratic time, and a hair mustn't double the time of `find` on a circle.

## Standing a shape upright
A shape that's made symmetric may still lean on the page. Give `symmetrize` the largest `tilt` to
correct, in radians. It works for any kind of shape.

```stet
import shapes/symmetry { Point, Shape }

fn main() {
  kite = Shape.polygon([Point(0.4, 20), Point(-10, 0.2), Point(-0.2, -10), Point(10, -0.2)])
  Console.print("{symmetry.symmetrize(kite, 1.0).is_upright}")  // false, since it leans by 1.1°

  stood = symmetry.symmetrize(kite, 1.0, tilt: F64(2).to_radians())
  Console.print("{stood.is_upright}, moving {stood.largest_move.to_fixed(2)}")  // true, moving 0.35
}
```

- **A result is upright** if a mirror line of its `group` is horizontal or vertical, up to rounding,
  or if its group is `every_rotation`. One with a cyclic group isn't. A round outline is judged by
  the regular polygon that it becomes.
- **It's turned about its center,** by the smallest turn that stands it upright within the tilt and
  the tolerance. The tilt is 0 unless you give one, and one over 45° acts as 45°.
- **Standing a shape upright never takes it beyond the tolerance.** `largest_move` is measured from
  the shape that you gave, and includes the turn. So leave room for the lean times the shape's
  radius.
- **Otherwise nothing changes.** If the result is already upright, or can't be made so, you get just
  what you would without a tilt. The group is the same either way.

## Dense point sets
Traced artwork often has its points closer together than the tolerance. A point set is *dense* if
some point has another within the tolerance, and 16 within eight tolerances. Only points with its
label count, and points at the very same place count as one.

Each symmetry of a dense set fits over a range of angles. `find` gives the angle at which the shape
best overlaps itself, and not the others around it that fit too. `congruence` does the same for two
shapes. Curves may be open, crossed or in several pieces.

## Outlines
An outline stands for the line that's drawn. It may cross itself, and repeat any vertex.

```stet
import shapes/symmetry { Point, Shape }

fn main() {
  traced = Shape.outline([Point(0, 0), Point(3, 0.05), Point(10.1, 0), Point(10, 9.9), Point(0, 10)])

  quarter_turn = symmetry.find(traced, 1.0).rotations[1]
  place = quarter_turn.places[1]
  Console.print("vertex 1 lands {place.fraction.to_fixed(1)} along edge {place.edge}")  // 0.3, 2

  square = symmetry.symmetrize(traced, 1.0)
  Console.print("{square.group}, with {square.shape.points.size} vertices")  // dihedral(4), 4
}
```

- **A motion fits** when two pens can go once round, one on the moved outline and one on the target,
  never farther apart than the tolerance. They may start anywhere, go either way round, and pause,
  but not turn back. Vertices with labels are *landmarks*. They pair one to one, with the same
  label, and the pens reach each pair together. Those at the very same place are reached in their
  listed order, so "a" and then "b" on a mirror line spoil that mirror.
- **If you repeat the first vertex at the end, leave the label off the repeat.** Otherwise it's two
  landmarks.
- **A match has `places`,** and its `partners` is empty. When one pen was at vertex `i`, the other
  was `places[i].fraction` of the way from the target's vertex `places[i].edge` to the next. The
  fraction is under 1. `error` is the pens' largest gap, which needn't be the least possible.
- **The center is the Steiner point of the convex hull.** That's the mean of the hull's corners,
  each weighted by the angle that the hull turns through there. Two tracings that are within d of
  each other have centers within 1.28 d.
- **`find` lists each symmetry once,** at about its best fit. An exact one gets its exact angle and
  no error, up to rounding.
- **An outline is round** if it has no landmarks, and fits a circle about its center within half the
  tolerance. It then has every rotation, and only the identity is listed.
- **`congruence` never misses a fit that's within a quarter of the tolerance,** however the outlines
  were sampled and wherever they lie. They may have different numbers of vertices.
- **`symmetrize` redraws the line,** with at most twice as many vertices. Landmarks keep their order
  and labels, and other vertices may be moved, added or dropped. The result fits your outline where
  it lies, and `largest_move` is the error of that fit. It has its group vertex to vertex, so for
  mirrored editing, `find` on `Shape.polygon(made.shape.points)` gives each vertex's partners.
- **A redrawn outline has no unlabeled vertex on top of its neighbor,** up to rounding. Landmarks
  that you gave at one place are all kept, and the line may come back to a place later on. An
  outline with no symmetry comes back as it was. If its points coincide, it becomes one vertex,
  unless it has landmarks, and then it keeps all its vertices.
- **An outline that already has a group vertex to vertex gets one at least as large,** however many
  times it goes round, unless it's nearly round or a scribble.
- **A round outline becomes a regular polygon,** unless its points coincide. It gets the result that
  it would without its *repeats*. A repeat is a vertex at the same place as the one before it, up to
  rounding, or a last vertex at the place of the first. A vertex partway along an edge still counts,
  so a round octagon with one of those gets nine sides.

## Working on the package
symmetry.stet has the three calls. They search point sets and polygons with the code in search/,
average them with averaging/, and do both for outlines with outlines/. geometry/ has the shapes, the
motions and the check that every match has to pass.

| Where | What's there | How to run it |
|-|-|-|
| tests/ | Tests of what a caller sees, by feature. figures.tests, lines.tests, checks.tests and group_model.tests hold their helpers. | `stet test` |
| x.tests, beside x.stet | Tests of that one module. | `stet test` |
| test/ | Scripts that hold large shapes to limits on time and memory. A test can't, since its clock is simulated. | `stet test --scripts` |
| test/helpers/ | What the scripts share. The tests trace its curves too. | |
| slow/ | A script that takes too long for .ci/run. | `stet build slow/circles.stet -o tmp/circles && tmp/circles` |
