# symmetry

A Stet package that finds the rotations and mirror lines of a flat labeled point set, polygon or
outline, tests two shapes for congruence, and makes nearly symmetric shapes symmetric.

Add it to a project with `stet add PATH/TO/THIS/FOLDER shapes/symmetry`.

```stet
import shapes/symmetry { Point, Shape }

fn main() {
  sketch = Shape.polygon([Point(0, 0), Point(10.1, 0), Point(10, 9.9), Point(0, 10)])
  tolerance = 0.5

  found = symmetry.find(sketch, tolerance)
  if found.has_every_rotation { Console.print("it's just a dot") }
  for mirror in found.mirrors {
    degrees = mirror.motion.angle().to_degrees().to_fixed(0)
    Console.print("a mirror at {degrees}° takes vertex 0 to vertex {mirror.partners[0]}")
  }

  square = symmetry.symmetrize(sketch, tolerance)
  Console.print("{square.group}")  // dihedral(4), which is four rotations and four mirror lines

  if symmetry.congruence(sketch, square.shape, tolerance) is some(same) {
    Console.print("it's the same part, to within {same.error.to_fixed(2)}")
  }
}
```

demo/main.stet is a longer example, with labels.

| Call | What it gives |
|-|-|
| `Point(x, y)`, `Point(x, y, "bolt")` | A point. It's only matched with points that have the same label. |
| `Shape.point_set(points)` | Loose points, in any order. |
| `Shape.polygon(vertices)` | Vertices that are matched one to one, in either direction. Don't repeat the first. |
| `Shape.outline(vertices)` | The whole closed line through the vertices, wherever on it they fall. See [Outlines](#outlines). |
| `find(shape, tolerance)` | The `center`, and the `rotations` and `mirrors` in order of angle. The first rotation is the identity. If the points all coincide, or an outline is round, `has_every_rotation` is true and only the identity is listed. |
| `congruence(source, target, tolerance)` | A match from one to the other, or none. Pass `allow_mirror: false` to tell left from right. |
| `symmetrize(shape, tolerance)` | The averaged `shape`, the `group` that it now has, the `largest_move`, and whether it `is_upright`. Pass a `tilt` to [stand it upright](#standing-a-shape-upright). |

Each symmetry or congruence is a `Match`. Its `motion` takes point `i` to within `error` of point
`partners[i]`. `motion.apply(position)` moves any other place the same way, and `motion.angle()` is
the turn, or the direction of the mirror line, in radians from the x axis toward the y axis.

A call fails with a `Problem` if a shape has no points, a coordinate is NaN or beyond ±1e307, or the
tolerance or the tilt is negative or isn't finite. `bad_tolerance` is reported before `bad_tilt`.

## Standing a shape upright
A shape that's made symmetric may still lean on the page. Give `symmetrize` the largest `tilt` to
correct, in radians. It works for any kind of shape.

```stet
import shapes/symmetry { Point, Shape }

fn main() {
  kite = Shape.polygon([Point(0.4, 20), Point(-10, 0.2), Point(-0.2, -10), Point(10, -0.2)])
  Console.print("{symmetry.symmetrize(kite, 1.0).is_upright}")  // false, since it leans by 1.1°

  stood = symmetry.symmetrize(kite, 1.0, tilt: F64(2).to_radians())
  Console.print("{stood.is_upright}, moving {stood.largest_move.to_fixed(2)}")  // true, 0.35
}
```

- **A result is upright** if a mirror line of its `group` is horizontal or vertical, up to rounding,
  or if its group is `every_rotation`. One with a cyclic group isn't. A round outline is judged by
  the regular polygon that it becomes.
- **It's turned about its center,** by the smallest turn that stands it upright within the tilt and
  the tolerance. The tilt is 0 unless you give one, and one over 45° acts as 45°.
- **Standing a shape upright never takes it beyond the tolerance.** `largest_move` is measured from
  the shape that you gave, and includes the turn. So leave room for the lean times the shape's
  radius.
- **Otherwise nothing changes.** If the result is already upright, or can't be made so, you get just
  what you would without a tilt. The group is the same either way.

## Choosing a tolerance
The tolerance is a distance, in the units of your coordinates. This section is about point sets and
polygons, except where it names outlines.

- **Allow about four times your noise.** A point and its partner may both be off, and so may the
  center, which is the mean of the points. The search only tries motions that take center to center.
  So a congruence that fits within half the tolerance is found wherever the shapes lie, and a looser
  one may not be.
- **Stay above rounding,** which is about 1e-13 of the largest coordinate. A tolerance of 0 asks for
  exact floats. That suits whole numbers with quarter turns and mirror lines at multiples of 45°,
  and little else. **Outlines need a tolerance above rounding, even on whole numbers.** At 0, one
  may lose its mirror line, or fail to match its own quarter turn.
- **If you can, stay under a quarter of the distance between points** with the same label. Above
  that, answers are still valid, but a pairing may not be the closest one, `find` may list some
  motions that slide points onto their neighbors and leave out others, and `symmetrize` may merge
  near points or settle for a smaller group than is possible. A symmetry whose `error` is under an
  eighth of that distance is still listed, unless the shape has every rotation.
- **Stay under the shape's radius.** At a tolerance over its radius, `symmetrize` may collapse a
  point set or a polygon to one place, though its points don't coincide. So one tolerance for a
  whole drawing can erase its small parts.

## Time and memory
Shapes that are timed on this page have a radius of 100. The *flower* has five petals.

| Shape | Tolerance | `find` | `symmetrize` |
|-|-|-|-|
| A flower polygon of 200,000 vertices, smooth or with noise of 0.5 | 2 | 0.6 s | 2 s and 200 MB |
| A flower polygon of a million, with noise of 0.5 | 2 | 6 s | 20 s and 800 MB |
| A smooth flower polygon of a million | 1e-9 | 1.5 s | 2 s |
| A regular polygon of 3,000 | 1e-6 | 1 s | 0.02 s |
| A regular polygon of 2,000, with noise of 0.01 | 0.04 | 0.5 s | 0.1 s |
| A set of a million points on a wider grid, 1 apart, with noise of 0.01 | 0.04 | 10 s | 15 s |

Time and memory grow with the number of points times the number of motions that are listed.

Time can still grow as the square of a closely traced polygon's vertices, where many of its pairings
are about as good as each other. At a tolerance of 2, a call takes up to 15 seconds on a smooth
flower of 200,000 with one vertex off by 1.5, or a smooth oval of 200,000, and up to 30 on a flower
with shallow petals. It takes 5 on a ring of 20,000 with noise of 0.5.

A polygon's size costs it none of its group, and doesn't add to its move. So `symmetrize` is slower
in two more cases:

- **Many laps.** Time grows with the vertices times the laps. At 2, with noise of 0.5, a flower of
  200,000 takes 4 seconds if it goes round 100 times, and 20 if it goes round 1,000 times.
- **A tolerance about as wide as the radius.** From about half the radius, time grows as the square
  of the vertices. A flower or a thin oval of 10,000 takes up to 10 seconds at 60 or 95. At 120,
  the flower takes 11 seconds, and the oval about a minute.

## Dense point sets
Traced artwork often has its points closer together than the tolerance. A point set is *dense* if
some point has another within the tolerance, and 16 within eight tolerances. Only points with its
label count, and points at the very same place count as one.

Each symmetry of a dense set fits over a range of angles. `find` gives the angle at which the shape
best overlaps itself, and `congruence` does the same for two shapes. Curves may be open, crossed or
in several pieces. On a five-petaled curve of 8,000 points, with a radius of 100, noise of 0.5 and
a tolerance of 2, the angles are true to about 0.01°, and `find` and `symmetrize` take half a second
each.

These limits remain:

- **The points still have to pair off.** A symmetric curve that's sampled unevenly may have no
  symmetry that fits. And `symmetrize` can only give five rotations if the number of points with
  each label, apart from those that it moves to the center, is a multiple of five.
- **A pairing may not be the closest,** so `error` and `largest_move` can be more than they need be.
- **An angle is only as sure as the features that fix it.** On a small or nearly round shape, noise
  can tilt it by over 0.2°. If the best overlap doesn't fit the tolerance, you may get another angle
  that barely does, or from `find`, none.
- **A nearly round shape may get many motions,** since many fit. A rough ring gets a sample of its
  own, a few times its noise apart. Motions that are under about three tolerances apart at the rim,
  as on a very fine gear, may be sampled too. Any whose `error` is under an eighth of the spacing is
  listed, even if it only slides points along an exact oval.
- **`symmetrize` may not find the largest group.** It makes rough rings regular, but may not if two
  with the same label come within half the tolerance of each other.
- **Time grows faster than the number of points.** At a tolerance of 2, that curve takes 4 seconds
  with 32,000 points, and about 20 with 100,000, and a gear of 100 teeth and 8,000 points takes
  about 6. A ring of 8,000 with noise of 0.5 took up to 25 at tolerances of 0.7 to 1, where it
  barely fits. If you know the points' order, a polygon is far faster.
- **A cloud that fills an area is slower still.** One of 32,000 takes half a minute at a tolerance
  of 2% of its width, so thin it out first.

## Outlines
An outline stands for the line that's drawn. It may cross itself, and repeat any vertex.

```stet
import shapes/symmetry { Point, Shape }

fn main() {
  traced = Shape.outline([Point(0, 0), Point(3, 0.05), Point(10.1, 0), Point(10, 9.9), Point(0, 10)])

  quarter_turn = symmetry.find(traced, 1.0).rotations[1]
  place = quarter_turn.places[1]
  Console.print("vertex 1 lands {place.fraction.to_fixed(1)} along edge {place.edge}")  // 0.3, 2

  square = symmetry.symmetrize(traced, 1.0)
  Console.print("{square.group}, with {square.shape.points.size} vertices")  // dihedral(4), 4
}
```

- **A motion fits** when two pens can go once round, one on the moved outline and one on the target,
  never farther apart than the tolerance. They may start anywhere, go either way round, and pause,
  but not turn back. Vertices with labels are *landmarks*. They pair one to one, with the same
  label, and the pens reach each pair together. Those at the very same place are reached in their
  listed order.
- **If you repeat the first vertex at the end, leave the label off the repeat.** Otherwise it's two
  landmarks.
- **A match has `places`,** and its `partners` is empty. When one pen was at vertex `i`, the other
  was `places[i].fraction` of the way from the target's vertex `places[i].edge` to the next. The
  fraction is under 1. `error` is the pens' largest gap, which needn't be the least possible.
- **The center is the Steiner point of the convex hull.** That's the mean of the hull's corners,
  each weighted by the angle that the hull turns through there. Two tracings that are within d of
  each other have centers within 1.28 d.
- **`find` lists each symmetry once,** at about its best fit. An exact one gets its exact angle and
  no error, up to rounding.
- **An outline is round** if it has no landmarks, and fits a circle about its center within half the
  tolerance. It then has every rotation, and only the identity is listed.
- **`congruence` never misses a fit that's within a quarter of the tolerance,** however the outlines
  were sampled and wherever they lie. They may have different numbers of vertices. An outline is
  never congruent to a polygon or a point set.
- **`symmetrize` redraws the line,** with at most twice as many vertices. Landmarks keep their order
  and labels, and other vertices may be moved, added or dropped. The result fits your outline where
  it lies, and `largest_move` is the error of that fit. It has its group vertex to vertex, so for
  mirrored editing, `find` on `Shape.polygon(made.shape.points)` gives each vertex's partners.
- **A redrawn outline has no unlabeled vertex on top of its neighbor,** up to rounding. Landmarks
  that you gave at one place are all kept, and the line may come back to a place later on. An
  outline with no symmetry comes back as it was. If its points coincide, it becomes one vertex,
  unless it has landmarks, and then it keeps all its vertices.
- **An outline that already has a group vertex to vertex gets one at least as large,** however many
  times it goes round, unless it's nearly round or a scribble.
- **A round outline becomes a regular polygon,** unless its points coincide. It gets the result that
  it would without its *repeats*. A repeat is a vertex at the same place as the one before it, up to
  rounding, or a last vertex at the place of the first. A vertex partway along an edge still counts,
  so a round octagon with one of those gets nine sides.

On a flower of 5,000 vertices with noise of 0.2, each call takes under half a second at a tolerance
of 2. On circles of up to 1,000 vertices, each takes under ten seconds at any tolerance. The circle
of 1,000 takes about 2 seconds at 0.0004, where it just fails to be round. If it's closed a hair off
its start, by up to a tenth of the tolerance, `find` takes about 3 and `symmetrize` 4 or 5. The
slowest in trials was `symmetrize` on that circle rounded to three decimals, which took 5 to 8
seconds at 0.0009.

The limits are these:

- **Time and memory grow with the vertices times the symmetries.** At a tolerance of 2, a rough gear
  of 5,000 vertices takes about a second with 24 teeth, 3 with 100 and 5 with 250. The flower takes
  about 10 seconds with 100,000 vertices, also at 2.
- **Other nearly round outlines, and scribbles, may be slower.** A ring of 5,000 vertices with noise
  of 0.2 took about 20 seconds at a tolerance of 0.36. A circle of 5,000 took 25 at 1e-6 and 40 at
  1.6e-5, with all 10,000 motions listed. A fine ring that doubles back or steps aside by more than
  a tenth of the tolerance is slower still. A circle of 1,000 whose last vertex is 0.0001 past its
  start, or outside it, took over two minutes at 0.0004. A shorter hair can still slow a near miss:
  with one of 0.00002, `congruence` took 16 seconds to tell that circle from one of 999.
- **They may also get a sample of their motions, or a smaller group,** since their ranges of angles
  run together. A rough ring that's traced twice round may get just one mirror line. Exact
  symmetries are still listed.
- **A nearly round outline may get a group that lacks one of its closest symmetries,** since the
  largest group wins. A slight oval may get five rotations, and lose its half turn.
- **A ring of close landmarks may get a small group.** Give it as a polygon to make it regular.
- **A motion that barely fits may be missed.** Only motions that take center to center are searched.
  Of those, `congruence` may miss one that needs over 99.9% of the tolerance, and `find` one that
  needs over three quarters. Likewise, an outline that's only just round may not be called so.
- **An angle is only as sure as the features that fix it,** so noise tilts a nearly round outline's.

## What's proved
The proofs show that the matches and groups that you're given are real. They don't show that none
is missed, or that a call ends, is quick or doesn't panic. Those things are
[only tested](#whats-only-tested). Distances and angles are as floats compute them.

**Checked on every call.** The search and the averaging aren't proved. What they propose goes
through a check, and it's proved that nothing is returned unless it meets these rules.

- Every match of point sets or polygons pairs the points one to one, keeps their labels and a
  polygon's edges, and lands each point within the tolerance of its partner. Its `error` is the
  largest miss.
- Every match of outlines comes from a walk in which each pen goes exactly once round, never turns
  back, and stops at every vertex of both outlines. The walk passes through the match's `places`,
  and pairs the landmarks one to one by label. `error` is the largest gap at a stop, and is within
  the tolerance. Between stops both pens go straight, so the gap is no larger there. That last step
  is plain geometry, and isn't part of the proof.
- A match's motion is rigid, up to rounding: the squares of its cosine and sine add up to within
  2e-15 of 1. For points within ±1 and a shift within ±3, such a motion is proved to change no
  squared distance by more than 1e-13.
- `symmetrize` keeps the order and labels of a point set or a polygon, and moves no point by more
  than the tolerance. Its `largest_move` is the largest.
- A symmetrized outline has at most twice the vertices, and the same labels in the same order. Left
  where it lies, it matches your outline by a walk as above, whose error is `largest_move`.
- Any two neighbors in a symmetrized outline are both landmarks, or else are farther apart than
  1e-13 of the original's largest coordinate, plus 1e-322. That leaves out one that's unchanged with
  `cyclic(1)`, and one with landmarks whose group is `every_rotation`.
- A symmetrized shape has its group's smallest rotation, and a mirror if the group is dihedral,
  point to point and to within 1e-13 of the original's largest coordinate, plus 1e-322. If its group
  is `every_rotation`, its points are at the very same place.
- A result that `is_upright` has its points at the very same place, or else has a dihedral group and
  a mirror whose line is exactly horizontal or vertical, point to point and to within that rounding.

**Proved outright.**

- The first rotation is the identity, with an error of 0, and it always meets the rules above.
- Mirrors and rotations are listed apart, and `allow_mirror: false` never gives a mirrored motion.
- The mirrors, and the rotations after the identity, are in order of angle.
- No motion is listed twice: any two in a list differ, at the shape's rim, by more than twice the
  larger of their errors. A repeat is only dropped in favor of the identity, or of a listed motion
  whose error is no larger. That each symmetry of an outline or a dense set gets just one angle from
  its range is only tested.
- Points at the very same place get every rotation at any tolerance, from `find` and `symmetrize`,
  and `find` gives that place as their center.
- `find` reports every rotation when all the points are within half the tolerance of the center that
  it reports, and otherwise only for an outline without landmarks. It then lists only the identity.
- A result whose group is `every_rotation` is reported as upright.
- A tilt never changes the group. It either changes nothing, or gives an upright result in place of
  one that wasn't. That the change is a turn of no more than your tilt is only tested.
- A shape is refused just when it has no points, or a coordinate is NaN or beyond ±1e307. A
  tolerance or a tilt is refused just when it's negative or isn't finite, and a bad tolerance is
  reported first.

## What's only tested
- That `find` misses nothing. Point sets and polygons of up to seven points are compared with a list
  of all their pairings. Under a quarter of the spacing, each pairing that fits has to be listed.
  Above it, the close ones do, a polygon's others have to be repeats, and any motion that fits has
  to be within four tolerances of a listed one. Larger shapes are tested where their symmetries are
  known.
- That `congruence` misses nothing that takes center to center, against an exhaustive search of
  small shapes, and that it prefers a rotation to a mirror.
- That the center is the mean of the points, and that each symmetry leaves it in place.
- The terms that the proofs share with the code: the distance between two different places, a
  motion's angle, a shape's radius, which vertices are landmarks, where a place is on its edge, and
  that `apply` turns and shifts the right way. For outlines, a separate check walks the pens through
  the `places` of each match that the tests get.
- That a symmetrized shape has the rest of its group's motions, without rounding adding up. The test
  tries each one, and doesn't use the package's search.
- That `symmetrize` finds a large group, and of two that are the same size, the one that moves the
  points less. Under a quarter of the spacing, it's compared with a plain average by each listed
  rotation and mirror. Above that, exact and stacked shapes have to get a group as large as their
  own. Reporting `cyclic(1)` for any shape whose points differ would satisfy the proofs.
- That a dihedral result is called upright just when one of its group's mirror lines is, and that a
  tilt takes the smallest turn that it may, about the center. The turn is compared with a plain
  search of the mirror lines. Never turning a shape would satisfy the proofs.
- That calls end without a panic, on extreme floats, ties, duplicates and large shapes.
- That a flaw in a very regular shape, or a stack of points, doesn't make a call take quadratic
  time.
- That a dense curve gets just its true motions, to within 0.2°, and its whole group, and that one
  of 8,000 points takes under five seconds at a tolerance of 2. The tests add noise to curves and
  rings whose symmetries are known.
- That the shortcuts for a closely traced polygon lose nothing. Its matches, the rotations that
  it's averaged by and its least move are compared with trying every pairing. For the rotations,
  that includes many laps, and tolerances wider than its radius. The flower of 200,000 has to take
  under ten seconds and 1 GB at a tolerance of 2.
- That the search of outlines misses nothing. The pens' least gap is compared with a plain search of
  samples. Random outlines that are retraced and bent by a quarter of the tolerance have to be
  congruent, and retraced stars and rosettes have to get each of their symmetries once.
- That an outline's center is its Steiner point, that the right outlines are round and become
  regular polygons whatever their repeats, and that the others get their whole group whatever their
  laps.
- That merging an outline's doubled vertices costs it none of its group, and that an exact rosette
  comes back with just its own vertices.
- That the shortcuts for circles lose nothing. Their bounds are compared with the pens' walks. A
  ring with a vertex a hair off its neighbor has to keep its symmetries, and `find` on such a circle
  has to take under twice as long as without the hair.
- That each call on a traced outline of 5,000 vertices takes under five seconds, at tolerances of
  0.002 to 25, and each on a circle of up to 1,000 under ten, at tolerances from 1.3e-11 to wider
  than the circle. slow/circles.stet has the longest of those runs, and the gate leaves it out.
  Make it with `stet build`. The times on this page are for such a build, and `stet run` takes about
  twice as long.

## Working on the package
symmetry.stet has the three calls. They search point sets and polygons with the code in search/,
average them with averaging/, and do both for outlines with outlines/. geometry/ has the shapes, the
motions and the check that every match has to pass.

| Where | What's there | How to run it |
|-|-|-|
| tests/ | Tests of what a caller sees, by feature. figures.tests, lines.tests, checks.tests and group_model.tests hold their helpers. | `stet test` |
| x.tests, beside x.stet | Tests of that one module. | `stet test` |
| test/ | Scripts that hold large shapes to limits on time and memory. A test can't, since its clock is simulated. | `stet test --scripts` |
| test/helpers/ | What the scripts share. The tests trace its curves too. | |
| slow/ | A script that takes too long for .ci/run. | `stet build slow/circles.stet -o tmp/circles && tmp/circles` |
