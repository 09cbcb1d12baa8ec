# Limits and times
This page says where an answer may fall short, and how long large shapes take.
[README.md](README.md) explains the calls and their terms.

## Limits
### The tolerance
These are about point sets and polygons, except where they name outlines.

- **The search only tries motions that take center to center.** So a congruence that fits within
  half the tolerance is found wherever the shapes lie, and a looser one may not be.
- **Stay above rounding,** which is about 1e-13 of the largest coordinate. A tolerance of 0 asks for
  exact floats. That suits whole numbers with quarter turns and mirror lines at multiples of 45°,
  and little else. **Outlines need a tolerance above rounding, even on whole numbers.** At 0, one
  may lose its mirror line, or fail to match its own quarter turn.
- **If you can, stay under a quarter of the distance between points** with the same label. Above
  that, answers are still valid, but a pairing may not be the closest one, `find` may list some
  motions that slide points onto their neighbors and leave out others, and `symmetrize` may merge
  near points or settle for a smaller group than is possible. A symmetry whose `error` is under an
  eighth of that distance is still listed, unless the shape has every rotation.
- **Stay under the shape's radius.** At a tolerance over its radius, `symmetrize` may collapse a
  point set or a polygon to one place, though its points don't coincide. So one tolerance for a
  whole drawing can erase its small parts.

### Dense point sets
- **The points still have to pair off.** A symmetric curve that's sampled unevenly may have no
  symmetry that fits. And `symmetrize` can only give five rotations if the number of points with
  each label, apart from those that it moves to the center, is a multiple of five.
- **A pairing may not be the closest,** so `error` and `largest_move` can be more than they need be.
- **An angle is only as sure as the features that fix it.** On a small or nearly round shape, noise
  can tilt it by over 0.2°. If the best overlap doesn't fit the tolerance, you may get another angle
  that barely does, or from `find`, none.
- **A nearly round shape may get many motions,** since many fit. A rough ring gets a sample of its
  own, a few times its noise apart. Motions that are under about three tolerances apart at the rim,
  as on a very fine gear, may be sampled too. Any whose `error` is under an eighth of the spacing is
  listed, even if it only slides points along an exact oval.
- **`symmetrize` may not find the largest group.** It makes rough rings regular, but may not if two
  with the same label come within half the tolerance of each other.

### Outlines
- **Nearly round outlines and scribbles may get a sample of their motions, or a smaller group,**
  since their ranges of angles run together. A rough ring that's traced twice round may get just one
  mirror line. Exact symmetries are still listed.
- **A nearly round outline may get a group that lacks one of its closest symmetries,** since the
  largest group wins. A slight oval may get five rotations, and lose its half turn.
- **A ring of close landmarks may get a small group.** Give it as a polygon to make it regular.
- **A motion that barely fits may be missed.** Only motions that take center to center are searched.
  Of those, `congruence` may miss one that needs over 99.9% of the tolerance, and `find` one that
  needs over three quarters. Likewise, an outline that's only just round may not be called so.
- **An angle is only as sure as the features that fix it,** so noise tilts a nearly round outline's.

## Times
**These times vary with the machine,** so take them as a rough guide. They're for a program that's
made by `stet build`, and `stet run` takes about twice as long. The shapes have a radius of 100, and
the *flower* has five petals.

### Polygons, and point sets that aren't dense
| Shape | Tolerance | `find` | `symmetrize` |
|-|-|-|-|
| A flower polygon of 200,000 vertices, smooth or with noise of 0.5 | 2 | 0.6 s | 2 s and 200 MB |
| A flower polygon of a million, with noise of 0.5 | 2 | 6 s | 20 s and 800 MB |
| A smooth flower polygon of a million | 1e-9 | 1.5 s | 2 s |
| A regular polygon of 3,000 | 1e-6 | 1 s | 0.02 s |
| A regular polygon of 2,000, with noise of 0.01 | 0.04 | 0.5 s | 0.1 s |
| A set of a million points on a wider grid, 1 apart, with noise of 0.01 | 0.04 | 10 s | 15 s |

Time and memory grow with the number of points times the number of motions that are listed.

Time can still grow as the square of a closely traced polygon's vertices, where many of its pairings
are about as good as each other. At a tolerance of 2, a call takes up to 15 seconds on a smooth
flower of 200,000 with one vertex off by 1.5, or a smooth oval of 200,000, and up to 30 on a flower
with shallow petals. It takes 5 on a ring of 20,000 with noise of 0.5.

A polygon's size costs it none of its group, and doesn't add to its move. So `symmetrize` is slower
in two more cases:

- **Many laps.** Time grows with the vertices times the laps. At 2, with noise of 0.5, a flower of
  200,000 takes 4 seconds if it goes round 100 times, and 20 if it goes round 1,000 times.
- **A tolerance about as wide as the radius.** From about half the radius, time grows as the square
  of the vertices. A flower or a thin oval of 10,000 takes up to 10 seconds at 60 or 95. At 120,
  the flower takes 11 seconds, and the oval about a minute.

### Dense point sets
On a flower of 8,000 points, with noise of 0.5 and a tolerance of 2, `find` and `symmetrize` take
half a second each, and the angles are true to about 0.01°.

- **Time grows faster than the number of points.** At a tolerance of 2, that flower takes 4 seconds
  with 32,000 points, and about 20 with 100,000, and a gear of 100 teeth and 8,000 points takes
  about 6. A ring of 8,000 with noise of 0.5 took up to 25 at tolerances of 0.7 to 1, where it
  barely fits. If you know the points' order, a polygon is far faster.
- **A cloud that fills an area is slower still.** One of 32,000 takes half a minute at a tolerance
  of 2% of its width, so thin it out first.

### Outlines
On a flower of 5,000 vertices with noise of 0.2, each call takes under half a second at a tolerance
of 2. On circles of up to 1,000 vertices, each takes under ten seconds at any tolerance. The circle
of 1,000 takes about 2 seconds at 0.0004, where it just fails to be round. If it's closed a hair off
its start, by up to a tenth of the tolerance, `find` takes about 3 and `symmetrize` 4 or 5. The
slowest in trials was `symmetrize` on that circle rounded to three decimals, which took 5 to 8
seconds at 0.0009.

- **Time and memory grow with the vertices times the symmetries.** At a tolerance of 2, a rough gear
  of 5,000 vertices takes about a second with 24 teeth, 3 with 100 and 5 with 250. The flower takes
  about 10 seconds with 100,000 vertices, also at 2.
- **Other nearly round outlines, and scribbles, may be slower.** A ring of 5,000 vertices with noise
  of 0.2 took about 20 seconds at a tolerance of 0.36. A circle of 5,000 took 25 at 1e-6 and 40 at
  1.6e-5, with all 10,000 motions listed. A fine ring that doubles back or steps aside by more than
  a tenth of the tolerance is slower still. A circle of 1,000 whose last vertex is 0.0001 past its
  start, or outside it, took over two minutes at 0.0004. A shorter hair can still slow a near miss:
  with one of 0.00002, `congruence` took 16 seconds to tell that circle from one of 999.
