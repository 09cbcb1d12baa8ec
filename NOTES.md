# Notes

## Open questions
- **Should `find` list every loose motion at a wide tolerance?** Rule 4 asks for that, and `find`
  falls short once the tolerance is over a quarter of the distance between points with the same
  label. Many pairings then fit. It tries one motion for each pairing of a polygon, and one pairing
  for each place that a point set's farthest point can land. So another motion may fit, and be
  closer than the listed ones or too far from them to count as one. In trials on small shapes, such
  a motion was up to about five errors from a listed one, where a repeat is within two. It's never
  one whose least-squares error is under an eighth of that distance. Listing them all needs a slower
  search.
- **Do dense point sets matter?** At a tolerance of several spacings, a point set takes about cubic
  time (README.md has figures), and its pairings are loose. A noisy five-petaled stroke of 4,000
  points can then get six mirrors, and a noisy circle of 2,000 can be made just `dihedral(50)`. Each
  answer is valid. Polygons have neither trouble. Mending it needs another way to pair points.
- **Which center?** SPEC.md doesn't say. It's the mean of the points, for a polygon too, and the
  search takes center to center. So a match that only fits by moving the center is missed. That
  can't happen to one that fits within half the tolerance. `congruence` also tries leaving the shape
  where it is, so such a match can depend on position. At a tolerance of 1, points at 0, 10 and 30
  on a line match those at 0.9, 10.9 and 29.1, but not a shifted copy of them. The alternative is to
  search over shifts as well as turns.
- **Should `symmetrize` use symmetries that `find` refuses?** It starts from one rotation and one
  mirror that fit within the tolerance. So at 0.2, an oblong of 2.2 by 1.8 stays an oblong, though
  moves of 0.15 would square it. The alternative is to search at twice the tolerance.
- **When do points "all coincide"?** When each is within half the tolerance of the center, since
  then no rotation moves any of them by more than the tolerance.
- **Is a mirror image congruent?** Yes, unless the caller says otherwise.

## Rules that must always hold
1. A symmetry or congruence that I'm given is real. Its motion is rigid. It pairs the points one to
   one, keeps their labels and a polygon's edges, and lands each point within my tolerance of its
   partner.
2. The identity is always among my shape's symmetries.
3. If all my points coincide, I'm told that the shape has every rotation.
4. No symmetry or congruence about the center is missed, wherever my shape lies and however its
   points are listed, and no symmetry is listed twice.
5. A shape that was made symmetric really has the symmetry that I'm told it has.
6. Making my shape symmetric keeps its points' order and labels, and moves none of them by more
   than my tolerance.

## Other rules
- Rule 4 holds up to rounding. A match whose error is that near the tolerance may be missed.
- Rule 5 holds up to rounding too, which is 1e-13 of the original's largest coordinate, plus 1e-322.
- Two symmetries count as one if their motions place no point farther apart than twice the larger
  of their errors. The one with the smaller error is listed.
- Polygons are matched vertex to vertex, so an extra vertex partway along an edge counts. A polygon
  may cross itself, and may have just one or two vertices.
- A polygon is never congruent to a point set.
- `congruence` is mirrored only if no rotation fits. If several motions fit, it gives one of them,
  and not always the closest. A mirrored one may also slide along its mirror line.
- `symmetrize` only adds a mirror to rotations that can be made exact within the tolerance by
  themselves.
- Of two groups with as many motions, `symmetrize` takes the one that moves the points less. Points
  that coincide are moved to their center, and a point that's off only by rounding isn't moved.
- The group from `symmetrize` is a lower bound, since averaging can happen to add more symmetry.
