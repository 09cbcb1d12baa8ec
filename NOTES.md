# Notes

## Open questions
1. Should an outline without landmarks whose points coincide become just one vertex? It does, since
   rule 13 only lets one with landmarks keep its vertices. If "loses its repeats" means only those
   that I gave, the rest would all lie on top of each other at its center.

## Rules that must always hold
1. A symmetry or congruence that I'm given is real. Its motion is rigid. It pairs the points one to
   one, keeps their labels and a polygon's edges, and lands each point within my tolerance of its
   partner. Between outlines, it's real along the whole line, and not only at vertices or samples:
   two pens go once round, never turn back, are never farther apart than my tolerance, and reach
   each pair of landmarks together. Landmarks pair one to one, with the same label.
2. The identity is always among my shape's symmetries.
3. If all my points coincide, I'm told that the shape has every rotation.
4. No congruence about the center is missed, wherever my shape lies and however its points are
   listed. Nor is a symmetry, at a tolerance under a quarter of the spacing, which is the least
   distance between points with the same label. Above that, those whose error is under an eighth of
   the spacing are listed, and looser ones may not be. No symmetry is listed twice. An outline has
   no spacing, and README.md says which of its symmetries may be left out. For outlines, however
   they were sampled and wherever they lie, a congruence that fits within a quarter of my tolerance
   is never missed.
5. A shape that was made symmetric really has the symmetry that I'm told it has. An outline has it
   vertex to vertex.
6. Making my shape symmetric keeps its points' order and labels, and moves none of them by more
   than my tolerance. An outline keeps its landmarks' order and labels, gets at most twice as many
   vertices, and fits my outline where it lies. The largest move is the error of that fit. All
   this includes any turn that stands the result upright, and is measured from the shape that I gave.
7. A result that I'm told is upright really is. It has every rotation, or a mirror line of its group
   is horizontal or vertical.
8. A tilt never changes the group. Without one, nothing is turned. If the result is already upright,
   or can't be made so, I get just what I'd have got without a tilt.
9. An outline that already has a group vertex to vertex gets one at least as large, however many
   times it goes round, unless it's nearly round or a scribble.
10. Repeating a vertex never changes what a round outline becomes.
11. Standing a shape upright never takes it beyond the tolerance. If it would, the shape isn't
    turned.
12. Speed costs me nothing. However large my shape is, every match is real, and rule 4 holds. A
    large polygon gets as large a group as it would without the shortcuts for its size, and for the
    same group, as small a move.
13. A redrawn outline has no unlabeled vertex at the same place as the one before or after it. Its
    last vertex and its first are neighbors too. Only an outline with no symmetry, or one with
    landmarks whose points coincide, keeps such vertices.

## Other rules
- The center is the mean of the points, for a polygon too. An outline's is the Steiner point of its
  convex hull. There's no search over shifts, but `congruence` also tries leaving the shape where it
  is.
- Points coincide when all are within half the tolerance of the center.
- A mirror image is congruent unless the caller says otherwise.
- `symmetrize` starts only from symmetries that fit the tolerance. So at 0.2, an oblong of 2.2 by
  1.8 stays an oblong, though moves of 0.15 would square it.
- Rule 4 holds up to rounding. A match whose error is that near the tolerance may be missed. Between
  outlines, so may one that needs over 99.9% of the tolerance.
- Rules 5 and 7 hold up to rounding too. A point may miss its partner by 1e-13 of the original's
  largest coordinate, plus 1e-322. For rule 13, vertices that close are at the same place, and those
  within twice that may be merged. If the tolerance is too fine for that, the group may be smaller.
- Two symmetries count as one if their motions place no point farther apart than twice the larger
  of their errors. The one with the smaller error is listed.
- A dense set, as README.md defines it, gets its loose motions where it best overlaps itself, and
  not the others around them that fit too. If it fits even where it overlaps worst, as a ring does,
  it gets motions all the way round.
- Polygons are matched vertex to vertex, so an extra vertex partway along an edge counts. A polygon
  may cross itself, and may have just one or two vertices.
- Shapes of different kinds are never congruent.
- At any tolerance, a polygon's pairing that fits is only left out as a repeat of a closer one.
- `congruence` is mirrored only if no rotation fits. If several motions fit, it gives one of them,
  and not always the closest. A mirrored one may also slide along its mirror line.
- For a point set or a polygon, `symmetrize` only adds a mirror to rotations that can be made exact
  within the tolerance by themselves.
- Of two groups with as many motions, `symmetrize` takes the one that moves the points less. Points
  that coincide are moved to their center, and a point that's off only by rounding isn't moved.
- Of a dense set's mirrors, `symmetrize` only tries the 100 with the least error.
- For each number of rotations, `symmetrize` tries one pairing of a small polygon. Where that one
  can't be made exact, a large polygon may get another, and so a larger group. That mostly happens
  at a tolerance of half its radius or more.
- The group from `symmetrize` is a lower bound, since averaging can happen to add more symmetry.
- An outline's symmetry fits over a range of angles, and is listed once, at about its best fit. An
  exact one gets its exact angle and no error, up to rounding.
- An outline is round if it has no landmarks, and fits a circle about its center within half the
  tolerance. It has every rotation, and becomes a regular polygon unless its points coincide.
- That polygon has as many vertices as I gave, less my repeats, or twice as many if that's too few.
  If rounding leaves no room for that many, it has fewer.
- An outline without landmarks whose points coincide loses its repeats too. That includes those
  that come of moving it to its center, so it becomes one vertex.
- Two best fits of an outline in one range of angles are both listed if the fit gets worse between
  them by half the tolerance, or by less where nearly every angle fits.
- An outline's group is one that its symmetries generate, so two mirrors that fit can bring a
  rotation that doesn't. For each number of rotations, only the 12 closest mirrors that differ are
  tried.
- Of the drawings that have its group, an outline gets the one whose vertices times its largest move
  is least. Vertices that make no difference are dropped, but an outline with no symmetry comes back
  as it was.
- An outline's landmarks at the very same place are reached in their listed order. So "a" and then
  "b" on a mirror line spoil that mirror.
- A labeled first vertex that's repeated at the end of an outline is two landmarks.
- If the smallest turn to upright would break rule 6, but one the other way wouldn't and is within
  the tilt, that one is taken.
- A turn that's over the tilt only by rounding is within it.
- The turn is about the result's own center. For an outline with one mirror line, that may not be
  quite the original's.
