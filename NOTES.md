# Notes

## Rules that must always hold
1. A symmetry or congruence that I'm given is real, however large my shape is. Its motion is rigid.
   It pairs the points one to one, keeps their labels and a polygon's edges, and lands each point
   within my tolerance of its partner. Between outlines, it's real along the whole line, and not
   only at vertices or samples: two pens go once round, never turn back, are never farther apart
   than my tolerance, and reach each pair of landmarks together. Landmarks pair one to one, with the
   same label.
2. The identity is always among my shape's symmetries.
3. If all my points coincide, I'm told that the shape has every rotation.
4. No congruence about the center is missed, however large my shape is, wherever it lies and however
   its points are listed. Nor is a symmetry, at a tolerance under a quarter of the spacing, which is
   the least distance between points with the same label. Above that, those whose error is under an
   eighth of the spacing are listed, and looser ones may not be. No symmetry is listed twice. An
   outline has no spacing, and LIMITS.md says which of its symmetries may be left out. For outlines,
   however they were sampled and wherever they lie, a congruence that fits within a quarter of my
   tolerance is never missed.
5. A shape that was made symmetric really has the symmetry that I'm told it has. An outline has it
   vertex to vertex.
6. Making my shape symmetric keeps its points' order and labels, and moves none of them by more
   than my tolerance. An outline keeps its landmarks' order and labels, gets at most twice as many
   vertices, and fits my outline where it lies. The largest move is the error of that fit. All this
   is measured from the shape that I gave, and includes any turn that stands the result upright. A
   turn that would take it beyond the tolerance isn't made.
7. A result that I'm told is upright really is. It has every rotation, or a mirror line of its group
   is horizontal or vertical.
8. A tilt never changes the group. Without one, nothing is turned. If the result is already upright,
   or can't be made so, I get just what I'd have got without a tilt.
9. An outline that already has a group vertex to vertex gets one at least as large, however many
   times it goes round, unless it's nearly round or a scribble.
10. Repeating a vertex never changes what a round outline becomes.
11. A large polygon gets as large a group as it would without the shortcuts for its size, and for
    the same group, as small a move.
12. A redrawn outline has no unlabeled vertex at the same place as the one before or after it. Its
    last vertex and its first are neighbors too. Only an outline with no symmetry, or one with
    landmarks whose points coincide, keeps such vertices.

## Other rules
### Rounding
- Rule 4 holds up to rounding. A match whose error is that near the tolerance may be missed.
- Rules 5, 7 and 12 hold up to the rounding that README.md gives for a symmetrized shape. Vertices
  within twice that may be merged. If the tolerance is too fine for that, the group may be smaller.
- A turn that's over the tilt only by rounding is within it.

### `find` and `congruence`
- A polygon may cross itself, and may have just one or two vertices.
- At any tolerance, a polygon's pairing that fits is only left out as a repeat of a closer one.
- A dense set that fits even where it overlaps itself worst, as a ring does, gets motions all the
  way round.
- Two best fits of an outline in one range of angles are both listed if the fit gets worse between
  them by half the tolerance, or by less where nearly every angle fits.
- Besides the motions that take center to center, `congruence` tries leaving the shape where it is.
- If several motions fit, `congruence` gives one of them, and not always the closest. A mirrored one
  may also slide along its mirror line.

### `symmetrize`
- It starts only from symmetries that fit the tolerance. So at 0.2, an oblong of 2.2 by 1.8 stays an
  oblong, though moves of 0.15 would square it.
- Of two groups with as many motions, it takes the one that moves the points less.
- The group that it reports is a lower bound, since averaging can happen to add more symmetry.
- Points that coincide are moved to their center, and a point that's off only by rounding isn't
  moved.
- For a point set or a polygon, it only adds a mirror to rotations that can be made exact within the
  tolerance by themselves.
- Of a dense set's mirrors, it only tries the 100 with the least error.
- For each number of rotations, it tries one pairing of a small polygon. Where that one can't be
  made exact, a large polygon may get another, and so a larger group. That mostly happens at a
  tolerance of half its radius or more.
- An outline's group is one that its symmetries generate, so two mirrors that fit can bring a
  rotation that doesn't. For each number of rotations, only the 12 closest mirrors that differ are
  tried.
- Of the drawings that have its group, an outline gets the one whose vertices times its largest move
  is least. Vertices that make no difference are dropped.
- A round outline's regular polygon has as many vertices as I gave, less my repeats, or twice as
  many if that's too few. If rounding leaves no room for that many, it has fewer.
- The center that an outline with one mirror line is stood upright about may not be quite the
  original's.
