# Notes

## Open questions
- **Which center?** SPEC.md doesn't say. It's the mean of the points, for a polygon too, and every
  motion takes center to center. So a match that only fits by moving the center is missed. That
  can't happen to one that fits within half the tolerance.
- **When do points "all coincide"?** When each is within half the tolerance of the center, since
  then no rotation moves any of them by more than the tolerance.
- **Is a mirror image congruent?** Yes, unless the caller says otherwise.

## Rules that must always hold
1. A symmetry or congruence that I'm given is real. It pairs the points one to one, keeps their
   labels and a polygon's edges, and lands each point within my tolerance of its partner.
2. The identity is always among my shape's symmetries.
3. If all my points coincide, I'm told that the shape has every rotation.
4. No symmetry or congruence about the center is missed, wherever my shape lies and however its
   points are listed, and no symmetry is listed twice.
5. A shape that was made symmetric really has the symmetry that I'm told it has.
6. Making my shape symmetric keeps its points' order and labels, and moves none of them by more
   than my tolerance.
