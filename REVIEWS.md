# Reviews

## 2027-01-08, at 981cc16
I called a built copy of the package on some 240,000 generated shapes of all three kinds, most of
them made from a known group. They were exact or noisy, labeled, relisted, retraced, stacked, on a
grid, dense, round, far from the origin or scaled from 1e-300 to 1e290, at tolerances from 0 to
wider than their radius. I also timed about 40 large shapes. No call panicked, and I found no wrong
`is_upright` and no bug in the tilt.

Below, the *circle of n* is the outline whose vertex i is (100 cos 2πi/n, 100 sin 2πi/n).

### Bugs
1. **`congruence` takes minutes on two circles of a few hundred vertices.**
   - Input: the circle of 360 and the circle of 256, at a tolerance of 0.007. A search for duplicate
     parts meets this when two programs have drawn the same hole.
   - Right answer: none, within seconds. The outlines' ticket asks for five seconds at 5,000
     vertices. Nearly round ones may be slower, but the worst that README.md gives is 30 seconds, at
     5,000.
   - It answered none after 133 seconds. At 0.005 and at 0.0076, it answers in 0.01 seconds. The
     circles of 360 and 200 took 35 seconds at 0.01. Those of 500 and 501, at 0.0019, hadn't
     finished when I stopped them after 8 minutes.
2. **`symmetrize` loses the exact rotations of an outline with landmarks that goes round twice.**
   - Input: the outline (0, 0), (10, 0), (10, 10), (0, 10), listed twice over, with all eight
     vertices labeled "a", at a tolerance of 1e-6, 0.01 or 1.
   - Right answer: `dihedral(4)`, with no move. The outlines' ticket asks for "the largest group that
     can be had from the symmetries that fit", and this is neither nearly round nor a scribble. It
     already has that group vertex to vertex, and `find` lists all eight motions with no error. As a
     polygon, or without its labels, it gets `dihedral(4)`.
   - It gave `dihedral(1)`. Likewise (0, 0), (30, 0), (40, 10), (10, 10) gets `cyclic(1)` for
     `cyclic(2)`.
   - Without labels, I saw this only at a wide tolerance. The exact rose whose vertex i of 300 is
     100 cos 3t (cos t, sin t), for t = 2πi/300, goes round twice. It gets `dihedral(3)` at 50, but
     `dihedral(1)` at 60, where `find` still lists three mirror lines.

### For the owner to decide
README.md or NOTES.md allows each of these, but a user could be hurt by it.

1. **Should repeating the first vertex change a round outline's result?** At a tolerance of 1, a
   regular octagon of radius 10 stays as it is. With its first vertex repeated at the end, it draws
   the same line, but becomes a regular *nine*-sided polygon, with a move of 0.68.
2. **May a turn to upright exceed the tolerance?** This is the open question in NOTES.md. The exact
   oblong of the ticket's case 1 leans by 1°. With a tilt of 2°, it still leans at a tolerance of
   0.39 or 0.01. To stand it up, a user has to widen the tolerance, which lets in looser symmetries.
3. **Should outlines on whole numbers work at a tolerance of 0, as polygons do?** At 0, the outline
   (0, 0), (40, 0), (0, 30) isn't congruent to its exact quarter turn, (0, 0), (0, 40), (-30, 0), and
   (0, 0), (10, 0), (0, 10) has no mirror line. As polygons, both get the right answer. README.md
   says that outlines have to stay above rounding, but its item on rounding says that 0 suits these.
4. **Should a ring of close landmarks be made regular?** Take the circle of 1,000, label each vertex
   "a", and move vertex i by (0.2 cos i², 0.2 sin i²). At 2, it gets `dihedral(8)`, and with 300
   vertices, `dihedral(25)`. As polygons, both become regular, with moves under 0.22.

## 2027-01-08, at 03e76bd
The code is the same as above, so I looked elsewhere. I timed about 110 larger inputs, varying the
tolerance and the kind of shape, and tried some 90,000 generated ones:

- Strokes traced out and back, stick figures, figures of eight, spirographs and slivers, each made
  symmetric and then fed back in.
- Dense sets that aren't one curve, such as bolt holes, clusters, pixels, spokes and marked rings,
  and their congruence with noisy copies.
- Noise of up to 0.6 of the tolerance, comparing two tolerances, and `congruence` both ways round.
- Coordinates at ±1e307, subnormal or a few floats apart, at tolerances from 0 to the largest float.

No call panicked, and I saw no answer that the documents rule out. Both bugs are about time. Up to
four calls were running at once, on four cores.

### Bugs
1. **`find` and `symmetrize` take minutes on one circle of 1,000 vertices.** This is like bug 1
   above, but it's the other two calls, and here the motions fit.
   - Input: the circle of 1,000, at a tolerance of 0.0004. That's with its coordinates exact, or
     rounded to four decimals, as a drawing file would have them.
   - Right answer: 1,000 rotations and 1,000 mirror lines, and `dihedral(1000)`, within seconds.
     README.md gives 30 seconds for a regular outline of 5,000 with every motion listed. `find` lists
     this exact one's in 2 seconds at 0.0001, and in 0.1 as a polygon.
   - Rounded, `find` took 330 seconds and `symmetrize` 340. Exact, `find` hadn't finished when I
     stopped it after 9 minutes. It took 47 seconds on the exact circle of 360, at 0.003.
2. **A closely traced polygon takes minutes and gigabytes at an ordinary tolerance.**
   - Input: the polygon whose vertex i of n is at the angle t = 2πi/n and the distance
     80 + 20 cos 5t, moved by (0.5 cos i², 0.5 sin i²), at a tolerance of 2. This is README.md's
     five-petaled shape, with its noise and its tolerance.
   - Right answer: five rotations and five mirror lines, within seconds. README.md says that "a
     polygon is far faster" than a dense set, and that `find` takes half a second on five petals of
     a million vertices. It doesn't say that this was at a tolerance of 1e-9. It does say that the
     cost grows with the motions that fit, but only ten are listed.
   - With 200,000 vertices, `symmetrize` took 220 seconds and 5.6 GB, and `find` 62 seconds and
     5 GB. With 100,000, `symmetrize` took 52 seconds and 1.4 GB, so both grow as the square. I
     didn't try a million, which would need over 100 GB. As a *point set*, the 100,000 take 25
     seconds and 0.15 GB. Without the noise, they take 1 second as a point set, and 46 as a polygon.

### For the owner to decide
README.md or NOTES.md allows both of these. In each, a larger group wins at the shape's expense.

1. **May `symmetrize` collapse a shape whose points don't coincide?** At 6, the point set (0, 0),
   (10, 0), (5, 0.5) becomes three points at the very same place, and is called `dihedral(3)`. `find`
   lists just two rotations and two mirror lines, and at 5 it gets `dihedral(2)`, with a move of
   0.33. A tool that tidies a whole drawing at one tolerance could erase its small parts.
2. **Should an oval be given five rotations?** Take the outline whose vertex i of 40 is
   (100 cos t, 99 sin t), for t = 2πi/40, moved by (0.2 cos i², 0.2 sin i²). At 0.7, it gets
   `dihedral(2)`, with a move of 0.25. At 0.8, which is four times the noise as README.md advises, it
   gets `dihedral(5)`, with a move of 0.72. That loses its half turn, and `find` lists no fifth of a
   turn.
