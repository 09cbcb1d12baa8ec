import ../geometry/shape { Point, Shape }
import ../geometry/verify

type Digit = Int where 0 <= it <= 4
type Scribble = List<(Digit, Digit)> where 1 <= it.size <= 5

const sample_spacing = 0.5

fn track_of(scribble: Scribble) -> Track { Track(scribble.map(((x, y)) => Point(F64(x), F64(y)))) }

fn samples_of(line: Track) -> List<Vector> {
  var samples = List<Vector>()
  for i in 0..line.points.size {
    (start, end) = (line.vertex(i), line.vertex(i + 1))
    count = 1 + ((end - start).length() / sample_spacing).to_int_clamped()
    for step in 0..count { samples.push(start.mix(end, F64(step) / F64(count))) }
  }

  samples
}

// The least leash for pens that hop from sample to sample, by trying every start and every hop.
fn hopping_leash(from: [Vector], to: [Vector]) -> F64 {
  var best = F64.infinity()
  for start in 0..to.size {
    if (from[0] - to[start]).length() >= best { continue }

    var row = List.filled(to.size + 1, F64.infinity())
    for i in 0..=from.size {
      var diagonal = if i == 0 { 0.0 } else { F64.infinity() }, left = F64.infinity()
      for j in 0..=to.size {
        gap = (from[i % from.size] - to[(start + j) % to.size]).length()
        left = max(gap, min(diagonal, min(left, row[j])))
        diagonal = replace(edit row[j], left)
      }
    }

    best = min(best, row[to.size])
  }

  best
}

test "the shortest leash agrees with a plain search of samples" (a: Scribble, b: Scribble) {
  (from, to) = (track_of(a), track_of(b))
  shortest = Leash(from, to, Motion.identity(), 6.0).shortest() else panic("6 spans the grid")
  hopping = hopping_leash(samples_of(from), samples_of(to))
  expect hopping - sample_spacing <= shortest <= 1.011 * hopping + 1e-12
}

test "any leash that's long enough gives a real walk" (a: Scribble, b: Scribble, spare: Digit) {
  (from, to) = (track_of(a), track_of(b))
  shortest = Leash(from, to, Motion.identity(), 6.0).shortest() else panic("6 spans the grid")
  length = shortest + F64(spare) / 2.0
  pens = Leash(from, to, Motion.identity(), length).walk() else panic("no walk")
  (source, target) = (Shape.outline(from.points), Shape.outline(to.points))
  expect verify.check_walk(source, target, length + 1e-12, Motion.identity(), pens) is not none

  // The two pens are treated very differently, but it can't matter which is which.
  expect Leash(to, from, Motion.identity(), shortest + 1e-12).is_long_enough()
}

test "landmarks hold the pens together" {
  from = Track([Point(0, 0), Point(1, 0, "pin"), Point(4, 0), Point(0, 4)])
  to = Track([Point(0, 4), Point(0, 0), Point(3, 0, "pin"), Point(4, 0)])
  expect Leash(from, to, Motion.identity(), 2.0).walk()?.places(4, 4)
    == [Place(1), Place(2), Place(3), Place(0)]
  expect not Leash(from, to, Motion.identity(), 1.99).is_long_enough()
}
