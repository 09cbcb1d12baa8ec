// Cuts a line into the sectors that a group's motions carry onto each other, and averages them.

import ../geometry/motion { Motion, Vector }
import ../geometry/shape { Point }
import ../geometry/walk { Place }
import ./leash { Leash }
import ./motif { Motif }
import ./track { Span, Track }

// `powers` has a motion's powers, from the identity on. Each has to fit the line within
// `longest_leash`, with both pens going the same way.
pub data Cutter { line: read Track, powers: [Motion], longest_leash: F64 }

// The power `power` takes the lead to `start`, which is in `lap`, on a leash of `length`.
type Sector { power: Int, lap: Span, length: F64, start: Place }

// When the first sector's pen is at `time`, another's is at `position`, once that sector has been
// moved onto the first. Where the first pen pauses at a vertex, `delay` counts the stops since its
// visit.
type Mark { time: Place, delay: Int, position: Vector }

pub fn Cutter.motifs(self) -> List<Motif> {
  @readings().filter_map(laps => @average(try @sectors(laps)))
}

// A line may go round one figure several times, and then each lap has its own sectors. A long
// leash can show laps that aren't there, or blur those that are, and a short one misses laps that
// differ. So this offers each way to read the line as laps, with the surest first.
fn Cutter.readings(self) -> List<List<Span>> {
  if not @powers.all(power => Leash(@line, @line, power, @longest_leash).is_long_enough()) {
    return []
  }

  // Noise makes laps differ by about as much as sectors do.
  noise =
    @leash(@powers.size / 2, @line.lap(), @longest_leash).shortest() else panic("each power fits")
  (close, loose) = (@laps(min(3.0 * noise, @longest_leash / 4.0)), @laps(@longest_leash))

  var readings: List<List<Span>> = [[@line.lap()]]
  if close.size > 1 { readings.insert(0, close) }
  if loose.size > 1 { readings.push(loose) }
  readings
}

fn Cutter.leash(self, power: Int, start: Span, length: F64) -> Leash {
  Leash { from: @line, to: @line, motion: @powers[power], length, start }
}

// In each lap, the lead lands once by the identity, and later by the power that's farthest from it.
fn Cutter.laps(self, length: F64) -> List<Span> {
  var laps = List<Span>(), rest = @line.lap()
  while (laps.size + 1) * @powers.size <= @line.points.size {
    middle = @leash(@powers.size / 2, rest, length).earliest_start() else break
    next = @leash(0, Span { ..rest, first: middle }, length).earliest_start() else break
    if not middle.is_before(next) { break }

    // A landmark lands just where the next lap starts, so this one has to stop short of that.
    laps.push(Span { ..rest, last: if @line.landmarks.is_empty() { next } else { next.ahead(-1) } })
    rest.first = next
  }

  laps
}

// The sectors in order along the line, or none if one motion doesn't take each to the next.
fn Cutter.sectors(self, laps: [Span]) -> List<Sector>? {
  var sectors = List<Sector>()
  for lap in laps {
    for power in 0..@powers.size {
      length = try @leash(power, lap, @longest_leash).shortest()
      pens = try @leash(power, lap, length).walk()
      sectors.push(Sector { power, lap, length, start: pens.stops[0].target })
    }
  }

  sectors.sort_with((a, b) => a.start.is_before(b.start))
  step = sectors[1 % sectors.size].power
  for at, sector in sectors {
    if sector.power != at * step % @powers.size { return none }
  }

  sectors
}

// The mean of pens that go along all the sectors together. It has a vertex wherever one of them
// does.
fn Cutter.average(self, sectors: [Sector]) -> Motif {
  ends = sectors[1..].map(sector => sector.start) + [@line.lap().last]
  paths = List.filled_by(sectors.size, at => @marks(sectors[at], ends[0], ends[at]))

  // The first sector has the labels, so its pen is the last to arrive at each visit.
  var arrivals = List<(Mark, Int)>()
  for pen, path in reverse paths { arrivals.append(path.map(mark => (mark, pen))) }

  arrivals.sort_by(((mark, _)) => (mark.time.edge, mark.time.fraction, mark.delay))

  var points = List<Point>(), passed = List.filled(paths.size, 0)
  for (mark, pen) in arrivals {
    passed[pen] += 1

    // Summing differences keeps the mean exact where the pens agree.
    var total = Vector.zero()
    for other, path in paths {
      total += position_at(path, passed[other], mark.time) - mark.position
    }

    mean = mark.position + total / F64(paths.size)
    is_visit = pen == 0 and mark.delay == 0
    points.push(
      Point(
        mean.x,
        mean.y,
        if is_visit { @line.points[mark.time.edge % @line.points.size].label } else { "" },
      )
    )
  }

  // The pens all start together. If that's at a landmark, the others' first vertices are its twins.
  if points.find_where(point => point.is_landmark()) is some(lead) { points.remove_range(0, lead) }

  Motif { points, fold: none, steps: sectors.map(sector => @powers[sector.power]) }
}

// The path of a sector's pen, until it reaches `end` or the first sector's passes `first_end`.
fn Cutter.marks(self, sector: Sector, first_end: Place, end: Place) -> List<Mark> {
  pens = @leash(sector.power, sector.lap, sector.length).walk() else panic("it was walked before")
  inverse = @powers[(@powers.size - sector.power) % @powers.size]
  var marks = List<Mark>()
  for at, stop in pens.stops {
    if at > 0 and (first_end.is_before(stop.source) or not stop.target.is_before(end)) { break }

    delay = at - pens.visits[stop.source.edge % @line.points.size]
    position = inverse.apply(stop.target.position_on(@line.points))
    marks.push(Mark { time: stop.source, delay, position })
  }

  position = inverse.apply(end.position_on(@line.points))
  marks + [Mark { time: first_end, delay: pens.stops.size, position }]
}

// Where a pen is at `time`, when it has passed that many of its marks.
fn position_at(path: [Mark], passed: Int, time: Place) -> Vector {
  before = path.get(passed - 1) else return path[0].position
  after = path.get(passed) else return before.position
  wait = before.time.edges_to(after.time)
  if wait == 0.0 { return before.position }
  before.position + (after.position - before.position) * (before.time.edges_to(time) / wait)
}
