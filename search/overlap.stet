// How well one ring covers another at each turn, when both are blurred by about the tolerance.
//
// This needs no pairing, and noise mostly cancels out of it. So it peaks at a dense shape's true
// turns, though turns well to either side of them are within the tolerance too.

import math { pi, tau }
import vectors { vec2 }
import ../geometry/motion { Vector, flip_if, turn_by }
import ../geometry/ring { Ring }
import ./arcs { Arc }
import ./comparison { Comparison }

// The blur is the tolerance, held between these shares of the radius. A finer one would cost more
// time for each point, and a coarser one would smooth the shape away.
const finest_blur = 1.0 / 300.0
const coarsest_blur = 1.0 / 10.0

// At a radius of r blurs, little is left of the harmonics beyond this many times r.
const harmonics_per_blur = 3

// `series` is the overlap's Fourier series in the angle of the turn. `blur` is the angle that the
// blur spans at the rim.
pub type Overlap { series: List<Vector>, blur: F64 }

// The turns from one low point of the overlap to the next.
pub type Hill { start: F64, pub readonly peak: F64, end: F64, blur: F64 }

// The points with one label that are about `radius` blurs from the center.
type Circle { label: Text, radius: Int }

// Each point is shared between the circles on either side of it.
type Share { direction: Vector, weight: F64 }

pub fn Overlap.new(comparison: Comparison) -> Overlap {
  radius = max(comparison.from.radius(), comparison.to.radius())
  blur = comparison.scaled_tolerance().clamp(finest_blur * radius, coarsest_blur * radius)
  targets = circles_of(comparison.to, blur)

  var series = List<Vector>()
  for circle, from in circles_of(comparison.from, blur) {
    to = targets.get(circle) else continue
    count = harmonics_per_blur * circle.radius + 1
    (from_series, to_series) = (series_of(from, count), series_of(to, count))

    // Dividing by the weight keeps a long curve's noise from drowning out a lone mark.
    weight = from_series[0].x + to_series[0].x
    series.grow_to(count, vec2(0.0, 0.0))
    for harmonic in 1..count {
      fade = (-0.5 * (F64(harmonic) / F64(circle.radius)).powi(2)).exp()
      term = flip_if(true, to_series[harmonic]).rotate(from_series[harmonic]) / weight

      // Noise spreads thinly over all the harmonics, so each counts in proportion to its strength.
      series[harmonic] += term * (fade * term.length())
    }
  }

  Overlap { series, blur: blur / radius }
}

fn circles_of(ring: Ring, blur: F64) -> Map<Circle, List<Share>> {
  var circles = Map<Circle, List<Share>>()
  for spoke in ring.spokes {
    inner = (spoke.radius / blur).floor().to_int() else panic("the blur is a share of the radius")
    beyond = spoke.radius / blur - F64(inner)
    direction = turn_by(spoke.angle)
    for (radius, weight) in [(inner, 1.0 - beyond), (inner + 1, beyond)] {
      if weight == 0.0 { continue }

      circle = Circle { label: spoke.label, radius }
      circles.get_or_insert(circle, []).push(Share { direction, weight })
    }
  }

  circles
}

fn series_of(shares: [Share], count: Int) -> List<Vector> {
  var series = List<Vector>(), terms = shares.map(share => vec2(share.weight, 0.0))
  for _ in 0..count {
    var total = vec2(0.0, 0.0)
    for at, edit term in terms {
      total += term
      term = term.rotate(shares[at].direction)
    }

    series.push(total)
  }

  series
}

// The hills, from the highest down. Together they hold every turn.
pub fn Overlap.hills(self) -> List<Hill> {
  angles = @sample_angles()
  step = tau / F64(angles.size)
  is_rising = angles.map(angle => @slope_at(angle) > 0.0)
  feet = List.filled_by(angles.size, at => at).filter(at => {
    is_rising[at] and not is_rising[(at - 1).floor_mod(angles.size)]
  })

  if feet.is_empty() {
    return [Hill { start: -pi, peak: 0.0, end: pi, blur: @blur }]
  }

  var hills = List<(F64, Hill)>()
  for at, foot in feet {
    var top = foot
    while is_rising[(top + 1) % angles.size] { top += 1 }

    peak = @climb(step * F64(top), step)
    next_foot = feet.get(at + 1) else (feet[0] + angles.size)
    hill = Hill { start: step * F64(foot), peak, end: step * F64(next_foot), blur: @blur }
    hills.push((@height_at(peak), hill))
  }

  hills.sorted_by(((height, _)) => -height).map(((_, hill)) => hill)
}

pub fn Hill.extent(self) -> Arc { arcs.from_to(@start, @end) }

// The hill in narrow windows, working outward from its peak.
pub fn Hill.windows(self) -> List<Arc> {
  var windows = List<Arc>(), near = 0.0
  while @start < @peak - near or @peak + near < @end {
    far = near + @blur
    if @peak + near < @end {
      windows.push(arcs.from_to(@peak + near, min(@peak + far, @end)))
    }

    if @start < @peak - near {
      windows.push(arcs.from_to(max(@peak - far, @start), @peak - near))
    }

    near = far
  }

  windows
}

// About where the overlap is least.
pub fn Overlap.worst_angle(self) -> F64 {
  @sample_angles().min_by(angle => @height_at(angle)) else panic("there's a sample")
}

// These fall four to a period of the highest harmonic.
fn Overlap.sample_angles(self) -> List<F64> {
  count = 4 * @series.size + 1
  List.filled_by(count, at => tau * F64(at) / F64(count))
}

// Finds by bisection the peak that's within `width` after `start`.
fn Overlap.climb(self, start: F64, width: F64) -> F64 {
  var angle = start, step = width / 2.0
  while step > F64.epsilon() {
    if @slope_at(angle + step) > 0.0 { angle += step }
    step /= 2.0
  }

  angle
}

fn Overlap.height_at(self, angle: F64) -> F64 { @sum_at(angle, (_, term) => term.x) }

fn Overlap.slope_at(self, angle: F64) -> F64 {
  @sum_at(angle, (harmonic, term) => -F64(harmonic) * term.y)
}

fn Overlap.sum_at(self, angle: F64, part_of: fn(Int, Vector) -> F64) -> F64 {
  turn = turn_by(angle)
  var total = 0.0, phase = vec2(1.0, 0.0)
  for harmonic, coefficient in @series {
    total += part_of(harmonic, coefficient.rotate(phase))
    phase = phase.rotate(turn)
  }

  total
}
