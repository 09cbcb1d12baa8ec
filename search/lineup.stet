// Two lists of places, laid out so that a pass over the pairs of any shift is quick.

import ../geometry/motion { Vector, flip_if }
import ./comparison
import ./shifts { Pair, Shift }
import ./suspects { Suspects }

// Enough to hold a suspect from each part of a shape, and few enough to look at for every shift.
const most_suspects = 32

pub data Miss { pair: Pair, length: F64 }

type Spot { place: Vector, radius: F64 }

pub type Lineup {
  sources: List<Spot>,

  // These have the targets twice over, so that any shift's partners are a slice of one.
  forward: List<Spot>,
  backward: List<Spot>,

  pub readonly suspects: Suspects,  // These are the worst pairs of the latest passes.
}

pub fn Lineup.new(sources: [Vector], targets: [Vector]) -> Lineup {
  forward = spots(targets + targets)
  suspects = Suspects(most_suspects)
  Lineup { sources: spots(sources), backward: forward.reversed(), forward, suspects }
}

fn spots(places: [Vector]) -> List<Spot> {
  places.map(place => Spot { place, radius: place.length() })
}

fn Lineup.partners(self, shift: Shift) -> [Spot] {
  size = @sources.size
  if shift.direction > 0 {
    @forward[shift.first..][..size]
  } else {
    @backward[size - 1 - shift.first..][..size]
  }
}

pub fn Lineup.suspect(edit self, pair: Pair) { @suspects.add(pair) }

// The suspect whose radii differ most. No turn brings it closer than that.
pub fn Lineup.widest_gap(self, shift: Shift) -> Miss? {
  @suspects.pairs_in(shift)
    .map(pair => Miss {
      pair,
      length: (@sources[pair.source].radius - @forward[pair.target].radius).abs(),
    })
    .max_by(gap => gap.length)
}

// The pair that a turn leaves farthest apart. It becomes a suspect, and so does the pair whose
// radii differ most.
pub fn Lineup.widest_miss(edit self, shift: Shift, turn: Vector) -> Miss {
  partners = @partners(shift)
  var widest_squared = 0.0, worst = 0, widest_gap = 0.0, least_alike = 0
  for at, source in @sources {
    squared = (source.place.rotate(turn) - partners[at].place).length_squared()
    if squared > widest_squared { (widest_squared, worst) = (squared, at) }

    gap = (source.radius - partners[at].radius).abs()
    if gap > widest_gap { (widest_gap, least_alike) = (gap, at) }
  }

  for at in [worst, least_alike] { @suspect(shift.pair_from(at)) }

  Miss { pair: shift.pair_from(worst), length: widest_squared.sqrt() }
}

pub fn Lineup.least_squares_turn(self, shift: Shift) -> Vector {
  partners = @partners(shift)
  var total = Vector.zero()
  for at, source in @sources {
    total += partners[at].place.rotate(flip_if(true, source.place))
  }

  comparison.turn_toward(total)
}
