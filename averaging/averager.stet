// A point set or a polygon that's to be made symmetric, and how an average is put to the check.

import ../geometry/motion { Vector }
import ../geometry/ring { Ring, rounding }
import ../geometry/shape { Shape }
import ./cycles { Step }
import ./orbits { Action }
import ./symmetrized { Candidate, Evidence, Group }

// `offsets` has the points in the shape's order, measured from the center in the ring's unit.
pub data Averager { shape: read Shape, tolerance: F64, around: Ring, offsets: List<Vector> }

pub fn Averager.new(shape: Shape, tolerance: F64) -> Averager {
  around = Ring(shape, ring.unit_for(shape))
  offsets = shape.points.map(point => (point.position() - around.center) / around.unit)
  Averager { shape, tolerance, around, offsets }
}

pub spec fn Averager.is_met_by(self, made: Candidate) -> Bool {
  made.is_near(@shape, @tolerance) and made.has_group(@shape)
}

// The tolerance in the ring's unit.
pub fn Averager.scaled_tolerance(self) -> F64 { @tolerance / @around.unit }

// The same, with room for rounding, so that a search rules out nothing that would pass the check.
pub fn Averager.padded_tolerance(self) -> F64 { @scaled_tolerance() + rounding }

// Two vertices that may each move by the tolerance can close a gap of twice that.
pub fn Averager.widest_closable(self) -> F64 { 2.0 * @padded_tolerance() }

// A point may land the tolerance from its partner, and then each may move by as much again.
pub fn Averager.leeway(self) -> F64 { 3.0 * @scaled_tolerance() + rounding }

pub fn Averager.average(self, action: Action, group: Group) -> Candidate? {
  var places = List<Vector>()
  for i, offset in action.average(@offsets) {
    // A point that's off only by rounding stays put, so a symmetric shape comes back unchanged.
    is_in_place = (offset - @offsets[i]).length() <= rounding
    places.push(
      if is_in_place { @shape.points[i].position() } else { @around.center + offset * @around.unit }
    )
  }

  evidence = Evidence {
    center: @around.center,
    rotated: action.generators[0].partners,
    mirrored: action.generators.get(1)?.partners else [],
    mirror_turn: action.mirror_turn,
  }

  symmetrized.check(@shape, places, group, evidence, @tolerance)
}

pub fn Averager.can_be_exact(self, step: Step) -> Bool {
  @average(Action.cyclic(step), :cyclic(step.order)) is not none
}
