// An outline that's to be made symmetric, and how a new drawing of it is put to the check.

import math { tau }
import ../averaging/symmetrized { Candidate, Evidence, Group }
import ../geometry/motion { Motion, Vector }
import ../geometry/ring { Ring, rounding }
import ../geometry/shape { Point, Shape }
import ../geometry/walk { Walk }
import ./leash { Leash }
import ./motif { Motif }
import ./overlay { about_origin, reach_for }
import ./round { Circle, Round }
import ./track { Track }
import ./trimmed { Trimmed }

pub data Sketch {
  shape: read Shape,
  tolerance: F64,
  circle: Circle?,  // The circle that it fits, if it's round.
  kept: Trimmed,    // Only the check sees any vertices that this leaves out.
  center: Vector,
  unit: F64,
  line: Track,  // This is `kept`, measured from `center` in `unit`, as every drawing of it is.
}

// A round outline's repeats are left out, so that they can't change what it becomes.
pub fn Sketch.new(shape: Shape, tolerance: F64) -> Sketch {
  as_round = Round.of(shape, tolerance)
  kept = as_round?.trimmed else Trimmed.whole(shape)
  unit = ring.unit_for(kept.shape)
  center = Ring(kept.shape, unit).center
  line = Track.around(kept.shape, center, unit)
  Sketch { shape, tolerance, circle: as_round?.circle, kept, center, unit, line }
}

pub spec fn Sketch.is_met_by(self, made: Candidate) -> Bool {
  made.is_near(@shape, @tolerance) and made.has_group(@shape) and made.has_no_stray_twins(@shape)
}

// Vertices that are drawn farther apart than this are still at different places after rounding.
pub fn Sketch.twin_gap(self) -> F64 { 2.0 * symmetrized.slack_for(@shape) / @unit }

// The best drawing of a motif that fits. Twice the vertices have to halve the move to be worth it.
pub fn Sketch.made_from(self, motif: Motif, group: Group, mirror_angle: F64) -> Candidate? {
  claim if result is some(made) { @is_met_by(made) }

  var choices = motif.choices(@line.points.size)
  for chosen in motif.choices(2 * @line.points.size) { choices.push_unique(chosen) }

  var best: Candidate? = none, least = F64.infinity()
  for chosen in choices {
    made =
      @redrawn(motif.drawing_without_twins(chosen, @twin_gap()), group, mirror_angle) else continue

    // Twins still count, so that a drawing gains nothing by collapsing.
    cost = max(made.largest_move / @unit, rounding) * F64(motif.sector(chosen).size)
    if cost < least { (best, least) = (made, cost) }
  }

  best
}

// Returns the drawing as a result, if it fits the sketch and has the group. It has to go the same
// way round. `mirror_angle` is twice the angle of one of its mirror lines, if it has any.
pub fn Sketch.redrawn(self, drawing: [Point], group: Group, mirror_angle: F64) -> Candidate? {
  claim if result is some(made) { @is_met_by(made) }

  var pens = try @walk_with(Track(drawing))
  first = @first_vertex(pens)
  for edit stop in pens.stops { stop.target.edge -= first }

  points = List.filled_by(drawing.size, i => drawing[(first + i) % drawing.size])
  order = match group {
    :cyclic(count) | :dihedral(count) => count
    :every_rotation => 1
  }

  mirror = about_origin(true, mirror_angle)
  rotated = try partners_under(about_origin(false, tau / F64(order)), points)
  mirrored = if group is :dihedral(_) { try partners_under(mirror, points) } else { List<Int>() }
  evidence = Evidence { center: @center, rotated, mirrored, mirror_turn: mirror.turn }
  @check(@in_place(points, pens), pens, group, evidence)
}

// The same, for vertices that are already in the shape's own coordinates and in their final order.
pub fn Sketch.replaced_by(
  self,
  vertices: [Point],
  group: Group,
  take evidence: Evidence,
) -> Candidate? {
  claim if result is some(made) { @is_met_by(made) and made.group == group }

  drawn = Track(vertices.map(point => point.moved_to((point.position() - @center) / @unit)))
  @check(vertices, try @walk_with(drawn), group, evidence)
}

// `pens` goes round the line and the vertices.
fn Sketch.check(
  self,
  vertices: [Point],
  take pens: Walk,
  group: Group,
  take evidence: Evidence,
) -> Candidate? {
  claim if result is some(made) { @is_met_by(made) and made.group == group }

  symmetrized.check_outline(@shape, vertices, @kept.with_repeats(pens), group, evidence, @tolerance)
}

// About the closest walk round the sketch and a drawing, where they lie.
fn Sketch.walk_with(self, drawn: Track) -> Walk? {
  Leash(@line, drawn, Motion.identity(), reach_for(@tolerance, @unit, @line, drawn)).closest_walk()
}

// The drawing's vertex that's about where the sketch starts. It's between the last landmark and the
// first, so that they stay in order.
fn Sketch.first_vertex(self, pens: Walk) -> Int {
  place = pens.stops[pens.visits[0]].target
  nearest = if place.fraction < 0.5 { place.edge } else { place.edge + 1 }
  last = @line.landmarks.last() else return nearest
  if @line.lead == 0 {
    nearest
  } else {
    max(nearest, pens.stops[pens.visits[last]].target.edge + 1)
  }
}

// The points in the shape's own coordinates. A vertex that's off only by rounding stays put.
fn Sketch.in_place(self, points: [Point], pens: Walk) -> List<Point> {
  var placed = points.map(point => point.moved_to(@center + point.position() * @unit))
  for i, visit in pens.visits {
    place = pens.stops[visit].target
    for vertex in [place.edge, place.next_vertex()] {
      at = vertex.floor_mod(points.size)
      if (points[at].position() - @line.vertex(i)).length() <= rounding {
        placed[at] = points[at].moved_to(@kept.shape.points[i].position())
      }
    }
  }

  placed
}

// The shift or reversal of the vertices that a motion makes, up to rounding.
fn partners_under(motion: Motion, points: [Point]) -> List<Int>? {
  indexes = List.filled_by(points.size, i => i)
  for first in indexes {
    for step in [1, -1] {
      fits = indexes.all(i => {
        partner = points[(first + step * i).floor_mod(points.size)]
        (motion.apply(points[i].position()) - partner.position()).length() <= 2.0 * rounding
          and points[i].label == partner.label
      })

      if fits {
        return indexes.map(i => (first + step * i).floor_mod(points.size))
      }
    }
  }

  none
}
