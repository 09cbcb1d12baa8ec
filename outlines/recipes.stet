// Chooses the group to give an outline, and how that group acts on its line.

import math { pi, tau }
import ../averaging/symmetrized { Candidate, Evidence, Group, size_of }
import ../geometry/motion { Motion, Vector }
import ../geometry/ring { Ring }
import ../geometry/shape { Shape, has_landmark }
import ../geometry/walk { Walk }
import ../search/arcs { Arc }
import ./folds
import ./motif { Motif }
import ./orders
import ./overlay { Overlay, about_origin, reach_for }
import ./regular
import ./sectors { Cutter }
import ./sketch { Sketch }
import ./track { Track }
import ./valleys { Fit }

// A nearly round outline has many mirrors that give much the same result, so only the closest are
// tried.
const most_mirrors = 12

type Recipe {
  group: Group,
  mirror_angle: F64 = 0.0,  // This is twice the angle of one of the group's mirror lines.
  flatten: Motion? = none,  // The whole line lies on this mirror's line.
  powers: List<Motion>,     // These slide the line along itself.
  fold: Motion? = none,     // This runs it backward.
}

// Redraws an outline with the largest group that still fits it. Of two that are the same size, it
// takes the one that moves the line less.
pub fn most_symmetric(shape: Shape, tolerance: F64) -> Candidate {
  require shape.kind == :outline, tolerance >= 0.0

  claim result.is_near(shape, tolerance)
    and result.has_group(shape)
    and result.has_no_stray_twins(shape)
  claim if shape.is_dot() { result.group is :every_rotation }

  center = Ring(shape, ring.unit_for(shape)).center
  if ring.coincides_at(shape, center, tolerance) { return as_dot(shape, center, tolerance) }

  rough = Sketch(shape, tolerance)
  if rough.circle is some(circle) and regular.polygon_for(rough, circle) is some(made) {
    return made
  }

  var best = unchanged(shape, center, tolerance)
  (rotations, mirrors) = (fits_of(shape, tolerance, false), fits_of(shape, tolerance, true))
  for order in orders.suggested_by(rotations, mirrors, shape.points.size) {
    if 2 * order < size_of(best.group) { break }

    recipes = recipes_for(order, mirrors)
    var motifs = List<Motif>()
    for at, recipe in recipes {
      if size_of(recipe.group) < size_of(best.group) { break }
      if at == 0 or not recipe.cuts_like(recipes[at - 1]) { motifs = recipe.cut(rough) }

      made = recipe.finish(motifs, rough) else continue
      if made.is_better_than(best) { best = made }
    }
  }

  best
}

// Moves points that coincide to their center. Without landmarks, they become one vertex.
fn as_dot(shape: Shape, center: Vector, tolerance: F64) -> Candidate {
  (kept, pens) = if has_landmark(shape.points) {
    (shape.points[..], Walk.in_step(shape.points.size))
  } else {
    (shape.points[..1], Walk.round_dot(shape.points.size))
  }

  dot = kept.map(point => point.moved_to(center))
  symmetrized.check_outline(shape, dot, pens, :every_rotation, Evidence { center }, tolerance)
    else panic("points that coincide are near their center")
}

fn unchanged(shape: Shape, center: Vector, tolerance: F64) -> Candidate {
  pens = Walk.in_step(shape.points.size)
  symmetrized.check_outline(shape, shape.points, pens, :cyclic(1), Evidence { center }, tolerance)
    else panic("no point moved")
}

fn fits_of(shape: Shape, tolerance: F64, is_mirrored: Bool) -> List<Fit> {
  [false, true].flat_map(
    is_backward => valleys.all_fits(Overlay(shape, shape, tolerance, is_mirrored, is_backward))
  )
}

// The ways that a group with `order` rotations can act on a line, with the larger groups first.
fn recipes_for(order: Int, mirrors: [Fit]) -> List<Recipe> {
  turns = List.filled_by(order, power => about_origin(false, tau * F64(power) / F64(order)))
  identity = Motion.identity()

  var recipes = List<Recipe>()
  for mirror_angle in angles_to_try(mirrors, order) {
    usual = Recipe { group: :dihedral(order), mirror_angle, powers: copy turns }
    recipes.push(Recipe { ..usual, fold: about_origin(true, mirror_angle) })
    if order > 2 { continue }

    // On a figure of eight, it's a mirror that slides the line, and the half turn that folds it.
    fold = if order == 2 { turns[1] } else { none }
    for step in 0..order {
      mirror = about_origin(true, mirror_angle + pi * F64(step))
      recipes.push(Recipe { ..usual, powers: [identity, mirror], fold })
      recipes.push(Recipe { ..usual, flatten: mirror })
      if order == 2 {
        recipes.push(Recipe { ..usual, flatten: mirror, powers: [identity], fold })
      }
    }
  }

  if order > 1 {
    recipes.push(Recipe { group: :cyclic(order), powers: turns })
  }

  if order == 2 {
    recipes.push(Recipe { group: :cyclic(2), powers: [identity], fold: turns[1] })
  }

  recipes
}

// The closest mirrors that each make a different group with `order` rotations.
fn angles_to_try(mirrors: [Fit], order: Int) -> List<F64> {
  var angles = List<F64>()
  for mirror in mirrors.sorted_by(one => one.length) {
    if not angles.any(
      angle => orders.has_rotation(
        Arc { ..mirror.range, middle: mirror.range.middle - angle },
        order,
      )
    ) {
      angles.push(mirror.angle)
    }

    if angles.size == most_mirrors { break }
  }

  angles
}

// Cutting takes many walks for each rotation, so recipes that only differ in their folds share it.
fn Recipe.cuts_like(self, other: Recipe) -> Bool {
  @powers == other.powers and @flatten == other.flatten
}

// The line's mean sector, for each way to read it as laps.
fn Recipe.cut(self, rough: Sketch) -> List<Motif> {
  line = @line(rough)
  Cutter { line, powers: @powers, longest_leash: leash_between_sectors(line, rough) }.motifs()
}

fn Recipe.finish(self, cut: [Motif], rough: Sketch) -> Candidate? {
  claim if result is some(made) { rough.is_met_by(made) }

  line = @line(rough)
  longest_leash = leash_between_sectors(line, rough)
  for sector in cut {
    whole = match @fold {
      some(fold) => folds.folded(sector, fold, longest_leash, line.points.size) else continue
      none => sector
    }

    if rough.made_from(whole, @group, @mirror_angle) is some(made) { return made }
  }

  none
}

fn Recipe.line(self, rough: Sketch) -> Track {
  match @flatten {
    some(mirror) => Track(rough.line.points.map(point => folds.fixed_by(mirror, point)))
    none => rough.line
  }
}

// Two stretches that are each within the tolerance of the result may be twice that apart.
fn leash_between_sectors(line: Track, rough: Sketch) -> F64 {
  2.0 * reach_for(rough.tolerance, rough.unit, line, line)
}
