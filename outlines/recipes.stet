// Chooses the group to give an outline, and how that group acts on its line.

import math { tau }
import ../averaging/groups { size_of }
import ../averaging/symmetrized { Evidence, Group, Symmetrized }
import ../geometry/motion { Motion }
import ../geometry/ring { Ring }
import ../geometry/shape { Shape }
import ../geometry/walk { Walk }
import ./orders
import ./overlay { Overlay, about_origin, reach_for }
import ./round
import ./sectors { Cutter }
import ./sketch { Sketch }
import ./valleys { Fit }

// The motions in `powers` slide the line along itself.
type Recipe { group: Group, powers: List<Motion> }

// Redraws an outline with the largest group that still fits it. Of two that are the same size, it
// takes the one that moves the line less.
pub fn most_symmetric(shape: Shape, tolerance: F64) -> Symmetrized {
  require shape.kind == :outline, tolerance >= 0.0

  claim result.is_near(shape, tolerance) and result.has_group(shape)
  claim if shape.is_dot() { result.group is :every_rotation }

  around = Ring(shape, ring.unit_for(shape))
  (in_step, no_pairings) = (Walk.in_step(shape.points.size), Evidence { center: around.center })
  if ring.coincides_at(shape, around.center, tolerance) {
    dot = shape.points.map(point => point.moved_to(around.center))
    return symmetrized.check_outline(shape, dot, in_step, :every_rotation, no_pairings, tolerance)
      else panic("points that coincide are near their center")
  }

  rough = Sketch(shape, tolerance, around)
  if round.circle_of(shape, around, tolerance) is some(circle)
      and rough.made_regular(circle) is some(made) {
    return made
  }

  var best = symmetrized.check_outline(
    shape,
    shape.points,
    in_step,
    :cyclic(1),
    no_pairings,
    tolerance,
  ) else panic("no point moved")
  (rotations, mirrors) = (fits_of(shape, tolerance, false), fits_of(shape, tolerance, true))
  for order in orders.suggested_by(rotations, mirrors, shape.points.size) {
    if 2 * order < size_of(best.group) { break }

    for recipe in recipes_for(order) {
      if size_of(recipe.group) >= size_of(best.group) and follow(recipe, rough) is some(made) {
        if (size_of(made.group), -made.largest_move) > (size_of(best.group), -best.largest_move) {
          best = made
        }
      }
    }
  }

  best
}

fn fits_of(shape: Shape, tolerance: F64, is_mirrored: Bool) -> List<Fit> {
  [false, true].flat_map(
    is_backward => valleys.all_fits(Overlay(shape, shape, tolerance, is_mirrored, is_backward))
  )
}

// The ways that a group with `order` rotations can act on a line, with the larger groups first.
fn recipes_for(order: Int) -> List<Recipe> {
  turns = List.filled_by(order, power => about_origin(false, tau * F64(power) / F64(order)))
  var recipes = List<Recipe>()
  if order > 1 {
    recipes.push(Recipe { group: :cyclic(order), powers: turns })
  }

  recipes
}

fn follow(recipe: Recipe, rough: Sketch) -> Symmetrized? {
  claim if result is some(made) { rough.is_met_by(made) }

  // Two stretches that are each within the tolerance of the result may be twice that apart.
  reach = 2.0 * reach_for(rough.tolerance, rough.unit, rough.line, rough.line)
  for sector in Cutter { line: rough.line, powers: recipe.powers, reach }.motifs() {
    if rough.made_from(sector, recipe.group, 0.0) is some(made) { return made }
  }

  none
}
