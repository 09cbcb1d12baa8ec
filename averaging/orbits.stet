// Averages the points that a rotation and a mirror take to one another, so that the two become
// exact symmetries.

import math { tau }
import vectors { vec2 }
import ../geometry/motion { Vector, flip_if, turn_by }
import ./cycles { Step }

// One of a group's motions: its mirror if `is_mirrored`, and then `steps` of its smallest rotation.
pub data Element { steps: Int, is_mirrored: Bool }

// Asks that `element` take each point i exactly to point `partners[i]`.
pub data Generator { element: Element, partners: List<Int> }

// A group of `order` rotations about the origin, and how it moves a shape's points. If a generator
// is mirrored, `mirror_turn` is the turn of that mirror's Motion.
pub data Action { order: Int, generators: List<Generator>, mirror_turn: Vector = vec2(1.0, 0.0) }

// The points that can be reached from one, and where that one has to lie.
type Orbit { members: List<Int>, pin: Pin }
type Pin = free | on_mirror(Element) | at_center

const identity = Element { steps: 0, is_mirrored: false }

// The rotations alone, given the smallest.
pub fn Action.cyclic(take step: Step) -> Action {
  element = Element { steps: 1, is_mirrored: false }
  Action { order: step.order, generators: [Generator { element, partners: step.partners }] }
}

// The places nearest to `offsets`, by least squares, that satisfy every generator.
pub fn Action.average(self, offsets: [Vector]) -> List<Vector> {
  var averaged = copy offsets, elements = List<Element?>.filled(offsets.size, none)
  for first in 0..offsets.size {
    if elements[first] is not none { continue }

    orbit = @explore(first, edit elements)
    var total = vec2(0.0, 0.0)
    for member in orbit.members {
      // Summing differences keeps rounding from building up over a long orbit.
      total += @apply(@inverse(element_of(elements, member)), offsets[member]) - offsets[first]
    }

    mean = offsets[first] + total / F64(orbit.members.size)
    place = match orbit.pin {
      :free => mean
      :on_mirror(mirror) => (mean + @apply(mirror, mean)) / 2.0
      :at_center => vec2(0.0, 0.0)
    }

    for member in orbit.members {
      averaged[member] = @apply(element_of(elements, member), place)
    }
  }

  averaged
}

fn element_of(elements: [Element?], member: Int) -> Element {
  elements[member] else panic("each member of an orbit has an element")
}

// Finds the orbit of `first`, and records the element that takes `first` to each of its members.
fn Action.explore(self, first: Int, edit elements: [Element?]) -> Orbit {
  var members: List<Int> = [first], pin = Pin.free, next = 0
  elements[first] = identity
  while members.get(next) is some(member) {
    for generator in @generators {
      partner = generator.partners[member]
      element = @then(element_of(elements, member), generator.element)
      if elements[partner] is some(known) {
        pin = pin.fixed_by(@then(element, @inverse(known)))
      } else {
        elements[partner] = element
        members.push(partner)
      }
    }

    next += 1
  }

  Orbit { members, pin }
}

// Only the center is fixed by a rotation, or by two different mirrors.
fn Pin.fixed_by(self, element: Element) -> Pin {
  if element == identity or self == :on_mirror(element) { return self }
  if element.is_mirrored and self is :free { :on_mirror(element) } else { :at_center }
}

fn Action.then(self, first: Element, second: Element) -> Element {
  steps = second.steps + (if second.is_mirrored { -first.steps } else { first.steps })
  Element { steps: steps.floor_mod(@order), is_mirrored: first.is_mirrored != second.is_mirrored }
}

fn Action.inverse(self, element: Element) -> Element {
  if element.is_mirrored { return element }
  Element { steps: (-element.steps).floor_mod(@order), is_mirrored: false }
}

fn Action.apply(self, element: Element, offset: Vector) -> Vector {
  mirrored = if element.is_mirrored { flip_if(true, offset).rotate(@mirror_turn) } else { offset }
  mirrored.rotate(turn_by(tau * F64(element.steps) / F64(@order)))
}
