// Rigid motions of the plane.

import math { tau }
import vectors { vec2 }

pub type Vector = vectors.Vec2<F64>

// Flips the plane over the x axis if `is_mirrored`, then turns it about the origin, and then shifts
// it. `turn` is the cosine and sine of the angle, which unlike the angle are exact at quarter
// turns.
pub data Motion { is_mirrored: Bool, turn: Vector, shift: Vector }

pub fn Motion.identity() -> Motion {
  Motion { is_mirrored: false, turn: vec2(1.0, 0.0), shift: vec2(0.0, 0.0) }
}

// The motion with the given flip and turn that takes `from` to `to`.
pub fn carrying(from: Vector, to: Vector, is_mirrored: Bool, turn: Vector) -> Motion {
  Motion { is_mirrored, turn, shift: to - flip_if(is_mirrored, from).rotate(turn) }
}

pub fn Motion.apply(self, position: Vector) -> Vector {
  flip_if(@is_mirrored, position).rotate(@turn) + @shift
}

// Whether `turn` has a length of 1, up to rounding. Otherwise the motion scales the plane too.
pub fn Motion.is_rigid(self) -> Bool {
  (@turn.x * @turn.x + @turn.y * @turn.y - 1.0).abs() <= 2e-15
}

// A rigid motion doesn't stretch or shrink a shape. The prover needs ranges to follow rounding, and
// these cover any motion that keeps a point within ±1. Other sizes differ by a power of two.
pub proof fn rigid_keeps_distances(motion: Motion, a: Vector, b: Vector) {
  require motion.is_rigid(), is_within(a, 1.0), is_within(b, 1.0), is_within(motion.shift, 3.0)

  claim (squared_distance(motion.apply(a), motion.apply(b)) - squared_distance(a, b)).abs() <= 1e-13

  prove is_within(motion.turn, 1.1)
}

spec fn is_within(vector: Vector, limit: F64) -> Bool {
  vector.x.abs() <= limit and vector.y.abs() <= limit
}

spec fn squared_distance(a: Vector, b: Vector) -> F64 {
  (a.x - b.x) * (a.x - b.x) + (a.y - b.y) * (a.y - b.y)
}

// For a rotation, how far it turns, from 0 up to 2π. For a mirrored motion, the direction of its
// mirror line, from 0 up to π. Both are in radians, from the x axis toward the y axis.
pub fn Motion.angle(self) -> F64 {
  turned = angle_of(@turn).floor_mod(tau)
  if @is_mirrored { turned / 2.0 } else { turned }
}

pub fn flip_if(is_mirrored: Bool, vector: Vector) -> Vector {
  if is_mirrored { vec2(vector.x, -vector.y) } else { vector }
}

pub fn turn_by(angle: F64) -> Vector { vec2(angle.cos(), angle.sin()) }

pub fn angle_of(vector: Vector) -> F64 { vector.y.atan2(vector.x) }

// This uses hypot because the squares of very large or small coordinates don't fit in a float.
// The prover can't follow hypot, so the case that proofs rely on is spelled out.
pub fn distance(a: Vector, b: Vector) -> F64 {
  claim if a == b { result == 0.0 }

  if a == b { 0.0 } else { (a.x - b.x).hypot(a.y - b.y) }
}
