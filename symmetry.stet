// Finds the rotations and mirror lines of a labeled point set or polygon, tests two shapes for
// congruence, and makes nearly symmetric shapes symmetric.

pub module

import ./geometry/motion
import ./geometry/shape as shapes

pub type Point = shapes.Point
pub type Shape = shapes.Shape
pub type Kind = shapes.Kind
pub type Problem = shapes.Problem
pub type Vector = motion.Vector
pub type Motion = motion.Motion
