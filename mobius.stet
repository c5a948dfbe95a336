// Möbius transformations as exact values.

pub module

import ./algebra/complex
import ./algebra/fraction
import ./plane/point

pub type Fraction = fraction.Fraction
pub type Complex = complex.Complex
pub type Point = point.Point
