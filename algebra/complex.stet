// Complex numbers whose parts are fractions, as the package's users see them.

import big { Integer }
import ./fraction { Fraction, in_lowest_terms }
import ./gaussian { Gaussian }

// The number x + yi, which is also the place (x, y) in the plane.
pub data Complex { x: Fraction, y: Fraction = Fraction(0) }

pub Complex is Shown {
  fn text(self) -> Text { "({@x}, {@y})" }
}

// Returns the nearest floats to x and y, or none if either is too large for one.
pub fn Complex.to_floats(self) -> (F64, F64)? { (try @x.to_float(), try @y.to_float()) }

pub fn quotient(top: Gaussian, bottom: Integer) -> Complex {
  require not bottom.is_zero()

  Complex { x: in_lowest_terms(top.re, bottom), y: in_lowest_terms(top.im, bottom) }
}

// Returns a top and a positive bottom whose quotient is the number.
pub fn over_one_denominator(number: Complex) -> (Gaussian, Integer) {
  claim result.1.value() > 0

  Complex { x, y } = number
  top = Gaussian { re: x.numerator.mul(y.denominator), im: y.numerator.mul(x.denominator) }
  (top, x.denominator.mul(y.denominator))
}
