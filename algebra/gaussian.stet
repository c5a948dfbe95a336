// Complex numbers whose parts are whole. Points, circles and maps all keep their value when they're
// scaled, so they can be held in these, with no fraction to reduce at each step.

import big { Integer }
import ../theory/divisors { divided_is_lowest, divides }
import ../theory/lowest { is_lowest_number, number_terms }
import ../theory/number { Number }
import ../theory/roots { half_angles, is_principal, is_square, lean }
import ./integers { common_factor, divide_exactly, sign, square_root }

pub data Gaussian { re: Integer, im: Integer }

pub spec fn Gaussian.value(self) -> Number { Number { re: @re.value(), im: @im.value() } }

pub proof fn equal_gaussians(first: Gaussian, second: Gaussian) {
  claim (first == second) == (first.value() == second.value())

  first.re.equals_by_value(second.re)
  first.im.equals_by_value(second.im)
}

pub fn Gaussian.new(re: Int, im: Int = 0) -> Gaussian {
  Gaussian { re: Integer.from_int(re), im: Integer.from_int(im) }
}

pub fn Gaussian.real(take re: Integer) -> Gaussian { Gaussian { re, im: Integer.from_int(0) } }

pub fn Gaussian.is_zero(self) -> Bool {
  claim result == @value().is_zero()

  @re.is_zero() and @im.is_zero()
}

pub fn Gaussian.neg(self) -> Gaussian { Gaussian { re: @re.neg(), im: @im.neg() } }

pub fn Gaussian.conjugate(self) -> Gaussian { Gaussian { re: copy @re, im: @im.neg() } }

pub fn Gaussian.add(self, other: Gaussian) -> Gaussian {
  claim result.value() == @value().add(other.value())

  Gaussian { re: @re.add(other.re), im: @im.add(other.im) }
}

pub fn Gaussian.sub(self, other: Gaussian) -> Gaussian {
  claim result.value() == @value().sub(other.value())

  Gaussian { re: @re.sub(other.re), im: @im.sub(other.im) }
}

pub fn Gaussian.mul(self, other: Gaussian) -> Gaussian {
  claim result.value() == @value().mul(other.value())

  Gaussian {
    re: @re.mul(other.re).sub(@im.mul(other.im)),
    im: @re.mul(other.im).add(@im.mul(other.re)),
  }
}

pub fn Gaussian.scale(self, factor: Integer) -> Gaussian {
  Gaussian { re: @re.mul(factor), im: @im.mul(factor) }
}

// Divides both parts by a factor that they share.
internal fn Gaussian.shrink(self, factor: Integer) -> Gaussian {
  proved require factor.value() != 0
  proved require divides(factor.value(), @re.value()) and divides(factor.value(), @im.value())
  claim result.value().mul(Number { re: factor.value() }) == @value()

  Gaussian { re: divide_exactly(@re, factor), im: divide_exactly(@im, factor) }
}

// Returns the number in the same direction whose parts have no common factor.
pub fn Gaussian.reduced(self) -> Gaussian {
  require not @is_zero()
  claim @value().is_along(result.value()) and is_lowest_number(result.value())

  factor = common_factor([@re, @im])
  reduced = @shrink(factor)
  proof {
    divided_is_lowest(number_terms(reduced.value()), factor.value(), number_terms(@value()))
    number.norm_is_positive(reduced.value())
    number.along_a_multiple(reduced.value(), factor.value(), reduced.value())
  }

  reduced
}

// The dot product of the two numbers, taken as arrows in the plane.
pub fn Gaussian.dot(self, other: Gaussian) -> Integer {
  claim result.value() == @value().dot(other.value())

  @re.mul(other.re).add(@im.mul(other.im))
}

// The square of the distance from zero.
pub fn Gaussian.norm(self) -> Integer {
  claim result.value() == @value().norm()

  @dot(self)
}

// Returns a number whose product with this one is real and positive, unless this one is zero.
pub fn Gaussian.straightener(self) -> Gaussian {
  claim result.value().is_zero() == @value().is_zero()
  claim @value().mul(result.value()).im == 0
  claim @value().is_zero() or @value().mul(result.value()).re > 0

  if @im.is_zero() { Gaussian(sign(@re)) } else { @conjugate() }
}

// Whether the real part is positive, or if that's zero, the imaginary part isn't negative.
pub fn Gaussian.is_principal(self) -> Bool { (sign(@re), sign(@im)) >= (0, 0) }

// Returns the principal square root, with each part rounded toward zero. That's the root whose real
// part is positive, or if that's zero, whose imaginary part is.
pub fn Gaussian.sqrt_truncated(self) -> Gaussian {
  claim if is_square(@value()) {
    result.value().mul(result.value()) == @value() and is_principal(result.value())
  }

  length = square_root(@norm().magnitude).to_integer()
  (high, low) = (length.add(@re).shr(1), length.sub(@re).shr(1))
  root = Gaussian {
    re: square_root(high.magnitude).to_integer(),
    im: Integer.from_sign_and_magnitude(sign(@im) < 0, square_root(low.magnitude)),
  }

  proof half_angles(@value(), length.value(), high.value(), low.value(), root.value())
  root
}

// Returns the exact sign of this number's dot product with the principal root of `square`.
pub fn Gaussian.sign_of_dot_with_root(self, square: Gaussian) -> Int {
  claim result == lean(@value(), square.value())

  if square.im.is_zero() and sign(square.re) < 0 { return sign(@im) }

  // The root points the same way as square + |square|, so this is the sign of dot + re × |square|.
  // Squaring each term and keeping its sign leaves the sign of their sum as it was.
  dot = @dot(square)
  sign(dot.mul(dot.abs()).add(@re.mul(@re.abs()).mul(square.norm())))
}
