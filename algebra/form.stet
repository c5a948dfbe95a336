// A circle or a line as one equation, which is known as a Hermitian form.

import big { Integer }
import ./fraction { Fraction }
import ./gaussian { Gaussian }
import ./integers { common_factor, divide_exactly }
import ./matrix { Matrix }
import ./vector { Vector }

// Stands for the function a|z|² + 2(b·z) + c, where b·z is a dot product. It's zero on a circle,
// which is a line if a is zero, and it's negative on the side that counts as inside.
pub data Form { a: Integer, b: Gaussian, c: Integer }

// Returns |z - center|² - radius², scaled to clear its denominators. The center has to be finite.
pub fn Form.around(center: Vector, radius_squared: Fraction) -> Form {
  (above, below) = (radius_squared.numerator, radius_squared.denominator)
  weight = center.bottom.norm()
  Form {
    a: weight.mul(below),
    b: center.top.mul(center.bottom.conjugate()).scale(below).neg(),
    c: center.top.norm().mul(below).sub(weight.mul(above)),
  }
}

// Returns the form of the circle through three different points. Its inside is on the left of
// someone who passes them in order.
pub fn Form.through(first: Vector, second: Vector, third: Vector) -> Form {
  upper_half = Form { a: Integer.from_int(0), b: Gaussian(0, -1), c: Integer.from_int(0) }
  upper_half.after(Matrix.sending_basis_to(first, second, third).adjugate())
}

// The function's value at a point, times a positive number.
pub fn Form.at(self, vector: Vector) -> Integer { vector.dot(@apply(vector)) }

// Multiplies by the form's matrix, whose rows are (a, b) and (the conjugate of b, c).
fn Form.apply(self, vector: Vector) -> Vector {
  Vector {
    top: vector.top.scale(@a).add(@b.mul(vector.bottom)),
    bottom: @b.conjugate().mul(vector.top).add(vector.bottom.scale(@c)),
  }
}

// Returns the form whose value at a vector is this one's value at the vector's image.
pub fn Form.after(self, matrix: Matrix) -> Form {
  left = Vector { top: matrix.a, bottom: matrix.c }
  right = Vector { top: matrix.b, bottom: matrix.d }
  applied = @apply(right)
  Form {
    a: @at(left),
    b: left.top.conjugate().mul(applied.top).add(left.bottom.conjugate().mul(applied.bottom)),
    c: right.dot(applied),
  }
}

// This is positive if the form is zero on a circle, zero if at one point, and negative if nowhere.
pub fn Form.discriminant(self) -> Integer { @b.norm().sub(@a.mul(@c)) }

// The same circle, with its sides swapped.
pub fn Form.neg(self) -> Form { Form { a: @a.neg(), b: @b.neg(), c: @c.neg() } }

// Returns the form with the same circle and the same inside that has no common factor.
pub fn Form.reduced(self) -> Form {
  factor = common_factor([@a, @b.re, @b.im, @c])
  Form { a: divide_exactly(@a, factor), b: @b.shrink(factor), c: divide_exactly(@c, factor) }
}

// Whether the first number that isn't zero is negative. That's so of just one side of a circle.
pub fn Form.is_reversed(self) -> Bool { (@a.sign(), @b.re.sign(), @b.im.sign()) < (0, 0, 0) }
