// A circle or a line as one equation, which is known as a Hermitian form.

import big { Integer }
import ../theory/divisors { content_ignores_signs, divided_is_lowest }
import ../theory/hermitian { Hermitian }
import ../theory/lowest { form_terms, is_lowest_form, is_upright_form }
import ../theory/meeting { is_same_circle, is_same_disk, multiples_are_the_same }
import ../theory/pair { Pair }
import ../theory/touching
import ./fraction { Fraction }
import ./gaussian { Gaussian, equal_gaussians }
import ./integers { common_factor, divide_exactly, sign }
import ./matrix { Matrix }
import ./vector { Vector }

// Stands for the function a|z|² + 2(b·z) + c, where b·z is a dot product. It's zero on a circle,
// which is a line if a is zero, and it's negative on the side that counts as inside.
pub data Form { a: Integer, b: Gaussian, c: Integer }

pub spec fn Form.value(self) -> Hermitian {
  Hermitian { a: @a.value(), b: @b.value(), c: @c.value() }
}

pub proof fn equal_forms(first: Form, second: Form) {
  claim (first == second) == (first.value() == second.value())

  first.a.equals_by_value(second.a)
  equal_gaussians(first.b, second.b)
  first.c.equals_by_value(second.c)
}

// Returns |z|² - 1.
pub fn Form.unit() -> Form {
  Form { a: Integer.from_int(1), b: Gaussian(0), c: Integer.from_int(-1) }
}

// Returns -2y, whose inside is above the x axis.
pub fn Form.upper_half() -> Form {
  Form { a: Integer.from_int(0), b: Gaussian(0, -1), c: Integer.from_int(0) }
}

// Returns |z - center|² - radius², scaled to clear its denominators. The center has to be finite.
pub fn Form.around(center: Vector, radius_squared: Fraction) -> Form {
  claim result.value() == hermitian.around(
    center.value(),
    radius_squared.numerator.value(),
    radius_squared.denominator.value(),
  )

  (above, below) = (radius_squared.numerator, radius_squared.denominator)
  weight = center.bottom.norm()
  Form {
    a: weight.mul(below),
    b: center.top.mul(center.bottom.conjugate()).scale(below).neg(),
    c: center.top.norm().mul(below).sub(weight.mul(above)),
  }
}

// Returns the form of the circle through three different points. Its inside is on the left of
// someone who passes them in order.
pub fn Form.through(first: Vector, second: Vector, third: Vector) -> Form {
  claim result.value() == hermitian.through(first.value(), second.value(), third.value())

  Form.upper_half().after(Matrix.sending_basis_to(first, second, third).adjugate())
}

// The function's value at a point, times a positive number.
pub fn Form.at(self, vector: Vector) -> Integer {
  claim result.value() == @value().at(vector.value())

  proof hermitian.at_is_dot(@value(), vector.value())
  vector.dot(@apply(vector))
}

// Multiplies by the form's matrix, whose rows are (a, b) and (the conjugate of b, c).
fn Form.apply(self, vector: Vector) -> Vector {
  claim result.value() == @value().linear().apply(vector.value())

  Vector {
    top: vector.top.scale(@a).add(@b.mul(vector.bottom)),
    bottom: @b.conjugate().mul(vector.top).add(vector.bottom.scale(@c)),
  }
}

// Returns the form whose value at a vector is this one's value at the vector's image.
pub fn Form.after(self, matrix: Matrix) -> Form {
  claim result.value() == @value().after(matrix.value())

  left = Vector { top: matrix.a, bottom: matrix.c }
  right = Vector { top: matrix.b, bottom: matrix.d }
  applied = @apply(right)
  proof hermitian.after_by_columns(@value(), matrix.value())
  Form {
    a: @at(left),
    b: left.top.conjugate().mul(applied.top).add(left.bottom.conjugate().mul(applied.bottom)),
    c: right.dot(applied),
  }
}

// This is positive if the form is zero on a circle, zero if at one point, and negative if nowhere.
pub fn Form.discriminant(self) -> Integer {
  claim result.value() == @value().discriminant()

  @b.norm().sub(@a.mul(@c))
}

// Returns this form less its part along another, times a positive number. The result is zero
// wherever both are, so its discriminant tells how many points the two circles share. It's all
// zeros if they're the same circle.
pub fn Form.without(self, other: Form) -> Form {
  claim result.value() == meeting.without(@value(), other.value())

  keep = other.discriminant().mul_int(2)
  drop = @b.dot(other.b).mul_int(2).sub(@a.mul(other.c)).sub(@c.mul(other.a))
  Form {
    a: @a.mul(keep).sub(other.a.mul(drop)),
    b: @b.scale(keep).sub(other.b.scale(drop)),
    c: @c.mul(keep).sub(other.c.mul(drop)),
  }
}

pub fn Form.is_zero(self) -> Bool {
  claim result == @value().is_zero()

  @a.is_zero() and @b.is_zero() and @c.is_zero()
}

// The center of a form whose discriminant is zero, which is the only point where it's zero.
pub fn Form.only_zero(self) -> Vector {
  claim result.value() == touching.only_zero(@value())

  if @a.is_zero() { return Vector { top: Gaussian(1), bottom: Gaussian(0) } }
  Vector { top: @b.neg(), bottom: Gaussian.real(@a) }
}

// The circle's mirror image in the x axis.
pub fn Form.conjugate(self) -> Form { Form { a: @a, b: @b.conjugate(), c: @c } }

// Returns the matrix that takes a point's conjugate to the point's reflection in the circle.
pub fn Form.reflector(self) -> Matrix {
  claim result.value() == @value().reflector()

  Matrix { a: @b.neg(), b: Gaussian.real(@c.neg()), c: Gaussian.real(@a), d: @b.conjugate() }
}

// The same circle, with its sides swapped.
pub fn Form.neg(self) -> Form {
  claim result.value() == @value().scale(-1) and is_same_circle(@value(), result.value())
  claim every v: Pair { result.value().side(v) == -@value().side(v) }
  claim is_lowest_form(result.value()) == is_lowest_form(@value())

  proof multiples_are_the_same(@value(), -1)
  proof content_ignores_signs(form_terms(@value().scale(-1)), form_terms(@value()))
  Form { a: @a.neg(), b: @b.neg(), c: @c.neg() }
}

// Returns the form with the same circle and the same inside that has no common factor.
pub fn Form.reduced(self) -> Form {
  require not @is_zero()
  claim is_same_disk(result.value(), @value()) and is_lowest_form(result.value())

  factor = common_factor([@a, @b.re, @b.im, @c])
  reduced = Form {
    a: divide_exactly(@a, factor),
    b: @b.shrink(factor),
    c: divide_exactly(@c, factor),
  }

  proof {
    divided_is_lowest(form_terms(reduced.value()), factor.value(), form_terms(@value()))
    multiples_are_the_same(reduced.value(), factor.value())
  }

  reduced
}

// Whether the first number that isn't zero is negative. That's so of just one side of a circle.
pub fn Form.is_reversed(self) -> Bool {
  claim if @value().is_circle() { result != is_upright_form(@value()) }

  (sign(@a), sign(@b.re), sign(@b.im)) < (0, 0, 0)
}
