// A map as four numbers.

import ../theory/divisors { content, divided_is_lowest }
import ../theory/linear { Linear, multiples_act_alike }
import ../theory/lowest { is_lowest_linear, is_upright_linear, linear_terms }
import ../theory/number { Number }
import ./gaussian { Gaussian, equal_gaussians }
import ./integers { common_factor }
import ./vector { Vector }

// Stands for the map from z to (az + b)/(cz + d).
pub data Matrix { a: Gaussian, b: Gaussian, c: Gaussian, d: Gaussian }

pub spec fn Matrix.value(self) -> Linear {
  Linear { a: @a.value(), b: @b.value(), c: @c.value(), d: @d.value() }
}

pub proof fn equal_matrices(first: Matrix, second: Matrix) {
  claim (first == second) == (first.value() == second.value())

  equal_gaussians(first.a, second.a)
  equal_gaussians(first.b, second.b)
  equal_gaussians(first.c, second.c)
  equal_gaussians(first.d, second.d)
}

pub fn Matrix.identity() -> Matrix {
  Matrix { a: Gaussian(1), b: Gaussian(0), c: Gaussian(0), d: Gaussian(1) }
}

// Returns the matrix that sends 0, 1 and infinity to three points, which have to be different.
pub fn Matrix.sending_basis_to(zero: Vector, one: Vector, infinity: Vector) -> Matrix {
  claim result.value() == linear.basis_to(zero.value(), one.value(), infinity.value())

  // The columns are the images of infinity and 0, weighted so that their sum is the image of 1.
  (left, right) = (one.cross(zero), infinity.cross(one))
  Matrix {
    a: infinity.top.mul(left),
    b: zero.top.mul(right),
    c: infinity.bottom.mul(left),
    d: zero.bottom.mul(right),
  }
}

pub fn Matrix.determinant(self) -> Gaussian {
  claim result.value() == @value().determinant()

  @a.mul(@d).sub(@b.mul(@c))
}

pub fn Matrix.trace(self) -> Gaussian {
  claim result.value() == @value().trace()

  @a.add(@d)
}

// Whether it's a multiple of the identity, and so moves nothing.
pub fn Matrix.is_scalar(self) -> Bool {
  claim result == @value().is_scalar()

  proof equal_gaussians(@a, @d)
  @b.is_zero() and @c.is_zero() and @a == @d
}

// The inverse times the determinant, which stands for the inverse map and needs no division.
pub fn Matrix.adjugate(self) -> Matrix {
  claim result.value() == @value().adjugate()

  Matrix { a: @d, b: @b.neg(), c: @c.neg(), d: @a }
}

// The map as it looks in a mirror on the x axis.
pub fn Matrix.conjugate(self) -> Matrix {
  claim result.value() == @value().conjugate()

  Matrix { a: @a.conjugate(), b: @b.conjugate(), c: @c.conjugate(), d: @d.conjugate() }
}

pub fn Matrix.scale(self, factor: Gaussian) -> Matrix {
  claim result.value() == @value().scale(factor.value())

  Matrix { a: @a.mul(factor), b: @b.mul(factor), c: @c.mul(factor), d: @d.mul(factor) }
}

pub fn Matrix.apply(self, vector: Vector) -> Vector {
  claim result.value() == @value().apply(vector.value())

  Vector {
    top: @a.mul(vector.top).add(@b.mul(vector.bottom)),
    bottom: @c.mul(vector.top).add(@d.mul(vector.bottom)),
  }
}

// The product applies `other` first.
pub fn Matrix.mul(self, other: Matrix) -> Matrix {
  claim result.value() == @value().mul(other.value())

  Matrix {
    a: @a.mul(other.a).add(@b.mul(other.c)),
    b: @a.mul(other.b).add(@b.mul(other.d)),
    c: @c.mul(other.a).add(@d.mul(other.c)),
    d: @c.mul(other.b).add(@d.mul(other.d)),
  }
}

// Of all the matrices for this map, returns the one with no common factor in which c is real and
// positive, or d is if c is zero.
//
// That's only claimed of an invertible matrix, which is the only sort that stands for a map, and
// the only sort that plane/ passes. The others are let in because a `proved require` on a `pub fn`
// would have to be proved again by every user's release. The `require` just keeps the common factor
// from being zero.
pub fn Matrix.reduced(self) -> Matrix {
  require not (@c.is_zero() and @d.is_zero())
  claim if @value().is_invertible() {
    result.value().acts_like(@value()) and is_lowest_linear(result.value())
  }

  turn = if @c.is_zero() { @d.straightener() } else { @c.straightener() }
  Matrix { a, b, c, d } = @scale(turn)
  factor = common_factor([c.re, d.re, d.im, a.re, a.im, b.re, b.im])
  reduced = Matrix {
    a: a.shrink(factor),
    b: b.shrink(factor),
    c: c.shrink(factor),
    d: d.shrink(factor),
  }

  proof if @value().is_invertible() {
    turned = Linear { a: a.value(), b: b.value(), c: c.value(), d: d.value() }
    prove is_upright_linear(turned)
    prove factor.value() == content(linear_terms(turned))
    divided_is_lowest(linear_terms(reduced.value()), factor.value(), linear_terms(turned))
    multiples_act_alike(reduced.value(), Number { re: factor.value() }, @value(), turn.value())
  }

  reduced
}
