// Complex numbers with whole parts, as claims see them.

import ./ratio { sign_of }

// The twin of the code's `Gaussian`.
pub spec data Number { re: Int, im: Int = 0 }

pub spec fn Number.is_zero(self) -> Bool { @re == 0 and @im == 0 }

pub spec fn Number.neg(self) -> Number { Number { re: -@re, im: -@im } }

pub spec fn Number.conjugate(self) -> Number { Number { re: @re, im: -@im } }

pub spec fn Number.add(self, other: Number) -> Number {
  Number { re: @re + other.re, im: @im + other.im }
}

pub spec fn Number.sub(self, other: Number) -> Number {
  Number { re: @re - other.re, im: @im - other.im }
}

pub spec fn Number.mul(self, other: Number) -> Number {
  Number { re: @re * other.re - @im * other.im, im: @re * other.im + @im * other.re }
}

pub spec fn Number.scale(self, factor: Int) -> Number {
  Number { re: @re * factor, im: @im * factor }
}

pub spec fn Number.dot(self, other: Number) -> Int { @re * other.re + @im * other.im }

pub spec fn Number.norm(self) -> Int { @re * @re + @im * @im }

pub spec fn Number.is_positive(self) -> Bool { @re > 0 and @im == 0 }

// Whether the two point the same way, and neither is zero.
pub spec fn Number.is_along(self, other: Number) -> Bool { @mul(other.conjugate()).is_positive() }

pub spec fn Number.has_signs_of(self, other: Number) -> Bool {
  sign_of(@re) == sign_of(other.re) and sign_of(@im) == sign_of(other.im)
}

pub spec fn quarter_turn(n: Number) -> Number { Number { re: -n.im, im: n.re } }

pub proof fn norm_is_positive(number: Number) {
  claim if number.is_zero() { number.norm() == 0 } else { number.norm() > 0 }
}

pub proof fn zero_product(a: Number, b: Number) {
  claim a.mul(b).is_zero() == (a.is_zero() or b.is_zero())
}

pub proof fn norm_of_product(a: Number, b: Number) { claim a.mul(b).norm() == a.norm() * b.norm() }

pub proof fn factors_swap(a: Number, b: Number, c: Number) {
  claim a.mul(b).mul(c) == a.mul(c).mul(b)
}

pub proof fn conjugate_products(a: Number, j: Number, b: Number, k: Number) {
  claim a.mul(j).mul(b.mul(k).conjugate()) == a.mul(b.conjugate()).mul(j.mul(k.conjugate()))
}

pub proof fn product_of_a_sum(a: Number, b: Number, c: Number) {
  claim a.mul(b.add(c).conjugate()) == a.mul(b.conjugate()).add(a.mul(c.conjugate()))
}

pub proof fn shared_factor(a: Number, b: Number, k: Number) {
  claim a.mul(k).mul(b.mul(k).conjugate()) == a.mul(b.conjugate()).scale(k.norm())
}

pub proof fn multiples_share_signs(a: Number, j: Int, b: Number, k: Int) {
  require a.scale(j) == b.scale(k), j > 0, k > 0
  claim a.has_signs_of(b)
}

pub proof fn along_a_multiple(a: Number, k: Int, b: Number) {
  require k > 0
  claim a.scale(k).is_along(b) == a.is_along(b)

  prove a.scale(k).mul(b.conjugate()) == a.mul(b.conjugate()).scale(k)
}

// Numbers that point the same way have a common multiple.
pub proof fn along_is_in_proportion(a: Number, b: Number) {
  require a.is_along(b)
  claim a.scale(b.norm()) == b.scale(a.dot(b)) and b.norm() > 0 and a.dot(b) > 0
}

// If x and p are in the same proportion to y and q, then x is to p as y is to q.
pub proof fn same_proportion(x: Number, y: Number, j: Number, k: Number, p: Number, q: Number) {
  require x.mul(j) == y.mul(k), p.mul(j) == q.mul(k), not j.is_zero(), p.im == 0, q.im == 0
  claim x.re * q.re == y.re * p.re and x.im * q.re == y.im * p.re

  gap = x.mul(q).sub(y.mul(p))
  prove gap.mul(j) == x.mul(j).sub(y.mul(k)).mul(q).sub(p.mul(j).sub(q.mul(k)).mul(y))
  zero_product(gap, j)
}
