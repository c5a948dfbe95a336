// Complex numbers with whole parts, as claims see them. Nothing in this folder is compiled.

import ./ratio { sign_of }

pub spec data Number { re: Int, im: Int = 0 }

pub spec fn Number.is_zero(self) -> Bool { @re == 0 and @im == 0 }

pub spec fn Number.neg(self) -> Number { Number { re: -@re, im: -@im } }

pub spec fn Number.conjugate(self) -> Number { Number { re: @re, im: -@im } }

pub spec fn Number.add(self, other: Number) -> Number {
  Number { re: @re + other.re, im: @im + other.im }
}

pub spec fn Number.sub(self, other: Number) -> Number {
  Number { re: @re - other.re, im: @im - other.im }
}

pub spec fn Number.mul(self, other: Number) -> Number {
  Number { re: @re * other.re - @im * other.im, im: @re * other.im + @im * other.re }
}

pub spec fn Number.scale(self, factor: Int) -> Number {
  Number { re: @re * factor, im: @im * factor }
}

pub spec fn Number.dot(self, other: Number) -> Int { @re * other.re + @im * other.im }

pub spec fn Number.norm(self) -> Int { @re * @re + @im * @im }

pub spec fn Number.is_positive(self) -> Bool { @re > 0 and @im == 0 }

// Whether the two point the same way, and neither is zero.
pub spec fn Number.is_along(self, other: Number) -> Bool { @mul(other.conjugate()).is_positive() }

pub spec fn Number.has_signs_of(self, other: Number) -> Bool {
  sign_of(@re) == sign_of(other.re) and sign_of(@im) == sign_of(other.im)
}

pub proof fn norm_is_positive(number: Number) {
  claim if number.is_zero() { number.norm() == 0 } else { number.norm() > 0 }
}

pub proof fn zero_product(a: Number, b: Number) {
  claim a.mul(b).is_zero() == (a.is_zero() or b.is_zero())
}

pub proof fn norm_of_product(a: Number, b: Number) { claim a.mul(b).norm() == a.norm() * b.norm() }

pub proof fn factors_swap(a: Number, b: Number, c: Number) {
  claim a.mul(b).mul(c) == a.mul(c).mul(b)
}

pub proof fn conjugate_products(a: Number, j: Number, b: Number, k: Number) {
  claim a.mul(j).mul(b.mul(k).conjugate()) == a.mul(b.conjugate()).mul(j.mul(k.conjugate()))
}

pub proof fn multiples_share_signs(a: Number, j: Int, b: Number, k: Int) {
  require a.scale(j) == b.scale(k), j > 0, k > 0
  claim a.has_signs_of(b)
}

pub proof fn along_a_multiple(a: Number, k: Int, b: Number) {
  require k > 0
  claim a.scale(k).is_along(b) == a.is_along(b)

  prove a.scale(k).mul(b.conjugate()) == a.mul(b.conjugate()).scale(k)
}

// Numbers that point the same way have a common multiple.
pub proof fn along_is_in_proportion(a: Number, b: Number) {
  require a.is_along(b)
  claim a.scale(b.norm()) == b.scale(a.dot(b)) and b.norm() > 0 and a.dot(b) > 0
}
