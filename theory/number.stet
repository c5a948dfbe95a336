// Complex numbers with whole parts, as claims see them. Nothing in this folder is compiled.

pub spec data Number { re: Int, im: Int = 0 }

pub spec fn Number.is_zero(self) -> Bool { @re == 0 and @im == 0 }

pub spec fn Number.neg(self) -> Number { Number { re: -@re, im: -@im } }

pub spec fn Number.conjugate(self) -> Number { Number { re: @re, im: -@im } }

pub spec fn Number.add(self, other: Number) -> Number {
  Number { re: @re + other.re, im: @im + other.im }
}

pub spec fn Number.sub(self, other: Number) -> Number {
  Number { re: @re - other.re, im: @im - other.im }
}

pub spec fn Number.mul(self, other: Number) -> Number {
  Number { re: @re * other.re - @im * other.im, im: @re * other.im + @im * other.re }
}

pub spec fn Number.scale(self, factor: Int) -> Number {
  Number { re: @re * factor, im: @im * factor }
}

pub spec fn Number.dot(self, other: Number) -> Int { @re * other.re + @im * other.im }

pub spec fn Number.norm(self) -> Int { @re * @re + @im * @im }

pub proof fn norm_is_positive(number: Number) {
  claim if number.is_zero() { number.norm() == 0 } else { number.norm() > 0 }
}

pub proof fn zero_product(a: Number, b: Number) {
  claim a.mul(b).is_zero() == (a.is_zero() or b.is_zero())
}

pub proof fn norm_of_product(a: Number, b: Number) { claim a.mul(b).norm() == a.norm() * b.norm() }

pub proof fn factors_swap(a: Number, b: Number, c: Number) {
  claim a.mul(b).mul(c) == a.mul(c).mul(b)
}
