// Fractions as claims see them, with the arithmetic that's taught in school.

// The number above/below, which needn't be in lowest terms. It's the twin of the code's `Fraction`.
pub spec data Ratio { above: Int, below: Int = 1 }

pub spec fn Ratio.is_like(self, other: Ratio) -> Bool {
  @below != 0 and other.below != 0 and @above * other.below == other.above * @below
}

pub spec fn Ratio.add(self, other: Ratio) -> Ratio {
  Ratio { above: @above * other.below + other.above * @below, below: @below * other.below }
}

pub spec fn Ratio.sub(self, other: Ratio) -> Ratio {
  Ratio { above: @above * other.below - other.above * @below, below: @below * other.below }
}

pub spec fn Ratio.mul(self, other: Ratio) -> Ratio {
  Ratio { above: @above * other.above, below: @below * other.below }
}

pub spec fn Ratio.div(self, divisor: Ratio) -> Ratio {
  Ratio { above: @above * divisor.below, below: @below * divisor.above }
}

pub spec fn Ratio.sign(self) -> Int { sign_of(@above) * sign_of(@below) }

pub spec fn sign_of(n: Int) -> Int {
  if n < 0 { -1 } else if n == 0 { 0 } else { 1 }
}

pub proof fn sign_of_multiple(n: Int, k: Int) {
  require k > 0
  claim sign_of(k * n) == sign_of(n)
}

pub proof fn signs_of_products(a: Int, x: Int, b: Int, y: Int) {
  require a * x == b * y
  claim (a == 0 or x == 0) == (b == 0 or y == 0)
  claim a == 0 or x == 0 or ((a > 0) == (x > 0)) == ((b > 0) == (y > 0))
}

pub proof fn like_ratios(a: Ratio, b: Ratio, c: Ratio) {
  require a.is_like(b), b.is_like(c)
  claim a.is_like(c)
}
