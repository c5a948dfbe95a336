// Why a formula with fractions and a matrix of whole numbers can stand for the same map.

import ./linear { Linear }
import ./number { Number, same_proportion, zero_product }
import ./pair { Pair }
import ./textbook { over, plus, times }

// The four numbers of (az + b)/(cz + d), each with a bottom that's real and positive. It's the twin
// of the code's `Formula`.
pub spec data Coefficients { a: Pair, b: Pair, c: Pair, d: Pair }

spec fn is_plain(v: Pair) -> Bool { v.bottom.re > 0 and v.bottom.im == 0 }

pub spec fn Coefficients.is_valid(self) -> Bool {
  is_plain(@a) and is_plain(@b) and is_plain(@c) and is_plain(@d)
}

pub spec fn Coefficients.evaluate(self, z: Pair) -> Pair {
  opaque
  if z.bottom.is_zero() { return over(@a, @c) }
  over(plus(times(@a, z), @b), plus(times(@c, z), @d))
}

// The same numbers, times the product of their bottoms.
pub spec fn Coefficients.linear(self) -> Linear {
  opaque
  (under_top, under_bottom) = (@a.bottom.re * @b.bottom.re, @c.bottom.re * @d.bottom.re)
  Linear {
    a: @a.top.scale(@b.bottom.re * under_bottom),
    b: @b.top.scale(@a.bottom.re * under_bottom),
    c: @c.top.scale(@d.bottom.re * under_top),
    d: @d.top.scale(@c.bottom.re * under_top),
  }
}

pub proof fn linear_evaluates(f: Coefficients, z: Pair, image: Pair) {
  require f.is_valid(), not z.is_zero(), image.is_like(f.linear().apply(z))
  claim image.is_like(f.evaluate(z))

  if z.bottom.is_zero() {
    factor = z.top.scale(f.b.bottom.re * f.d.bottom.re)
    prove f.linear().apply(z) == f.evaluate(z).scale(factor)
    pair.like_unscaled(image, f.evaluate(z), factor)
  } else {
    finite_value(f, z)
  }
}

proof fn finite_value(f: Coefficients, z: Pair) {
  require f.is_valid(), not z.bottom.is_zero()
  claim f.evaluate(z) == f.linear().apply(z).scale(z.bottom)

  (top, bottom) = (plus(times(f.a, z), f.b), plus(times(f.c, z), f.d))
  row_value(f.a, f.b, z, f.c.bottom.re * f.d.bottom.re)
  row_value(f.c, f.d, z, f.a.bottom.re * f.b.bottom.re)

  quotient_of_rows(
    top,
    f.a.bottom.re * f.b.bottom.re,
    bottom,
    f.c.bottom.re * f.d.bottom.re,
    z.bottom,
  )
}

proof fn row_value(a: Pair, b: Pair, z: Pair, k: Int) {
  require is_plain(a), is_plain(b)

  spec row = plus(times(a, z), b)
  claim row.bottom == z.bottom.scale(a.bottom.re * b.bottom.re)
  claim row.top.scale(k)
    == a.top.scale(b.bottom.re * k).mul(z.top).add(b.top.scale(a.bottom.re * k).mul(z.bottom))
}

proof fn quotient_of_rows(u: Pair, j: Int, v: Pair, k: Int, n: Number) {
  require u.bottom == n.scale(j), v.bottom == n.scale(k)
  claim over(u, v) == Pair { top: u.top.scale(k), bottom: v.top.scale(j) }.scale(n)
}

pub spec fn is_over(v: Pair, top: Number, unit: Int) -> Bool {
  v.is_like(Pair { top, bottom: Number { re: unit } })
}

// Dividing each number of a matrix by one unit gives a formula for the same map.
pub proof fn quotients_act_alike(f: Coefficients, m: Linear, unit: Int) {
  require f.is_valid(), m.is_invertible(), unit > 0
  require is_over(f.a, m.a, unit), is_over(f.b, m.b, unit)
  require is_over(f.c, m.c, unit), is_over(f.d, m.d, unit)
  claim f.linear().acts_like(m)

  (under_top, under_bottom) = (f.a.bottom.re * f.b.bottom.re, f.c.bottom.re * f.d.bottom.re)
  all = under_top * under_bottom
  cleared(f.a, m.a, unit, f.b.bottom.re * under_bottom, all)
  cleared(f.b, m.b, unit, f.a.bottom.re * under_bottom, all)
  cleared(f.c, m.c, unit, f.d.bottom.re * under_top, all)
  cleared(f.d, m.d, unit, f.c.bottom.re * under_top, all)
  linear.multiples_act_alike(f.linear(), Number { re: unit }, m, Number { re: all })
}

proof fn cleared(v: Pair, top: Number, unit: Int, others: Int, all: Int) {
  require is_plain(v), is_over(v, top, unit), all == v.bottom.re * others
  claim v.top.scale(others).mul(Number { re: unit }) == top.mul(Number { re: all })
}

// Whether c is 1, or else c is 0 and d is 1.
pub spec fn Coefficients.is_standard(self) -> Bool {
  @c.top == @c.bottom or @c.top.is_zero() and @d.top == @d.bottom
}

// What a matrix is divided by, to give its standard formula.
pub spec fn unit_of(m: Linear) -> Number {
  if m.c.is_zero() { m.d } else { m.c }
}

pub proof fn quotients_are_standard(f: Coefficients, m: Linear, unit: Int) {
  require f.is_valid(), unit > 0, unit_of(m) == Number { re: unit }
  require is_over(f.c, m.c, unit), is_over(f.d, m.d, unit)
  claim f.is_standard()
}

// Two standard formulas whose matrices are in proportion have the same four numbers.
pub proof fn one_standard_formula(f: Coefficients, j: Number, g: Coefficients, k: Number) {
  require f.is_valid(), f.is_standard(), g.is_valid(), g.is_standard()
  require f.linear().scale(j) == g.linear().scale(k), not j.is_zero(), not k.is_zero()
  claim f.a.is_like(g.a) and f.b.is_like(g.b) and f.c.is_like(g.c) and f.d.is_like(g.d)

  (m, n) = (f.linear(), g.linear())
  (p, q) = (unit_of(m), unit_of(n))
  over_its_unit(f)
  over_its_unit(g)

  // Both c's are zero or neither is, so the units are in the same proportion as the matrices.
  zero_product(m.c, j)
  zero_product(n.c, k)
  prove p.mul(j) == q.mul(k)
  like_quotients(f.a, m.a, p, j, g.a, n.a, q, k)
  like_quotients(f.b, m.b, p, j, g.b, n.b, q, k)
  like_quotients(f.c, m.c, p, j, g.c, n.c, q, k)
  like_quotients(f.d, m.d, p, j, g.d, n.d, q, k)
}

proof fn over_its_unit(f: Coefficients) {
  require f.is_valid(), f.is_standard()

  spec m = f.linear()
  spec unit = unit_of(m)
  claim unit.is_positive()
  claim is_over(f.a, m.a, unit.re) and is_over(f.b, m.b, unit.re)
  claim is_over(f.c, m.c, unit.re) and is_over(f.d, m.d, unit.re)

  (under_top, under_bottom) = (f.a.bottom.re * f.b.bottom.re, f.c.bottom.re * f.d.bottom.re)

  // The unit is the product of all four bottoms, and each top was scaled by the other three.
  prove unit == Number { re: under_top * under_bottom }
  widened(f.a, f.b.bottom.re * under_bottom, unit.re)
  widened(f.b, f.a.bottom.re * under_bottom, unit.re)
  widened(f.c, f.d.bottom.re * under_top, unit.re)
  widened(f.d, f.c.bottom.re * under_top, unit.re)
}

proof fn widened(v: Pair, others: Int, all: Int) {
  require is_plain(v), all == v.bottom.re * others, all > 0
  claim is_over(v, v.top.scale(others), all)
}

proof fn like_quotients(
  u: Pair,
  x: Number,
  p: Number,
  j: Number,
  v: Pair,
  y: Number,
  q: Number,
  k: Number,
) {
  require p.is_positive(), is_over(u, x, p.re), q.is_positive(), is_over(v, y, q.re)
  require x.mul(j) == y.mul(k), p.mul(j) == q.mul(k), not j.is_zero()
  claim u.is_like(v)

  same_proportion(x, y, j, k, p, q)
  pair.alike_pairs(u, Pair { top: x, bottom: p }, v, Pair { top: y, bottom: q })
}
