// The one way in which each point, map and disk is stored, and why there's no other.

import ./divisors { content, lowest_is_unique }
import ./hermitian { Hermitian }
import ./linear { Linear }
import ./meeting { meeting, pairing, same_is_a_multiple }
import ./number { Number, same_proportion, zero_product }
import ./pair { Pair }

pub spec fn number_terms(n: Number) -> [Int] { [n.re, n.im] }

pub spec fn is_lowest_number(n: Number) -> Bool { content(number_terms(n)) == 1 }

pub proof fn one_lowest_number(m: Number, n: Number) {
  require is_lowest_number(m), is_lowest_number(n), m.is_along(n)
  claim m == n

  number.along_is_in_proportion(m, n)
  lowest_is_unique(number_terms(m), n.norm(), number_terms(n), m.dot(n))
}

// The numbers that a reduced pair has, in the order that the code looks for their factor.
pub spec fn pair_terms(v: Pair) -> [Int] { [v.bottom.re, v.top.re, v.top.im] }

// Whether its last number that isn't zero is real and positive.
pub spec fn is_upright_pair(v: Pair) -> Bool {
  v.bottom.im == 0 and (v.bottom.re > 0 or v.bottom.re == 0 and v.top.im == 0 and v.top.re > 0)
}

pub spec fn is_lowest_pair(v: Pair) -> Bool { is_upright_pair(v) and content(pair_terms(v)) == 1 }

pub proof fn one_lowest_pair(u: Pair, v: Pair) {
  require is_lowest_pair(u), is_lowest_pair(v)
  claim u.is_like(v) == (u == v)

  if u.is_like(v) {
    // Infinity has no bottom to scale by, so its top is used.
    if u.bottom.is_zero() {
      lowest_is_unique(pair_terms(u), v.top.re, pair_terms(v), u.top.re)
    } else {
      lowest_is_unique(pair_terms(u), v.bottom.re, pair_terms(v), u.bottom.re)
    }
  }
}

pub spec fn linear_terms(m: Linear) -> [Int] {
  [m.c.re, m.d.re, m.d.im, m.a.re, m.a.im, m.b.re, m.b.im]
}

pub spec fn is_upright_linear(m: Linear) -> Bool {
  m.c.im == 0 and (m.c.re > 0 or m.c.re == 0 and m.d.im == 0 and m.d.re > 0)
}

pub spec fn is_lowest_linear(m: Linear) -> Bool {
  is_upright_linear(m) and content(linear_terms(m)) == 1
}

pub proof fn one_lowest_linear(m: Linear, j: Number, n: Linear, k: Number) {
  require is_lowest_linear(m), is_lowest_linear(n)
  require m.scale(j) == n.scale(k), not j.is_zero(), not k.is_zero()
  claim m == n

  zero_product(m.c, j)
  zero_product(n.c, k)
  (p, q) = if m.c.is_zero() { (m.d, n.d) } else { (m.c, n.c) }
  same_proportion(m.a, n.a, j, k, p, q)
  same_proportion(m.b, n.b, j, k, p, q)
  same_proportion(m.c, n.c, j, k, p, q)
  same_proportion(m.d, n.d, j, k, p, q)
  linears_in_proportion(m, q.re, n, p.re)
}

proof fn linears_in_proportion(m: Linear, j: Int, n: Linear, k: Int) {
  require is_lowest_linear(m), is_lowest_linear(n), j > 0, k > 0
  require m.a.scale(j) == n.a.scale(k), m.b.scale(j) == n.b.scale(k)
  require m.c.scale(j) == n.c.scale(k), m.d.scale(j) == n.d.scale(k)
  claim m == n

  lowest_is_unique(linear_terms(m), j, linear_terms(n), k)
  prove j == k
}

pub spec fn form_terms(h: Hermitian) -> [Int] { [h.a, h.b.re, h.b.im, h.c] }

pub spec fn is_lowest_form(h: Hermitian) -> Bool { content(form_terms(h)) == 1 }

// Whether its first number that isn't zero is positive.
pub spec fn is_upright_form(h: Hermitian) -> Bool {
  h.a > 0 or h.a == 0 and (h.b.re > 0 or h.b.re == 0 and h.b.im > 0)
}

// A circle has two forms in lowest terms, one for each side.
pub proof fn two_lowest_forms(h: Hermitian, g: Hermitian) {
  require is_lowest_form(h), is_lowest_form(g), h.is_circle(), g.is_circle()
  require meeting(h, g) == :same
  claim h == if pairing(h, g) > 0 { g } else { g.scale(-1) }

  same_is_a_multiple(h, g)
  forms_in_proportion(h, 2 * g.discriminant(), g, pairing(h, g))
}

proof fn forms_in_proportion(h: Hermitian, j: Int, g: Hermitian, k: Int) {
  require is_lowest_form(h), is_lowest_form(g), j > 0, h.scale(j) == g.scale(k)
  claim h == if k > 0 { g } else { g.scale(-1) }

  lowest_is_unique(form_terms(h), j, form_terms(g), k)
  if k > 0 { factor_cancels(h, g, j) } else { factor_cancels(h, g.scale(-1), j) }
}

proof fn factor_cancels(h: Hermitian, g: Hermitian, k: Int) {
  require k > 0, h.scale(k) == g.scale(k)
  claim h == g
}
