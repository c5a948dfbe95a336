// Maps as claims see them.

import ./number { Number, zero_product }
import ./pair { Pair, Triple, like_by_scales, like_scaled }

// The map from z to (az + b)/(cz + d). It's the twin of the code's `Matrix`.
pub spec data Linear { a: Number, b: Number, c: Number, d: Number }

pub spec fn Linear.apply(self, v: Pair) -> Pair {
  opaque
  Pair { top: @a.mul(v.top).add(@b.mul(v.bottom)), bottom: @c.mul(v.top).add(@d.mul(v.bottom)) }
}

pub spec fn Linear.determinant(self) -> Number {
  opaque
  @a.mul(@d).sub(@b.mul(@c))
}

pub spec fn Linear.trace(self) -> Number { @a.add(@d) }

pub spec fn Linear.is_scalar(self) -> Bool { @b.is_zero() and @c.is_zero() and @a == @d }

pub spec fn Linear.is_invertible(self) -> Bool { not @determinant().is_zero() }

pub spec fn Linear.mul(self, other: Linear) -> Linear {
  opaque
  Linear {
    a: @a.mul(other.a).add(@b.mul(other.c)),
    b: @a.mul(other.b).add(@b.mul(other.d)),
    c: @c.mul(other.a).add(@d.mul(other.c)),
    d: @c.mul(other.b).add(@d.mul(other.d)),
  }
}

pub spec fn Linear.scale(self, factor: Number) -> Linear {
  Linear { a: @a.mul(factor), b: @b.mul(factor), c: @c.mul(factor), d: @d.mul(factor) }
}

pub spec fn Linear.adjugate(self) -> Linear { Linear { a: @d, b: @b.neg(), c: @c.neg(), d: @a } }

pub spec fn Linear.conjugate(self) -> Linear {
  Linear { a: @a.conjugate(), b: @b.conjugate(), c: @c.conjugate(), d: @d.conjugate() }
}

// Whether this is a map, and sends every point where the other does.
pub spec fn Linear.acts_like(self, other: Linear) -> Bool {
  @is_invertible() and every v: Pair { v.is_zero() or @apply(v).is_like(other.apply(v)) }
}

pub spec fn basis_to(zero: Pair, one: Pair, infinity: Pair) -> Linear {
  opaque
  (left, right) = (infinity.scale(one.cross(zero)), zero.scale(infinity.cross(one)))
  Linear { a: left.top, b: right.top, c: left.bottom, d: right.bottom }
}

pub proof fn product_applies(m: Linear, n: Linear, v: Pair) {
  claim m.mul(n).apply(v) == m.apply(n.apply(v))
}

pub proof fn sum_applies(m: Linear, u: Pair, v: Pair) {
  claim m.apply(u.add(v)) == m.apply(u).add(m.apply(v))
}

pub proof fn multiple_applies(m: Linear, v: Pair, factor: Number) {
  claim m.apply(v.scale(factor)) == m.apply(v).scale(factor)
}

proof fn scaled_applies(m: Linear, v: Pair, factor: Number) {
  claim m.scale(factor).apply(v) == m.apply(v).scale(factor)
}

pub proof fn product_associates(l: Linear, m: Linear, n: Linear) {
  claim l.mul(m.mul(n)) == l.mul(m).mul(n)

  // A matrix's columns are its images of infinity and 0.
  applies_in_turn(l, m, n, pair.infinity())
  applies_in_turn(l, m, n, pair.zero())
  columns_decide(l.mul(m.mul(n)), l.mul(m).mul(n))
}

proof fn applies_in_turn(l: Linear, m: Linear, n: Linear, v: Pair) {
  claim l.mul(m.mul(n)).apply(v) == l.mul(m).mul(n).apply(v)

  product_applies(l, m, n.apply(v))
}

proof fn columns_decide(m: Linear, n: Linear) {
  require m.apply(pair.infinity()) == n.apply(pair.infinity())
  require m.apply(pair.zero()) == n.apply(pair.zero())
  claim m == n
}

pub proof fn conjugate_product(m: Linear, n: Linear) {
  claim m.mul(n).conjugate() == m.conjugate().mul(n.conjugate())
}

pub proof fn product_of_multiples(m: Linear, j: Number, n: Linear, k: Number) {
  spec product = m.scale(j).mul(n.scale(k))
  spec scaled = m.mul(n).scale(j.mul(k))
  claim product.a == scaled.a and product.b == scaled.b
  claim product.c == scaled.c and product.d == scaled.d
}

pub proof fn product_determinant(m: Linear, n: Linear) {
  claim m.mul(n).determinant() == m.determinant().mul(n.determinant())
  claim m.mul(n).is_invertible() == (m.is_invertible() and n.is_invertible())
}

pub proof fn related_determinants(m: Linear) {
  claim m.adjugate().determinant() == m.determinant()
  claim m.conjugate().determinant() == m.determinant().conjugate()
}

pub proof fn conjugate_applies(m: Linear, v: Pair) {
  claim m.conjugate().apply(v.conjugate()) == m.apply(v).conjugate()
}

pub proof fn cross_of_images(m: Linear, u: Pair, v: Pair) {
  claim m.apply(u).cross(m.apply(v)) == m.determinant().mul(u.cross(v))
}

pub proof fn trace_by_crosses(m: Linear, u: Pair, v: Pair) {
  claim u.cross(m.apply(v)).add(m.apply(u).cross(v)) == m.trace().mul(u.cross(v))
}

pub proof fn columns_by_cross(k: Linear, u: Pair, v: Pair) {
  claim k.apply(u).scale(v.bottom).sub(k.apply(v).scale(u.bottom))
    == Pair { top: k.a, bottom: k.c }.scale(u.cross(v))
  claim k.apply(v).scale(u.top).sub(k.apply(u).scale(v.top))
    == Pair { top: k.b, bottom: k.d }.scale(u.cross(v))
}

pub proof fn adjugate_scales(m: Linear, v: Pair) {
  claim m.adjugate().apply(m.apply(v)) == v.scale(m.determinant())
}

pub proof fn times_adjugate(m: Linear, n: Linear) {
  claim n.mul(n.adjugate().mul(m)) == m.scale(n.determinant())

  // This takes m one column at a time.
  product_columns(n.adjugate(), m)
  product_columns(n, n.adjugate().mul(m))
  adjugate_scales(n.adjugate(), Pair { top: m.a, bottom: m.c })
  adjugate_scales(n.adjugate(), Pair { top: m.b, bottom: m.d })
}

proof fn product_columns(m: Linear, n: Linear) {
  spec p = m.mul(n)
  claim Pair { top: p.a, bottom: p.c } == m.apply(Pair { top: n.a, bottom: n.c })
  claim Pair { top: p.b, bottom: p.d } == m.apply(Pair { top: n.b, bottom: n.d })
}

pub proof fn times_scalar(n: Linear, scalar: Linear) {
  require scalar.is_scalar()
  claim n.mul(scalar) == n.scale(scalar.a)
  claim if scalar.is_invertible() { not scalar.a.is_zero() }
}

pub proof fn adjugate_undoes(m: Linear, v: Pair) {
  require m.is_invertible(), not v.is_zero()
  claim m.adjugate().apply(m.apply(v)).is_like(v)
  claim not m.apply(v).is_zero()

  adjugate_scales(m, v)
  like_scaled(v, m.determinant())
}

pub proof fn like_images(m: Linear, u: Pair, v: Pair) {
  require m.is_invertible(), u.is_like(v)
  claim m.apply(u).is_like(m.apply(v))

  cross_of_images(m, u, v)
  adjugate_undoes(m, u)
  adjugate_undoes(m, v)
}

pub proof fn unlike_images(m: Linear, u: Pair, v: Pair) {
  require m.is_invertible(), not u.is_zero(), not v.is_zero()
  claim m.apply(u).is_like(m.apply(v)) == u.is_like(v)

  cross_of_images(m, u, v)
  zero_product(m.determinant(), u.cross(v))
  if u.is_like(v) { like_images(m, u, v) }
}

pub proof fn scaled_determinant(m: Linear, factor: Number) {
  claim m.scale(factor).determinant() == m.determinant().mul(factor.mul(factor))
}

pub proof fn scaled_is_invertible(m: Linear, factor: Number) {
  require not factor.is_zero()
  claim m.scale(factor).is_invertible() == m.is_invertible()

  // The determinant is multiplied by the factor's square, which isn't zero.
  scaled_determinant(m, factor)
  zero_product(factor, factor)
  zero_product(m.determinant(), factor.mul(factor))
}

proof fn scaled_acts_alike(m: Linear, j: Number, n: Linear, k: Number, v: Pair) {
  require m.scale(j) == n.scale(k), not j.is_zero(), not k.is_zero()
  require n.is_invertible(), not v.is_zero()
  claim m.apply(v).is_like(n.apply(v))

  // The two images have a common multiple.
  scaled_applies(m, v, j)
  scaled_applies(n, v, k)
  adjugate_undoes(n, v)
  like_by_scales(m.apply(v), j, n.apply(v), k)
}

pub proof fn multiples_act_alike(m: Linear, j: Number, n: Linear, k: Number) {
  claim if m.scale(j) == n.scale(k) and not j.is_zero() and not k.is_zero() and n.is_invertible() {
    m.acts_like(n)
  } by {
    scaled_is_invertible(m, j)
    prove every v: Pair { v.is_zero() or m.apply(v).is_like(n.apply(v)) } by {
      if not v.is_zero() { scaled_acts_alike(m, j, n, k, v) }
    }
  }
}

pub proof fn basis_reaches_its_points(p: Pair, q: Pair, r: Pair) {
  require Triple { p, q, r }.is_distinct()

  spec m = basis_to(p, q, r)
  claim m.is_invertible()
  claim m.apply(pair.zero()).is_like(p)
    and m.apply(pair.one()).is_like(q)
    and m.apply(pair.infinity()).is_like(r)

  basis_reaches_one(p, q, r)
  like_scaled(p, r.cross(q))
  scaled_cross(r, q.cross(p), p, r.cross(q))
}

proof fn basis_reaches_one(p: Pair, q: Pair, r: Pair) {
  claim basis_to(p, q, r).apply(pair.one()) == q.scale(r.cross(p))
}

proof fn scaled_cross(u: Pair, j: Number, v: Pair, k: Number) {
  require not u.cross(v).is_zero(), not j.is_zero(), not k.is_zero()
  claim not u.scale(j).cross(v.scale(k)).is_zero()

  prove u.scale(j).cross(v.scale(k)) == u.cross(v).mul(j).mul(k)

  zero_product(u.cross(v).mul(j), k)
}
