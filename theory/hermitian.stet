// Circles and disks as claims see them.

import ./linear { Linear, product_applies, product_determinant }
import ./number { Number, zero_product }
import ./pair { Pair, Triple }

// The function a|z|² + 2(b·z) + c. It's the twin of the code's `Form`, which is what a Circle or a
// Disk holds.
pub spec data Hermitian { a: Int, b: Number, c: Int }

// The function's value at top/bottom, times |bottom|².
pub spec fn Hermitian.at(self, v: Pair) -> Int {
  opaque
  @a * v.top.norm() + 2 * @b.dot(v.top.mul(v.bottom.conjugate())) + @c * v.bottom.norm()
}

// This is 0 on the circle, -1 inside it and 1 outside.
pub spec fn Hermitian.side(self, v: Pair) -> Int {
  if @at(v) < 0 { -1 } else if @at(v) == 0 { 0 } else { 1 }
}

pub spec fn has_same_sides(h: Hermitian, g: Hermitian) -> Bool {
  every v: Pair { h.side(v) == g.side(v) }
}

pub spec fn Hermitian.discriminant(self) -> Int {
  opaque
  @b.norm() - @a * @c
}

pub spec fn Hermitian.is_circle(self) -> Bool { @discriminant() > 0 }

pub spec fn Hermitian.is_zero(self) -> Bool { @a == 0 and @b.is_zero() and @c == 0 }

pub spec fn Hermitian.scale(self, factor: Int) -> Hermitian {
  Hermitian { a: @a * factor, b: @b.scale(factor), c: @c * factor }
}

pub spec fn Hermitian.conjugate(self) -> Hermitian { Hermitian { a: @a, b: @b.conjugate(), c: @c } }

pub spec fn Hermitian.linear(self) -> Linear {
  Linear { a: Number { re: @a }, b: @b, c: @b.conjugate(), d: Number { re: @c } }
}

pub spec fn Hermitian.after(self, m: Linear) -> Hermitian {
  opaque
  product = adjoint(m).mul(@linear().mul(m))
  Hermitian { a: product.a.re, b: product.b, c: product.d.re }
}

spec fn adjoint(m: Linear) -> Linear { Linear { ..m, b: m.c, c: m.b }.conjugate() }

pub spec fn dot(u: Pair, v: Pair) -> Int {
  opaque
  u.top.dot(v.top) + u.bottom.dot(v.bottom)
}

pub proof fn at_is_dot(h: Hermitian, v: Pair) { claim h.at(v) == dot(v, h.linear().apply(v)) }

proof fn after_is_product(h: Hermitian, m: Linear) {
  claim h.after(m).linear() == adjoint(m).mul(h.linear().mul(m))

  product = adjoint(m).mul(h.linear().mul(m))
  prove product.a.im == 0 and product.d.im == 0 and product.c == product.b.conjugate() by {
    unfold adjoint(m).mul(h.linear().mul(m))
    unfold h.linear().mul(m)
  }
}

// The code works out just the three numbers that it needs of the product.
pub proof fn after_by_columns(h: Hermitian, m: Linear) {
  spec left = Pair { top: m.a, bottom: m.c }
  spec right = Pair { top: m.b, bottom: m.d }
  spec applied = h.linear().apply(right)
  claim h.after(m).a == h.at(left) and h.after(m).c == dot(right, applied)
  claim h.after(m).b == m.a.conjugate().mul(applied.top).add(m.c.conjugate().mul(applied.bottom))

  at_is_dot(h, left)
}

proof fn adjoint_moves_across(m: Linear, u: Pair, v: Pair) {
  claim dot(u, adjoint(m).apply(v)) == dot(m.apply(u), v)
}

pub proof fn value_after(h: Hermitian, m: Linear, v: Pair) {
  claim h.after(m).at(v) == h.at(m.apply(v))

  at_is_dot(h.after(m), v)
  after_is_product(h, m)
  product_applies(adjoint(m), h.linear().mul(m), v)
  adjoint_moves_across(m, v, h.linear().apply(m.apply(v)))
}

proof fn discriminant_is_determinant(h: Hermitian) {
  claim h.linear().determinant() == Number { re: -h.discriminant() }
}

proof fn adjoint_determinant(m: Linear) {
  claim adjoint(m).determinant() == m.determinant().conjugate()
}

pub proof fn discriminant_after(h: Hermitian, m: Linear) {
  claim h.after(m).discriminant() == m.determinant().norm() * h.discriminant()

  after_is_product(h, m)
  discriminant_is_determinant(h)
  product_determinant(adjoint(m), h.linear().mul(m))
  product_determinant(h.linear(), m)
  adjoint_determinant(m)
}

pub proof fn circle_after(h: Hermitian, m: Linear) {
  require h.is_circle(), m.is_invertible()
  claim h.after(m).is_circle()

  discriminant_after(h, m)
}

pub proof fn value_at_multiple(h: Hermitian, v: Pair, k: Number) {
  claim h.at(v.scale(k)) == k.norm() * h.at(v)
}

proof fn side_of_multiple(h: Hermitian, v: Pair, k: Number) {
  require not k.is_zero()
  claim h.side(v.scale(k)) == h.side(v)

  value_at_multiple(h, v, k)
}

pub proof fn like_sides(h: Hermitian, u: Pair, v: Pair) {
  require u.is_like(v)
  claim h.side(u) == h.side(v)

  zero_product(u.top, v.bottom)
  zero_product(u.bottom, v.top)
  if v.bottom.is_zero() {
    side_of_multiple(h, u, v.top)
    side_of_multiple(h, v, u.top)
  } else {
    side_of_multiple(h, u, v.bottom)
    side_of_multiple(h, v, u.bottom)
  }
}

pub proof fn values_on_basis(h: Hermitian) {
  claim h.at(pair.zero()) == h.c and h.at(pair.infinity()) == h.a
  claim h.at(pair.one()) == h.a + 2 * h.b.re + h.c and h.at(pair.i()) == h.a + 2 * h.b.im + h.c
}

pub proof fn values_decide(h: Hermitian, g: Hermitian) {
  require every v: Pair { h.at(v) == g.at(v) }
  claim h == g

  prove h.at(pair.zero()) == g.at(pair.zero()) and h.at(pair.infinity()) == g.at(pair.infinity())
  prove h.at(pair.one()) == g.at(pair.one()) and h.at(pair.i()) == g.at(pair.i())
}

pub proof fn conjugate_value(h: Hermitian, v: Pair) {
  claim h.conjugate().at(v.conjugate()) == h.at(v)
}

pub proof fn scaled_value(h: Hermitian, k: Int, v: Pair) { claim h.scale(k).at(v) == k * h.at(v) }

pub proof fn scaled_discriminant(h: Hermitian, k: Int) {
  claim h.scale(k).discriminant() == k * k * h.discriminant()
  claim k == 0 or h.scale(k).is_circle() == h.is_circle()
}

pub spec fn Hermitian.reflector(self) -> Linear {
  Linear { a: @b.neg(), b: Number { re: -@c }, c: Number { re: @a }, d: @b.conjugate() }
}

pub proof fn reflector_fixes_the_circle(h: Hermitian, v: Pair) {
  require h.is_circle(), not v.is_zero()
  claim h.reflector().apply(v.conjugate()).is_like(v) == (h.at(v) == 0)

  linear.adjugate_undoes(h.reflector(), v.conjugate())
  prove h.reflector().apply(v.conjugate()).cross(v) == Number { re: -h.at(v) }
}

// The circle's image under a matrix has the images of the circle's points, on the same sides.
pub proof fn image_keeps_sides(h: Hermitian, m: Linear, v: Pair) {
  require m.is_invertible(), not v.is_zero()
  claim h.after(m.adjugate()).side(m.apply(v)) == h.side(v)

  value_after(h, m.adjugate(), m.apply(v))
  linear.adjugate_undoes(m, v)
  like_sides(h, m.adjugate().apply(m.apply(v)), v)
}

pub spec fn through(p: Pair, q: Pair, r: Pair) -> Hermitian {
  upper_half().after(linear.basis_to(p, q, r).adjugate())
}

pub spec fn upper_half() -> Hermitian { Hermitian { a: 0, b: Number { re: 0, im: -1 }, c: 0 } }

pub proof fn through_has_its_points(p: Pair, q: Pair, r: Pair) {
  require Triple { p, q, r }.is_distinct()

  spec h = through(p, q, r)
  claim h.is_circle() and h.at(p) == 0 and h.at(q) == 0 and h.at(r) == 0

  m = linear.basis_to(p, q, r)
  linear.basis_reaches_its_points(p, q, r)
  circle_after(upper_half(), m.adjugate())
  image_keeps_sides(upper_half(), m, pair.zero())
  image_keeps_sides(upper_half(), m, pair.one())
  image_keeps_sides(upper_half(), m, pair.infinity())
  like_sides(h, m.apply(pair.zero()), p)
  like_sides(h, m.apply(pair.one()), q)
  like_sides(h, m.apply(pair.infinity()), r)
}

// The circle around a center whose squared radius is above/below.
pub spec fn around(center: Pair, above: Int, below: Int) -> Hermitian {
  Hermitian {
    a: center.bottom.norm() * below,
    b: center.top.mul(center.bottom.conjugate()).scale(below).neg(),
    c: center.top.norm() * below - center.bottom.norm() * above,
  }
}

pub proof fn around_discriminant(center: Pair, above: Int, below: Int) {
  claim around(center, above, below).discriminant()
    == center.bottom.norm() * center.bottom.norm() * above * below
}

pub proof fn around_is_a_circle(center: Pair, above: Int, below: Int) {
  require not center.bottom.is_zero(), above > 0, below > 0
  claim around(center, above, below).is_circle()

  // Each of the discriminant's factors is positive.
  around_discriminant(center, above, below)
  number.norm_is_positive(center.bottom)
}
