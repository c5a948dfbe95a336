// Points as claims see them.

import ./number { Number, zero_product }

// The point top/bottom. It's the twin of the code's `Vector`, which is what a Point holds.
pub spec data Pair { top: Number, bottom: Number }

pub spec fn zero() -> Pair { Pair { top: Number { re: 0 }, bottom: Number { re: 1 } } }

pub spec fn one() -> Pair { Pair { top: Number { re: 1 }, bottom: Number { re: 1 } } }

pub spec fn i() -> Pair {
  Pair { top: Number { re: 0, im: 1 }, bottom: Number { re: 1 } }
}

pub spec fn infinity() -> Pair { Pair { top: Number { re: 1 }, bottom: Number { re: 0 } } }

pub spec fn Pair.is_zero(self) -> Bool { @top.is_zero() and @bottom.is_zero() }

pub spec fn Pair.conjugate(self) -> Pair {
  Pair { top: @top.conjugate(), bottom: @bottom.conjugate() }
}

pub spec fn Pair.scale(self, factor: Number) -> Pair {
  Pair { top: @top.mul(factor), bottom: @bottom.mul(factor) }
}

// Adds the tops and the bottoms, and not the quotients.
pub spec fn Pair.add(self, other: Pair) -> Pair {
  Pair { top: @top.add(other.top), bottom: @bottom.add(other.bottom) }
}

// Subtracts the tops and the bottoms, and not the quotients.
pub spec fn Pair.sub(self, other: Pair) -> Pair {
  Pair { top: @top.sub(other.top), bottom: @bottom.sub(other.bottom) }
}

pub spec fn Pair.cross(self, other: Pair) -> Number {
  @top.mul(other.bottom).sub(@bottom.mul(other.top))
}

// Whether the two are the same point: neither is 0/0, and the quotients are equal.
pub spec fn Pair.is_like(self, other: Pair) -> Bool {
  opaque
  not @is_zero() and not other.is_zero() and @cross(other).is_zero()
}

pub spec data Triple { p: Pair, q: Pair, r: Pair }

// Whether the three are different points.
pub spec fn Triple.is_distinct(self) -> Bool {
  not @p.cross(@q).is_zero() and not @p.cross(@r).is_zero() and not @q.cross(@r).is_zero()
}

pub proof fn four_crosses(a: Pair, b: Pair, c: Pair, d: Pair) {
  claim a.cross(b).mul(c.cross(d)).add(a.cross(c).mul(d.cross(b))) == a.cross(d).mul(c.cross(b))
}

pub proof fn like_both_ways(u: Pair, v: Pair) { claim u.is_like(v) == v.is_like(u) }

pub proof fn like_chain(u: Pair, v: Pair, w: Pair) {
  require u.is_like(v), v.is_like(w)
  claim u.is_like(w)

  prove u.cross(w).mul(v.top) == u.cross(v).mul(w.top).add(v.cross(w).mul(u.top))
  prove u.cross(w).mul(v.bottom) == u.cross(v).mul(w.bottom).add(v.cross(w).mul(u.bottom))

  zero_product(u.cross(w), v.top)
  zero_product(u.cross(w), v.bottom)
}

// Whether two points are the same doesn't depend on how they're written.
pub proof fn alike_pairs(u: Pair, other_u: Pair, v: Pair, other_v: Pair) {
  claim if u.is_like(other_u) and v.is_like(other_v) {
    u.is_like(v) == other_u.is_like(other_v)
  } by {
    like_both_ways(v, other_v)
    if u.is_like(v) { like_chain(other_u, u, v) }
  }
}

pub proof fn alike_to_the_same(u: Pair, v: Pair, w: Pair) {
  require u.is_like(v)
  claim u.is_like(w) == v.is_like(w) and w.is_like(u) == w.is_like(v)

  like_both_ways(u, v)
  if v.is_like(w) { like_chain(u, v, w) }
}

pub proof fn scaled_to_zero(u: Pair, factor: Number) {
  claim u.scale(factor).is_zero() == (u.is_zero() or factor.is_zero())
}

pub proof fn like_scaled(u: Pair, factor: Number) {
  require not u.is_zero(), not factor.is_zero()
  claim u.scale(factor).is_like(u) and u.is_like(u.scale(factor)) and not u.scale(factor).is_zero()

  zero_product(u.top, factor)
}

pub proof fn like_unscaled(u: Pair, v: Pair, factor: Number) {
  require not factor.is_zero()
  claim u.is_like(v.scale(factor)) == u.is_like(v)

  if not v.is_zero() {
    like_scaled(v, factor)
    alike_pairs(u, u, v.scale(factor), v)
  }
}

pub proof fn like_by_scales(u: Pair, j: Number, v: Pair, k: Number) {
  require u.scale(j) == v.scale(k), not j.is_zero(), not k.is_zero(), not v.is_zero()
  claim u.is_like(v)

  like_scaled(v, k)
  like_chain(u, u.scale(j), v)
}

pub proof fn conjugate_of_multiple(v: Pair, k: Number) {
  claim v.scale(k).conjugate() == v.conjugate().scale(k.conjugate())
}

pub proof fn like_conjugates(u: Pair, v: Pair) {
  claim u.conjugate().is_like(v.conjugate()) == u.is_like(v)
}

// A part of the pair that isn't zero.
pub spec fn lead(v: Pair) -> Number {
  opaque
  if v.bottom.is_zero() { v.top } else { v.bottom }
}

// Two ways to write one point have a common multiple.
pub proof fn like_multiples(u: Pair, v: Pair) {
  require u.is_like(v)
  claim u.scale(lead(v)) == v.scale(lead(u)) and not lead(u).is_zero() and not lead(v).is_zero()

  zero_product(u.top, v.bottom)
}
