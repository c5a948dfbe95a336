// Which points a matrix leaves in place. They're its eigenvectors.

import ./kinds { direct_kind_of, kind_by_trace }
import ./linear { Linear, adjugate_undoes }
import ./number { Number, zero_product }
import ./pair { Pair, like_both_ways, like_chain }
import ./roots { fraction_root_is_whole, is_square }

pub spec fn fixes(m: Linear, v: Pair) -> Bool { m.apply(v).is_like(v) }

pub spec fn discriminant_of(m: Linear) -> Number {
  opaque
  gap = m.a.sub(m.d)
  gap.mul(gap).add(m.b.mul(m.c).scale(4))
}

// 2m - (trace + root). For a root of the discriminant, it sends one fixed point to 0/0.
spec fn shifted(m: Linear, root: Number) -> Linear {
  gap = m.a.sub(m.d)
  Linear { a: gap.sub(root), b: m.b.scale(2), c: m.c.scale(2), d: gap.neg().sub(root) }
}

// Whether a point's eigenvalue is (trace + root)/2.
pub spec fn has_root(m: Linear, v: Pair, root: Number) -> Bool {
  opaque
  not v.is_zero() and shifted(m, root).apply(v).is_zero()
}

// Each of the matrix's rows gives a point that has the root, unless it gives 0/0.
pub spec fn by_one_row(m: Linear, root: Number) -> Pair {
  Pair { top: m.a.sub(m.d).add(root), bottom: m.c.scale(2) }
}

pub spec fn by_other_row(m: Linear, root: Number) -> Pair {
  Pair { top: m.b.scale(2), bottom: m.d.sub(m.a).add(root) }
}

pub proof fn rows_have_the_root(m: Linear, root: Number) {
  require root.mul(root) == discriminant_of(m), not m.is_scalar()
  claim by_one_row(m, root).is_zero() or has_root(m, by_one_row(m, root), root)
  claim not by_one_row(m, root).is_zero() or has_root(m, by_other_row(m, root), root)
}

// Just one point has each root.
pub proof fn root_decides(m: Linear, root: Number, u: Pair, v: Pair) {
  require has_root(m, v, root), not m.is_scalar()
  claim has_root(m, u, root) == u.is_like(v)

  k = shifted(m, root)
  linear.columns_by_cross(k, u, v)
  if u.is_like(v) {
    pair.scaled_to_zero(k.apply(u), v.top)
    pair.scaled_to_zero(k.apply(u), v.bottom)
  }

  if has_root(m, u, root) {
    pair.scaled_to_zero(Pair { top: k.a, bottom: k.c }, u.cross(v))
    pair.scaled_to_zero(Pair { top: k.b, bottom: k.d }, u.cross(v))
  }
}

proof fn shifted_crosses(m: Linear, root: Number, u: Pair, v: Pair) {
  claim shifted(m, root).apply(u).cross(v) == u.cross(shifted(m, root.neg()).apply(v)).neg()
  claim shifted(m, root).apply(v).cross(v) == m.apply(v).cross(v).scale(2)
}

pub proof fn root_scales_crosses(m: Linear, root: Number, u: Pair, v: Pair) {
  require has_root(m, u, root)
  claim v.cross(m.apply(u)).scale(2) == m.trace().add(root).mul(v.cross(u))

  prove v.cross(m.apply(u)).scale(2).sub(m.trace().add(root).mul(v.cross(u)))
    == v.cross(shifted(m, root).apply(u))
}

pub proof fn root_fixes(m: Linear, root: Number, v: Pair) {
  require m.is_invertible(), has_root(m, v, root)
  claim fixes(m, v)

  shifted_crosses(m, root, v, v)
  adjugate_undoes(m, v)
}

// A fixed point has one root or the other.
proof fn has_the_other_root(m: Linear, root: Number, first: Pair, v: Pair) {
  require has_root(m, first, root), fixes(m, v), not v.is_like(first)
  claim has_root(m, v, root.neg())

  rest = shifted(m, root.neg()).apply(v)
  shifted_crosses(m, root, first, v)
  shifted_crosses(m, root.neg(), v, v)
  if not rest.is_zero() {
    like_chain(first, rest, v)
    like_both_ways(first, v)
  }
}

pub spec fn fixes_just(m: Linear, first: Pair, second: Pair) -> Bool {
  every v: Pair { fixes(m, v) == (v.is_like(first) or v.is_like(second)) }
}

pub proof fn roots_give_all_fixed_points(m: Linear, root: Number, minus: Pair, plus: Pair) {
  require m.is_invertible(), not m.is_scalar()
  require has_root(m, minus, root.neg()), has_root(m, plus, root)
  claim fixes_just(m, minus, plus)
  claim root.is_zero() or not minus.is_like(plus)

  // Each root has just one point, and a point is fixed exactly when it has one of the two.
  prove every v: Pair { fixes(m, v) == (v.is_like(minus) or v.is_like(plus)) } by {
    root_decides(m, root, v, plus)
    root_decides(m, root.neg(), v, minus)
    if v.is_like(minus) { root_fixes(m, root.neg(), v) }
    if v.is_like(plus) { root_fixes(m, root, v) }
    if fixes(m, v) and not v.is_like(plus) { has_the_other_root(m, root, plus, v) }
  }

  // If the two were the same point, it would have both roots.
  root_decides(m, root, minus, plus)
  if has_root(m, minus, root) { has_just_one_root(m, root, minus) }
}

proof fn has_just_one_root(m: Linear, root: Number, v: Pair) {
  require has_root(m, v, root), has_root(m, v, root.neg())
  claim root.is_zero()

  // Both shifts send v to 0/0, and so does their difference, which only scales it.
  shifts_differ(m, root, v)
  pair.scaled_to_zero(v, root.scale(2))
}

proof fn shifts_differ(m: Linear, root: Number, v: Pair) {
  claim shifted(m, root.neg()).apply(v).sub(shifted(m, root).apply(v)) == v.scale(root.scale(2))
}

pub proof fn parabolic_has_one_root(m: Linear) {
  require m.is_invertible(), not m.is_scalar()
  claim (direct_kind_of(m) == :parabolic) == discriminant_of(m).is_zero()

  parabolic_by_trace(m.trace(), m.determinant())
}

proof fn parabolic_by_trace(trace: Number, determinant: Number) {
  require not determinant.is_zero()

  spec gap = trace.mul(trace).sub(determinant.scale(4))
  claim (kind_by_trace(trace, determinant) == :parabolic) == gap.is_zero()

  prove gap.mul(determinant.conjugate())
    == trace.mul(trace).mul(determinant.conjugate()).sub(Number { re: 4 * determinant.norm() })
  zero_product(gap, determinant.conjugate())
}

pub proof fn triangular_is_square(m: Linear) {
  claim if m.c.is_zero() { is_square(discriminant_of(m)) }
}

proof fn completed_square(m: Linear, v: Pair) {
  spec w = m.c.scale(2).mul(v.top).sub(m.a.sub(m.d).mul(v.bottom))
  claim discriminant_of(m).mul(v.bottom.mul(v.bottom)).sub(w.mul(w))
    == m.c.scale(4).mul(m.apply(v).cross(v))
}

proof fn root_of_quotient(w: Number, u: Number, n: Number) {
  require w.mul(w) == n.mul(u.mul(u)), not u.is_zero()
  claim is_square(n)

  (top, back) = (w.mul(u.conjugate()), u.conjugate().mul(u.conjugate()))

  // Multiplying by the conjugate makes the denominator real.
  prove n.mul(u.mul(u)).mul(back) == n.scale(u.norm() * u.norm())
  fraction_root_is_whole(top, u.norm(), n)
}

// If the discriminant has no exact root, no point with fractional coordinates is fixed.
pub proof fn no_root_no_point(m: Linear) {
  require not is_square(discriminant_of(m))
  claim every v: Pair { not fixes(m, v) } by {
    if v.bottom.is_zero() {
      zero_product(m.c, v.top)
    } else {
      completed_square(m, v)
      w = m.c.scale(2).mul(v.top).sub(m.a.sub(m.d).mul(v.bottom))
      if fixes(m, v) { root_of_quotient(w, v.bottom, discriminant_of(m)) }
    }
  }
}

// Whether base ± √radicand solves cz² + (d - a)z = b, as a fixed point does. Put in for z, it gives
// some terms that have the root and some that don't, and each lot has to cancel.
pub spec fn fixes_surd(m: Linear, base: Pair, radicand: Pair) -> Bool {
  opaque
  gap = m.d.sub(m.a)
  (t, u) = (base.top, base.bottom)
  with_root = m.c.scale(2).mul(t).add(gap.mul(u))
  at_base = m.c.mul(t).mul(t).add(gap.mul(t).mul(u)).sub(m.b.mul(u).mul(u))
  without_root = at_base.mul(radicand.bottom).add(m.c.mul(u).mul(u).mul(radicand.top))
  with_root.is_zero() and without_root.is_zero()
}

pub proof fn quadratic_formula(m: Linear, base: Pair, radicand: Pair) {
  require m.c.im == 0, m.c.re > 0

  spec bottom = m.c.re * 2

  require base.is_like(Pair { top: m.a.sub(m.d), bottom: Number { re: bottom } })
  require radicand.is_like(Pair { top: discriminant_of(m), bottom: Number { re: bottom * bottom } })

  claim fixes_surd(m, base, radicand)

  (t, u, gap) = (base.top, base.bottom, m.d.sub(m.a))
  at_base = m.c.mul(t).mul(t).add(gap.mul(t).mul(u)).sub(m.b.mul(u).mul(u))
  with_root = m.c.scale(2).mul(t).add(gap.mul(u))
  prove with_root.is_zero()
  cancels(at_base, m.c.re, discriminant_of(m), u, radicand)
}

proof fn cancels(at_base: Number, c: Int, square: Number, u: Number, radicand: Pair) {
  require c > 0, at_base.scale(4 * c).add(square.mul(u.mul(u))).is_zero()
  require radicand.top.scale(4 * c * c) == radicand.bottom.mul(square)

  spec rest = at_base.mul(radicand.bottom).add(Number { re: c }.mul(u).mul(u).mul(radicand.top))
  claim rest.is_zero()
}
