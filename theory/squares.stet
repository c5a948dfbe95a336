// Which points a mirrored map leaves in place, from what it does when it's applied twice.

import ./eigen { fixes, fixes_just }
import ./flow { factor_of, stretch_of }
import ./kinds { direct_kind_of, mirrored_kind_of, twice, twice_cannot_spiral }
import ./linear { Linear }
import ./number { Number, norm_is_positive, norm_of_product }
import ./pair { Pair, lead, like_chain }

// A mirrored map's image of a point.
pub spec fn mirrored(m: Linear, v: Pair) -> Pair { m.apply(v.conjugate()) }

proof fn applies_twice(m: Linear, v: Pair) {
  claim twice(m).apply(v) == mirrored(m, mirrored(m, v))

  linear.product_applies(m, m.conjugate(), v)
  linear.conjugate_applies(m, v.conjugate())
}

proof fn like_mirrored(m: Linear, u: Pair, v: Pair) {
  require m.is_invertible(), u.is_like(v)
  claim mirrored(m, u).is_like(mirrored(m, v))

  linear.like_images(m, u.conjugate(), v.conjugate())
}

proof fn stays_fixed(m: Linear, v: Pair) {
  require m.is_invertible(), mirrored(m, v).is_like(v)
  claim fixes(twice(m), v)

  applies_twice(m, v)
  like_mirrored(m, mirrored(m, v), v)
  like_chain(twice(m).apply(v), mirrored(m, v), v)
}

proof fn image_is_fixed(m: Linear, v: Pair) {
  require m.is_invertible(), fixes(twice(m), v)
  claim fixes(twice(m), mirrored(m, v))

  applies_twice(m, v)
  like_mirrored(m, twice(m).apply(v), v)
}

pub proof fn a_glide_keeps_its_point(m: Linear, point: Pair, v: Pair) {
  require m.is_invertible(), fixes_just(twice(m), point, point)
  claim mirrored(m, v).is_like(v) == fixes(twice(m), v)

  if fixes(twice(m), v) {
    image_is_fixed(m, v)
    like_chain(mirrored(m, v), point, v)
  }
}

// If the map swapped the two points, neither could attract.
pub proof fn a_dilation_keeps_its_points(m: Linear, v: Pair) {
  require m.is_invertible(), direct_kind_of(twice(m)) == :hyperbolic
  claim mirrored(m, v).is_like(v) == fixes(twice(m), v)

  w = mirrored(m, v)
  if w.is_like(v) { stays_fixed(m, v) }
  if fixes(twice(m), v) and not w.is_like(v) {
    twice_cannot_spiral(m)
    swapped_points_are_even(m, v)
    flow.factor_decides_kind(twice(m), v, w)
  }
}

proof fn swapped_points_are_even(m: Linear, v: Pair) {
  spec w = mirrored(m, v)

  require m.is_invertible(), flow.fixes_both(twice(m), v, w)

  claim stretch_of(factor_of(twice(m), v, w)) == 0

  (factor, gap) = (factor_of(twice(m), v, w), v.cross(w))
  applies_twice(m, v)
  linear.cross_of_images(m, w.conjugate(), v.conjugate())
  twice_cannot_spiral(m)
  flow.factor_by_invariants(twice(m), v, w)
  equal_norms(factor.top, factor.bottom, m.determinant(), gap)
}

proof fn equal_norms(p: Number, q: Number, determinant: Number, gap: Number) {
  require q == determinant.mul(gap.conjugate().neg()), not q.is_zero()
  require p.mul(q) == Number { re: determinant.norm() }.mul(gap.mul(gap))
  claim p.norm() == q.norm()

  norm_of_product(determinant, gap.conjugate().neg())
  norm_of_product(p, q)
  norm_of_product(Number { re: determinant.norm() }, gap.mul(gap))
  cancel_norms(p.norm(), q.norm(), determinant.norm(), gap.norm())
}

proof fn cancel_norms(p: Int, q: Int, j: Int, k: Int) {
  require q > 0, q == j * k, p * q == (j * j) * (k * k)
  claim p == q
}

proof fn mirrored_multiple(m: Linear, v: Pair, k: Number) {
  claim mirrored(m, v.scale(k)) == mirrored(m, v).scale(k.conjugate())

  // The reflection conjugates the factor, and the matrix leaves it alone.
  pair.conjugate_of_multiple(v, k)
  linear.multiple_applies(m, v.conjugate(), k.conjugate())
}

proof fn two_steps(v: Pair, w: Pair, x: Pair, j: Number, k: Number) {
  require w.scale(k) == v.scale(j), x.scale(k.conjugate()) == w.scale(j.conjugate())
  claim x.scale(Number { re: k.norm() }) == v.scale(Number { re: j.norm() })

  prove x.scale(Number { re: k.norm() }) == x.scale(k.conjugate()).scale(k)
  prove w.scale(j.conjugate()).scale(k) == w.scale(k).scale(j.conjugate())
  prove v.scale(j).scale(j.conjugate()) == v.scale(Number { re: j.norm() })
}

// A matrix with a positive eigenvalue, above/below, can't turn every point.
proof fn positive_eigenvalue(t: Linear, v: Pair, above: Int, below: Int) {
  require t.apply(v).scale(Number { re: below }) == v.scale(Number { re: above }), not v.is_zero()
  require above > 0, below > 0, t.trace().im == 0, t.determinant().im == 0, t.determinant().re > 0
  claim if t.is_scalar() { t.a.re > 0 } else { direct_kind_of(t) != :elliptic }

  rest = less_eigenvalue(t, above, below)
  less_eigenvalue_applies(t, v, above, below)
  if rest.is_invertible() { linear.adjugate_undoes(rest, v) }
  less_eigenvalue_determinant(t, above, below)
  real_root(t.trace().re, t.determinant().re, above, below)

  // So trace²/determinant is at least 4, and an elliptic map's is less.
  kinds.real_invariants(t.trace(), t.determinant())
}

// Returns below × t - above, which sends a vector with that eigenvalue to 0/0.
spec fn less_eigenvalue(t: Linear, above: Int, below: Int) -> Linear {
  opaque
  (m, n) = (t.scale(Number { re: below }), Number { re: above })
  Linear { ..m, a: m.a.sub(n), d: m.d.sub(n) }
}

proof fn less_eigenvalue_applies(t: Linear, v: Pair, above: Int, below: Int) {
  claim less_eigenvalue(t, above, below).apply(v)
    == t.apply(v).scale(Number { re: below }).sub(v.scale(Number { re: above }))
}

proof fn less_eigenvalue_determinant(t: Linear, above: Int, below: Int) {
  claim less_eigenvalue(t, above, below).determinant().re
    == below * below * t.determinant().re - above * below * t.trace().re + above * above
}

proof fn real_root(trace: Int, determinant: Int, above: Int, below: Int) {
  require below * below * determinant - above * below * trace + above * above == 0
  require above > 0, below > 0, determinant > 0
  claim trace > 0 and trace * trace >= 4 * determinant
}

pub proof fn a_rotary_reflection_fixes_nothing(m: Linear, v: Pair) {
  require m.is_invertible(), mirrored_kind_of(m) == :rotary_reflection
  claim not mirrored(m, v).is_like(v)

  w = mirrored(m, v)
  if w.is_like(v) {
    (j, k) = (lead(w), lead(v))
    pair.like_multiples(w, v)
    mirrored_multiple(m, w, k)
    mirrored_multiple(m, v, j)
    applies_twice(m, v)
    two_steps(v, w, twice(m).apply(v), j, k)
    norm_is_positive(j)
    norm_is_positive(k)
    twice_cannot_spiral(m)
    positive_eigenvalue(twice(m), v, j.norm(), k.norm())
  }
}
