// How a map with two fixed points moves the others. Seen with those at 0 and infinity, it
// multiplies by one number, its factor.

import ../plane/kind { Kind }
import ./eigen { fixes, has_root }
import ./kinds { direct_kind_of, kind_by_quotient, kind_by_trace, trace_of_multiple }
import ./linear { Linear }
import ./number { Number, norm_is_positive, zero_product }
import ./pair { Pair, lead, like_by_scales, like_multiples }
import ./ratio { sign_of }

// This is -1, 0 or 1 as multiplying by a number shrinks, keeps or stretches every length.
pub spec fn stretch_of(factor: Pair) -> Int {
  opaque
  sign_of(factor.top.norm() - factor.bottom.norm())
}

// The kind of the map that multiplies by a number, by the definitions in `Kind`.
pub spec fn kind_of_factor(factor: Pair) -> Kind {
  opaque
  angle = factor.top.mul(factor.bottom.conjugate())
  match (angle.im != 0 or angle.re < 0, stretch_of(factor) != 0) {
    (false, false) => :identity
    (true, false) => :elliptic
    (false, true) => :hyperbolic
    (true, true) => :loxodromic
  }
}

// What a point is multiplied by to give an image, seen with two others at 0 and infinity. It's the
// cross ratio of the four.
pub spec fn growth(z: Pair, image: Pair, zero: Pair, far: Pair) -> Pair {
  opaque
  Pair { top: zero.cross(image).mul(far.cross(z)), bottom: far.cross(image).mul(zero.cross(z)) }
}

pub spec fn factor_of(m: Linear, zero: Pair, far: Pair) -> Pair {
  opaque
  Pair { top: zero.cross(m.apply(far)), bottom: m.apply(zero).cross(far) }
}

pub spec fn fixes_both(m: Linear, zero: Pair, far: Pair) -> Bool {
  m.is_invertible() and fixes(m, zero) and fixes(m, far) and not zero.cross(far).is_zero()
}

pub proof fn factor_by_invariants(m: Linear, zero: Pair, far: Pair) {
  require fixes_both(m, zero, far)

  spec factor = factor_of(m, zero, far)
  spec gap = zero.cross(far)
  claim factor.top.add(factor.bottom) == m.trace().mul(gap)
  claim factor.top.mul(factor.bottom) == m.determinant().mul(gap.mul(gap))
  claim not factor.top.is_zero() and not factor.bottom.is_zero()

  linear.trace_by_crosses(m, zero, far)
  pair.four_crosses(zero, m.apply(far), m.apply(zero), far)
  linear.cross_of_images(m, zero, far)
  prove zero.cross(m.apply(zero)).is_zero()
  prove factor.top.mul(factor.bottom) == gap.mul(m.determinant().mul(gap))
  zero_product(m.determinant(), gap)
}

proof fn quotient_of_diagonal(p: Number, q: Number) {
  spec angle = p.mul(q.conjugate())
  spec top = p.add(q).mul(p.add(q)).mul(p.mul(q).conjugate())
  claim top.re == (p.norm() + q.norm()) * angle.re + 2 * p.norm() * q.norm()
  claim top.im == (p.norm() - q.norm()) * angle.im
  claim p.mul(q).norm() == p.norm() * q.norm() and angle.norm() == p.norm() * q.norm()
}

proof fn kind_of_turn(angle: Number, size: Int, top: Number) {
  require size > 0, angle.norm() == size * size
  require top == Number { re: 2 * size * angle.re + 2 * size * size }
  claim kind_by_quotient(top, size * size)
    == if angle.im != 0 or angle.re < 0 { :elliptic } else { :parabolic }
}

proof fn kind_of_stretch(angle: Number, j: Int, k: Int, top: Number) {
  require j > 0, k > 0, j != k, angle.norm() == j * k
  require top == Number { re: (j + k) * angle.re + 2 * j * k, im: (j - k) * angle.im }
  claim kind_by_quotient(top, j * k)
    == if angle.im != 0 or angle.re < 0 { :loxodromic } else { :hyperbolic }

  if angle.im == 0 {
    x = angle.re
    prove j + k - 2 * x > 0 and j + k + 2 * x > 0
  }
}

// The textbook's test agrees with the definitions.
pub proof fn factor_decides_kind(m: Linear, zero: Pair, far: Pair) {
  require fixes_both(m, zero, far), direct_kind_of(m) is not :identity | :parabolic
  claim direct_kind_of(m) == kind_of_factor(factor_of(m, zero, far))

  factor_by_invariants(m, zero, far)
  trace_of_multiple(m.trace(), m.determinant(), zero.cross(far))
  kind_of_diagonal(factor_of(m, zero, far))
}

pub proof fn a_flow_stretches(m: Linear, zero: Pair, far: Pair) {
  require m.is_invertible(), eigen.fixes_just(m, zero, far), not zero.is_like(far)
  require not zero.is_zero(), not far.is_zero(), direct_kind_of(m) is :hyperbolic | :loxodromic
  claim stretch_of(factor_of(m, zero, far)) != 0

  prove zero.is_like(zero) and far.is_like(far)

  factor_decides_kind(m, zero, far)
}

proof fn kind_of_diagonal(factor: Pair) {
  require not factor.top.is_zero(), not factor.bottom.is_zero()

  spec kind = kind_by_trace(factor.top.add(factor.bottom), factor.top.mul(factor.bottom))
  claim kind == :parabolic or kind == kind_of_factor(factor)

  (p, q) = (factor.top, factor.bottom)
  (angle, top) = (p.mul(q.conjugate()), p.add(q).mul(p.add(q)).mul(p.mul(q).conjugate()))
  quotient_of_diagonal(p, q)
  if p.norm() == q.norm() {
    kind_of_turn(angle, p.norm(), top)
  } else {
    kind_of_stretch(angle, p.norm(), q.norm(), top)
  }
}

// The point with the larger eigenvalue attracts.
pub proof fn root_decides_stretch(m: Linear, root: Number, minus: Pair, plus: Pair) {
  require has_root(m, minus, root.neg()), has_root(m, plus, root), not minus.is_like(plus)
  claim stretch_of(factor_of(m, minus, plus)) == sign_of(m.trace().dot(root))
  claim stretch_of(factor_of(m, plus, minus)) == -sign_of(m.trace().dot(root))

  eigen.root_scales_crosses(m, root, plus, minus)
  eigen.root_scales_crosses(m, root.neg(), minus, plus)
  prove not minus.cross(plus).is_zero()
  stretch_by_root(factor_of(m, minus, plus), m.trace(), root, minus.cross(plus))
  swapped_factor(m, minus, plus)
}

proof fn swapped_factor(m: Linear, zero: Pair, far: Pair) {
  claim stretch_of(factor_of(m, far, zero)) == -stretch_of(factor_of(m, zero, far))
}

proof fn stretch_by_root(factor: Pair, trace: Number, root: Number, gap: Number) {
  require factor.top.scale(2) == trace.add(root).mul(gap), not gap.is_zero()
  require factor.bottom.scale(2) == trace.sub(root).mul(gap)
  claim stretch_of(factor) == sign_of(trace.dot(root))

  prove factor.top.scale(2).norm() - factor.bottom.scale(2).norm()
    == 4 * trace.dot(root) * gap.norm()
}

proof fn crosses_grow(m: Linear, zero: Pair, far: Pair, z: Pair) {
  require m.apply(zero).cross(zero).is_zero()
  claim zero.cross(m.apply(z)).mul(zero.cross(far)) == zero.cross(m.apply(far)).mul(zero.cross(z))

  prove zero.cross(m.apply(z)).mul(zero.cross(far)).sub(zero.cross(m.apply(far)).mul(zero.cross(z)))
    == m.apply(zero).cross(zero).mul(far.cross(z))
}

proof fn growth_of_multiple(z: Pair, image: Pair, zero: Pair, far: Pair, k: Number) {
  claim growth(z, image.scale(k), zero, far) == growth(z, image, zero, far).scale(k)

  prove zero.cross(image.scale(k)) == zero.cross(image).mul(k)
  prove far.cross(image.scale(k)) == far.cross(image).mul(k)

  number.factors_swap(zero.cross(image), k, far.cross(z))
}

proof fn both_products(
  a: Number,
  b: Number,
  gap: Number,
  p: Number,
  q: Number,
  j: Number,
  k: Number,
) {
  require a.mul(gap) == p.mul(j), b.mul(gap) == q.mul(k)
  claim Pair { top: a.mul(k), bottom: b.mul(j) }.scale(gap)
    == Pair { top: p, bottom: q }.scale(j.mul(k))
}

// Every other point grows by the map's factor.
pub proof fn growth_is_the_factor(m: Linear, zero: Pair, far: Pair, z: Pair, image: Pair) {
  require fixes_both(m, zero, far), image.is_like(m.apply(z))
  require not zero.cross(z).is_zero(), not far.cross(z).is_zero()
  claim growth(z, image, zero, far).is_like(factor_of(m, zero, far))

  (factor, exact) = (factor_of(m, zero, far), growth(z, m.apply(z), zero, far))
  crosses_grow(m, zero, far, z)
  crosses_grow(m, far, zero, z)
  both_products(
    zero.cross(m.apply(z)),
    far.cross(m.apply(z)),
    zero.cross(far),
    factor.top,
    factor.bottom,
    zero.cross(z),
    far.cross(z),
  )
  factor_by_invariants(m, zero, far)
  zero_product(zero.cross(z), far.cross(z))
  like_by_scales(exact, zero.cross(far), factor, zero.cross(z).mul(far.cross(z)))

  like_multiples(image, m.apply(z))
  growth_of_multiple(z, image, zero, far, lead(m.apply(z)))
  like_by_scales(growth(z, image, zero, far), lead(m.apply(z)), exact, lead(image))
  pair.like_chain(growth(z, image, zero, far), exact, factor)
}

proof fn multiple_of_factor(factor: Pair, k: Number) {
  require not k.is_zero()
  claim stretch_of(factor.scale(k)) == stretch_of(factor)
  claim kind_of_factor(factor.scale(k)) == kind_of_factor(factor)

  norm_is_positive(k)
  number.shared_factor(factor.top, factor.bottom, k)
  number.norm_of_product(factor.top, k)
}

pub proof fn like_factors(u: Pair, v: Pair) {
  require u.is_like(v)
  claim stretch_of(u) == stretch_of(v) and kind_of_factor(u) == kind_of_factor(v)

  like_multiples(u, v)
  multiple_of_factor(u, lead(v))
  multiple_of_factor(v, lead(u))
}
