// The textbook's test of a map's kind, which looks at its trace and its determinant.

import ../plane/kind { Kind }
import ./chains
import ./linear { Linear, product_determinant, related_determinants }
import ./motion { Motion }
import ./number { Number, zero_product }
import ./proportion { alike_are_multiples, multiple }

// The kind of a map that moves something, by the quotient trace²/determinant.
pub spec fn kind_by_trace(trace: Number, determinant: Number) -> Kind {
  opaque
  kind_by_quotient(trace.mul(trace).mul(determinant.conjugate()), determinant.norm())
}

pub spec fn kind_by_quotient(top: Number, bottom: Int) -> Kind {
  if top.im != 0 or top.re < 0 { return :loxodromic }
  if top.re < 4 * bottom {
    :elliptic
  } else if top.re == 4 * bottom {
    :parabolic
  } else {
    :hyperbolic
  }
}

pub spec fn direct_kind_of(m: Linear) -> Kind {
  if m.is_scalar() { :identity } else { kind_by_trace(m.trace(), m.determinant()) }
}

// The matrix of a mirrored map that's applied twice.
pub spec fn twice(m: Linear) -> Linear { m.mul(m.conjugate()) }

pub spec fn mirrored_kind_of(m: Linear) -> Kind {
  match direct_kind_of(twice(m)) {
    :identity => if twice(m).a.re > 0 { :reflection } else { :rotary_reflection }
    :parabolic => :glide_reflection
    :elliptic => :rotary_reflection
    else => :dilating_reflection
  }
}

pub spec fn kind_of(f: Motion) -> Kind {
  if f.is_mirrored { mirrored_kind_of(f.linear) } else { direct_kind_of(f.linear) }
}

pub spec fn is_direct(kind: Kind) -> Bool {
  kind is :identity | :parabolic | :elliptic | :hyperbolic | :loxodromic
}

pub proof fn real_invariants(trace: Number, determinant: Number) {
  require trace.im == 0, determinant.im == 0, determinant.re > 0
  claim kind_by_trace(trace, determinant)
    == kind_by_quotient(Number { re: trace.re * trace.re }, determinant.re)
}

pub proof fn twice_cannot_spiral(m: Linear) {
  require m.is_invertible()
  claim twice(m).trace().im == 0 and twice(m).determinant() == Number { re: m.determinant().norm() }
  claim twice(m).determinant().re > 0
  claim direct_kind_of(twice(m)) is :identity | :parabolic | :elliptic | :hyperbolic

  product_determinant(m, m.conjugate())
  related_determinants(m)

  // The square's trace is real and its determinant is positive, which leaves no room for a spiral.
  real_invariants(twice(m).trace(), twice(m).determinant())
}

proof fn quotient_of_multiples(top: Number, bottom: Int, k: Int) {
  require k > 0
  claim kind_by_quotient(top.scale(k), bottom * k) == kind_by_quotient(top, bottom)
}

pub proof fn trace_of_multiple(trace: Number, determinant: Number, k: Number) {
  require not k.is_zero()
  claim kind_by_trace(trace.mul(k), determinant.mul(k.mul(k))) == kind_by_trace(trace, determinant)

  (top, square) = (trace.mul(trace), k.mul(k))
  prove trace.mul(k).mul(trace.mul(k)) == top.mul(square)
  number.shared_factor(top, determinant, square)
  number.norm_of_product(determinant, square)
  quotient_of_multiples(top.mul(determinant.conjugate()), determinant.norm(), square.norm())
}

proof fn kind_of_multiple(m: Linear, k: Number) {
  require not k.is_zero()
  claim direct_kind_of(m.scale(k)) == direct_kind_of(m)

  zero_product(m.a.sub(m.d), k)
  prove m.scale(k).trace() == m.trace().mul(k)
  linear.scaled_determinant(m, k)
  trace_of_multiple(m.trace(), m.determinant(), k)
}

// A kind doesn't depend on how its map is written.
pub proof fn alike_kinds(f: Motion, g: Motion) {
  require f.is_invertible(), g.is_invertible(), f.acts_like(g)
  claim direct_kind_of(f.linear) == direct_kind_of(g.linear)

  alike_are_multiples(f, g)
  kind_of_multiple(f.linear, g.linear.determinant())
  kind_of_multiple(g.linear, multiple(f.linear, g.linear))
}

pub proof fn scalar_moves_nothing(m: Linear) {
  require m.is_invertible(), m.is_scalar()
  claim m.acts_like(chains.identity().linear)

  linear.multiples_act_alike(m, Number { re: 1 }, chains.identity().linear, m.a)
}
