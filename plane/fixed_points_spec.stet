// What it means for a map's fixed points to be right, which is what the solver claims of its
// answers. None of this is compiled.

import ../algebra/complex { place_of }
import ../theory/chains { is_alike }
import ../theory/eigen { discriminant_of, fixes, fixes_just, fixes_surd }
import ../theory/flow { factor_of, stretch_of }
import ../theory/hermitian
import ../theory/kinds { direct_kind_of, kind_of, twice }
import ../theory/linear { Linear }
import ../theory/motion { Motion }
import ../theory/pair { Pair }
import ../theory/roots { lean }
import ../theory/squares
import ./exact_point { FixedPoint }
import ./fixed_points { FixedPoints, Flow }
import ./point { pair_of }
import ./surd { Surd }

// Whether a point is one of those that are given.
internal spec fn is_listed(found: FixedPoints, v: Pair) -> Bool {
  match found {
    :everywhere => not v.is_zero()
    :nowhere => false
    :circle(circle) => not v.is_zero() and circle.form.value().at(v) == 0
    :one(point) => v.is_like(pair_of(point))
    :pivots(first, second) => first.is_at(v) or second.is_at(v)
    :flow(flow) => flow.repelling.is_at(v) or flow.attracting.is_at(v)
  }
}

// Whether these are two different points that a matrix fixes, and it fixes no other Point.
internal spec fn are_both_fixed(m: Linear, first: FixedPoint, second: FixedPoint) -> Bool {
  match (first, second) {
    (:rational(one), :rational(other)) =>
      fixes_just(m, pair_of(one), pair_of(other)) and not pair_of(one).is_like(pair_of(other))
    (:irrational(one), :irrational(other)) => other
        == Surd { ..one, is_subtracted: not one.is_subtracted }
      and fixes_surd(m, place_of(one.base).pair(), place_of(one.radicand).pair())
      and every v: Pair { not fixes(m, v) }
    else => false
  }
}

// Seen with `attracting` at 0 and `repelling` at infinity, the map has to shrink. No pair stands
// for an irrational point, so there this just asks for the sign that `lean` gives.
internal spec fn flows(m: Linear, flow: Flow) -> Bool {
  are_both_fixed(m, flow.repelling, flow.attracting) and match (flow.attracting, flow.repelling) {
    (:rational(zero), :rational(far)) => stretch_of(factor_of(m, pair_of(zero), pair_of(far))) < 0
    (:irrational(zero), _) => zero.is_subtracted != (lean(m.trace(), discriminant_of(m)) > 0)
    else => false
  }
}

// Whether these are all the fixed points of a map that isn't mirrored, in the form for its kind.
internal spec fn are_fixed_by(m: Linear, found: FixedPoints) -> Bool {
  kind = direct_kind_of(m)
  match found {
    :everywhere => kind == :identity
    :one(point) => kind == :parabolic and fixes_just(m, pair_of(point), pair_of(point))
    :pivots(first, second) => kind == :elliptic and are_both_fixed(m, first, second)
    :flow(flow) => (kind is :hyperbolic | :loxodromic) and flows(m, flow)
    :nowhere | :circle(_) => false
  }
}

// Whether these are all the fixed points of any map, mirrored or not, in the form for its kind.
internal spec fn are_fixed_points_of(found: FixedPoints, f: Motion) -> Bool {
  if not f.is_mirrored { return are_fixed_by(f.linear, found) }
  kind = kind_of(f)
  match found {
    :circle(mirror) => kind == :reflection and mirror.form.value().reflector().acts_like(f.linear)
    :nowhere => kind == :rotary_reflection
    :one(_) => kind == :glide_reflection and lists_all(found, f)
    :flow(_) => kind == :dilating_reflection and lists_all(found, f)
    :everywhere | :pivots(_, _) => false
  }
}

// Whether the Points that are given are just those that the map leaves in place.
spec fn lists_all(found: FixedPoints, f: Motion) -> Bool {
  every v: Pair { is_listed(found, v) == f.apply(v).is_like(v) }
}

internal proof fn both_fixed_either_way(m: Linear, first: FixedPoint, second: FixedPoint) {
  require are_both_fixed(m, first, second)
  claim are_both_fixed(m, second, first)

  // Being different points doesn't depend on their order.
  if (first, second) is (:rational(one), :rational(other)) {
    pair.like_both_ways(pair_of(one), pair_of(other))
  }
}

internal proof fn lists_just_the_fixed(found: FixedPoints, f: Motion, v: Pair) {
  require f.is_invertible(), are_fixed_points_of(found, f), not v.is_zero()
  claim is_listed(found, v) == f.apply(v).is_like(v)

  if not f.is_mirrored { lists_direct(found, f.linear, v) }
  if f.is_mirrored and found is :nowhere { squares.a_rotary_reflection_fixes_nothing(f.linear, v) }
  if f.is_mirrored and found is :circle(mirror) {
    h = mirror.form.value()
    hermitian.reflector_fixes_the_circle(h, v)
    pair.alike_pairs(h.reflector().apply(v.conjugate()), f.apply(v), v, v)
  }
}

proof fn lists_direct(found: FixedPoints, m: Linear, v: Pair) {
  require m.is_invertible(), are_fixed_by(m, found)
  claim is_listed(found, v) == fixes(m, v)

  if found is :everywhere { kinds.scalar_moves_nothing(m) }
}

internal proof fn the_square_fixes_the_same(found: FixedPoints, f: Motion, square: Motion) {
  require f.is_invertible(), kind_of(f) is :glide_reflection | :dilating_reflection
  require is_alike(square, f.then(f)), are_fixed_by(square.linear, found)
  claim are_fixed_points_of(found, f)

  m = f.linear
  prove f.is_mirrored and f.then(f).linear == twice(m)
  kinds.alike_kinds(square, f.then(f))
  kinds.twice_cannot_spiral(m)
  prove every v: Pair { fixes(square.linear, v) == fixes(twice(m), v) } by {
    if not v.is_zero() {
      pair.alike_pairs(square.linear.apply(v), twice(m).apply(v), v, v)
    }
  }

  prove every v: Pair { is_listed(found, v) == f.apply(v).is_like(v) } by {
    if found is :one(point) {
      squares.a_glide_keeps_its_point(m, pair_of(point), v)
    } else {
      squares.a_dilation_keeps_its_points(m, v)
    }
  }
}
