// What a form comes to along an arc, and why neither a map nor the way that the two are written
// changes its signs.

import ./carrying { carried, weight }
import ./hermitian { Hermitian }
import ./linear
import ./meeting { is_same_disk, pairing }
import ./motion { Motion }
import ./number { Number, norm_is_positive }
import ./pair { Pair }
import ./parabola { Blend, Parabola, Signs, peak, scaled_signs }
import ./sides
import ./sweep { Sweep }

pub spec fn values_of(s: Sweep, h: Hermitian) -> Parabola {
  Parabola { a: h.at(s.end), b: h.at(s.middle()) - h.at(s.end) - h.at(s.start), c: h.at(s.start) }
}

pub spec fn signs_along(s: Sweep, h: Hermitian) -> Signs {
  opaque
  values_of(s, h).signs()
}

// The form's inner product of the end and the start.
pub spec fn inner(s: Sweep, h: Hermitian) -> Number {
  opaque
  applied = h.linear().apply(s.start)
  s.end.top.conjugate().mul(applied.top).add(s.end.bottom.conjugate().mul(applied.bottom))
}

pub proof fn inner_is_the_middle_term(s: Sweep, h: Hermitian) {
  claim values_of(s, h).b == 2 * inner(s, h).re
}

pub proof fn scaled_inner(s: Sweep, h: Hermitian, j: Number, k: Number) {
  claim inner(s.scale(j, k), h) == inner(s, h).mul(j.mul(k.conjugate()))

  applied = h.linear().apply(s.start)
  prove h.linear().apply(s.start.scale(j)) == applied.scale(j)
  scaled_products(s.end, k, applied, j)
}

spec fn products(u: Pair, v: Pair) -> Number {
  u.top.conjugate().mul(v.top).add(u.bottom.conjugate().mul(v.bottom))
}

proof fn scaled_products(u: Pair, k: Number, v: Pair, j: Number) {
  claim products(u.scale(k), v.scale(j)) == products(u, v).mul(j.mul(k.conjugate()))
}

proof fn scaled_values(s: Sweep, h: Hermitian, j: Number, k: Number) {
  require j.mul(k.conjugate()).im == 0

  spec p = values_of(s, h)
  claim values_of(s.scale(j, k), h)
    == Parabola { a: p.a * k.norm(), b: p.b * j.mul(k.conjugate()).re, c: p.c * j.norm() }

  hermitian.value_at_multiple(h, s.start, j)
  hermitian.value_at_multiple(h, s.end, k)
  inner_is_the_middle_term(s, h)
  scaled_inner(s, h, j, k)
}

pub proof fn value_at(s: Sweep, h: Hermitian, n: Blend) {
  claim h.at(s.at(n.x, n.y)) == values_of(s, h).at(n)

  scaled = s.scale(Number { re: n.y }, Number { re: n.x })
  scaled_values(s, h, Number { re: n.y }, Number { re: n.x })
  prove scaled.middle() == s.at(n.x, n.y)
}

proof fn scaled_sweep_signs(s: Sweep, h: Hermitian, j: Number, k: Number) {
  require j.is_along(k)
  claim signs_along(s.scale(j, k), h) == signs_along(s, h)

  between = j.mul(k.conjugate())
  scaled_values(s, h, j, k)
  norm_is_positive(j)
  parabola.stretched_signs(values_of(s, h), k.norm(), between.re, j.norm())
}

pub proof fn like_sweeps_share_signs(s: Sweep, t: Sweep, h: Hermitian) {
  require s.is_like(t)
  claim signs_along(s, h) == signs_along(t, h)

  sweep.like_sweeps(s, t)
  norm_is_positive(s.gap())
  scaled_sweep_signs(t, h, s.gap(), s.gap())
  scaled_sweep_signs(s, h, s.end.cross(t.start), t.end.cross(s.start))
}

// Three points are enough to compare two forms along two arcs.
pub proof fn signs_by_values(s: Sweep, h: Hermitian, j: Int, t: Sweep, g: Hermitian, k: Int) {
  require j > 0, k != 0, h.at(s.middle()) * j == g.at(t.middle()) * k
  require h.at(s.start) * j == g.at(t.start) * k, h.at(s.end) * j == g.at(t.end) * k
  claim signs_along(s, h) == if k > 0 { signs_along(t, g) } else { signs_along(t, g).neg() }

  scaled_signs(values_of(s, h), j)
  scaled_signs(values_of(t, g), k)
}

pub proof fn same_disks_share_signs(s: Sweep, h: Hermitian, g: Hermitian) {
  require h.is_circle(), is_same_disk(h, g)
  claim signs_along(s, h) == signs_along(s, g)

  (j, k) = (2 * g.discriminant(), pairing(h, g))
  sides.sides_decide(h, g)
  meeting.same_is_a_multiple(h, g)

  signs_by_values(s, h, j, s, g, k)
}

proof fn carried_value(f: Motion, h: Hermitian, v: Pair) {
  claim f.carry(h).at(f.apply(v)) == h.at(v) * weight(f)

  (m, g, u) = if f.is_mirrored {
    (f.linear, h.conjugate(), v.conjugate())
  } else {
    (f.linear, h, v)
  }

  hermitian.conjugate_value(h, v)
  hermitian.value_after(g, m.adjugate(), m.apply(u))
  linear.adjugate_scales(m, u)
  hermitian.value_at_multiple(g, u, m.determinant())
}

pub proof fn carried_signs(f: Motion, s: Sweep, h: Hermitian) {
  require f.is_invertible()
  claim signs_along(carried(f, s), f.carry(h)) == signs_along(s, h)

  carrying.carried_middle(f, s)
  carried_value(f, h, s.start)
  carried_value(f, h, s.middle())
  carried_value(f, h, s.end)
  signs_by_values(carried(f, s), f.carry(h), 1, s, h, weight(f))
}

// The x/y of a point of the arc's circle.
pub spec fn position(s: Sweep, v: Pair) -> Blend {
  opaque
  to_end = s.end.cross(v)
  if to_end.is_zero() {
    Blend { x: 1, y: 0 }
  } else {
    Blend { x: s.bearing(v).re, y: to_end.norm() }
  }
}

pub proof fn is_at_its_position(s: Sweep, v: Pair) {
  require s.is_arc(), not v.is_zero(), s.bearing(v).im == 0

  spec n = position(s, v)
  claim s.at(n.x, n.y).is_like(v)
  claim (n.y > 0 or n.y == 0 and n.x > 0) and s.has(v) == (n.x >= 0)

  to_end = s.end.cross(v)
  if to_end.is_zero() {
    prove s.at(1, 0) == s.end
  } else {
    sweep.blend_of_the_ends(s, v)
    scaled_blend(s, v.cross(s.start), to_end)
    pair.like_by_scales(s.at(n.x, n.y), Number { re: 1 }, v.scale(s.gap()), to_end.conjugate())
    pair.like_chain(s.at(n.x, n.y), v.scale(s.gap()), v)
  }
}

proof fn scaled_blend(s: Sweep, x: Number, y: Number) {
  claim s.end.scale(x).add(s.start.scale(y)).scale(y.conjugate())
    == s.end.scale(x.mul(y.conjugate())).add(s.start.scale(Number { re: y.norm() }))
}

pub proof fn has_a_blend(s: Sweep, n: Blend) {
  require s.is_arc(), n.x != 0 or n.y != 0
  claim not s.at(n.x, n.y).is_zero() and s.bearing(s.at(n.x, n.y)).im == 0
  claim s.has(s.at(n.x, n.y)) == (n.x * n.y >= 0)

  sweep.bearing_at(s, n.x, n.y)
  norm_is_positive(s.gap())
  prove not s.gap().scale(n.x).is_zero() or not s.gap().scale(n.y).is_zero()
}

pub spec fn is_within(s: Sweep, h: Hermitian) -> Bool {
  every v: Pair { not s.has(v) or h.at(v) <= 0 }
}

pub proof fn signs_decide_within(s: Sweep, h: Hermitian) {
  require s.is_arc()
  claim signs_along(s, h).is_ever_positive() != is_within(s, h)

  p = values_of(s, h)
  if p.signs().is_ever_positive() {
    parabola.peak_is_positive(p)
    has_a_blend(s, peak(p))

    // An arc that leaves the disk has a rational point outside it.
    value_at(s, h, peak(p))
  } else {
    prove every v: Pair { not s.has(v) or h.at(v) <= 0 } by {
      if s.has(v) {
        n = position(s, v)
        is_at_its_position(s, v)
        parabola.never_positive(p, n)
        value_at(s, h, n)
        hermitian.like_sides(h, s.at(n.x, n.y), v)
      }
    }
  }
}
