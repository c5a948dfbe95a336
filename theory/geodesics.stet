// Why two points of a disk have just one geodesic, and why a map carries it to a geodesic.

import ./carrying { carried, seen }
import ./hermitian { Hermitian }
import ./meeting { is_same_disk, pairing }
import ./motion { Motion }
import ./number { Number, norm_is_positive }
import ./sweep { Sweep }
import ./values { inner, inner_is_the_middle_term, is_within, scaled_inner, signs_along }

// Whether an arc is the geodesic between its ends, if those are in the disk.
pub spec fn is_geodesic(s: Sweep, h: Hermitian) -> Bool { inner(s, h).neg().is_positive() }

// The pairing of two circles is a multiple of the cosine of their angle.
pub proof fn geodesics_are_as_defined(s: Sweep, h: Hermitian) {
  require s.is_arc(), is_geodesic(s, h), h.at(s.start) <= 0, h.at(s.end) <= 0
  claim is_within(s, h) and pairing(s.left_side(), h) == 0

  inner_is_the_middle_term(s, h)
  values.signs_decide_within(s, h)
  angle_with_the_edge(s, h)
}

proof fn angle_with_the_edge(s: Sweep, h: Hermitian) {
  claim pairing(s.left_side(), h) == -2 * inner(s, h).im

  prove s.left_side() == Hermitian {
    a: 2 * s.start.bottom.mul(s.end.bottom.conjugate()).im,
    b: s.start.top.mul(s.end.bottom.conjugate())
      .sub(s.end.top.mul(s.start.bottom.conjugate()))
      .mul(Number { re: 0, im: 1 }),
    c: 2 * s.start.top.mul(s.end.top.conjugate()).im,
  }
}

pub proof fn inner_is_seen_from_the_arc(s: Sweep, h: Hermitian) {
  claim h.after(s.linear()).b == inner(s, h)
}

pub proof fn a_geodesic_exists(s: Sweep, h: Hermitian) {
  require s.is_arc(), h.is_circle(), h.at(s.start) <= 0, h.at(s.end) <= 0
  claim not inner(s, h).is_zero() and is_geodesic(s.turned(inner(s, h).neg()), h)

  view = h.after(s.linear())
  hermitian.after_by_columns(h, s.linear())
  hermitian.at_is_dot(h, s.start)
  prove s.linear().determinant() == s.gap()
  hermitian.circle_after(h, s.linear())
  prove view.a * view.c >= 0
  prove view.b.norm() > 0
  turned_inner(s, h, inner(s, h).neg())
}

proof fn turned_inner(s: Sweep, h: Hermitian, turn: Number) {
  claim inner(s.turned(turn), h) == inner(s, h).mul(turn.conjugate())
}

pub proof fn just_one_geodesic(s: Sweep, h: Hermitian, first: Number, second: Number) {
  require s.is_arc(), is_geodesic(s.turned(first), h), is_geodesic(s.turned(second), h)
  claim s.turned(first).is_like(s.turned(second))

  n = inner(s, h)
  turned_inner(s, h, first)
  turned_inner(s, h, second)
  (p, q) = (n.mul(first.conjugate()), n.mul(second.conjugate()))
  prove p.mul(q.conjugate()) == second.mul(first.conjugate()).scale(n.norm())
  prove p.mul(q.conjugate()).is_positive() and not n.is_zero()
  sweep.one_turn_passes(s, first, second)
}

pub proof fn like_geodesics(s: Sweep, t: Sweep, h: Hermitian) {
  require s.is_like(t)
  claim is_geodesic(s, h) == is_geodesic(t, h)

  sweep.like_sweeps(s, t)
  scaled_inner(t, h, s.gap(), s.gap())
  scaled_inner(s, h, s.end.cross(t.start), t.end.cross(s.start))
  norm_is_positive(s.gap())
  prove s.gap().mul(s.gap().conjugate()) == Number { re: s.gap().norm() }
  number.multiples_share_signs(inner(t, h), s.gap().norm(), inner(s, h), s.bearing(t.middle()).re)
}

// The same test, by the signs along the arc and along the one at right angles to it.
proof fn geodesics_by_signs(s: Sweep, h: Hermitian, quarter: Number) {
  require quarter.re == 0, quarter.im == 1 or quarter.im == -1
  claim is_geodesic(s, h) == (signs_along(s, h).b < 0 and signs_along(s.turned(quarter), h).b == 0)

  inner_is_the_middle_term(s.turned(quarter), h)
}

pub proof fn carried_geodesic(f: Motion, s: Sweep, h: Hermitian, image: Hermitian) {
  require f.is_invertible(), image.is_circle(), is_same_disk(image, f.carry(h))
  claim is_geodesic(carried(f, s), image) == is_geodesic(s, h)

  quarter = Number { re: 0, im: 1 }
  carrying.carried_turn(f, s, quarter)
  geodesics_by_signs(s, h, quarter)
  geodesics_by_signs(carried(f, s), image, seen(f, quarter))
  values.carried_signs(f, s, h)
  values.carried_signs(f, s.turned(quarter), h)
  values.same_disks_share_signs(carried(f, s), image, f.carry(h))
  values.same_disks_share_signs(carried(f, s.turned(quarter)), image, f.carry(h))
}
