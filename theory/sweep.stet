// Arcs as claims see them.

import ./hermitian { Hermitian }
import ./linear { Linear }
import ./number { Number, norm_is_positive, zero_product }
import ./pair { Pair, Triple, like_multiples }

// The points x × end + y × start, for all real x and y that aren't negative. It's the twin of
// the code's `Span`.
pub spec data Sweep { start: Pair, end: Pair }

pub spec fn Sweep.at(self, x: Int, y: Int) -> Pair {
  opaque
  @end.scale(Number { re: x }).add(@start.scale(Number { re: y }))
}

pub spec fn Sweep.middle(self) -> Pair { @start.add(@end) }

pub spec fn Sweep.gap(self) -> Number { @end.cross(@start) }

// Whether its ends are two different points.
pub spec fn Sweep.is_arc(self) -> Bool { not @gap().is_zero() }

pub spec fn Sweep.scale(self, j: Number, k: Number) -> Sweep {
  Sweep { start: @start.scale(j), end: @end.scale(k) }
}

pub spec fn Sweep.turned(self, turn: Number) -> Sweep {
  Sweep { start: @start, end: @end.scale(turn) }
}

// The cross ratio that's 0, 1 and infinity at the start, middle and end, times a positive number.
pub spec fn Sweep.bearing(self, v: Pair) -> Number {
  opaque
  v.cross(@start).mul(@end.cross(v).conjugate())
}

pub spec fn Sweep.has(self, v: Pair) -> Bool {
  not v.is_zero() and @bearing(v).im == 0 and @bearing(v).re >= 0
}

// Whether it has a point that isn't one of its ends.
pub spec fn Sweep.passes(self, v: Pair) -> Bool { @bearing(v).is_positive() }

// Whether the two are the same arc: they have the same ends, and share a point on the way.
pub spec fn Sweep.is_like(self, other: Sweep) -> Bool {
  @start.is_like(other.start) and @end.is_like(other.end) and @passes(other.middle())
}

pub spec fn Sweep.linear(self) -> Linear {
  Linear { a: @end.top, b: @start.top, c: @end.bottom, d: @start.bottom }
}

pub spec fn Sweep.left_side(self) -> Hermitian {
  opaque
  hermitian.upper_half().after(@linear().adjugate())
}

// The circle at right angles to the arc at both ends, whose outside has the arc.
pub spec fn far_side(s: Sweep) -> Hermitian { s.turned(Number { re: 0, im: 1 }).left_side() }

pub proof fn left_side_value(s: Sweep, v: Pair) {
  claim s.left_side().at(v) == -2 * s.bearing(v).im

  hermitian.value_after(hermitian.upper_half(), s.linear().adjugate(), v)
}

pub proof fn left_side_is_a_circle(s: Sweep) {
  require s.is_arc()
  claim s.left_side().is_circle()

  hermitian.circle_after(hermitian.upper_half(), s.linear().adjugate())
}

pub proof fn bearing_at(s: Sweep, x: Int, y: Int) {
  claim s.at(x, y).cross(s.start) == s.gap().scale(x)
  claim s.end.cross(s.at(x, y)) == s.gap().scale(y)
  claim s.bearing(s.at(x, y)) == Number { re: x * y * s.gap().norm() }
}

pub proof fn has_its_points(s: Sweep) {
  require s.is_arc()
  claim s.has(s.start) and s.has(s.end) and s.has(s.middle()) and s.passes(s.middle())
  claim s.bearing(s.start).is_zero() and s.bearing(s.end).is_zero()

  bearing_at(s, 1, 1)
  prove s.at(1, 1) == s.middle()
}

pub proof fn middle_is_not_an_end(s: Sweep) {
  require s.is_arc()
  claim Triple { p: s.start, q: s.middle(), r: s.end }.is_distinct()

  prove s.start.cross(s.middle()) == s.gap().neg() and s.middle().cross(s.end) == s.gap().neg()
}

pub proof fn zero_at_the_ends(s: Sweep, v: Pair) {
  claim s.bearing(v).is_zero() == (v.cross(s.start).is_zero() or s.end.cross(v).is_zero())

  zero_product(v.cross(s.start), s.end.cross(v).conjugate())
}

pub proof fn scaled_bearing(s: Sweep, j: Number, k: Number, v: Pair) {
  claim s.scale(j, k).bearing(v) == s.bearing(v).mul(j.mul(k.conjugate()))

  prove v.cross(s.start.scale(j)) == v.cross(s.start).mul(j)
  prove s.end.scale(k).cross(v) == s.end.cross(v).mul(k)

  number.conjugate_products(v.cross(s.start), j, s.end.cross(v), k)
}

pub proof fn turned_bearing(s: Sweep, turn: Number, v: Pair) {
  claim s.turned(turn).bearing(v) == s.bearing(v).mul(turn.conjugate())
}

pub proof fn far_side_value(s: Sweep, v: Pair) {
  claim far_side(s).at(v) == 2 * s.bearing(v).re

  left_side_value(s.turned(Number { re: 0, im: 1 }), v)
  turned_bearing(s, Number { re: 0, im: 1 }, v)
}

pub proof fn reversed_bearing(s: Sweep, turn: Number, v: Pair) {
  spec back = Sweep { start: s.end, end: s.start }
  claim back.turned(turn.conjugate()).bearing(v) == s.turned(turn).bearing(v).conjugate()

  prove back.bearing(v) == s.bearing(v).conjugate()
  turned_bearing(s, turn, v)
  turned_bearing(back, turn.conjugate(), v)
}

pub proof fn opposite_bearing(s: Sweep, turn: Number, v: Pair) {
  claim s.turned(turn.neg()).bearing(v) == s.turned(turn).bearing(v).neg()

  turned_bearing(s, turn, v)
  turned_bearing(s, turn.neg(), v)
}

pub proof fn turned_is_an_arc(s: Sweep, turn: Number) {
  require s.is_arc(), not turn.is_zero()
  claim s.turned(turn).is_arc() and s.turned(turn).end.is_like(s.end)

  prove s.turned(turn).gap() == s.gap().mul(turn)

  zero_product(s.gap(), turn)
}

proof fn bearing_of_multiple(s: Sweep, v: Pair, k: Number) {
  claim s.bearing(v.scale(k)) == s.bearing(v).scale(k.norm())

  prove v.scale(k).cross(s.start) == v.cross(s.start).mul(k)
  prove s.end.cross(v.scale(k)) == s.end.cross(v).mul(k)
}

// Where a point is doesn't depend on how it's written.
pub proof fn like_points(s: Sweep, u: Pair, v: Pair) {
  require u.is_like(v)
  claim s.bearing(u).has_signs_of(s.bearing(v)) and s.has(u) == s.has(v)

  like_multiples(u, v)
  (j, k) = (pair.lead(v), pair.lead(u))
  bearing_of_multiple(s, u, j)
  bearing_of_multiple(s, v, k)
  number.multiples_share_signs(s.bearing(u), j.norm(), s.bearing(v), k.norm())
}

// Any point is a blend of the two ends, by Cramer's rule.
pub proof fn blend_of_the_ends(s: Sweep, v: Pair) {
  claim v.scale(s.gap()) == s.end.scale(v.cross(s.start)).add(s.start.scale(s.end.cross(v)))
}

// Two ways to write one arc differ by a factor at each end, and those have the same angle.
pub proof fn like_sweeps(s: Sweep, t: Sweep) {
  require s.is_like(t)

  spec j = s.end.cross(t.start)
  spec k = t.end.cross(s.start)
  claim t.scale(s.gap(), s.gap()) == s.scale(j, k)
  claim j.mul(k.conjugate()) == s.bearing(t.middle())
  claim s.is_arc() and t.is_arc()

  prove t.start.cross(s.start).is_zero() and s.end.cross(t.end).is_zero()
  blend_of_the_ends(s, t.start)
  blend_of_the_ends(s, t.end)
  prove t.middle().cross(s.start) == k and s.end.cross(t.middle()) == j
  prove not j.is_zero() and not k.is_zero()
  pair.alike_pairs(s.end, s.end, s.start, t.start)
  pair.alike_pairs(s.end, t.end, s.start, t.start)
}

pub proof fn like_bearings(s: Sweep, t: Sweep, v: Pair) {
  require s.is_like(t)
  claim t.bearing(v).scale(s.gap().norm()) == s.bearing(v).scale(s.bearing(t.middle()).re)
  claim t.bearing(v).has_signs_of(s.bearing(v)) and s.gap().norm() > 0

  like_sweeps(s, t)
  scaled_bearing(t, s.gap(), s.gap(), v)
  scaled_bearing(s, s.end.cross(t.start), t.end.cross(s.start), v)
  norm_is_positive(s.gap())
  prove s.gap().mul(s.gap().conjugate()) == Number { re: s.gap().norm() }
  number.multiples_share_signs(t.bearing(v), s.gap().norm(), s.bearing(v), s.bearing(t.middle()).re)
}

// Of the arcs between two ends, just one passes a given point.
pub proof fn one_turn_passes(s: Sweep, first: Number, second: Number) {
  require s.is_arc(), not first.is_zero(), not second.is_zero()
  claim s.turned(first).is_like(s.turned(second)) == second.is_along(first)

  turned_is_an_arc(s, first)
  turned_is_an_arc(s, second)
  pair.alike_pairs(s.end.scale(first), s.end, s.end.scale(second), s.end)
  middle = s.turned(second).middle()
  prove middle.cross(s.start) == s.gap().mul(second) and s.end.cross(middle) == s.gap()
  prove s.bearing(middle) == second.scale(s.gap().norm())
  turned_bearing(s, first, middle)
  number.along_a_multiple(second, s.gap().norm(), first)
}
