// Why the points that two arcs share are those that their signs pick out, if their circles differ.

import ./hermitian { like_sides }
import ./meeting { is_same_circle }
import ./number { Number, zero_product }
import ./pair { Pair, alike_pairs }
import ./parabola { Blend, Parabola, Signs }
import ./ratio
import ./sweep { Sweep, left_side_value }
import ./values { is_at_its_position, position, value_at, values_of }
import ./zeros {
  compare, first_slope, has_no_whole_zero, has_slope, has_zero, is_zero_of, length, slant, slope_of,
}

// The equation of the second arc's circle, along the first.
pub spec fn circle_values(s: Sweep, t: Sweep) -> Parabola { values_of(s, t.left_side()) }

pub spec fn is_on_both_circles(s: Sweep, t: Sweep, v: Pair) -> Bool {
  not v.is_zero() and s.bearing(v).im == 0 and t.bearing(v).im == 0
}

// This is 1 where the first circle crosses to the right of the second, and -1 to its left.
pub spec fn slope_at(s: Sweep, t: Sweep, v: Pair) -> Int {
  opaque
  slope_of(circle_values(s, t), position(s, v))
}

// Whether both arcs have the crossing with this slope, by the signs along each.
pub spec fn share(along_first: Signs, along_second: Signs, slope: Int) -> Bool {
  has_slope(along_first, slope) and has_zero(along_first, slope) and has_zero(along_second, -slope)
}

pub spec fn is_before(s: Sweep, u: Pair, v: Pair) -> Bool {
  compare(position(s, u), position(s, v)) < 0
}

pub proof fn just_one_circle_gives_zero(s: Sweep, t: Sweep) {
  require s.is_arc(), t.is_arc()
  claim circle_values(s, t).is_zero() == is_same_circle(s.left_side(), t.left_side())

  (h, g) = (s.left_side(), t.left_side())
  sweep.has_its_points(s)
  left_side_value(s, s.start)
  left_side_value(s, s.end)
  if circle_values(s, t).is_zero() {
    // Both circles then have the start, the middle and the end, which are three different points.
    sweep.middle_is_not_an_end(s)
    meeting.three_points_make_one_circle(h, g, s.start, s.middle(), s.end)
    sweep.left_side_is_a_circle(s)
    meeting.same_is_a_multiple(h, g)
  }
}

pub proof fn a_shared_point_is_a_zero(s: Sweep, t: Sweep, v: Pair) {
  require s.is_arc(), is_on_both_circles(s, t, v)
  claim circle_values(s, t).at(position(s, v)) == 0

  n = position(s, v)
  is_at_its_position(s, v)
  value_at(s, t.left_side(), n)
  like_sides(t.left_side(), s.at(n.x, n.y), v)
  left_side_value(t, v)
}

// An arc of the same circle that goes the same way, and starts at another of its points.
spec fn restarted(s: Sweep, n: Blend) -> Sweep {
  Sweep { start: s.at(n.x, n.y), end: s.at(n.y, -n.x) }
}

proof fn restarted_slant(s: Sweep, t: Sweep, n: Blend) {
  claim circle_values(restarted(s, n), t).b == slant(circle_values(s, t), n)

  prove restarted(s, n).middle() == s.at(n.x + n.y, n.y - n.x)

  value_at(s, t.left_side(), n)
  value_at(s, t.left_side(), Blend { x: n.y, y: -n.x })
  value_at(s, t.left_side(), Blend { x: n.x + n.y, y: n.y - n.x })
  slant_by_values(circle_values(s, t), n)
}

proof fn slant_by_values(p: Parabola, n: Blend) {
  claim slant(p, n)
    == p.at(Blend { x: n.x + n.y, y: n.y - n.x }) - p.at(Blend { x: n.y, y: -n.x }) - p.at(n)
}

proof fn restarted_side(s: Sweep, n: Blend, v: Pair) {
  claim restarted(s, n).left_side().at(v) == length(n) * s.left_side().at(v)

  (from_start, to_end, t) = (v.cross(s.start), s.end.cross(v), restarted(s, n))
  prove v.cross(t.start) == from_start.scale(n.y).sub(to_end.scale(n.x))
  prove t.end.cross(v) == to_end.scale(n.y).add(from_start.scale(n.x))
  prove t.bearing(v).im == length(n) * s.bearing(v).im
  left_side_value(s, v)
}

proof fn restarted_values(s: Sweep, m: Blend, t: Sweep, n: Blend) {
  claim circle_values(restarted(s, m), restarted(t, n)).b
    == length(n) * slant(circle_values(s, t), m)

  restarted_side(t, n, restarted(s, m).start)
  restarted_side(t, n, restarted(s, m).middle())
  restarted_side(t, n, restarted(s, m).end)
  restarted_slant(s, t, m)
}

proof fn slope_from_one_start(s: Sweep, t: Sweep) {
  require s.start.cross(t.start).is_zero()
  claim circle_values(s, t).b == -2 * s.end.cross(t.start).mul(t.end.cross(s.start).conjugate()).im

  left_side_value(t, s.start)
  left_side_value(t, s.middle())
  left_side_value(t, s.end)
  prove s.middle().cross(t.start) == s.end.cross(t.start)
  prove t.end.cross(s.middle()) == t.end.cross(s.start).add(t.end.cross(s.end))
  number.product_of_a_sum(s.end.cross(t.start), t.end.cross(s.start), t.end.cross(s.end))
}

// Where one circle crosses to the right of another, that one crosses to the left of it.
proof fn slopes_are_opposite(s: Sweep, t: Sweep, v: Pair) {
  require s.is_arc(), t.is_arc(), is_on_both_circles(s, t, v)
  claim slope_at(s, t, v) == -slope_at(t, s, v)

  // Both arcs are made to start at the point.
  (m, n) = (position(s, v), position(t, v))
  (first, second) = (restarted(s, m), restarted(t, n))
  is_at_its_position(s, v)
  is_at_its_position(t, v)
  alike_pairs(first.start, v, second.start, v)
  slope_from_one_start(first, second)
  slope_from_one_start(second, first)

  // From one start, the two slopes come from products that are each other's conjugates.
  prove circle_values(first, second).b == -circle_values(second, first).b
  restarted_values(s, m, t, n)
  restarted_values(t, n, s, m)
  ratio.signs_of_products(
    length(n),
    slant(circle_values(s, t), m),
    length(m),
    -slant(circle_values(t, s), n),
  )
}

pub proof fn signs_pick_the_shared_points(s: Sweep, t: Sweep, v: Pair) {
  require s.is_arc(), t.is_arc(), not circle_values(s, t).is_zero(), is_on_both_circles(s, t, v)
  claim (s.has(v) and t.has(v))
    == share(circle_values(s, t).signs(), circle_values(t, s).signs(), slope_at(s, t, v))

  just_one_circle_gives_zero(s, t)
  just_one_circle_gives_zero(t, s)
  signs_place_a_point(s, t, v)
  signs_place_a_point(t, s, v)
  slopes_are_opposite(s, t, v)
}

proof fn signs_place_a_point(s: Sweep, t: Sweep, v: Pair) {
  require s.is_arc(), not circle_values(s, t).is_zero(), is_on_both_circles(s, t, v)
  claim has_slope(circle_values(s, t).signs(), slope_at(s, t, v))
  claim has_zero(circle_values(s, t).signs(), slope_at(s, t, v)) == s.has(v)

  n = position(s, v)
  is_at_its_position(s, v)
  a_shared_point_is_a_zero(s, t, v)
  zeros.signs_place_a_zero(circle_values(s, t), n)
}

pub proof fn like_blends(s: Sweep, m: Blend, n: Blend) {
  require s.is_arc(), m.x != 0 or m.y != 0, n.x != 0 or n.y != 0
  claim s.at(m.x, m.y).is_like(s.at(n.x, n.y)) == (compare(m, n) == 0)

  values.has_a_blend(s, m)
  values.has_a_blend(s, n)
  prove s.at(m.x, m.y).cross(s.at(n.x, n.y)) == s.gap().mul(Number { re: compare(m, n) })
}

pub spec fn crosses_at(s: Sweep, t: Sweep, slope: Int, v: Pair) -> Bool {
  is_on_both_circles(s, t, v) and slope_at(s, t, v) == slope
}

pub proof fn a_zero_is_a_crossing(s: Sweep, t: Sweep, n: Blend, point: Pair, v: Pair) {
  require s.is_arc(), is_zero_of(circle_values(s, t), n), point.is_like(s.at(n.x, n.y))
  claim v.is_like(point) == crosses_at(s, t, slope_of(circle_values(s, t), n), v)

  (zero, m) = (s.at(n.x, n.y), position(s, v))
  values.has_a_blend(s, n)
  alike_pairs(v, v, point, zero)
  if v.is_like(zero) {
    value_at(s, t.left_side(), n)
    left_side_value(t, zero)
    sweep.like_points(s, v, zero)
    sweep.like_points(t, v, zero)
    prove is_on_both_circles(s, t, v)
  }

  if is_on_both_circles(s, t, v) {
    is_at_its_position(s, v)
    a_shared_point_is_a_zero(s, t, v)
    zeros.one_zero_for_each_slope(circle_values(s, t), m, n)
    like_blends(s, m, n)
    alike_pairs(s.at(m.x, m.y), v, zero, zero)
  }
}

pub proof fn no_zero_no_crossing(s: Sweep, t: Sweep, v: Pair) {
  require s.is_arc(), has_no_whole_zero(circle_values(s, t))
  claim not is_on_both_circles(s, t, v)

  if is_on_both_circles(s, t, v) {
    is_at_its_position(s, v)
    a_shared_point_is_a_zero(s, t, v)
  }
}

pub proof fn crossings_in_order(s: Sweep, t: Sweep, u: Pair, v: Pair) {
  spec slope = first_slope(circle_values(s, t).signs())

  require s.is_arc(), not circle_values(s, t).is_zero(), s.has(u), s.has(v)
  require crosses_at(s, t, slope, u), crosses_at(s, t, -slope, v)

  claim is_before(s, u, v)

  is_at_its_position(s, u)
  a_shared_point_is_a_zero(s, t, u)
  zeros.zeros_in_order(circle_values(s, t), position(s, u), position(s, v))
}

pub spec fn between_zeros(s: Sweep, p: Parabola) -> Pair {
  s.at(-p.b, 2 * p.a).scale(s.start.bottom).add(s.at(2 * p.c, -p.b).scale(s.end.bottom))
}

// If the point between the zeros were infinity, so would one of them be, and that's rational.
pub proof fn irrational_zeros_are_finite(s: Sweep, p: Parabola) {
  require s.is_arc(), has_no_whole_zero(p)
  claim not between_zeros(s, p).bottom.is_zero()

  (u, w) = (s.start.bottom, s.end.bottom)
  half = u.mul(u).scale(p.a).sub(u.mul(w).scale(p.b)).add(w.mul(w).scale(p.c))
  prove between_zeros(s, p).bottom == half.scale(2)
  prove not is_zero_of(p, Blend { x: 1, y: 0 })
  prove p.a != 0
  if w.is_zero() {
    zero_product(u, u)
    prove not u.mul(u).scale(p.a).is_zero()
  } else {
    ratio = u.mul(w.conjugate())
    prove half.mul(w.conjugate().mul(w.conjugate())) == at_a_ratio(p, ratio, w.norm())
    zeros_are_real(p, ratio, w.norm())
  }
}

spec fn at_a_ratio(p: Parabola, x: Number, y: Int) -> Number {
  x.mul(x).scale(p.a).sub(x.scale(p.b * y)).add(Number { re: p.c * y * y })
}

proof fn zeros_are_real(p: Parabola, x: Number, y: Int) {
  require has_no_whole_zero(p), y > 0
  claim not at_a_ratio(p, x, y).is_zero()

  (value, tilt) = (at_a_ratio(p, x, y), 2 * p.a * x.re - p.b * y)
  if x.im == 0 {
    prove value.re == p.at(Blend { x: x.re, y: -y }) and not is_zero_of(p, Blend { x: x.re, y: -y })
  } else if tilt == 0 {
    prove 4 * p.a * value.re == -(2 * p.a * x.im) * (2 * p.a * x.im) - p.discriminant() * (y * y)
  }
}
