// Why two arcs of one circle either share a stretch, or share no more than their ends.

import ./crossings { circle_values, is_before, just_one_circle_gives_zero }
import ./hermitian { like_sides }
import ./meeting { is_same_circle }
import ./number
import ./pair { Pair, alike_pairs }
import ./sweep { Sweep, far_side, far_side_value, left_side_value }
import ./values { is_at_its_position, position, signs_along, value_at, values_of }
import ./zeros

// Whether they're on one circle, and the first has a point that's between the second's ends.
pub spec fn overlaps(s: Sweep, t: Sweep) -> Bool {
  is_same_circle(s.left_side(), t.left_side()) and any v: Pair { s.has(v) and t.passes(v) }
}

pub proof fn circles_share_each_point(s: Sweep, t: Sweep, v: Pair) {
  require s.is_arc(), t.is_arc(), circle_values(s, t).is_zero()
  claim (s.bearing(v).im == 0) == (t.bearing(v).im == 0)

  just_one_circle_gives_zero(s, t)
  left_side_value(s, v)
}

pub proof fn signs_decide_overlap(s: Sweep, t: Sweep) {
  require s.is_arc(), t.is_arc()
  claim overlaps(s, t)
    == (circle_values(s, t).is_zero() and signs_along(s, far_side(t)).is_ever_positive())

  just_one_circle_gives_zero(s, t)
  if circle_values(s, t).is_zero() {
    values.signs_decide_within(s, far_side(t))
    prove every v: Pair {
      (s.has(v) and t.passes(v)) == (s.has(v) and far_side(t).at(v) > 0)
    } by {
      far_side_value(t, v)
    }
  }
}

proof fn far_value_at(s: Sweep, t: Sweep, v: Pair) {
  require s.is_arc(), t.is_arc(), circle_values(s, t).is_zero(), t.has(v)

  spec n = position(s, v)
  claim (values_of(s, far_side(t)).at(n) == 0) == t.bearing(v).is_zero()
  claim s.at(n.x, n.y).is_like(v) and (n.x != 0 or n.y != 0)

  circles_share_each_point(s, t, v)
  is_at_its_position(s, v)
  value_at(s, far_side(t), n)
  like_sides(far_side(t), s.at(n.x, n.y), v)
  far_side_value(t, v)
}

// The second arc's ends are two different zeros.
proof fn far_side_is_crossed(s: Sweep, t: Sweep) {
  require s.is_arc(), t.is_arc(), circle_values(s, t).is_zero()
  claim values_of(s, far_side(t)).discriminant() > 0

  (p, m, n) = (values_of(s, far_side(t)), position(s, t.end), position(s, t.start))
  sweep.has_its_points(t)
  far_value_at(s, t, t.start)
  far_value_at(s, t, t.middle())
  far_value_at(s, t, t.end)
  alike_pairs(s.at(m.x, m.y), t.end, s.at(n.x, n.y), t.start)
  crossings.like_blends(s, m, n)
  zeros.one_zero_for_each_slope(p, m, n)
  zeros.signs_place_a_zero(p, m)
  zeros.signs_place_a_zero(p, n)
}

proof fn just_ends_are_shared(s: Sweep, t: Sweep, v: Pair) {
  require s.is_arc(), t.is_arc(), circle_values(s, t).is_zero(), s.has(v), t.has(v)
  require not signs_along(s, far_side(t)).is_ever_positive()
  claim v.is_like(s.start) or v.is_like(s.end)

  n = position(s, v)
  is_at_its_position(s, v)
  if n.x > 0 and n.y > 0 {
    far_side_is_crossed(s, t)
    zeros.zeros_are_at_the_ends(values_of(s, far_side(t)), n)
    value_at(s, far_side(t), n)
    like_sides(far_side(t), s.at(n.x, n.y), v)
    far_side_value(t, v)
  }

  sweep.bearing_at(s, n.x, n.y)
  sweep.like_points(s, s.at(n.x, n.y), v)
  sweep.zero_at_the_ends(s, v)
}

pub proof fn ends_are_all_that_is_shared(s: Sweep, t: Sweep, start: Pair, end: Pair, v: Pair) {
  require s.is_arc(),
    t.is_arc(),
    circle_values(s, t).is_zero(),
    s.start == start,
    s.end.is_like(end)
  require not signs_along(s, far_side(t)).is_ever_positive()
  claim (s.has(v) and t.has(v))
    == (t.has(start) and v.is_like(start) or t.has(end) and v.is_like(end))

  alike_pairs(v, v, s.end, end)
  if s.has(v) and t.has(v) { just_ends_are_shared(s, t, v) }
  if v.is_like(start) { sweep.like_points(t, v, start) }

  if v.is_like(end) { sweep.like_points(t, v, end) }
}

// The far side's signs at the ends say which of those the second arc has.
pub proof fn ends_in_order(s: Sweep, t: Sweep, start: Pair, end: Pair) {
  require s.is_arc(),
    t.is_arc(),
    circle_values(s, t).is_zero(),
    s.start == start,
    s.end.is_like(end)

  spec far = signs_along(s, far_side(t))
  claim is_before(s, start, end) and t.has(start) == (far.c >= 0) and t.has(end) == (far.a >= 0)

  sweep.has_its_points(s)
  sweep.like_points(t, s.end, end)
  circles_share_each_point(s, t, s.end)
  far_side_value(t, s.end)
  number.norm_is_positive(s.gap())
}
