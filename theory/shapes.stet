// Why a form has the center and radius, or the point and direction, that are read from it.

import ./euclid { Place, around_like_centers, around_like_radii }
import ./hermitian { Hermitian, around }
import ./meeting { is_same_circle, multiples_are_the_same, pairing }
import ./number { Number, quarter_turn }
import ./pair { Pair }
import ./ratio { Ratio }

pub spec fn center_of(h: Hermitian) -> Pair { Pair { top: h.b.neg(), bottom: Number { re: h.a } } }

pub spec fn radius_squared_of(h: Hermitian) -> Ratio {
  Ratio { above: h.discriminant(), below: h.a * h.a }
}

pub proof fn is_around_its_center(h: Hermitian, center: Pair, square: Ratio) {
  require h.is_circle(), h.a != 0, center.is_like(center_of(h))
  require square.is_like(radius_squared_of(h)), square.below > 0
  claim is_same_circle(h, around(center, square.above, square.below)) and square.above > 0

  exact = radius_squared_of(h)
  prove around(center_of(h), exact.above, exact.below) == h.scale(h.a * h.a * h.a)
  multiples_are_the_same(h, h.a * h.a * h.a)
  around_like_centers(center, center_of(h), square.above, square.below)
  around_like_radii(center_of(h), square, exact)
}

proof fn multiples_share_a_center(h: Hermitian, j: Int, g: Hermitian, k: Int) {
  require h.scale(j) == g.scale(k), j != 0, k != 0, g.a != 0
  claim h.a != 0 and center_of(h).is_like(center_of(g))
  claim radius_squared_of(h).is_like(radius_squared_of(g))

  prove (h.b.re * g.a - g.b.re * h.a) * j == 0 and (h.b.im * g.a - g.b.im * h.a) * j == 0

  squares_in_proportion(h.discriminant(), h.a, j, g.discriminant(), g.a, k)
}

proof fn squares_in_proportion(d: Int, a: Int, j: Int, e: Int, b: Int, k: Int) {
  require j * j * d == k * k * e, a * j == b * k, j != 0
  claim d * (b * b) == e * (a * a)
}

pub proof fn has_one_center(h: Hermitian, center: Pair, square: Ratio) {
  require not center.bottom.is_zero(), square.below > 0, h.is_circle()
  require is_same_circle(h, around(center, square.above, square.below))
  claim h.a != 0 and center_of(h).is_like(center) and radius_squared_of(h).is_like(square)

  g = around(center, square.above, square.below)
  meeting.same_circles_meet_so(h, g)
  meeting.same_is_a_multiple(h, g)
  multiples_share_a_center(h, 2 * g.discriminant(), g, pairing(h, g))
  pair.like_chain(center_of(h), center_of(g), center)
}

// The line through a point in a direction.
pub spec fn line_along(point: Pair, direction: Number) -> Hermitian {
  normal = quarter_turn(direction)
  offset = point.top.mul(point.bottom.conjugate())
  Hermitian { a: 0, b: normal.scale(point.bottom.norm()), c: -2 * normal.dot(offset) }
}

proof fn normals_are_parallel(b: Number, direction: Number, q: Number) {
  require b.dot(direction) == 0, not b.is_zero(), not direction.is_zero()

  spec n = quarter_turn(direction)
  claim n.scale(b.norm()) == b.scale(b.dot(n)) and b.dot(n) != 0
  claim n.dot(q) * b.norm() == b.dot(q) * b.dot(n)
}

pub proof fn is_along_its_direction(h: Hermitian, point: Pair, direction: Number) {
  require h.is_circle(), h.a == 0, h.at(point) == 0, h.b.dot(direction) == 0
  require not point.bottom.is_zero(), not direction.is_zero()
  claim is_same_circle(h, line_along(point, direction))

  (offset, weight) = (point.top.mul(point.bottom.conjugate()), point.bottom.norm())
  normals_are_parallel(h.b, direction, offset)
  factor = h.b.dot(quarter_turn(direction)) * weight
  prove h.scale(factor) == line_along(point, direction).scale(h.b.norm())
  multiples_are_the_same(h, factor)
  multiples_are_the_same(line_along(point, direction), h.b.norm())
}

pub spec fn nearest_of(h: Hermitian) -> Pair {
  Pair { top: h.b.scale(h.c), bottom: Number { re: h.b.norm() * -2 } }
}

pub proof fn nearest_is_on_the_line(h: Hermitian, nearest: Pair) {
  require h.a == 0, nearest.is_like(nearest_of(h))
  claim h.at(nearest) == 0

  prove h.at(nearest_of(h)) == 0

  hermitian.like_sides(h, nearest, nearest_of(h))
}

// A direction that's at right angles to a quotient's top is so however the quotient is written.
pub proof fn stays_at_right_angles(u: Pair, v: Pair, n: Number) {
  require u.is_like(v), u.bottom.im == 0, v.bottom.im == 0, v.bottom.re != 0, v.top.dot(n) == 0
  claim u.top.dot(n) == 0
}

pub proof fn line_measures_offset(point: Place, direction: Place, place: Place) {
  require point.is_valid(), direction.is_valid(), place.is_valid()
  claim (line_along(point.pair(), direction.pair().top).at(place.pair()) == 0)
    == (direction.cross(place.sub(point)).above == 0)

  (p, v, gap) = (point.pair(), place.pair(), place.sub(point))
  line_value(p, direction.pair().top, v)
  prove gap.pair().top == v.cross(p)
  prove direction.cross(gap).above == quarter_turn(direction.pair().top).dot(gap.pair().top)
  prove p.bottom.re * v.bottom.re > 0
}

proof fn line_value(p: Pair, direction: Number, v: Pair) {
  require p.bottom.im == 0, v.bottom.im == 0
  claim line_along(p, direction).at(v)
    == 2 * quarter_turn(direction).dot(v.cross(p)) * (p.bottom.re * v.bottom.re)
}
