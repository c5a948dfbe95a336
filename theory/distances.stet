// Why the way that two forms meet is the one that their distances and radii call for.

import ./euclid { Place, distance_by_pairs }
import ./hermitian { Hermitian, around, around_discriminant }
import ./meeting { meeting, pairing, without }
import ./number { Number, quarter_turn }
import ./pair { Pair }
import ./ratio { Ratio, sign_of }
import ./shapes { line_along }

// This is positive if two circles cross, negative if they're apart, and otherwise zero.
pub spec fn crossing_margin(h: Hermitian, g: Hermitian) -> Int {
  margin_of(h.discriminant(), g.discriminant(), pairing(h, g))
}

spec fn margin_of(first: Int, second: Int, paired: Int) -> Int {
  4 * first * second - paired * paired
}

proof fn margin_scales(j: Int, first: Int, k: Int, second: Int, paired: Int) {
  claim margin_of(j * j * first, k * k * second, j * k * paired)
    == (j * k) * (j * k) * margin_of(first, second, paired)
}

pub proof fn margin_decides(h: Hermitian, g: Hermitian) {
  require g.is_circle()
  claim (meeting(h, g) == :crossing) == (crossing_margin(h, g) > 0)
  claim (meeting(h, g) == :apart) == (crossing_margin(h, g) < 0)
  claim crossing_margin(g, h) == crossing_margin(h, g)

  prove without(h, g).discriminant() == g.discriminant() * crossing_margin(h, g)
}

// Circles of radius r and s, whose centers are d apart, cross if |r - s| < d < r + s. That's to say
// that (d² - r² - s²)² < 4r²s², which needs only the squares.
pub spec fn by_centers(a: Place, a_square: Ratio, b: Place, b_square: Ratio) -> Int {
  excess = a.distance_squared(b).sub(a_square).sub(b_square)
  Ratio { above: 4 }.mul(a_square).mul(b_square).sub(excess.mul(excess)).sign()
}

// A line crosses a circle if it's nearer to the center than the radius.
pub spec fn by_height(center: Place, square: Ratio, point: Place, direction: Place) -> Int {
  area = direction.cross(center.sub(point))
  base_squared = direction.x.mul(direction.x).add(direction.y.mul(direction.y))
  square.mul(base_squared).sub(area.mul(area)).sign()
}

// Two lines cross unless they're parallel, and are never apart, since both pass through infinity.
pub spec fn by_directions(a: Place, b: Place) -> Int {
  if a.cross(b).sign() == 0 { 0 } else { 1 }
}

proof fn pairing_of_rounds(u: Pair, r: Ratio, v: Pair, s: Ratio) {
  spec weight = u.bottom.norm() * v.bottom.norm()
  claim pairing(around(u, r.above, r.below), around(v, s.above, s.below))
    == weight * (r.above * s.below + s.above * r.below) - u.cross(v).norm() * r.below * s.below
}

// Here `product` stands for 4r²s², and `excess` for d² - r² - s².
proof fn slack_decides(h: Hermitian, g: Hermitian, product: Ratio, excess: Ratio, weight: Int) {
  require product.below > 0, weight > 0
  require excess == Ratio { above: -pairing(h, g), below: weight * product.below }
  require 4 * h.discriminant() * g.discriminant() == product.above * weight * weight * product.below

  spec slack = product.sub(excess.mul(excess))
  claim sign_of(crossing_margin(h, g)) == slack.sign()

  prove slack.above == product.below * crossing_margin(h, g)
}

proof fn rounds_by_numbers(
  h: Hermitian,
  r: Ratio,
  j: Int,
  g: Hermitian,
  s: Ratio,
  k: Int,
  excess: Ratio,
) {
  require r.below > 0, s.below > 0, j > 0, k > 0
  require h.discriminant() == j * j * r.above * r.below
  require g.discriminant() == k * k * s.above * s.below
  require excess == Ratio { above: -pairing(h, g), below: j * k * r.below * s.below }

  spec product = Ratio { above: 4 }.mul(r).mul(s)
  claim sign_of(crossing_margin(h, g)) == product.sub(excess.mul(excess)).sign()

  slack_decides(h, g, product, excess, j * k)
}

pub proof fn margin_of_rounds(a: Place, r: Ratio, b: Place, s: Ratio) {
  require a.is_valid(), b.is_valid(), r.below > 0, s.below > 0

  spec h = around(a.pair(), r.above, r.below)
  spec g = around(b.pair(), s.above, s.below)
  claim sign_of(crossing_margin(h, g)) == by_centers(a, r, b, s)

  (u, v) = (a.pair(), b.pair())
  around_discriminant(u, r.above, r.below)
  around_discriminant(v, s.above, s.below)
  pairing_of_rounds(u, r, v, s)
  distance_by_pairs(a, b)
  excess = a.distance_squared(b).sub(r).sub(s)
  rounds_by_numbers(h, r, u.bottom.norm(), g, s, v.bottom.norm(), excess)
}

proof fn line_discriminant(p: Pair, direction: Number) {
  claim line_along(p, direction).discriminant()
    == p.bottom.norm() * p.bottom.norm() * direction.norm()
}

proof fn pairing_with_line(u: Pair, r: Ratio, p: Pair, direction: Number) {
  require u.bottom.im == 0, p.bottom.im == 0
  claim pairing(around(u, r.above, r.below), line_along(p, direction))
    == -2 * r.below * quarter_turn(direction).dot(u.cross(p)) * u.bottom.re * p.bottom.re
}

proof fn area_by_pairs(center: Place, point: Place, direction: Place) {
  spec area = direction.cross(center.sub(point))
  claim area.above == quarter_turn(direction.pair().top).dot(center.pair().cross(point.pair()))
  claim area.below == direction.pair().bottom.re * center.pair().bottom.re * point.pair().bottom.re
}

proof fn line_by_numbers(
  h: Hermitian,
  r: Ratio,
  j: Int,
  g: Hermitian,
  k: Int,
  base: Ratio,
  n: Int,
  area: Ratio,
) {
  require r.below > 0, j > 0, k > 0, n > 0, base.below == n * n, area.below == n * j * k
  require h.discriminant() == (j * j) * (j * j) * r.above * r.below
  require g.discriminant() == (k * k) * (k * k) * base.above
  require pairing(h, g) == -2 * r.below * area.above * j * k

  spec slack = r.mul(base).sub(area.mul(area))
  claim sign_of(crossing_margin(h, g)) == slack.sign()

  core = r.above * base.above * j * j * k * k - area.above * area.above * r.below
  prove slack.above == (n * n) * core
  prove crossing_margin(h, g) == (4 * r.below * j * j * k * k) * core
  prove slack.below > 0
  ratio.sign_of_multiple(core, n * n)
  ratio.sign_of_multiple(core, 4 * r.below * j * j * k * k)
}

pub proof fn margin_of_round_and_line(center: Place, r: Ratio, point: Place, direction: Place) {
  require center.is_valid(), point.is_valid(), direction.is_valid(), r.below > 0

  spec h = around(center.pair(), r.above, r.below)
  spec g = line_along(point.pair(), direction.pair().top)
  claim sign_of(crossing_margin(h, g)) == by_height(center, r, point, direction)

  (u, p, arrow) = (center.pair(), point.pair(), direction.pair())
  base = direction.x.mul(direction.x).add(direction.y.mul(direction.y))
  around_discriminant(u, r.above, r.below)
  line_discriminant(p, arrow.top)
  pairing_with_line(u, r, p, arrow.top)
  area_by_pairs(center, point, direction)
  prove base.above == arrow.top.norm()
  line_by_numbers(
    h,
    r,
    u.bottom.re,
    g,
    p.bottom.re,
    base,
    arrow.bottom.re,
    direction.cross(center.sub(point)),
  )
}

proof fn pairing_of_lines(p: Pair, a: Number, q: Pair, b: Number) {
  claim pairing(line_along(p, a), line_along(q, b))
    == 2 * p.bottom.norm() * q.bottom.norm() * a.dot(b)
}

proof fn lines_by_numbers(j: Int, a: Number, k: Int, b: Number) {
  require j > 0, k > 0

  spec found = margin_of(j * j * a.norm(), k * k * b.norm(), 2 * j * k * a.dot(b))
  spec area = quarter_turn(a).dot(b)
  claim sign_of(found) == if area == 0 { 0 } else { 1 }

  prove a.norm() * b.norm() - a.dot(b) * a.dot(b) == area * area
  margin_scales(j, a.norm(), k, b.norm(), 2 * a.dot(b))
}

pub proof fn margin_of_lines(p: Place, a: Place, q: Place, b: Place) {
  require p.is_valid(), a.is_valid(), q.is_valid(), b.is_valid()
  claim sign_of(
    crossing_margin(line_along(p.pair(), a.pair().top), line_along(q.pair(), b.pair().top))
  ) == by_directions(a, b)

  (u, v) = (p.pair(), q.pair())

  // The margin is made of both discriminants and the pairing.
  line_discriminant(u, a.pair().top)
  line_discriminant(v, b.pair().top)
  pairing_of_lines(u, a.pair().top, v, b.pair().top)
  lines_by_numbers(u.bottom.norm(), a.pair().top, v.bottom.norm(), b.pair().top)
  prove a.cross(b).above == quarter_turn(a.pair().top).dot(b.pair().top)
  prove a.cross(b).below > 0
}
