// Why a parabola has one zero for each slope, and why its signs say where those are.

import ./parabola { Blend, Parabola, Signs }
import ./ratio { sign_of }
import ./roots { is_floor_root }

pub spec fn is_zero_of(p: Parabola, n: Blend) -> Bool {
  not p.is_zero() and (n.x != 0 or n.y != 0) and p.at(n) == 0
}

// How fast the values change as x/y grows.
pub spec fn slant(p: Parabola, n: Blend) -> Int {
  opaque
  n.y * (2 * p.a * n.x + p.b * n.y) - n.x * (p.b * n.x + 2 * p.c * n.y)
}

pub spec fn slope_of(p: Parabola, n: Blend) -> Int { sign_of(slant(p, n)) }

pub spec fn length(n: Blend) -> Int { n.x * n.x + n.y * n.y }

// This is negative if the first x/y is less than the second, and zero if they're equal.
pub spec fn compare(m: Blend, n: Blend) -> Int { m.x * n.y - n.x * m.y }

pub spec fn has_slope(signs: Signs, slope: Int) -> Bool {
  if slope == 0 { signs.discriminant == 0 } else { signs.discriminant > 0 and slope * slope == 1 }
}

pub spec fn has_zero(signs: Signs, slope: Int) -> Bool {
  if slope == 0 { return signs.b == 0 or signs.a != signs.b }
  if signs.b == slope { signs.c != slope } else { signs.a != -slope }
}

pub spec fn first_slope(signs: Signs) -> Int {
  if signs.b > 0 { 1 } else { -1 }
}

proof fn slant_at_a_zero(p: Parabola, n: Blend) {
  require is_zero_of(p, n)
  claim length(n) * (2 * p.a * n.x + p.b * n.y) == slant(p, n) * n.y
  claim length(n) * (p.b * n.x + 2 * p.c * n.y) == -slant(p, n) * n.x
  claim slant(p, n) * slant(p, n) == p.discriminant() * length(n) * length(n) and length(n) > 0
}

pub proof fn signs_place_a_zero(p: Parabola, n: Blend) {
  require is_zero_of(p, n)
  claim has_slope(p.signs(), slope_of(p, n))
  claim has_zero(p.signs(), slope_of(p, n)) == (n.x * n.y >= 0)

  (k, r) = (length(n), slant(p, n))
  slant_at_a_zero(p, n)
  parabola.scaled_signs(p, k)
  place_by_signs(p.scale(k), r, n)
}

proof fn place_by_signs(p: Parabola, r: Int, n: Blend) {
  require not p.is_zero(), n.x != 0 or n.y != 0
  require 2 * p.a * n.x == (r - p.b) * n.y, 2 * p.c * n.y == -(r + p.b) * n.x
  claim has_zero(p.signs(), sign_of(r)) == (n.x * n.y >= 0)
}

spec fn joint(p: Parabola, m: Blend, n: Blend) -> Int {
  n.x * (2 * p.a * m.x + p.b * m.y) + n.y * (p.b * m.x + 2 * p.c * m.y)
}

proof fn joint_at_a_zero(p: Parabola, m: Blend, n: Blend) {
  require is_zero_of(p, m)
  claim length(m) * joint(p, m, n) == -slant(p, m) * compare(m, n) and length(m) > 0
}

pub proof fn one_zero_for_each_slope(p: Parabola, m: Blend, n: Blend) {
  require is_zero_of(p, m), is_zero_of(p, n)
  claim (slope_of(p, m) == slope_of(p, n)) == (compare(m, n) == 0)

  (gap, both) = (compare(m, n), joint(p, m, n))
  joint_at_a_zero(p, m, n)
  joint_at_a_zero(p, n, m)
  if gap == 0 { equal_places_share_a_slope(p, m, n) }
  if slant(p, m) == 0 and slant(p, n) == 0 { one_level_zero(p, m, n) }
}

proof fn equal_places_share_a_slope(p: Parabola, m: Blend, n: Blend) {
  require compare(m, n) == 0, length(m) > 0, length(n) > 0
  claim slope_of(p, m) == slope_of(p, n)

  prove slant(p, m) * length(n) - slant(p, n) * length(m)
    == 2 * compare(m, n) * ((p.a - p.c) * (m.y * n.y - m.x * n.x) - p.b * (m.x * n.y + n.x * m.y))
}

proof fn one_level_zero(p: Parabola, m: Blend, n: Blend) {
  require is_zero_of(p, m), is_zero_of(p, n), slant(p, m) == 0, slant(p, n) == 0
  claim compare(m, n) == 0

  slant_at_a_zero(p, m)
  slant_at_a_zero(p, n)
  prove 2 * p.a * m.x + p.b * m.y == 0 and p.b * m.x + 2 * p.c * m.y == 0
  prove 2 * p.a * n.x + p.b * n.y == 0 and p.b * n.x + 2 * p.c * n.y == 0
}

pub proof fn zeros_in_order(p: Parabola, m: Blend, n: Blend) {
  require is_zero_of(p, m), is_zero_of(p, n), m.x >= 0, m.y >= 0, n.x >= 0, n.y >= 0
  require slope_of(p, m) == first_slope(p.signs()), slope_of(p, n) == -first_slope(p.signs())
  claim compare(m, n) < 0

  (gap, both, sum) = (compare(m, n), joint(p, m, n), m.x * n.y + n.x * m.y)
  one_zero_for_each_slope(p, m, n)
  joint_at_a_zero(p, m, n)
  prove both * sum - p.b * (gap * gap) == 2 * n.x * n.y * p.at(m) + 2 * m.x * m.y * p.at(n)
  ratio.signs_of_products(both, sum, p.b, gap * gap)
}

pub proof fn roots_give_zeros(p: Parabola, root: Int, n: Blend) {
  require root * root == p.discriminant(), not p.is_zero(), n.x != 0 or n.y != 0
  require n == Blend { x: root - p.b, y: 2 * p.a } or n == Blend { x: -2 * p.c, y: root + p.b }
  claim is_zero_of(p, n) and slope_of(p, n) == sign_of(root)

  prove slant(p, n) == root * length(n) and length(n) > 0
}

// Whether its zeros are irrational.
pub spec fn has_no_whole_zero(p: Parabola) -> Bool {
  p.discriminant() > 0 and every n: Blend { not is_zero_of(p, n) }
}

pub proof fn no_root_no_zero(p: Parabola, root: Int) {
  require is_floor_root(root, p.discriminant()), root * root != p.discriminant()
  claim has_no_whole_zero(p)

  prove every n: Blend { not is_zero_of(p, n) } by {
    if is_zero_of(p, n) {
      roots.floor_root_finds_a_fraction(root, p.discriminant(), slant(p, n), length(n))
    }
  }
}

pub proof fn multiples_share_zeros(p: Parabola, factor: Int) {
  require factor > 0, has_no_whole_zero(p.scale(factor))
  claim has_no_whole_zero(p)

  parabola.scaled_signs(p, factor)
}

// Values that are never positive can only touch zero between the ends.
pub proof fn zeros_are_at_the_ends(p: Parabola, n: Blend) {
  require not p.signs().is_ever_positive(), p.discriminant() > 0, n.x > 0, n.y > 0
  claim p.at(n) < 0

  // No term is positive, and they aren't all zero.
  prove p.b <= 0 and not p.is_zero()
}
