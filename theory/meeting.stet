// How two circles meet, and why no map changes that.

import ./hermitian { Hermitian, discriminant_after, scaled_discriminant, value_after }
import ./linear { Linear }
import ./pair { Pair, Triple }

// The twin of the code's `Contact`, without its point.
pub spec type Meeting = apart | touching | crossing | same

// Returns j × h - k × g.
pub spec fn combination(h: Hermitian, j: Int, g: Hermitian, k: Int) -> Hermitian {
  opaque
  Hermitian { a: h.a * j - g.a * k, b: h.b.scale(j).sub(g.b.scale(k)), c: h.c * j - g.c * k }
}

// A multiple of the cosine of the angle between two circles.
pub spec fn pairing(h: Hermitian, g: Hermitian) -> Int {
  opaque
  2 * h.b.dot(g.b) - h.a * g.c - h.c * g.a
}

// Returns h less its part along g, which is zero wherever both are. See `Form.without`.
pub spec fn without(h: Hermitian, g: Hermitian) -> Hermitian {
  combination(h, 2 * g.discriminant(), g, pairing(h, g))
}

pub spec fn meeting_of(difference: Hermitian) -> Meeting {
  if difference.is_zero() { return :same }
  if difference.discriminant() < 0 {
    :apart
  } else if difference.discriminant() == 0 {
    :touching
  } else {
    :crossing
  }
}

pub spec fn meeting(h: Hermitian, g: Hermitian) -> Meeting {
  opaque
  meeting_of(without(h, g))
}

proof fn scaled_difference(h: Hermitian, k: Int) {
  require k != 0
  claim meeting_of(h.scale(k)) == meeting_of(h)

  scaled_discriminant(h, k)
}

pub proof fn scaled_meeting(h: Hermitian, k: Int, g: Hermitian) {
  require k != 0
  claim meeting(h.scale(k), g) == meeting(h, g) and meeting(g, h.scale(k)) == meeting(g, h)

  scaled_first(h, k, g)
  scaled_second(g, h, k)
  scaled_difference(without(h, g), k)
  scaled_difference(without(g, h), k * k)
}

proof fn scaled_first(h: Hermitian, k: Int, g: Hermitian) {
  claim without(h.scale(k), g) == without(h, g).scale(k)
}

proof fn scaled_second(h: Hermitian, g: Hermitian, k: Int) {
  claim without(h, g.scale(k)) == without(h, g).scale(k * k)

  scaled_discriminant(g, k)
  scaled_pairing(h, g, k)
  combination_with_multiple(h, 2 * g.discriminant(), g, pairing(h, g), k)
}

proof fn scaled_pairing(h: Hermitian, g: Hermitian, k: Int) {
  claim pairing(h, g.scale(k)) == k * pairing(h, g)
}

proof fn combination_with_multiple(h: Hermitian, j: Int, g: Hermitian, k: Int, n: Int) {
  claim combination(h, n * n * j, g.scale(n), n * k) == combination(h, j, g, k).scale(n * n)
}

pub proof fn conjugate_meeting(h: Hermitian, g: Hermitian) {
  claim meeting(h.conjugate(), g.conjugate()) == meeting(h, g)

  prove without(h.conjugate(), g.conjugate()) == without(h, g).conjugate()
  prove without(h, g).conjugate().discriminant() == without(h, g).discriminant()
}

pub proof fn combination_value(h: Hermitian, j: Int, g: Hermitian, k: Int, v: Pair) {
  claim combination(h, j, g, k).at(v) == j * h.at(v) - k * g.at(v)
}

proof fn combination_after(h: Hermitian, j: Int, g: Hermitian, k: Int, m: Linear) {
  claim combination(h, j, g, k).after(m) == combination(h.after(m), j, g.after(m), k)

  prove every v: Pair {
    combination(h, j, g, k).after(m).at(v) == combination(h.after(m), j, g.after(m), k).at(v)
  } by {
    value_after(h, m, v)
    combination_value(h, j, g, k, m.apply(v))
  }

  hermitian.values_decide(
    combination(h, j, g, k).after(m),
    combination(h.after(m), j, g.after(m), k),
  )
}

proof fn pairing_by_discriminants(h: Hermitian, g: Hermitian) {
  claim pairing(h, g)
    == combination(h, 1, g, -1).discriminant() - h.discriminant() - g.discriminant()
}

proof fn pairing_after(h: Hermitian, g: Hermitian, m: Linear, n: Int) {
  require n == m.determinant().norm()
  claim pairing(h.after(m), g.after(m)) == n * pairing(h, g)

  pairing_by_discriminants(h, g)
  pairing_by_discriminants(h.after(m), g.after(m))
  combination_after(h, 1, g, -1, m)
  discriminant_after(h, m)
  discriminant_after(g, m)
  discriminant_after(combination(h, 1, g, -1), m)
}

proof fn scaled_combination(h: Hermitian, j: Int, g: Hermitian, k: Int, n: Int) {
  claim combination(h, n * j, g, n * k) == combination(h, j, g, k).scale(n)
}

proof fn without_after(h: Hermitian, g: Hermitian, m: Linear, n: Int) {
  require n == m.determinant().norm()
  claim without(h.after(m), g.after(m)) == without(h, g).after(m).scale(n)

  pairing_after(h, g, m, n)
  discriminant_after(g, m)
  combination_after(h, 2 * g.discriminant(), g, pairing(h, g), m)
  scaled_combination(h.after(m), 2 * g.discriminant(), g.after(m), pairing(h, g), n)
}

proof fn zero_after(h: Hermitian, m: Linear) {
  claim if h.is_zero() { h.after(m).is_zero() }
}

proof fn value_from_after(h: Hermitian, m: Linear, v: Pair) {
  require m.is_invertible(), h.after(m).is_zero(), not v.is_zero()
  claim h.at(v) == 0

  linear.adjugate_undoes(m.adjugate(), v)
  value_after(h, m, m.adjugate().apply(v))
  hermitian.like_sides(h, m.apply(m.adjugate().apply(v)), v)
}

proof fn only_zero_after(h: Hermitian, m: Linear) {
  require m.is_invertible(), h.after(m).is_zero()
  claim h.is_zero()

  prove every v: Pair { h.at(v) == h.after(m).at(v) } by {
    if not v.is_zero() { value_from_after(h, m, v) }
  }

  hermitian.values_decide(h, h.after(m))
}

proof fn difference_after(h: Hermitian, m: Linear, n: Int) {
  require m.is_invertible(), n == m.determinant().norm(), n > 0
  claim meeting_of(h.after(m)) == meeting_of(h)

  discriminant_after(h, m)
  zero_after(h, m)
  if h.after(m).is_zero() { only_zero_after(h, m) }
}

pub proof fn meeting_after(h: Hermitian, g: Hermitian, m: Linear) {
  require m.is_invertible()
  claim meeting(h.after(m), g.after(m)) == meeting(h, g)

  n = m.determinant().norm()
  without_after(h, g, m, n)
  scaled_difference(without(h, g).after(m), n)
  difference_after(without(h, g), m, n)
}

// Whether the two have the same points, and meet every other circle in the same way.
pub spec fn is_same_circle(h: Hermitian, g: Hermitian) -> Bool {
  h.is_circle() == g.is_circle()
    and (every v: Pair { (h.at(v) == 0) == (g.at(v) == 0) })
    and every f: Hermitian {
      meeting(h, f) == meeting(g, f) and meeting(f, h) == meeting(f, g)
    }
}

pub spec fn is_same_disk(h: Hermitian, g: Hermitian) -> Bool {
  is_same_circle(h, g) and every v: Pair { h.side(v) == g.side(v) }
}

pub proof fn multiples_are_the_same(h: Hermitian, k: Int) {
  require k != 0
  claim is_same_circle(h, h.scale(k))
  claim k < 0 or is_same_disk(h, h.scale(k))

  prove every v: Pair {
    h.scale(k).side(v) == if k > 0 { h.side(v) } else { -h.side(v) }
  } by {
    hermitian.scaled_value(h, k, v)
  }

  prove every f: Hermitian {
    meeting(h, f) == meeting(h.scale(k), f) and meeting(f, h) == meeting(f, h.scale(k))
  } by {
    scaled_meeting(h, k, f)
  }
}

// Circles that are said to be the same are in proportion.
pub proof fn same_is_a_multiple(h: Hermitian, g: Hermitian) {
  require h.is_circle(), g.is_circle(), meeting(h, g) == :same
  claim h.scale(2 * g.discriminant()) == g.scale(pairing(h, g)) and pairing(h, g) != 0
  claim is_same_circle(h, g)
  claim pairing(h, g) < 0 or is_same_disk(h, g)

  prove h.scale(2 * g.discriminant()) == g.scale(pairing(h, g))

  multiples_are_the_same(h, 2 * g.discriminant())
  multiples_are_the_same(g, pairing(h, g))
}

pub proof fn same_circles_meet_so(h: Hermitian, g: Hermitian) {
  require is_same_circle(h, g)
  claim meeting(h, g) == :same

  prove meeting(g, g) == :same
}

pub proof fn multiples_meet_so(h: Hermitian, j: Int, g: Hermitian, k: Int) {
  require h.scale(j) == g.scale(k), j != 0, k != 0
  claim meeting(h, g) == :same

  scaled_meeting(h, j, g)
  scaled_meeting(g, k, g)
  prove meeting(g, g) == :same
}

// Two disks with one edge are the same if they agree about one point that's off it.
pub proof fn one_side_decides(h: Hermitian, g: Hermitian, v: Pair) {
  require g.is_circle(), is_same_circle(h, g), h.side(v) == g.side(v), g.side(v) != 0
  claim is_same_disk(h, g) and pairing(h, g) > 0

  same_circles_meet_so(h, g)
  same_is_a_multiple(h, g)
  hermitian.scaled_value(h, 2 * g.discriminant(), v)
  hermitian.scaled_value(g, pairing(h, g), v)
}

// Seen with the three points at 0, 1 and infinity, both circles are the x axis.
pub proof fn three_points_make_one_circle(h: Hermitian, g: Hermitian, p: Pair, q: Pair, r: Pair) {
  require Triple { p, q, r }.is_distinct()
  require h.at(p) == 0, h.at(q) == 0, h.at(r) == 0, g.at(p) == 0, g.at(q) == 0, g.at(r) == 0
  claim meeting(h, g) == :same

  m = linear.basis_to(p, q, r)
  linear.basis_reaches_its_points(p, q, r)
  is_the_axis(h, m, p, q, r)
  axes_are_the_same(h.after(m), g.after(m))
  meeting_after(h, g, m)
}

spec fn is_x_axis(h: Hermitian) -> Bool { h.a == 0 and h.b.re == 0 and h.c == 0 }

proof fn is_the_axis(h: Hermitian, m: Linear, p: Pair, q: Pair, r: Pair) {
  require h.at(p) == 0, h.at(q) == 0, h.at(r) == 0
  require m.apply(pair.zero()).is_like(p), m.apply(pair.one()).is_like(q)
  require m.apply(pair.infinity()).is_like(r)
  claim is_x_axis(h.after(m))

  hermitian.like_sides(h, m.apply(pair.zero()), p)
  hermitian.like_sides(h, m.apply(pair.one()), q)
  hermitian.like_sides(h, m.apply(pair.infinity()), r)
  value_after(h, m, pair.zero())
  value_after(h, m, pair.one())
  value_after(h, m, pair.infinity())
  hermitian.values_on_basis(h.after(m))
}

proof fn axes_are_the_same(h: Hermitian, g: Hermitian) {
  require is_x_axis(h), is_x_axis(g)
  claim meeting(h, g) == :same
}
