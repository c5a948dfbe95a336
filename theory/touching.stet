// Why circles that are said to touch share just one point, and those said to be apart share none.

import ./hermitian { Hermitian }
import ./meeting { combination_value, meeting, pairing, without }
import ./number { Number, norm_is_positive }
import ./pair { Pair }

pub spec fn only_zero(d: Hermitian) -> Pair {
  if d.a == 0 { pair.infinity() } else { Pair { top: d.b.neg(), bottom: Number { re: d.a } } }
}

proof fn complete_the_square(d: Hermitian, v: Pair) {
  claim d.a * d.at(v)
    == v.top.scale(d.a).add(d.b.mul(v.bottom)).norm() - d.discriminant() * v.bottom.norm()
}

proof fn value_at_only_zero(d: Hermitian, g: Hermitian) {
  require d.discriminant() == 0, not d.is_zero(), pairing(d, g) == 0
  claim g.at(only_zero(d)) == 0
}

proof fn no_other_zero(d: Hermitian, v: Pair) {
  require d.discriminant() <= 0, not d.is_zero(), d.at(v) == 0, not v.is_zero()
  claim d.discriminant() == 0 and v.is_like(only_zero(d))

  offset = v.top.scale(d.a).add(d.b.mul(v.bottom))
  complete_the_square(d, v)
  norm_is_positive(v.bottom)

  // Two terms that can't be negative add up to zero, so each is zero.
  if d.a != 0 { prove offset.is_zero() }
}

pub proof fn touching_point_is_shared(h: Hermitian, g: Hermitian) {
  require g.is_circle(), meeting(h, g) == :touching
  claim h.at(only_zero(without(h, g))) == 0 and g.at(only_zero(without(h, g))) == 0

  d = without(h, g)

  // Taking out the part along g has left d orthogonal to it, which is what puts d's zero on g.
  prove pairing(d, g) == 0
  value_at_only_zero(d, g)
  value_at_only_zero(d, d)
  combination_value(h, 2 * g.discriminant(), g, pairing(h, g), only_zero(d))
}

pub proof fn no_other_point_is_shared(h: Hermitian, g: Hermitian, v: Pair) {
  require h.at(v) == 0, g.at(v) == 0, not v.is_zero()
  claim meeting(h, g) != :apart
  claim if meeting(h, g) == :touching { v.is_like(only_zero(without(h, g))) }

  combination_value(h, 2 * g.discriminant(), g, pairing(h, g), v)
  if without(h, g).discriminant() <= 0 and not without(h, g).is_zero() {
    no_other_zero(without(h, g), v)
  }
}
