// The textbook's formulas, in the arithmetic of quotients, and why the matrices agree with them.

import ./hermitian { Hermitian, around }
import ./linear { Linear }
import ./meeting { is_same_circle, pairing }
import ./number { Number }
import ./pair { Pair }
import ./ratio { Ratio }
import ./shapes { line_along }

pub spec fn plus(u: Pair, v: Pair) -> Pair {
  Pair { top: u.top.mul(v.bottom).add(v.top.mul(u.bottom)), bottom: u.bottom.mul(v.bottom) }
}

spec fn minus(u: Pair, v: Pair) -> Pair { plus(u, Pair { top: v.top.neg(), bottom: v.bottom }) }

pub spec fn times(u: Pair, v: Pair) -> Pair {
  Pair { top: u.top.mul(v.top), bottom: u.bottom.mul(v.bottom) }
}

pub spec fn over(u: Pair, v: Pair) -> Pair { times(u, Pair { top: v.bottom, bottom: v.top }) }

// center + radius²/conj(z - center), which swaps the center and infinity.
pub spec fn inverted(z: Pair, center: Pair, radius_squared: Ratio) -> Pair {
  opaque
  square = Pair {
    top: Number { re: radius_squared.above },
    bottom: Number { re: radius_squared.below },
  }

  plus(center, over(square, minus(z, center).conjugate()))
}

// point + conj(z - point) × direction/conj(direction), which leaves infinity in place.
pub spec fn flipped(z: Pair, point: Pair, direction: Number) -> Pair {
  opaque
  turn = Pair { top: direction, bottom: direction.conjugate() }
  plus(point, times(minus(z, point).conjugate(), turn))
}

pub proof fn reflector_inverts(z: Pair, center: Pair, square: Ratio) {
  claim around(center, square.above, square.below).reflector().apply(z.conjugate())
    == inverted(z, center, square)
}

pub proof fn reflector_flips(z: Pair, point: Pair, direction: Number) {
  claim line_along(point, direction).reflector().apply(z.conjugate())
    == flipped(z, point, direction).scale(Number { re: 0, im: -1 })

  (offset, weight) = (point.top.mul(point.bottom.conjugate()), point.bottom.norm())
  flipped_is_linear(z, point, direction)
  flip_is_a_reflector(offset, weight, direction, z.conjugate())
}

spec fn flip(offset: Number, weight: Int, direction: Number) -> Linear {
  Linear {
    a: direction.scale(weight),
    b: offset.mul(direction.conjugate()).sub(offset.conjugate().mul(direction)),
    c: Number { re: 0 },
    d: direction.conjugate().scale(weight),
  }
}

proof fn flipped_is_linear(z: Pair, point: Pair, direction: Number) {
  spec m = flip(point.top.mul(point.bottom.conjugate()), point.bottom.norm(), direction)
  claim flipped(z, point, direction).top == m.apply(z.conjugate()).top
  claim flipped(z, point, direction).bottom == m.apply(z.conjugate()).bottom
}

proof fn flip_is_a_reflector(offset: Number, weight: Int, direction: Number, v: Pair) {
  spec normal = number.quarter_turn(direction)
  spec h = Hermitian { a: 0, b: normal.scale(weight), c: -2 * normal.dot(offset) }
  claim h.reflector().apply(v)
    == flip(offset, weight, direction).apply(v).scale(Number { re: 0, im: -1 })
}

pub proof fn same_circles_reflect_alike(h: Hermitian, g: Hermitian) {
  require h.is_circle(), is_same_circle(h, g)
  claim h.reflector().acts_like(g.reflector())

  meeting.same_circles_meet_so(h, g)
  meeting.same_is_a_multiple(h, g)
  reflectors_in_proportion(h, 2 * g.discriminant(), g, pairing(h, g))
}

proof fn reflectors_in_proportion(h: Hermitian, j: Int, g: Hermitian, k: Int) {
  require h.scale(j) == g.scale(k), j != 0, k != 0, g.is_circle()
  claim h.reflector().acts_like(g.reflector())

  linear.multiples_act_alike(h.reflector(), Number { re: j }, g.reflector(), Number { re: k })
}
