// Why a reflection's circle can be read from its matrix.

import ./hermitian { Hermitian }
import ./kinds { twice, twice_cannot_spiral }
import ./linear { Linear, multiples_act_alike }
import ./motion { Motion }
import ./number { Number }
import ./proportion

pub spec fn is_reflection(m: Linear) -> Bool {
  m.is_invertible() and twice(m).is_scalar() and twice(m).a.re > 0
}

pub proof fn what_a_kind_tells(f: Motion) {
  require f.is_invertible()
  claim kinds.is_direct(kinds.kind_of(f)) != f.is_mirrored
  claim if kinds.kind_of(f) == :reflection { is_reflection(f.linear) }
}

// Reads a circle's form back from the matrix of the reflection in it.
pub spec fn form_in(m: Linear) -> Hermitian {
  Hermitian { a: m.c.re * 2, b: m.d.conjugate().sub(m.a), c: m.b.re * -2 }
}

pub spec fn turned(m: Linear) -> Linear { m.scale(Number { re: 0, im: 1 }) }

proof fn discriminant_in(m: Linear) {
  claim form_in(m).discriminant() == twice(m).trace().re - 2 * m.determinant().re
}

proof fn reflector_in(m: Linear) {
  require twice(m).is_scalar(), twice(m).a.im == 0

  spec square = twice(m).a
  claim form_in(m).reflector().scale(square) == m.scale(square.sub(m.determinant().conjugate()))

  linear.times_adjugate(m.conjugate(), m.adjugate())
  read_by_adjugate(m, m.determinant(), square)
}

proof fn read_by_adjugate(m: Linear, k: Number, square: Number) {
  require m.conjugate().scale(k) == m.adjugate().scale(square), square.im == 0
  claim form_in(m).reflector().scale(square) == m.scale(square.sub(k.conjugate()))

  // Each entry is paired with the adjugate's.
  read_one_entry(m.a, m.d, k, square)
  read_one_entry(m.b, m.b.neg(), k, square)
  read_one_entry(m.c, m.c.neg(), k, square)
  read_one_entry(m.d, m.a, k, square)
}

proof fn read_one_entry(x: Number, y: Number, k: Number, square: Number) {
  require x.conjugate().mul(k) == y.mul(square), square.im == 0
  claim x.sub(y.conjugate()).mul(square) == x.mul(square.sub(k.conjugate()))
}

// The form is a circle with that reflection, unless the determinant is real and positive.
proof fn reads_a_circle(m: Linear) {
  require is_reflection(m)

  spec is_missed = m.determinant().im == 0 and m.determinant().re > 0
  claim is_missed == form_in(m).is_zero()
  claim is_missed or form_in(m).is_circle() and form_in(m).reflector().acts_like(m)

  (square, determinant) = (twice(m).a.re, m.determinant())
  twice_cannot_spiral(m)
  on_a_circle(determinant, square)
  discriminant_in(m)
  reflector_in(m)
  factor = Number { re: square }.sub(determinant.conjugate())
  multiples_act_alike(form_in(m).reflector(), Number { re: square }, m, factor)
  if is_missed {
    prove form_in(m).reflector().scale(Number { re: square }) == m.scale(Number { re: 0 })
  }
}

proof fn on_a_circle(n: Number, radius: Int) {
  require radius > 0, n.norm() == radius * radius
  claim if n.im == 0 and n.re > 0 { n.re == radius } else { n.re < radius }
}

pub proof fn finds_the_mirror(m: Linear) {
  require is_reflection(m)

  spec h = if form_in(m).is_zero() { form_in(turned(m)) } else { form_in(m) }
  claim h.is_circle() and h.reflector().acts_like(m)

  reads_a_circle(m)
  if form_in(m).is_zero() {
    reads_a_circle(turned(m))
    multiples_act_alike(turned(m), Number { re: 1 }, m, Number { re: 0, im: 1 })
  }
}

// However it's written, a reflection in a circle passes the test for one.
pub proof fn reflections_are_known(f: Motion, h: Hermitian) {
  require h.is_circle(), f.is_invertible()
  require f.acts_like(Motion { linear: h.reflector(), is_mirrored: true })
  claim is_reflection(f.linear)

  n = h.reflector()
  prove twice(n).is_scalar() and twice(n).a == Number { re: h.discriminant() }
  proportion.alike_are_multiples(f, Motion { linear: n, is_mirrored: true })
  (j, k) = (n.determinant(), proportion.multiple(f.linear, n))
  twice_of_multiple(f.linear, j)
  twice_of_multiple(n, k)
  positive_scalars(twice(f.linear), j.norm(), twice(n), k.norm())
}

proof fn twice_of_multiple(m: Linear, k: Number) {
  claim twice(m.scale(k)) == twice(m).scale(Number { re: k.norm() })

  linear.product_of_multiples(m, k, m.conjugate(), k.conjugate())
}

proof fn positive_scalars(m: Linear, j: Int, n: Linear, k: Int) {
  require m.scale(Number { re: j }) == n.scale(Number { re: k }), j > 0, k > 0
  require n.is_scalar(), n.a.re > 0
  claim m.is_scalar() and m.a.re > 0
}
