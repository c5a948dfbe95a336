// Why matrices that act alike are multiples of each other.

import ./linear { Linear, multiples_act_alike }
import ./motion { Motion }
import ./number { Number }
import ./pair { Pair }

// If m acts like n, then m × n's determinant is n times this.
pub spec fn multiple(m: Linear, n: Linear) -> Number { n.adjugate().mul(m).a }

pub spec fn agree_at(m: Linear, n: Linear, v: Pair) -> Bool { m.apply(v).is_like(n.apply(v)) }

pub spec fn agree_on_basis(m: Linear, n: Linear) -> Bool {
  agree_at(m, n, pair.zero()) and agree_at(m, n, pair.one()) and agree_at(m, n, pair.infinity())
}

proof fn undone_is_scalar(m: Linear, n: Linear) {
  require agree_on_basis(m, n)

  spec undone = n.adjugate().mul(m)
  claim undone.is_scalar()

  prove undone.b == m.apply(pair.zero()).cross(n.apply(pair.zero()))
  prove undone.c == m.apply(pair.infinity()).cross(n.apply(pair.infinity())).neg()
  prove undone.a.add(undone.b).sub(undone.c).sub(undone.d)
    == m.apply(pair.one()).cross(n.apply(pair.one()))
}

pub proof fn three_points_decide(m: Linear, n: Linear) {
  require m.is_invertible(), n.is_invertible(), agree_on_basis(m, n)
  claim m.scale(n.determinant()) == n.scale(multiple(m, n)) and not multiple(m, n).is_zero()
  claim m.acts_like(n)

  undone_is_scalar(m, n)
  linear.times_adjugate(m, n)
  linear.times_scalar(n, n.adjugate().mul(m))
  linear.related_determinants(n)
  linear.product_determinant(n.adjugate(), m)
  multiples_act_alike(m, n.determinant(), n, multiple(m, n))
}

// Reflecting first makes no difference to 0, 1 and infinity, but it does to i.
pub proof fn four_points_decide(f: Motion, g: Motion) {
  require f.is_invertible(), g.is_invertible()
  require f.apply(pair.zero()).is_like(g.apply(pair.zero()))
  require f.apply(pair.one()).is_like(g.apply(pair.one()))
  require f.apply(pair.infinity()).is_like(g.apply(pair.infinity()))
  require f.apply(pair.i()).is_like(g.apply(pair.i()))
  claim f.acts_like(g)

  (m, n, i) = (f.linear, g.linear, pair.i())
  three_points_decide(m, n)
  prove agree_at(m, n, i) and agree_at(m, n, i.conjugate())
  linear.unlike_images(n, i, i.conjugate())
  pair.alike_pairs(m.apply(i), n.apply(i), n.apply(i.conjugate()), n.apply(i.conjugate()))
  pair.alike_pairs(m.apply(i.conjugate()), n.apply(i.conjugate()), n.apply(i), n.apply(i))
  prove f.is_mirrored == g.is_mirrored
}

pub proof fn alike_are_multiples(f: Motion, g: Motion) {
  require f.is_invertible(), g.is_invertible(), f.acts_like(g)

  spec factor = multiple(f.linear, g.linear)
  claim f.linear.scale(g.linear.determinant()) == g.linear.scale(factor) and not factor.is_zero()

  prove f.apply(pair.zero()).is_like(g.apply(pair.zero()))
  prove f.apply(pair.one()).is_like(g.apply(pair.one()))
  prove f.apply(pair.infinity()).is_like(g.apply(pair.infinity()))
  three_points_decide(f.linear, g.linear)
}
