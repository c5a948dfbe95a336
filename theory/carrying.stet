// Why an arc's image has the images of its points. A map multiplies every bearing by one positive
// number, and a mirrored map conjugates it too.

import ./linear
import ./motion { Motion }
import ./number { Number, norm_is_positive, zero_product }
import ./pair { Pair, Triple }
import ./sweep { Sweep }

pub spec fn carried(f: Motion, s: Sweep) -> Sweep {
  Sweep { start: f.apply(s.start), end: f.apply(s.end) }
}

// A number as it's seen through a map: its conjugate if the map is mirrored.
pub spec fn seen(f: Motion, n: Number) -> Number {
  if f.is_mirrored { n.conjugate() } else { n }
}

// The positive number by which a map multiplies every bearing.
pub spec fn weight(f: Motion) -> Int { f.linear.determinant().norm() }

pub proof fn carried_middle(f: Motion, s: Sweep) {
  claim carried(f, s).middle() == f.apply(s.middle())

  linear.sum_applies(f.linear, s.start, s.end)
  linear.sum_applies(f.linear, s.start.conjugate(), s.end.conjugate())
}

pub proof fn carried_turn(f: Motion, s: Sweep, turn: Number) {
  claim carried(f, s.turned(turn)) == carried(f, s).turned(seen(f, turn))

  linear.multiple_applies(f.linear, s.end, turn)
  linear.multiple_applies(f.linear, s.end.conjugate(), turn.conjugate())
  pair.conjugate_of_multiple(s.end, turn)
}

proof fn carried_cross(f: Motion, u: Pair, v: Pair) {
  claim f.apply(u).cross(f.apply(v)) == seen(f, u.cross(v)).mul(f.linear.determinant())

  (p, q) = if f.is_mirrored { (u.conjugate(), v.conjugate()) } else { (u, v) }
  linear.cross_of_images(f.linear, p, q)
}

pub proof fn carried_bearing(f: Motion, s: Sweep, v: Pair) {
  claim carried(f, s).bearing(f.apply(v)) == seen(f, s.bearing(v)).scale(weight(f))

  (from_start, to_end, d) = (v.cross(s.start), s.end.cross(v), f.linear.determinant())
  carried_cross(f, v, s.start)
  carried_cross(f, s.end, v)
  number.conjugate_products(seen(f, from_start), d, seen(f, to_end), d)
  prove d.mul(d.conjugate()) == Number { re: weight(f) }
  prove seen(f, from_start).mul(seen(f, to_end).conjugate()) == seen(f, s.bearing(v))
}

pub proof fn carried_keeps_points(f: Motion, s: Sweep, v: Pair) {
  require f.is_invertible(), not v.is_zero()
  claim carried(f, s).has(f.apply(v)) == s.has(v)
  claim carried(f, s).passes(f.apply(v)) == s.passes(v)

  motion.inverse_undoes(f, v)
  carried_bearing(f, s, v)
  norm_is_positive(f.linear.determinant())
}

// The arc that's made from the images of the ends, however they're written, and of the middle.
pub proof fn images_are_distinct(f: Motion, s: Sweep, start: Pair, end: Pair) {
  require f.is_invertible(),
    s.is_arc(),
    start.is_like(f.apply(s.start)),
    end.is_like(f.apply(s.end))
  claim Triple { p: start, q: f.apply(s.middle()), r: end }.is_distinct()

  t = carried(f, s)
  carried_middle(f, s)
  carried_cross(f, s.end, s.start)
  zero_product(seen(f, s.gap()), f.linear.determinant())
  prove t.is_arc()
  sweep.middle_is_not_an_end(t)
  pair.alike_pairs(start, t.start, t.middle(), t.middle())
  pair.alike_pairs(t.middle(), t.middle(), end, t.end)
  pair.alike_pairs(start, t.start, end, t.end)
}
