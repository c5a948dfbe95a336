// Maps that may be mirrored, as claims see them.

import ./hermitian { Hermitian, has_same_sides }
import ./linear { Linear, adjugate_undoes, conjugate_applies, like_images, related_determinants }
import ./meeting
import ./pair { Pair, Triple, like_chain, like_conjugates }

// The twin of the code's `Transform`.
pub spec data Motion { linear: Linear, is_mirrored: Bool }

pub spec fn Motion.is_invertible(self) -> Bool { @linear.is_invertible() }

pub spec fn Motion.apply(self, v: Pair) -> Pair {
  opaque
  @linear.apply(if @is_mirrored { v.conjugate() } else { v })
}

pub spec fn Motion.carry(self, h: Hermitian) -> Hermitian {
  opaque
  (if @is_mirrored { h.conjugate() } else { h }).after(@linear.adjugate())
}

pub spec fn Motion.then(self, next: Motion) -> Motion {
  first = if next.is_mirrored { @linear.conjugate() } else { @linear }
  Motion { linear: next.linear.mul(first), is_mirrored: @is_mirrored != next.is_mirrored }
}

pub spec fn Motion.inverse(self) -> Motion {
  undo = @linear.adjugate()
  Motion { linear: if @is_mirrored { undo.conjugate() } else { undo }, is_mirrored: @is_mirrored }
}

pub spec fn Motion.acts_like(self, other: Motion) -> Bool {
  @is_mirrored == other.is_mirrored
    and every v: Pair { v.is_zero() or @apply(v).is_like(other.apply(v)) }
}

pub proof fn then_is_invertible(f: Motion, g: Motion) {
  require f.is_invertible(), g.is_invertible()
  claim f.then(g).is_invertible()

  related_determinants(f.linear)
  linear.product_determinant(g.linear, f.linear)
  linear.product_determinant(g.linear, f.linear.conjugate())
}

pub proof fn then_applies(f: Motion, g: Motion, v: Pair) {
  claim f.then(g).apply(v) == g.apply(f.apply(v))

  start = if f.is_mirrored { v.conjugate() } else { v }
  conjugate_applies(f.linear, start)
  linear.product_applies(g.linear, f.linear, start)
  linear.product_applies(g.linear, f.linear.conjugate(), start.conjugate())
}

pub proof fn then_associates(f: Motion, g: Motion, h: Motion) {
  claim f.then(g).then(h) == f.then(g.then(h))

  first = if g.is_mirrored { f.linear.conjugate() } else { f.linear }
  linear.conjugate_product(g.linear, first)
  linear.product_associates(h.linear, g.linear, first)
  linear.product_associates(h.linear, g.linear.conjugate(), first.conjugate())
}

pub proof fn inverse_is_invertible(f: Motion) {
  require f.is_invertible()
  claim f.inverse().is_invertible() and f.inverse().inverse() == f
}

pub proof fn inverse_undoes(f: Motion, v: Pair) {
  require f.is_invertible(), not v.is_zero()
  claim f.inverse().apply(f.apply(v)).is_like(v) and not f.apply(v).is_zero()

  start = if f.is_mirrored { v.conjugate() } else { v }
  adjugate_undoes(f.linear, start)
  conjugate_applies(f.linear.adjugate(), f.apply(v))
  like_conjugates(f.linear.adjugate().apply(f.apply(v)), start)
}

pub proof fn alike_by_matrix(f: Motion, g: Motion) {
  require f.linear.acts_like(g.linear), f.is_mirrored == g.is_mirrored
  claim f.acts_like(g)
}

pub proof fn acts_like_itself(f: Motion) {
  require f.is_invertible()
  claim f.acts_like(f)

  prove every v: Pair { v.is_zero() or f.apply(v).is_like(f.apply(v)) } by {
    if not v.is_zero() { inverse_undoes(f, v) }
  }
}

// If u is v, and v's image is w, then so is u's.
pub proof fn like_through(f: Motion, u: Pair, v: Pair, w: Pair) {
  require f.is_invertible(), u.is_like(v), f.apply(v).is_like(w)
  claim f.apply(u).is_like(w)

  like_images(f.linear, u, v)
  like_images(f.linear, u.conjugate(), v.conjugate())
  like_chain(f.apply(u), f.apply(v), w)
}

// A point's image doesn't depend on how the point is written.
pub proof fn image_of(f: Motion, u: Pair, v: Pair, image: Pair) {
  require f.is_invertible(), u.is_like(v), image.is_like(f.apply(u))
  claim image.is_like(f.apply(v))

  inverse_undoes(f, v)
  like_through(f, u, v, f.apply(v))
  like_chain(image, f.apply(u), f.apply(v))
}

// A map undoes its inverse, whichever way the inverse and the points are written.
pub proof fn source_of(f: Motion, inverse: Motion, v: Pair, source: Pair, target: Pair) {
  require f.is_invertible(), inverse.acts_like(f.inverse())
  require source.is_like(inverse.apply(v)), v.is_like(target)
  claim f.apply(source).is_like(target)

  inverse_is_invertible(f)
  inverse_undoes(f.inverse(), v)
  like_chain(source, inverse.apply(v), f.inverse().apply(v))
  like_through(f, source, f.inverse().apply(v), v)
}

pub proof fn carry_keeps_circles(f: Motion, h: Hermitian) {
  require f.is_invertible(), h.is_circle()
  claim f.carry(h).is_circle()

  hermitian.circle_after(h.conjugate(), f.linear.adjugate())
}

pub proof fn carry_keeps_sides(f: Motion, h: Hermitian, v: Pair, image: Pair) {
  require f.is_invertible(), not v.is_zero(), image.is_like(f.apply(v))
  claim f.carry(h).side(image) == h.side(v)

  hermitian.like_sides(f.carry(h), image, f.apply(v))
  hermitian.conjugate_value(h, v)
  hermitian.image_keeps_sides(h, f.linear, v)
  hermitian.image_keeps_sides(h.conjugate(), f.linear, v.conjugate())
}

// Whether every point's image is on the same side of a circle as the point.
pub spec fn Motion.keeps_sides(self, h: Hermitian) -> Bool {
  every v: Pair { v.is_zero() or h.side(@apply(v)) == h.side(v) }
}

pub proof fn carried_onto_itself(f: Motion, h: Hermitian) {
  require f.is_invertible()
  claim f.keeps_sides(h) == has_same_sides(f.carry(h), h)

  if has_same_sides(f.carry(h), h) {
    prove every v: Pair { v.is_zero() or h.side(f.apply(v)) == h.side(v) } by {
      if not v.is_zero() {
        inverse_undoes(f, v)
        carry_keeps_sides(f, h, v, f.apply(v))
      }
    }
  }

  if f.keeps_sides(h) {
    prove every v: Pair { f.carry(h).side(v) == h.side(v) } by {
      if not v.is_zero() {
        source = f.inverse().apply(v)
        inverse_is_invertible(f)
        inverse_undoes(f.inverse(), v)
        pair.like_both_ways(f.apply(source), v)
        hermitian.like_sides(h, f.apply(source), v)
      }
    }
  }
}

pub proof fn carry_keeps_meetings(f: Motion, h: Hermitian, g: Hermitian) {
  require f.is_invertible()
  claim meeting.meeting(f.carry(h), f.carry(g)) == meeting.meeting(h, g)

  meeting.conjugate_meeting(h, g)
  meeting.meeting_after(h, g, f.linear.adjugate())
  meeting.meeting_after(h.conjugate(), g.conjugate(), f.linear.adjugate())
}

// Going from three points back to the basis, and on to three others, takes each to its partner.
proof fn by_way_of(from: Linear, to: Linear, basis: Pair, source: Pair, image: Pair) {
  require from.is_invertible(), to.is_invertible(), not basis.is_zero()
  require from.apply(basis).is_like(source), to.apply(basis).is_like(image)
  claim to.mul(from.adjugate()).apply(source).is_like(image)

  related_determinants(from)
  linear.product_applies(to, from.adjugate(), source)
  pair.like_both_ways(from.apply(basis), source)
  adjugate_undoes(from, basis)
  like_through(
    Motion { linear: to, is_mirrored: false },
    from.adjugate().apply(source),
    basis,
    image,
  )
}

// The map that sends three points to three others.
pub spec fn sending(from: Triple, to: Triple) -> Motion {
  back = linear.basis_to(from.p, from.q, from.r).adjugate()
  Motion { linear: linear.basis_to(to.p, to.q, to.r).mul(back), is_mirrored: false }
}

pub proof fn sending_reaches_its_points(from: Triple, to: Triple) {
  require from.is_distinct(), to.is_distinct()

  spec f = sending(from, to)
  claim f.is_invertible()
  claim f.apply(from.p).is_like(to.p)
    and f.apply(from.q).is_like(to.q)
    and f.apply(from.r).is_like(to.r)

  (m, n) = (linear.basis_to(from.p, from.q, from.r), linear.basis_to(to.p, to.q, to.r))
  linear.basis_reaches_its_points(from.p, from.q, from.r)
  linear.basis_reaches_its_points(to.p, to.q, to.r)
  related_determinants(m)
  linear.product_determinant(n, m.adjugate())

  // The three points go by way of 0,
  by_way_of(m, n, pair.zero(), from.p, to.p)

  // of 1,
  by_way_of(m, n, pair.one(), from.q, to.q)

  // and of infinity.
  by_way_of(m, n, pair.infinity(), from.r, to.r)
}
