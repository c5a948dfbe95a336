// How an arc's turn says what it looks like.

import ./euclid { Place }
import ./lowest { is_upright_pair }
import ./number { Number, multiples_share_signs }
import ./pair { Pair, lead, like_multiples }
import ./ratio { sign_of }
import ./sweep { Sweep, scaled_bearing, turned_bearing }

// The arrow from one place to another, times a positive number.
pub spec fn way(from: Place, to: Place) -> Number { to.sub(from).pair().top }

// Its angle is how far the second arrow turns to the right of the first.
pub spec fn bend(first: Number, second: Number) -> Number { first.mul(second.conjugate()) }

// Whether two arrows point the same way, or either is zero.
pub spec fn points_along(first: Number, second: Number) -> Bool {
  bend(first, second).im == 0 and bend(first, second).re >= 0
}

// An arc's ends can be written in any way that keeps their last numbers positive.
pub proof fn upright_ends(s: Sweep, t: Sweep, turn: Number, v: Pair) {
  require s.start.is_like(t.start), s.end.is_like(t.end)
  require is_upright_pair(s.start), is_upright_pair(s.end)
  require is_upright_pair(t.start), is_upright_pair(t.end)
  claim s.turned(turn).bearing(v).has_signs_of(bend(t.bearing(v), turn))

  like_multiples(s.start, t.start)
  like_multiples(s.end, t.end)
  prove lead(s.start).is_positive() and lead(s.end).is_positive()
  prove lead(t.start).is_positive() and lead(t.end).is_positive()
  scaled_bearing(s, lead(t.start), lead(t.end), v)
  scaled_bearing(t, lead(s.start), lead(s.end), v)
  turned_bearing(s, turn, v)
  (j, k) = (lead(t.start).re * lead(t.end).re, lead(s.start).re * lead(s.end).re)
  multiples_bend_alike(s.bearing(v), j, t.bearing(v), k, turn)
}

proof fn multiples_bend_alike(a: Number, j: Int, b: Number, k: Int, turn: Number) {
  require a.scale(j) == b.scale(k), j > 0, k > 0
  claim bend(a, turn).has_signs_of(bend(b, turn)) and bend(turn, a).has_signs_of(bend(turn, b))

  multiples_share_signs(bend(a, turn), j, bend(b, turn), k)
}

pub proof fn between_places(start: Place, end: Place, z: Place) {
  claim Sweep { start: start.pair(), end: end.pair() }.bearing(z.pair())
    == bend(way(start, z), way(z, end))
  claim way(end, z) == way(z, end).neg()

  way_is_a_cross(start, z)
}

proof fn way_is_a_cross(from: Place, to: Place) {
  claim way(from, to) == to.pair().cross(from.pair())
}

// Between finite ends, infinity is on the line, and outside the segment.
pub proof fn infinity_is_outside(s: Sweep, turn: Number) {
  require s.start.bottom.is_positive(), s.end.bottom.is_positive()
  claim s.turned(turn).bearing(pair.infinity()).has_signs_of(turn.conjugate().neg())

  k = s.start.bottom.re * s.end.bottom.re
  prove s.bearing(pair.infinity()) == Number { re: -k } and k > 0
  multiples_share_signs(s.turned(turn).bearing(pair.infinity()), 1, turn.conjugate().neg(), k)
}

pub proof fn real_turns(w: Number, turn: Number) {
  require turn.im == 0, turn.re != 0
  claim bend(w, turn).has_signs_of(if turn.re > 0 { w } else { w.neg() })
}

// On a round arc's circle, every point bends the way as much as the turn does, or just opposite.
pub proof fn round_turns(w: Number, turn: Number) {
  require bend(w, turn).im == 0, turn.im != 0
  claim (bend(w, turn).re >= 0) == (sign_of(w.im) != -sign_of(turn.im))
  claim if bend(w, turn).re > 0 {
    w.has_signs_of(turn)
  } else {
    bend(w, turn).re < 0 or w.is_zero()
  }
}

pub proof fn ray_from(start: Place, turn: Number, direction: Number, z: Place) {
  require z.is_valid(), direction.is_along(turn)

  spec w = Sweep { start: start.pair(), end: pair.infinity() }.bearing(z.pair())
  claim points_along(w, turn) == points_along(way(start, z), direction)

  rays_agree(w, way(start, z), z.pair().bottom.re, turn, direction)
}

pub proof fn ray_to(end: Place, turn: Number, direction: Number, z: Place) {
  require z.is_valid(), direction.is_along(turn.conjugate().neg())

  spec w = Sweep { start: pair.infinity(), end: end.pair() }.bearing(z.pair())
  claim points_along(w, turn) == points_along(way(z, end), direction)

  prove w.conjugate().neg().scale(1) == way(z, end).scale(z.pair().bottom.re)
  rays_agree(
    w.conjugate().neg(),
    way(z, end),
    z.pair().bottom.re,
    turn.conjugate().neg(),
    direction,
  )
}

proof fn rays_agree(w: Number, arrow: Number, k: Int, travel: Number, direction: Number) {
  require w.scale(1) == arrow.scale(k), k > 0, direction.is_along(travel)
  claim bend(w, travel).has_signs_of(bend(arrow, direction))

  multiples_bend_alike(w, 1, arrow, k, travel)
  multiples_bend_alike(direction, travel.norm(), travel, direction.dot(travel), arrow)
}

pub proof fn quotient_is_along(u: Pair, top: Number, bottom: Int) {
  require u.is_like(Pair { top, bottom: Number { re: bottom } }), u.bottom.is_positive()
  require bottom > 0, not top.is_zero()
  claim u.top.is_along(top)

  multiples_bend_alike(u.top, bottom, top, u.bottom.re, top)
}
