// Why no map changes whether two arcs overlap, or how many points they share, rational or not.

import ./carrying { carried, carried_bearing, weight }
import ./crossings { share }
import ./motion { Motion }
import ./pair { Pair }
import ./parabola { Signs }
import ./sweep { Sweep, far_side, far_side_value, left_side_value }
import ./values { like_sweeps_share_signs, signs_along, signs_by_values }

// The twin of the code's `Intersection`, which only counts its points.
pub spec type Tally = overlap | points(Int)

// What's said of two arcs depends on just these: the signs of each one's circle along the other,
// and of the second's far side along the first.
pub spec data Clues { along_first: Signs, along_second: Signs, far: Signs }

pub spec fn clues_of(s: Sweep, t: Sweep) -> Clues {
  Clues {
    along_first: signs_along(s, t.left_side()),
    along_second: signs_along(t, s.left_side()),
    far: signs_along(s, far_side(t)),
  }
}

spec fn one_if(holds: Bool) -> Int {
  if holds { 1 } else { 0 }
}

pub spec fn count_crossings(p: Signs, q: Signs) -> Int {
  one_if(share(p, q, -1)) + one_if(share(p, q, 0)) + one_if(share(p, q, 1))
}

pub spec fn Clues.tally(self) -> Tally {
  p = @along_first
  if p.a != 0 or p.b != 0 or p.c != 0 { return :points(count_crossings(p, @along_second)) }
  if @far.is_ever_positive() {
    :overlap
  } else {
    :points(one_if(@far.c == 0) + one_if(@far.a == 0))
  }
}

proof fn like_sides_share_signs(s: Sweep, t: Sweep, like_t: Sweep) {
  require t.is_like(like_t)
  claim signs_along(s, like_t.left_side()) == signs_along(s, t.left_side())
  claim signs_along(s, far_side(like_t)) == signs_along(s, far_side(t))

  (j, k) = (t.gap().norm(), t.bearing(like_t.middle()).re)
  like_side_values(t, like_t, s.start)
  like_side_values(t, like_t, s.middle())
  like_side_values(t, like_t, s.end)
  signs_by_values(s, like_t.left_side(), j, s, t.left_side(), k)
  signs_by_values(s, far_side(like_t), j, s, far_side(t), k)
}

proof fn like_side_values(t: Sweep, like_t: Sweep, v: Pair) {
  require t.is_like(like_t)

  spec j = t.gap().norm()
  spec k = t.bearing(like_t.middle()).re
  claim like_t.left_side().at(v) * j == t.left_side().at(v) * k
  claim far_side(like_t).at(v) * j == far_side(t).at(v) * k and j > 0

  sweep.like_bearings(t, like_t, v)
  left_side_value(t, v)
  far_side_value(t, v)
}

pub proof fn like_arcs_share_clues(s: Sweep, like_s: Sweep, t: Sweep, like_t: Sweep) {
  require s.is_like(like_s), t.is_like(like_t)
  claim clues_of(s, t) == clues_of(like_s, like_t)

  like_sweeps_share_signs(s, like_s, t.left_side())
  like_sides_share_signs(like_s, t, like_t)
  like_sides_share_signs(like_t, s, like_s)
}

// A mirrored map swaps left and right.
spec fn signed_weight(f: Motion) -> Int {
  if f.is_mirrored { -weight(f) } else { weight(f) }
}

proof fn carried_side_values(f: Motion, t: Sweep, v: Pair) {
  claim carried(f, t).left_side().at(f.apply(v)) == t.left_side().at(v) * signed_weight(f)
  claim far_side(carried(f, t)).at(f.apply(v)) == far_side(t).at(v) * weight(f)

  carried_bearing(f, t, v)
  left_side_value(t, v)
  far_side_value(t, v)
}

proof fn carried_side_signs(f: Motion, s: Sweep, t: Sweep) {
  require f.is_invertible()

  spec left = signs_along(s, t.left_side())
  claim signs_along(carried(f, s), carried(f, t).left_side())
    == if f.is_mirrored { left.neg() } else { left }
  claim signs_along(carried(f, s), far_side(carried(f, t))) == signs_along(s, far_side(t))

  carrying.carried_middle(f, s)
  carried_side_values(f, t, s.start)
  carried_side_values(f, t, s.middle())
  carried_side_values(f, t, s.end)
  signs_by_values(carried(f, s), carried(f, t).left_side(), 1, s, t.left_side(), signed_weight(f))
  signs_by_values(carried(f, s), far_side(carried(f, t)), 1, s, far_side(t), weight(f))
}

pub proof fn carried_tally(f: Motion, s: Sweep, t: Sweep) {
  require f.is_invertible()
  claim clues_of(carried(f, s), carried(f, t)).tally() == clues_of(s, t).tally()

  carried_side_signs(f, s, t)
  carried_side_signs(f, t, s)

  // A mirrored map just swaps the rising crossing with the falling one.
  (p, q) = (clues_of(s, t).along_first, clues_of(s, t).along_second)
  prove count_crossings(p.neg(), q.neg()) == count_crossings(p, q)
}
