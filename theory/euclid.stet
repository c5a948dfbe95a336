// Coordinates and distances, as they're taught in school, and how pairs and forms stand for them.

import ./hermitian { around }
import ./meeting { is_same_disk, multiples_are_the_same }
import ./number { Number, norm_is_positive, zero_product }
import ./pair { Pair }
import ./ratio { Ratio }

// The twin of the code's `Complex`.
pub spec data Place { x: Ratio, y: Ratio }

pub spec fn Place.is_valid(self) -> Bool { @x.below > 0 and @y.below > 0 }

pub spec fn Place.sub(self, other: Place) -> Place {
  Place { x: @x.sub(other.x), y: @y.sub(other.y) }
}

// This is zero if the two, taken as arrows, are parallel.
pub spec fn Place.cross(self, other: Place) -> Ratio { @x.mul(other.y).sub(@y.mul(other.x)) }

pub spec fn Place.distance_squared(self, other: Place) -> Ratio {
  (across, up) = (@x.sub(other.x), @y.sub(other.y))
  across.mul(across).add(up.mul(up))
}

// The number x + yi.
pub spec fn Place.pair(self) -> Pair {
  Pair {
    top: Number { re: @x.above * @y.below, im: @y.above * @x.below },
    bottom: Number { re: @x.below * @y.below },
  }
}

pub proof fn is_quotient(place: Place, top: Number, bottom: Int) {
  require place.is_valid(), bottom != 0
  claim place.pair().is_like(Pair { top, bottom: Number { re: bottom } })
    == (place.x.is_like(Ratio { above: top.re, below: bottom })
      and place.y.is_like(Ratio { above: top.im, below: bottom }))
}

pub proof fn like_places(a: Place, b: Place) {
  require a.is_valid(), b.is_valid()
  claim a.pair().is_like(b.pair()) == (a.x.is_like(b.x) and a.y.is_like(b.y))

  cross = a.pair().cross(b.pair())
  prove cross.re == (a.x.above * b.x.below - b.x.above * a.x.below) * (a.y.below * b.y.below)
  prove cross.im == (a.y.above * b.y.below - b.y.above * a.y.below) * (a.x.below * b.x.below)
}

proof fn around_value(center: Pair, above: Int, below: Int, v: Pair) {
  claim around(center, above, below).at(v)
    == v.cross(center).norm() * below - above * (v.bottom.norm() * center.bottom.norm())
}

proof fn around_multiple(center: Pair, k: Number, above: Int, below: Int) {
  claim around(center.scale(k), above, below) == around(center, above, below).scale(k.norm())
}

// A circle doesn't depend on how its center is written.
pub proof fn around_like_centers(u: Pair, v: Pair, above: Int, below: Int) {
  require u.is_like(v), not v.bottom.is_zero()
  claim is_same_disk(around(u, above, below), around(v, above, below))

  zero_product(u.top, v.bottom)
  prove u.scale(v.bottom) == v.scale(u.bottom)
  around_multiple(u, v.bottom, above, below)
  around_multiple(v, u.bottom, above, below)
  norm_is_positive(u.bottom)
  multiples_are_the_same(around(u, above, below), v.bottom.norm())
  multiples_are_the_same(around(v, above, below), u.bottom.norm())
}

// Nor on how its radius is.
pub proof fn around_like_radii(center: Pair, r: Ratio, s: Ratio) {
  require r.is_like(s), r.below > 0, s.below > 0
  claim is_same_disk(around(center, r.above, r.below), around(center, s.above, s.below))

  (h, g) = (around(center, r.above, r.below), around(center, s.above, s.below))
  multiples_are_the_same(h, s.below)
  multiples_are_the_same(g, r.below)
}

proof fn sum_of_squares(across: Ratio, up: Ratio, gap: Number, a: Number, b: Number) {
  require gap == Number { re: across.above * up.below, im: up.above * across.below }
  require a.im == 0, b.im == 0, a.re * b.re == across.below * up.below
  claim across.mul(across).add(up.mul(up))
    == Ratio { above: gap.norm(), below: a.norm() * b.norm() }
}

pub proof fn distance_by_pairs(a: Place, b: Place) {
  claim a.distance_squared(b).above == a.pair().cross(b.pair()).norm()
  claim a.distance_squared(b).below == a.pair().bottom.norm() * b.pair().bottom.norm()

  (u, v) = (a.pair(), b.pair())
  sum_of_squares(a.x.sub(b.x), a.y.sub(b.y), u.cross(v), u.bottom, v.bottom)
}

pub proof fn around_measures_distance(center: Place, radius_squared: Ratio, place: Place) {
  require center.is_valid(), place.is_valid(), radius_squared.below > 0
  claim around(center.pair(), radius_squared.above, radius_squared.below).side(place.pair())
    == place.distance_squared(center).sub(radius_squared).sign()

  around_value(center.pair(), radius_squared.above, radius_squared.below, place.pair())
  distance_by_pairs(place, center)
  prove place.distance_squared(center).below > 0
}

pub proof fn around_has_its_center(center: Pair, above: Int, below: Int) {
  require not center.bottom.is_zero(), above > 0, below > 0
  claim around(center, above, below).at(center) < 0
  claim around(center, above, below).at(pair.infinity()) > 0

  norm_is_positive(center.bottom)
}
