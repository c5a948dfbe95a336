// Decimal places, and why the number that's within half a place is the nearest one.

import big { is_rounded_quotient, power }
import ./divisors { absolute, cofactor, divides }
import ./ratio { Ratio, sign_of }

// The number with these digits, of which the last `places` come after the point.
pub spec fn decimal(digits: Int, places: Int) -> Ratio {
  Ratio { above: digits, below: power(10, places) }
}

// Whether the number needs no more than this many decimal places.
pub spec fn fits(number: Ratio, places: Int) -> Bool {
  divides(number.below, number.above * power(10, places))
}

// Adds a half to the quotient's size, and drops what comes after the point.
spec fn nearest_whole(above: Int, below: Int) -> Int {
  if below <= 0 { return 0 }
  size = (2 * absolute(above) + below) / (2 * below)
  if above < 0 { -size } else { size }
}

pub spec fn rounded(number: Ratio, places: Int) -> Ratio {
  decimal(nearest_whole(number.above * power(10, places), number.below), places)
}

pub spec fn size_of(number: Ratio) -> Ratio {
  Ratio { above: absolute(number.above), below: absolute(number.below) }
}

// Returns -1, 0 or 1, as the first is nearer to `target` than the second, as near or farther.
pub spec fn compare_distances(first: Ratio, second: Ratio, target: Ratio) -> Int {
  size_of(first.sub(target)).sub(size_of(second.sub(target))).sign()
}

pub spec fn is_within_half_a_place(first: Ratio, second: Ratio, places: Int) -> Bool {
  size_of(first.sub(second)).sub(decimal(5, places + 1)).sign() <= 0
}

pub proof fn half_up_is_nearest(whole: Int, above: Int, below: Int) {
  require below > 0
  claim is_rounded_quotient(whole, above, below, :half_up) == (whole == nearest_whole(above, below))
}

pub proof fn rounded_is_near(found: Ratio, exact: Ratio, places: Int) {
  require exact.below > 0, found.below > 0, places >= 0, found.is_like(rounded(exact, places))
  claim is_within_half_a_place(found, exact, places)
}

pub proof fn rounding_keeps_what_fits(exact: Ratio, places: Int) {
  require exact.below > 0, fits(exact, places)
  claim rounded(exact, places).is_like(exact)
}

pub proof fn rounded_is_nearest(found: Ratio, exact: Ratio, places: Int, other: Ratio) {
  require exact.below > 0, found.below > 0, other.below > 0
  require found.is_like(rounded(exact, places)), fits(other, places), not other.is_like(found)
  claim compare_distances(found, other, exact) <= 0
  claim if compare_distances(found, other, exact) == 0 {
    size_of(found).sub(size_of(other)).sign() > 0
  }

  scale = power(10, places)
  (above, below) = (exact.above * scale, exact.below)
  (j, k) = (nearest_whole(above, below), cofactor(other.below, other.above * scale))
  others_are_farther(j, k, above, below)
  distance_in_places(found, j, scale, exact)
  distance_in_places(other, k, scale, exact)
  in_order(
    size_of(found.sub(exact)),
    absolute(j * below - above),
    size_of(other.sub(exact)),
    absolute(k * below - above),
    below * scale,
  )
  in_order(size_of(found), absolute(j), size_of(other), absolute(k), scale)
}

proof fn others_are_farther(whole: Int, other: Int, above: Int, below: Int) {
  require below > 0, is_rounded_quotient(whole, above, below, :half_up), other != whole

  spec excess = absolute(other * below - above) - absolute(whole * below - above)
  claim excess > 0 or excess == 0 and absolute(whole) > absolute(other)
}

proof fn distance_in_places(number: Ratio, digits: Int, scale: Int, target: Ratio) {
  require number.below > 0, scale > 0, target.below > 0
  require number.is_like(Ratio { above: digits, below: scale })
  claim size_of(number.sub(target)).is_like(Ratio {
    above: absolute(digits * target.below - target.above * scale),
    below: target.below * scale,
  })
}

// Numbers over one denominator are in the order of their numerators.
proof fn in_order(first: Ratio, j: Int, second: Ratio, k: Int, below: Int) {
  require first.below > 0, second.below > 0, below > 0
  require first.is_like(Ratio { above: j, below }), second.is_like(Ratio { above: k, below })
  claim first.sub(second).sign() == sign_of(j - k)

  prove first.sub(second).above * below == (j - k) * (first.below * second.below)
}
