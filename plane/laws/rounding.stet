// Rounding gives the nearest numbers, moves none of them far, and leaves short ones alone.

import ../../algebra/fraction { Fraction, equal_fractions, ratio_of }
import ../../theory/ratio { like_ratios }
import ../../theory/rounding { compare_distances, fits, is_within_half_a_place, rounded, size_of }

// Any other fraction with that many places is farther off, or else it's a tie and nearer to zero.
pub fn a_fraction_becomes_the_nearest(exact: Fraction, places: Size, other: Fraction) -> Fraction {
  spec order = compare_distances(ratio_of(result), ratio_of(other), ratio_of(exact))
  claim fits(ratio_of(result), places)
  claim if fits(ratio_of(other), places) and other != result {
    order < 0 or order == 0 and size_of(ratio_of(result)).sub(size_of(ratio_of(other))).sign() > 0
  }

  found = exact.round(places)
  proof {
    rounding.rounded_fits(ratio_of(found), ratio_of(exact), places)
    equal_fractions(other, found)
    if fits(ratio_of(other), places) and other != found {
      rounding.rounded_is_nearest(ratio_of(found), ratio_of(exact), places, ratio_of(other))
    }
  }

  found
}

pub fn a_fraction_moves_half_a_place_at_most(exact: Fraction, places: Size) -> Fraction {
  claim is_within_half_a_place(ratio_of(result), ratio_of(exact), places)

  found = exact.round(places)
  proof rounding.rounded_is_near(ratio_of(found), ratio_of(exact), places)
  found
}

pub fn a_short_fraction_comes_back_equal(exact: Fraction, places: Size) -> Fraction {
  claim if fits(ratio_of(exact), places) { result == exact }

  found = exact.round(places)
  proof if fits(ratio_of(exact), places) {
    rounding.rounding_keeps_what_fits(ratio_of(exact), places)
    like_ratios(ratio_of(found), rounded(ratio_of(exact), places), ratio_of(exact))
    equal_fractions(found, exact)
  }

  found
}
