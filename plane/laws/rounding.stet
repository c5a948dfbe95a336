// Rounding gives the nearest numbers, moves none of them far, and leaves short ones alone.

import ../../algebra/complex { Complex, equal_complexes, is_rounded, place_of, round_parts }
import ../../algebra/fraction { Fraction, equal_fractions, ratio_of }
import ../../theory/chains { alike_in_turn }
import ../../theory/pair { like_chain }
import ../../theory/rounding { compare_distances, fits, is_within_half_a_place, rounded, size_of }
import ../formula { Formula, coefficients_of, motion_of }
import ../point { Point, equal_points, pair_of }
import ../refusal { Refusal }
import ../transform { Transform, equal_transforms }
import ./formulas { equal_formulas }

// Any other fraction with that many places is farther off, or else it's a tie and nearer to zero.
pub fn a_fraction_becomes_the_nearest(exact: Fraction, places: Size, other: Fraction) -> Fraction {
  spec order = compare_distances(ratio_of(result), ratio_of(other), ratio_of(exact))
  claim fits(ratio_of(result), places)
  claim if fits(ratio_of(other), places) and other != result {
    order < 0 or order == 0 and size_of(ratio_of(result)).sub(size_of(ratio_of(other))).sign() > 0
  }

  found = exact.round(places)
  proof {
    equal_fractions(other, found)
    if fits(ratio_of(other), places) and other != found {
      rounding.rounded_is_nearest(ratio_of(found), ratio_of(exact), places, ratio_of(other))
    }
  }

  found
}

pub fn a_fraction_moves_half_a_place_at_most(exact: Fraction, places: Size) -> Fraction {
  claim is_within_half_a_place(ratio_of(result), ratio_of(exact), places)

  found = exact.round(places)
  proof rounding.rounded_is_near(ratio_of(found), ratio_of(exact), places)
  found
}

pub fn a_short_fraction_comes_back_equal(exact: Fraction, places: Size) -> Fraction {
  claim if fits(ratio_of(exact), places) { result == exact }

  found = exact.round(places)
  proof rounded_fraction(found, exact, places)
  found
}

spec fn is_near(found: Complex, exact: Complex, places: Int) -> Bool {
  is_within_half_a_place(ratio_of(found.x), ratio_of(exact.x), places)
    and is_within_half_a_place(ratio_of(found.y), ratio_of(exact.y), places)
}

spec fn is_short(number: Complex, places: Int) -> Bool {
  fits(ratio_of(number.x), places) and fits(ratio_of(number.y), places)
}

proof fn rounded_complex(found: Complex, exact: Complex, places: Int) {
  require is_rounded(found, exact, places), places >= 0
  claim is_near(found, exact, places)
  claim if is_short(exact, places) { found == exact }

  rounded_fraction(found.x, exact.x, places)
  rounded_fraction(found.y, exact.y, places)
}

proof fn rounded_fraction(found: Fraction, exact: Fraction, places: Int) {
  require ratio_of(found).is_like(rounded(ratio_of(exact), places)), places >= 0
  claim is_within_half_a_place(ratio_of(found), ratio_of(exact), places)
  claim if fits(ratio_of(exact), places) { found == exact }

  rounding.rounded_is_near(ratio_of(found), ratio_of(exact), places)
  if fits(ratio_of(exact), places) {
    rounding.rounding_keeps_what_fits(ratio_of(exact), places)
    equal_fractions(found, exact)
  }
}

// Returns the coordinates before and after, which are none for infinity.
pub fn a_point_has_its_coordinates_rounded(point: Point, places: Size) -> (Complex?, Complex?) {
  claim (result.0 is none) == (result.1 is none)
  claim if result is (some(exact), some(found)) {
    is_rounded(found, exact, places) and is_near(found, exact, places)
  }

  moved = point.round(places)
  (before, after) = (point.coordinates(), moved.coordinates())
  proof if (before, after) is (some(exact), some(found)) {
    expected = round_parts(exact, places)
    like_chain(place_of(found).pair(), pair_of(moved), place_of(expected).pair())
    equal_complexes(found, expected)
    rounded_complex(found, exact, places)
  }

  (before, after)
}

pub fn a_short_point_comes_back_equal(point: Point, places: Size) -> Point {
  claim if point.is_infinity() { result == point }
  claim if point.coordinates() is some(place) and is_short(place, places) { result == point }

  moved = point.round(places)
  proof if point.coordinates() is some(exact) and is_short(exact, places) {
    rounded_complex(round_parts(exact, places), exact, places)
    like_chain(pair_of(moved), place_of(exact).pair(), pair_of(point))
    equal_points(moved, point)
  }

  moved
}

spec fn numbers(formula: Formula) -> [Complex] { [formula.a, formula.b, formula.c, formula.d] }

// Returns the rounded map's own formula.
pub fn a_map_has_its_formula_rounded(transform: Transform, places: Size) -> Formula fails Refusal {
  spec exact = transform.formula()
  claim fails == motion_of(exact.round(places)).linear.determinant().is_zero()
  claim if succeeds { result.is_mirrored == transform.is_mirrored }
  claim if succeeds {
    every i in 0..4 {
      is_rounded(numbers(result)[i], numbers(exact)[i], places)
        and is_near(numbers(result)[i], numbers(exact)[i], places)
    }
  }

  formula = transform.formula()
  expected = formula.round(places)
  moved = transform.round(places)
  found = moved.formula()
  proof {
    // Each of the four numbers stays near.
    rounded_complex(expected.a, formula.a, places)
    rounded_complex(expected.b, formula.b, places)
    rounded_complex(expected.c, formula.c, places)
    rounded_complex(expected.d, formula.d, places)

    // The rounded formula's c or d is still 1, so it's the one that its map gives back.
    stays_standard(expected, formula, places)
    alike_in_turn(motion_of(found), moved.motion(), motion_of(expected))
    equal_formulas(found, expected)
  }

  found
}

// Rounding leaves 0 and 1 alone.
proof fn stays_standard(found: Formula, exact: Formula, places: Int) {
  require coefficients_of(exact).is_standard(), places >= 0
  require is_rounded(found.c, exact.c, places), is_rounded(found.d, exact.d, places)
  claim coefficients_of(found).is_standard()

  zero_and_one_are_short(exact.c, places)
  zero_and_one_are_short(exact.d, places)
  rounded_complex(found.c, exact.c, places)
  rounded_complex(found.d, exact.d, places)
}

proof fn zero_and_one_are_short(number: Complex, places: Int) {
  spec v = place_of(number).pair()
  claim if v.top.is_zero() or v.top == v.bottom { is_short(number, places) }
}

pub fn a_short_map_comes_back_equal(transform: Transform, places: Size) -> Transform fails Refusal {
  spec exact = transform.formula()
  claim if every number in numbers(exact) { is_short(number, places) } {
    succeeds and result == transform
  }

  formula = transform.formula()
  expected = formula.round(places)
  proof {
    rounded_complex(expected.a, formula.a, places)
    rounded_complex(expected.b, formula.b, places)
    rounded_complex(expected.c, formula.c, places)
    rounded_complex(expected.d, formula.d, places)
  }

  moved = transform.round(places)
  proof if expected == formula {
    alike_in_turn(moved.motion(), motion_of(formula), transform.motion())
    equal_transforms(moved, transform)
  }

  moved
}
