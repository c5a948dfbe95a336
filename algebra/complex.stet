// Complex numbers whose parts are fractions, as the package's users see them.

import big { Integer }
import ../theory/euclid { Place, is_quotient, like_places }
import ../theory/number { Number }
import ../theory/pair { Pair }
import ../theory/rounding { rounded }
import ./fraction { Fraction, equal_fractions, in_lowest_terms, ratio_of }
import ./gaussian { Gaussian }

// The number x + yi, which is also the place (x, y) in the plane.
pub data Complex { x: Fraction, y: Fraction = Fraction(0) }

pub spec fn place_of(number: Complex) -> Place {
  Place { x: ratio_of(number.x), y: ratio_of(number.y) }
}

pub proof fn equal_complexes(first: Complex, second: Complex) {
  claim (first == second) == place_of(first).pair().is_like(place_of(second).pair())

  like_places(place_of(first), place_of(second))
  equal_fractions(first.x, second.x)
  equal_fractions(first.y, second.y)
}

pub Complex is Shown {
  fn text(self) -> Text { "({@x}, {@y})" }
}

// Returns the nearest floats to x and y, or none if either is too large for one.
pub fn Complex.to_floats(self) -> (F64, F64)? { (try @x.to_float(), try @y.to_float()) }

// Whether each part is what `Fraction.round` gives.
pub spec fn is_rounded(found: Complex, exact: Complex, places: Int) -> Bool {
  ratio_of(found.x).is_like(rounded(ratio_of(exact.x), places))
    and ratio_of(found.y).is_like(rounded(ratio_of(exact.y), places))
}

pub fn round_parts(number: Complex, places: Size) -> Complex {
  claim is_rounded(result, number, places)

  Complex { x: number.x.round(places), y: number.y.round(places) }
}

pub fn quotient(top: Gaussian, bottom: Integer) -> Complex {
  require not bottom.is_zero()
  claim place_of(result)
    .pair()
    .is_like(Pair { top: top.value(), bottom: Number { re: bottom.value() } })

  number = Complex { x: in_lowest_terms(top.re, bottom), y: in_lowest_terms(top.im, bottom) }
  proof is_quotient(place_of(number), top.value(), bottom.value())
  number
}

// Returns a top and a positive bottom whose quotient is the number.
pub fn over_one_denominator(number: Complex) -> (Gaussian, Integer) {
  claim result.1.value() > 0
  claim place_of(number).pair()
    == Pair { top: result.0.value(), bottom: Number { re: result.1.value() } }

  Complex { x, y } = number
  top = Gaussian { re: x.numerator.mul(y.denominator), im: y.numerator.mul(x.denominator) }
  (top, x.denominator.mul(y.denominator))
}
