// Exact fractions of any size, which are the package's coordinates.

import big { Integer }
import system
import type_parts { Nothing }
import ../theory/divisors { content, content_ignores_signs, divided_is_lowest, lowest_is_unique }
import ../theory/ratio { Ratio }
import ../theory/rounding { half_up_is_nearest, rounded }
import ./integers { common_factor, divide_exactly }

// A fraction in lowest terms, whose denominator is positive. Where one is expected, you can write
// a string such as "-3/4", "0.25" or "7", which is checked when your program is built.
pub type Fraction { pub readonly numerator: Integer, pub readonly denominator: Integer }
  claim @denominator.value() > 0 and content(terms(ratio_of(self))) == 1

Fraction is Equal

pub spec fn ratio_of(fraction: Fraction) -> Ratio {
  Ratio { above: fraction.numerator.value(), below: fraction.denominator.value() }
}

spec fn terms(ratio: Ratio) -> [Int] { [ratio.below, ratio.above] }

// Fractions are equal exactly when they stand for the same number.
pub proof fn equal_fractions(first: Fraction, second: Fraction) {
  claim (first == second) == ratio_of(first).is_like(ratio_of(second))

  (a, b) = (ratio_of(first), ratio_of(second))
  if a.is_like(b) { lowest_is_unique(terms(a), b.below, terms(b), a.below) }
  first.numerator.equals_by_value(second.numerator)
  first.denominator.equals_by_value(second.denominator)
}

pub Fraction is Shown {
  fn text(self) -> Text {
    if @denominator.to_int() == 1 { "{@numerator}" } else { "{@numerator}/{@denominator}" }
  }
}

pub Fraction is FromLiteral<()> {
  fn plan(pieces: [Str], _known: [Nothing?]) -> Str fails Refused {
    text = pieces.first() else panic("even an empty string has one piece")
    if Fraction.parse(text) is none {
      fail Refused { message: "write a fraction as -3/4, 0.25 or 7" }
    }

    text
  }

  fn fill(plan: Str, .._holes: ()) -> Fraction {
    Fraction.parse(plan) else panic("the plan has parsed it")
  }
}

// Returns numerator/denominator. The denominator mustn't be zero. If it may be, use `of`.
pub fn Fraction.new(numerator: Int, denominator: Int = 1) -> Fraction {
  require denominator != 0
  claim ratio_of(result).is_like(Ratio { above: numerator, below: denominator })

  in_lowest_terms(Integer.from_int(numerator), Integer.from_int(denominator))
}

// Returns numerator/denominator, or none if the denominator is zero.
pub fn Fraction.of(numerator: Integer, denominator: Integer) -> Fraction? {
  claim (result is none) == (denominator.value() == 0)
  claim if result is some(fraction) {
    ratio_of(fraction).is_like(Ratio { above: numerator.value(), below: denominator.value() })
  }

  if denominator.is_zero() { none } else { in_lowest_terms(numerator, denominator) }
}

// The same as `of`, for a denominator that's known not to be zero.
pub fn in_lowest_terms(numerator: Integer, denominator: Integer) -> Fraction {
  require not denominator.is_zero()

  spec exact = Ratio { above: numerator.value(), below: denominator.value() }
  claim ratio_of(result).is_like(exact)

  common = common_factor([denominator, numerator])
  factor = if denominator.negative { common.neg() } else { common }
  (above, below) = (divide_exactly(numerator, factor), divide_exactly(denominator, factor))
  proof divided_is_lowest([below.value(), above.value()], factor.value(), terms(exact))
  Fraction { numerator: above, denominator: below }
}

// Reads "7", "-3/4" or "0.25", with any number of digits. Returns none for anything else.
pub fn Fraction.parse(text: Str) -> Fraction? {
  if text.cut('/') is (above, some(below)) {
    denominator = try big.Nat.parse_decimal(below, system.no_limit)
    return Fraction.of(try Integer.parse_decimal(above, system.no_limit), denominator.to_integer())
  }

  (whole, after_point) = text.cut('.')
  places = after_point else ""
  if not places.bytes.all(byte => byte.is_digit()) { return none }
  digits = try Integer.parse_decimal("{whole}{places}", system.no_limit)
  Fraction.of(digits, Integer.from_int(10).pow(places.size))
}

// Returns a float's exact value, so 0.1 isn't quite 1/10. Returns none for an infinity or NaN.
pub fn Fraction.from_float(number: F64) -> Fraction? {
  if not number.is_finite() { return none }

  // A float has 53 significant bits, so this much scaling leaves a whole number.
  (significand, exponent) = number.frexp()
  whole = try Integer.from_float(significand * F64(1 << 53))
  Fraction.of(whole.shl(max(exponent, 0)), Integer.from_int(1 << 53).shl(max(-exponent, 0)))
}

// Returns the nearest float, or none if the fraction is too large for one.
pub fn Fraction.to_float(self) -> F64? { @numerator.divide_to_float(@denominator) }

// Returns -1, 0 or 1, as the fraction is negative, zero or positive.
pub fn Fraction.sign(self) -> Int {
  claim result == ratio_of(self).sign()

  integers.sign(@numerator)
}

// Returns -1, 0 or 1, as this fraction is less than, equal to or greater than the other.
pub fn Fraction.compare(self, other: Fraction) -> Int {
  claim result == ratio_of(self).sub(ratio_of(other)).sign()

  @numerator.mul(other.denominator).compare(other.numerator.mul(@denominator))
}

pub fn Fraction.neg(self) -> Fraction {
  claim ratio_of(result) == Ratio { above: -ratio_of(self).above, below: ratio_of(self).below }

  proof content_ignores_signs([ratio_of(self).below, -ratio_of(self).above], terms(ratio_of(self)))
  Fraction { numerator: @numerator.neg(), denominator: @denominator }
}

pub fn Fraction.add(self, other: Fraction) -> Fraction {
  claim ratio_of(result).is_like(ratio_of(self).add(ratio_of(other)))

  sum = @numerator.mul(other.denominator).add(other.numerator.mul(@denominator))
  in_lowest_terms(sum, @denominator.mul(other.denominator))
}

pub fn Fraction.sub(self, other: Fraction) -> Fraction {
  claim ratio_of(result).is_like(ratio_of(self).sub(ratio_of(other)))

  @add(other.neg())
}

pub fn Fraction.mul(self, other: Fraction) -> Fraction {
  claim ratio_of(result).is_like(ratio_of(self).mul(ratio_of(other)))

  in_lowest_terms(@numerator.mul(other.numerator), @denominator.mul(other.denominator))
}

// Returns the quotient, or none if the divisor is zero.
pub fn Fraction.div(self, divisor: Fraction) -> Fraction? {
  claim (result is none) == (ratio_of(divisor).sign() == 0)
  claim if result is some(quotient) {
    ratio_of(quotient).is_like(ratio_of(self).div(ratio_of(divisor)))
  }

  Fraction.of(@numerator.mul(divisor.denominator), @denominator.mul(divisor.numerator))
}

// Returns the nearest fraction that has this many decimal places. A tie goes away from zero.
pub fn Fraction.round(self, places: Size) -> Fraction {
  claim ratio_of(result).is_like(rounded(ratio_of(self), places))

  scale = Integer.from_int(10).pow(places)
  digits = @numerator.mul(scale).div_rounded(@denominator, :half_up) else never
  proof half_up_is_nearest(digits.value(), @numerator.value() * scale.value(), @denominator.value())
  in_lowest_terms(digits, scale)
}
