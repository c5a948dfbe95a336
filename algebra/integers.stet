// The steps that put a list of big integers in lowest terms.

import big { Integer }

// Returns the greatest common divisor, which is positive. At least one number mustn't be zero.
pub fn common_factor(numbers: [read Integer]) -> Integer {
  claim result.value() > 0

  var factor = big.Nat.zero()
  for number in numbers {
    factor = factor.gcd(number.magnitude)
    if factor.to_u64() == 1 { break }
  }

  if factor.is_zero() { panic("zeros have no greatest common divisor") }
  factor.to_integer()
}

// Divides a number by one of its factors.
pub fn divide_exactly(number: Integer, factor: Integer) -> Integer {
  claim result.value() * factor.value() == number.value()

  if factor.to_int() == 1 { return number }
  division = number.div_rem_truncated(factor) else panic("zero isn't a factor")
  if not division.remainder.is_zero() { panic("a factor leaves no remainder") }
  division.quotient
}
