// Steps on big integers, with the claims that the proofs need.

import big { Integer, Nat }
import ../theory/divisors { content, content_divides, content_stays_one, divides }
import ../theory/ratio { sign_of }
import ../theory/roots { is_floor_root }
import ./gcd { greatest_divisor }

// The same as `Integer.sign`, which has no claim.
pub fn sign(number: Integer) -> Int {
  claim result == sign_of(number.value())

  // The claim of `is_zero` is what ties a number's limbs to its value.
  prove number.is_zero() == (number.value() == 0)
  number.sign()
}

// Returns the greatest common divisor, which is positive unless all the numbers are zero.
pub fn common_factor(numbers: [read Integer]) -> Integer {
  spec values = numbers.map(number => number.value())
  claim result.value() == content(values)
  claim every i in 0..numbers.size { divides(result.value(), numbers[i].value()) }

  prove every i in 0..numbers.size { divides(content(values), values[i]) } by {
    content_divides(values, i)
  }

  var factor = Nat.zero()
  for at, number in numbers {
    invariant factor.value() == content(values[..at])

    factor = greatest_divisor(factor, number.magnitude)
    proof divisors.gcd_ignores_signs(content(values[..at]), number.value())
    if factor.to_u64() == 1 {
      proof content_stays_one(values, at + 1)
      break
    }
  }

  factor.to_integer()
}

// Divides a number by one of its factors.
internal fn divide_exactly(number: Integer, factor: Integer) -> Integer {
  proved require factor.value() != 0 and divides(factor.value(), number.value())
  claim result.value() * factor.value() == number.value()

  if factor.to_int() == 1 { return number }
  division = number.div_rem_truncated(factor) else never
  proof divisors.leaves_no_remainder(
    factor.value(),
    number.value(),
    division.quotient.value(),
    division.remainder.value(),
  )
  division.quotient
}

// Returns the square root, rounded down.
pub fn square_root(number: Nat) -> Nat {
  claim is_floor_root(result.value(), number.value())

  correct_root(number, number.sqrt())
}

// `big` doesn't prove its root, so that's taken as a guess. A wrong one would only cost time.
fn correct_root(number: Nat, take guess: Nat) -> Nat {
  claim is_floor_root(result.value(), number.value())

  var root = guess
  loop {
    if number.checked_sub(root.mul(root)) is some(excess) {
      if excess.compare(root.add(root)) <= 0 { return root }
      root = root.add(Nat.from_u64(1))
    } else {
      root = root.checked_sub(Nat.from_u64(1)) else never
    }
  }
}
