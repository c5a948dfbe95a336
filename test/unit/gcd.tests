// The answers are proved, but not that one comes. So these look for a hang or an overflow.

import big { Nat }
import ../../algebra/gcd { greatest_divisor }

type Limbs = List<u64> where it.size <= 8

fn agrees_with_big(a: Nat, b: Nat) -> Bool {
  greatest_divisor(a, b) == a.gcd(b) and greatest_divisor(b, a) == a.gcd(b)
}

test "the divisor is the one that big finds" (first: Limbs, second: Limbs, both: Limbs) {
  (a, b, factor) = (Nat.from_limbs(first), Nat.from_limbs(second), Nat.from_limbs(both))
  expect agrees_with_big(a, b)
  expect agrees_with_big(a.mul(factor), b.mul(factor))
}

test "numbers beside each power of two" {
  var numbers = List<Nat>()
  for bits in [0, 30, 31, 32, 61, 62, 63, 64, 93, 123, 124, 125, 127, 128, 192, 256] {
    power = Nat.from_u64(1).shl(bits).to_integer()
    for offset in -1..=1 { numbers.push(power.add_int(offset).magnitude) }
  }

  for a in numbers {
    for b in numbers { expect agrees_with_big(a, b) }
  }
}

// A quotient of 1 gives Fibonacci's numbers, which take the most steps.
test "numbers whose quotients are all the same" {
  quotient: u64 = each(1, 2, (1 << 30) - 1, 1 << 30, (1 << 30) + 1, 1 << 31, 1 << 62)
  var smaller = Nat.zero(), larger = Nat.from_u64(7)
  for _ in 0..300 {
    (smaller, larger) = (larger, larger.mul(Nat.from_u64(quotient)).add(smaller))
    expect greatest_divisor(larger, smaller) == Nat.from_u64(7)
  }
}
