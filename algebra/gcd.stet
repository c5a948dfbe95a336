// The greatest common divisor, by Lehmer's method. `big` has one too, but doesn't prove it, and
// whether equal values are `==` depends on it.

import big { Nat, limbs_value, place_value }
import ../theory/divisors {
  absolute, gcd, gcd_divides, gcd_ignores_signs, gcd_is_greatest, gcd_of_blends,
}

pub fn greatest_divisor(first: Nat, second: Nat) -> Nat {
  claim result.value() == gcd(first.value(), second.value())

  if first.is_zero() { return second }
  if (to_word(first), to_word(second)) is (some(x), some(y)) { return word_divisor(x, y) }

  var (a, b) = shorten(first, second)
  while not b.is_zero() {
    // The numbers shrink and their divisor stays, until it's all that's left.
    invariant gcd(a.value(), b.value()) == gcd(first.value(), second.value())

    if (to_word(a), to_word(b)) is (some(x), some(y)) { return word_divisor(x, y) }
    (a, b) = shorten(a, b)
  }

  a
}

type Word = Int where it >= 0

fn to_word(number: Nat) -> Word? { Word.of(try Int.of(try number.to_u64())) }

fn word_divisor(a: Word, b: Word) -> Nat {
  claim result.value() == gcd(a, b)

  divisor = a.gcd(b)
  proof {
    gcd_divides(a, b)
    gcd_is_greatest(divisor, a, b)
  }

  Nat.from_u64(u64(divisor))
}

// Takes at least one step of Euclid's algorithm, unless b is already zero.
fn shorten(a: Nat, b: Nat) -> (Nat, Nat) {
  claim gcd(result.0.value(), result.1.value()) == gcd(a.value(), b.value())

  Steps { p, q, r, s } = leading_steps(a, b)
  if q == 0 {
    // No step was found, since the first quotient is too long.
    division = a.div_rem(b) else return (copy a, copy b)
    return (copy b, division.remainder)
  }

  proof {
    gcd_of_blends(a.value(), b.value(), p, q, r, s)
    gcd_ignores_signs(a.value() * p + b.value() * q, a.value() * r + b.value() * s)
  }

  (blend(a, p, b, q), blend(a, r, b, s))
}

// The limit keeps two products with limbs, and a carry, within an i128.
type Factor = Int where -(1 << 61) <= it <= 1 << 61

// Some steps of Euclid's algorithm, which take a and b to pa + qb and ra + sb. They can be undone,
// so they keep the divisor of any two numbers. A poor choice of steps could only cost time.
type Steps { p: Factor, q: Factor, r: Factor, s: Factor }
  claim absolute(@p * @s - @q * @r) == 1

// Finds the steps from the numbers' leading bits alone. Two rounds of them nearly fill a word,
// which halves the passes over the whole numbers.
fn leading_steps(a: Nat, b: Nat) -> Steps {
  shift = max(max(a.bit_length(), b.bit_length()) - 124, 0)
  (x, y) = (bits_from(a, shift), bits_from(b, shift))
  first = short_steps(x, y)

  // The products' high bits cancel, so they can wrap.
  next =
    short_steps(x *% i128(first.p) +% y *% i128(first.q), x *% i128(first.r) +% y *% i128(first.s))
  Steps {
    p: next.p * first.p + next.q * first.r,
    q: next.p * first.q + next.q * first.s,
    r: next.r * first.p + next.s * first.r,
    s: next.r * first.q + next.s * first.s,
  }
}

// Returns a number without its lowest bits. What's left has to fit.
fn bits_from(number: Nat, shift: Size) -> i128 {
  (at, skip) = (shift / 64, shift % 64)
  high = limb(number, at + 1) +% (limb(number, at + 2) <<% 64)
  (limb(number, at) >> skip) +% (high <<% (64 - skip))
}

fn limb(number: Nat, at: Size) -> i128 { i128(number.limbs.get(at) else 0) }

// Two rounds of steps of this size make a Factor.
type Short = Int where -(1 << 30) <= it <= 1 << 30

// Runs Euclid's algorithm on the leading 62 bits, until half of them are used up.
fn short_steps(a: i128, b: i128) -> Steps {
  claim max(absolute(result.p), absolute(result.q)) <= 1 << 30
  claim max(absolute(result.r), absolute(result.s)) <= 1 << 30

  var p: Short = 1, q: Short = 0, r: Short = 0, s: Short = 1
  if a < 0 or b < 0 { return Steps { p, q, r, s } }

  shift = u64.wrap((a | b) >> 62).bit_width()
  var x = u64.wrap(a >> shift), y = u64.wrap(b >> shift)
  while y >= 1 << 32 {
    // Each step only changes this sign, whatever its quotient is.
    invariant absolute(p * s - q * r) == 1

    quotient = Int(x / y)
    (x, y) = (y, x % y)
    next_r = Short.of(p - quotient * r) else break
    next_s = Short.of(q - quotient * s) else break
    (p, q, r, s) = (r, s, next_r, next_s)
  }

  Steps { p, q, r, s }
}

// Returns the size of pa + qb, in one pass over the limbs.
fn blend(a: Nat, p: Factor, b: Nat, q: Factor) -> Nat {
  claim result.value() == absolute(a.value() * p + b.value() * q)

  size = max(a.limbs.size, b.limbs.size)
  var limbs = List<u64>(), carry: i128 = 0
  limbs.reserve(size)
  for at in 0..size {
    invariant limbs.size == at and -(1 << 63) <= carry <= 1 << 63
    invariant limbs_value(limbs) + place_value(2 * at) * carry
      == low_part(a, at) * p + low_part(b, at) * q

    total = limb(a, at) * p + limb(b, at) * q + carry
    proof {
      one_more_limb(a, at)
      one_more_limb(b, at)
      big.value_after_push(limbs, u64.wrap(total))
      big.limb_and_carry_value(at, u64.wrap(total), total >> 64, total)
    }

    limbs.push(u64.wrap(total))
    carry = total >> 64
  }

  // Steps that were found from rounded numbers now and then overshoot.
  if carry != 0 {
    (left, right) = (copy a, copy b)
    return left.to_integer().mul_int(p).add(right.to_integer().mul_int(q)).magnitude
  }

  while limbs.last() == 0 {
    proof big.prefix_value_step(limbs, limbs.size - 1)
    _ = limbs.pop()
  }

  Nat { limbs }
}

spec fn low_part(number: Nat, count: Size) -> Int {
  limbs_value(number.limbs[..min(count, number.limbs.size)])
}

proof fn one_more_limb(number: Nat, at: Size) {
  require at < 1 << 48
  claim low_part(number, at + 1) == low_part(number, at) + place_value(2 * at) * limb(number, at)

  if at < number.limbs.size { big.prefix_value_step(number.limbs, at) }
}
