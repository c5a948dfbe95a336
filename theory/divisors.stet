// Greatest common divisors, and why a list of numbers has just one set of lowest terms.

pub spec fn absolute(n: Int) -> Int {
  if n < 0 { -n } else { n }
}

pub spec fn divides(factor: Int, n: Int) -> Bool {
  opaque
  if factor == 0 { n == 0 } else { n % factor == 0 }
}

// Euclid's algorithm.
pub spec fn gcd(a: Int, b: Int) -> Int {
  opaque

  decreases absolute(b)
  claim result >= 0 and (result == 0) == (a == 0 and b == 0)

  if b == 0 { absolute(a) } else { gcd(b, a % b) }
}

// The greatest common divisor of a whole list. It's 1 if the list is in lowest terms.
pub spec fn content(numbers: [Int]) -> Int {
  opaque

  claim result >= 0

  last = numbers.last() else return 0
  gcd(content(numbers[..numbers.size - 1]), last)
}

pub spec fn cofactor(factor: Int, n: Int) -> Int {
  opaque

  claim if divides(factor, n) { factor * result == n }

  if factor == 0 { 0 } else { n / factor }
}

pub proof fn divides_its_multiple(factor: Int, times: Int, n: Int) {
  require n == factor * times
  claim divides(factor, n)
}

pub proof fn divides_a_blend(factor: Int, a: Int, j: Int, b: Int, k: Int) {
  require divides(factor, a), divides(factor, b)
  claim divides(factor, a * j + b * k)
}

pub proof fn leaves_no_remainder(factor: Int, n: Int, quotient: Int, remainder: Int) {
  require divides(factor, n), n == quotient * factor + remainder
  require absolute(remainder) < absolute(factor)
  claim remainder == 0

  // The factor divides the remainder too, which is smaller than it.
  divides_a_blend(factor, n, 1, factor, -quotient)
}

pub proof fn gcd_divides(a: Int, b: Int) {
  decreases absolute(b)
  claim divides(gcd(a, b), a) and divides(gcd(a, b), b)

  if b != 0 { gcd_divides(b, a % b) }
}

pub proof fn gcd_is_greatest(factor: Int, a: Int, b: Int) {
  require divides(factor, a), divides(factor, b)
  decreases absolute(b)
  claim divides(factor, gcd(a, b))

  if b != 0 { gcd_is_greatest(factor, b, a % b) }
}

// Blending two numbers keeps their divisor, so long as the blend can be undone.
pub proof fn gcd_of_blends(a: Int, b: Int, p: Int, q: Int, r: Int, s: Int) {
  require absolute(p * s - q * r) == 1
  claim gcd(a * p + b * q, a * r + b * s) == gcd(a, b)

  (x, y, sign) = (a * p + b * q, a * r + b * s, p * s - q * r)
  gcd_divides(a, b)
  gcd_is_greatest(gcd(a, b), x, y)

  // This undoes the blend, so each of the two divisors divides the other.
  prove x * s - y * q == a * sign and y * p - x * r == b * sign
  gcd_divides(x, y)
  gcd_is_greatest(gcd(x, y), a, b)
}

pub proof fn gcd_ignores_signs(a: Int, b: Int) {
  claim gcd(absolute(a), absolute(b)) == gcd(a, b)

  gcd_of_blends(a, b, -1, 0, 0, 1)
}

pub proof fn gcd_of_multiples(a: Int, b: Int, k: Int) {
  decreases absolute(b)
  claim gcd(a * k, b * k) == gcd(a, b) * absolute(k)

  if b != 0 {
    gcd_of_multiples(b, a % b, k)
    gcd_of_blends(a * k, b * k, 0, 1, 1, -(a / b))
  }
}

pub proof fn content_divides(numbers: [Int], at: Int) {
  require 0 <= at < numbers.size
  claim divides(content(numbers), numbers[at])

  front = numbers[..numbers.size - 1]
  gcd_divides(content(front), numbers[front.size])
  if at < front.size { content_divides(front, at) }
}

// Once part of a list is in lowest terms, the rest can't change that.
pub proof fn content_stays_one(numbers: [Int], count: Int) {
  require 0 <= count <= numbers.size, content(numbers[..count]) == 1
  claim content(numbers) == 1

  if count < numbers.size { content_stays_one(numbers[..numbers.size - 1], count) }
}

pub proof fn content_of_multiples(first: [Int], j: Int, second: [Int], k: Int) {
  require first.size == second.size, every i in 0..first.size { first[i] * j == second[i] * k }
  claim content(first) * absolute(j) == content(second) * absolute(k)

  if first.size > 0 {
    last = first.size - 1
    content_of_multiples(first[..last], j, second[..last], k)
    gcd_with_multiples(content(first[..last]), first[last], j)
    gcd_with_multiples(content(second[..last]), second[last], k)
  }
}

proof fn gcd_with_multiples(a: Int, b: Int, k: Int) {
  claim gcd(a * absolute(k), b * k) == gcd(a, b) * absolute(k)

  gcd_of_multiples(a, b, k)
  gcd_of_blends(a * k, b * k, -1, 0, 0, 1)
}

// Dividing a list by its content leaves it in lowest terms.
pub proof fn divided_is_lowest(divided: [Int], factor: Int, numbers: [Int]) {
  require factor != 0, absolute(factor) == content(numbers), divided.size == numbers.size
  require every i in 0..numbers.size { divided[i] * factor == numbers[i] }
  claim content(divided) == 1

  content_of_multiples(divided, factor, numbers, 1)
}

// If two lists in lowest terms are in proportion, they differ at most in their sign.
pub proof fn lowest_is_unique(first: [Int], j: Int, second: [Int], k: Int) {
  require content(first) == 1, content(second) == 1, first.size == second.size
  require every i in 0..first.size { first[i] * j == second[i] * k }
  claim absolute(j) == absolute(k)

  content_of_multiples(first, j, second, k)
}

pub proof fn content_ignores_signs(first: [Int], second: [Int]) {
  require first.size == second.size
  require every i in 0..first.size { absolute(first[i]) == absolute(second[i]) }
  claim content(first) == content(second)

  if first.size > 0 {
    last = first.size - 1
    content_ignores_signs(first[..last], second[..last])
    gcd_ignores_signs(content(first[..last]), first[last])
  }
}
