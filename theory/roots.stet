// Square roots of complex numbers with whole parts.

import ./divisors { absolute, cofactor, divides, divides_its_multiple, gcd, gcd_divides }
import ./number { Number }
import ./ratio { sign_of }

pub spec fn is_square(n: Number) -> Bool {
  opaque
  any root: Number { root.mul(root) == n }
}

// Of a number's two roots, this is the one whose x is positive, or if that's zero, whose y is.
pub spec fn is_principal(root: Number) -> Bool { root.re > 0 or root.re == 0 and root.im >= 0 }

pub spec fn is_floor_root(root: Int, n: Int) -> Bool {
  opaque
  root >= 0 and root * root <= n < (root + 1) * (root + 1)
}

proof fn floor_root_is_exact(root: Int, exact: Int) {
  require is_floor_root(root, exact * exact)
  claim root == absolute(exact)
}

// The half-angle formulas give an exact root whenever there is one.
pub proof fn half_angles(n: Number, length: Int, high: Int, low: Int, root: Number) {
  require is_floor_root(length, n.norm())
  require 2 * high <= length + n.re < 2 * high + 2, 2 * low <= length - n.re < 2 * low + 2
  require is_floor_root(root.re, absolute(high)), is_floor_root(absolute(root.im), absolute(low))
  require root.im == 0 or (root.im < 0) == (n.im < 0)
  claim if is_square(n) { root.mul(root) == n and is_principal(root) }

  prove every exact: Number {
    if exact.mul(exact) == n { root.mul(root) == n and is_principal(root) }
  } by {
    floor_root_is_exact(length, exact.norm())
    floor_root_is_exact(root.re, exact.re)
    floor_root_is_exact(absolute(root.im), exact.im)
  }
}

proof fn whole_root(x: Int, k: Int, n: Int) {
  require n > 0, x * x == k * n * n
  claim divides(n, x)

  // In lowest terms, x/n is top/bottom. Then bottom divides top², and so top, and so it's 1.
  common = gcd(x, n)
  gcd_divides(x, n)
  (top, bottom) = (cofactor(common, x), cofactor(common, n))
  divisors.gcd_of_multiples(top, bottom, common)
  prove gcd(top, bottom) == 1
  divides_its_multiple(bottom, k * bottom, top * top)
  divisors.gcd_is_greatest(bottom, top * top, bottom * top)
  divisors.gcd_of_multiples(top, bottom, top)
  divisors.gcd_is_greatest(bottom, top, bottom)
}

// If a whole number is the square of a fraction, its floor root is exact.
pub proof fn floor_root_finds_a_fraction(root: Int, n: Int, above: Int, below: Int) {
  require is_floor_root(root, n), below > 0, above * above == n * below * below
  claim root * root == n

  whole_root(above, n, below)
  exact = cofactor(below, above)
  floor_root_is_exact(root, exact)
}

// A root that's a fraction is whole.
pub proof fn fraction_root_is_whole(top: Number, bottom: Int, n: Number) {
  require bottom > 0, top.mul(top) == n.scale(bottom * bottom)
  claim is_square(n)

  weight = bottom * bottom
  whole_root(top.norm(), n.norm(), weight)
  length = cofactor(weight, top.norm())
  half_is_whole(top.re, length + n.re, bottom)
  half_is_whole(top.im, length - n.re, bottom)
  root = Number { re: cofactor(bottom, top.re), im: cofactor(bottom, top.im) }
  prove root.mul(root).sub(n).scale(weight).is_zero()
}

proof fn half_is_whole(x: Int, k: Int, n: Int) {
  require n > 0, 2 * x * x == k * n * n
  claim divides(n, x)

  whole_root(2 * x, 2 * k, n)
  double = cofactor(n, 2 * x)
  prove double * double == 2 * k
  prove double % 2 == 0
}

// The sign of a number's dot product with the principal root of a square, found without the root.
pub spec fn lean(n: Number, square: Number) -> Int {
  opaque
  if square.im == 0 and square.re < 0 { return sign_of(n.im) }
  dot = n.dot(square)
  sign_of(dot * absolute(dot) + n.re * absolute(n.re) * square.norm())
}

proof fn signed_squares(x: Int, y: Int) {
  claim sign_of(x * absolute(x) + y * absolute(y)) == sign_of(x + y)
}

pub proof fn lean_is_right(n: Number, root: Number) {
  require is_principal(root)
  claim lean(n, root.mul(root)) == sign_of(n.dot(root))

  square = root.mul(root)
  if root.re > 0 {
    prove not (square.im == 0 and square.re < 0)
    signed_squares(n.dot(square), n.re * root.norm())
    prove n.dot(square) + n.re * root.norm() == 2 * root.re * n.dot(root)
  }
}
