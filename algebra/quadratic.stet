// What a form comes to along a span.

import big { Integer }
import ../theory/parabola { Blend, Parabola }
import ../theory/ratio { sign_of }
import ../theory/zeros { first_slope, has_no_whole_zero, is_zero_of, slope_of }
import ./integers { common_factor, divide_exactly, sign }

// Stands for the function ax² + bxy + cy², where x and y are real and aren't negative. So c is its
// value at the span's start, and a at the end.
pub data Quadratic { a: Integer, b: Integer, c: Integer }

pub spec fn Quadratic.value(self) -> Parabola {
  Parabola { a: @a.value(), b: @b.value(), c: @c.value() }
}

// Says which zero is meant: 1 for the one where the values rise as x/y grows, -1 for the one where
// they fall, and 0 for one where they just touch zero.
pub type Slope = Int where -1 <= it <= 1

pub fn Quadratic.is_zero(self) -> Bool {
  claim result == @value().is_zero()

  @a.is_zero() and @b.is_zero() and @c.is_zero()
}

pub fn Quadratic.discriminant(self) -> Integer {
  claim result.value() == @value().discriminant()

  @b.mul(@b).sub(@a.mul(@c).mul_int(4))
}

// If neither end is positive, it would have to rise from the start and cross zero twice.
pub fn Quadratic.is_ever_positive(self) -> Bool {
  claim result == @value().signs().is_ever_positive()

  sign(@a) > 0 or sign(@c) > 0 or sign(@b) > 0 and sign(@discriminant()) > 0
}

// The slope at each of its zeros, even those where x/y is negative. If the span has both, they're
// in its order.
pub fn Quadratic.slopes(self) -> List<Slope> {
  spec signs = @value().signs()
  claim result.size == signs.discriminant + 1
  claim if result.size == 1 { result[0] == 0 }
  claim if result.size == 2 {
    result[0] == first_slope(signs) and result[1] == -first_slope(signs)
  }

  match sign(@discriminant()) {
    -1 => []
    0 => [0]
    else => if sign(@b) > 0 { [1, -1] } else { [-1, 1] }
  }
}

// Whether the zero with one of those slopes is on the span, where x/y isn't negative. That x/y is
// (root - b)/2a and also -2c/(root + b), where the discriminant's root has the slope's sign.
pub fn Quadratic.has_zero(self, slope: Slope) -> Bool {
  claim result == zeros.has_zero(@value().signs(), slope)

  (a, b, c) = (sign(@a), sign(@b), sign(@c))
  if slope == 0 { a * b <= 0 } else if b == slope { c != slope } else { a != -slope }
}

pub spec fn blend_of(place: (Integer, Integer)) -> Blend {
  Blend { x: place.0.value(), y: place.1.value() }
}

// Returns the x and y of the zero that goes with one square root of the discriminant.
//
// That's only claimed if `root` really is one, and the quadratic isn't all zeros. For other input
// the answer means nothing, and a caller that passed it couldn't prove its own claim. It's let in
// because a `proved require` on a `pub fn` would have to be proved again by every user's release.
pub fn Quadratic.zero(self, root: Integer) -> (Integer, Integer) {
  spec is_root = root.value() * root.value() == @value().discriminant() and not @value().is_zero()
  claim if is_root { is_zero_of(@value(), blend_of(result)) }
  claim if is_root {
    slope_of(@value(), blend_of(result)) == sign_of(root.value())
  }

  var found = (root.sub(@b), @a.mul_int(2))

  // If that formula gave 0/0, use the other.
  if found.0.is_zero() and found.1.is_zero() { found = (@c.mul_int(-2), root.add(@b)) }
  proof if is_root {
    zeros.roots_give_zeros(@value(), root.value(), blend_of(found))
  }

  found
}

// Returns the one with the same signs and zeros that has no common factor.
//
// All that's claimed is that two irrational zeros stay irrational, since that's all that its caller
// needs. Any other quadratic is reduced just as well. It's let in because a `proved require` on a
// `pub fn` would have to be proved again by every user's release.
pub fn Quadratic.reduced(self) -> Quadratic {
  require not @is_zero()
  claim if has_no_whole_zero(@value()) { has_no_whole_zero(result.value()) }

  factor = common_factor([@a, @b, @c])
  reduced = Quadratic {
    a: divide_exactly(@a, factor),
    b: divide_exactly(@b, factor),
    c: divide_exactly(@c, factor),
  }

  proof if has_no_whole_zero(@value()) {
    zeros.multiples_share_zeros(reduced.value(), factor.value())
  }

  reduced
}
