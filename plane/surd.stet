// Points whose coordinates need a square root, as most maps' fixed points do.

import big { Integer }
import ../algebra/complex { Complex, over_one_denominator }
import ../algebra/gaussian { Gaussian }
import ../algebra/vector { Vector }
import ./point { Point }

// The complex number base + √radicand, or base - √radicand. Of the two square roots, this means
// the one whose x is positive, or if that's zero, whose y is.
pub data Surd { base: Complex, is_subtracted: Bool, radicand: Complex }

pub Surd is Shown {
  fn text(self) -> Text {
    "{@base} {if @is_subtracted { "-" } else { "+" }} sqrt{@radicand}"
  }
}

// Returns a point whose x and y are each within 2^-bits of the true ones.
pub fn Surd.approximate(self, bits: Size = 64) -> Point {
  // The root of top/bottom is √(top × bottom)/bottom, and scaling both gives it more digits.
  (top, bottom) = over_one_denominator(@radicand)
  scale = Integer.from_int(1).shl(bits)
  root_bottom = bottom.mul(scale)
  root = top.scale(root_bottom.mul(scale)).sqrt_truncated()
  root_top = if @is_subtracted { root.neg() } else { root }

  (base_top, base_bottom) = over_one_denominator(@base)
  sum = base_top.scale(root_bottom).add(root_top.scale(base_bottom))
  Point.of_vector(Vector { top: sum, bottom: Gaussian.real(base_bottom.mul(root_bottom)) })
}
