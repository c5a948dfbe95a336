// A point as a pair of numbers, so that infinity needs no case of its own.

import big { Integer }
import ../theory/divisors { content, divided_is_lowest }
import ../theory/hermitian
import ../theory/lowest { is_lowest_pair, is_upright_pair, pair_terms }
import ../theory/number { Number }
import ../theory/pair { Pair, like_by_scales }
import ./gaussian { Gaussian }
import ./integers { common_factor }

// Stands for the point top/bottom, which is infinity if bottom is zero.
pub data Vector { top: Gaussian, bottom: Gaussian }

pub spec fn Vector.value(self) -> Pair { Pair { top: @top.value(), bottom: @bottom.value() } }

// This vector, 0/0, is the only one that stands for no point.
pub fn Vector.is_zero(self) -> Bool { @top.is_zero() and @bottom.is_zero() }

// The point's mirror image in the x axis.
pub fn Vector.conjugate(self) -> Vector {
  Vector { top: @top.conjugate(), bottom: @bottom.conjugate() }
}

// Adds the tops and the bottoms, and not the quotients.
pub fn Vector.add(self, other: Vector) -> Vector {
  claim result.value() == @value().add(other.value())

  Vector { top: @top.add(other.top), bottom: @bottom.add(other.bottom) }
}

pub fn Vector.scale(self, factor: Gaussian) -> Vector {
  claim result.value() == @value().scale(factor.value())

  Vector { top: @top.mul(factor), bottom: @bottom.mul(factor) }
}

// This is zero exactly when the two stand for the same point.
pub fn Vector.cross(self, other: Vector) -> Gaussian {
  claim result.value() == @value().cross(other.value())

  @top.mul(other.bottom).sub(@bottom.mul(other.top))
}

pub fn Vector.dot(self, other: Vector) -> Integer {
  claim result.value() == hermitian.dot(@value(), other.value())

  @top.dot(other.top).add(@bottom.dot(other.bottom))
}

// Of all the vectors for this point, returns the one with no common factor whose last number that
// isn't zero is real and positive.
pub fn Vector.reduced(self) -> Vector {
  require not @is_zero()
  claim result.value().is_like(@value()) and is_lowest_pair(result.value())

  turn = if @bottom.is_zero() { @top.straightener() } else { @bottom.straightener() }
  (top, bottom) = (@top.mul(turn), @bottom.mul(turn))
  factor = common_factor([bottom.re, top.re, top.im])
  reduced = Vector { top: top.shrink(factor), bottom: bottom.shrink(factor) }
  proof {
    turned = Pair { top: top.value(), bottom: bottom.value() }
    prove is_upright_pair(turned)
    prove factor.value() == content(pair_terms(turned))
    divided_is_lowest(pair_terms(reduced.value()), factor.value(), pair_terms(turned))
    like_by_scales(reduced.value(), Number { re: factor.value() }, @value(), turn.value())
  }

  reduced
}
