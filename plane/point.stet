// The points of the plane, and infinity.

import ../algebra/complex { Complex, over_one_denominator, place_of, quotient, round_parts }
import ../algebra/fraction { Fraction }
import ../algebra/gaussian { Gaussian, equal_gaussians }
import ../algebra/vector { Vector }
import ../theory/lowest { is_lowest_pair, one_lowest_pair }
import ../theory/pair { Pair }

// A point with fractional coordinates, or the one point at infinity, which is on every line.
pub type Point { internal readonly vector: Vector }
  claim not pair_of(self).is_zero() and is_lowest_pair(pair_of(self))

Point is Equal

pub Point is Shown {
  fn text(self) -> Text {
    if @coordinates() is some(place) { "{place}" } else { "infinity" }
  }
}

internal spec fn pair_of(point: Point) -> Pair { point.vector.value() }

// Points are equal exactly when they stand for the same quotient.
internal proof fn equal_points(first: Point, second: Point) {
  claim (first == second) == pair_of(first).is_like(pair_of(second))

  one_lowest_pair(pair_of(first), pair_of(second))
  equal_gaussians(first.vector.top, second.vector.top)
  equal_gaussians(first.vector.bottom, second.vector.bottom)
}

// Comparing a point with `Point.infinity()` gives the same answer as `is_infinity`.
internal proof fn just_infinity_has_no_bottom(point: Point, far: Point) {
  require pair_of(far).is_like(pair.infinity())
  claim (point == far) == pair_of(point).bottom.is_zero()

  equal_points(point, far)
}

// Every Point is made here, and reduced, so that `==` compares points and not ways to write them.
internal fn Point.of_vector(vector: Vector) -> Point {
  proved require not vector.value().is_zero()
  claim pair_of(result).is_like(vector.value())

  Point { vector: vector.reduced() }
}

pub fn Point.new(x: Fraction, y: Fraction) -> Point { Point.at(Complex { x, y }) }

pub fn Point.at(place: Complex) -> Point {
  claim pair_of(result).is_like(place_of(place).pair()) and not pair_of(result).bottom.is_zero()

  (top, bottom) = over_one_denominator(place)
  Point.of_vector(Vector { top, bottom: Gaussian.real(bottom) })
}

pub fn Point.origin() -> Point {
  claim pair_of(result).is_like(pair.zero())

  Point.of_vector(Vector { top: Gaussian(0), bottom: Gaussian(1) })
}

pub fn Point.infinity() -> Point {
  claim pair_of(result).is_like(pair.infinity())

  Point.of_vector(Vector { top: Gaussian(1), bottom: Gaussian(0) })
}

pub fn Point.is_infinity(self) -> Bool { @vector.bottom.is_zero() }

// Returns none for infinity.
pub fn Point.coordinates(self) -> Complex? {
  claim (result is none) == pair_of(self).is_like(pair.infinity())
  claim if result is some(place) { place_of(place).pair().is_like(pair_of(self)) }

  if @is_infinity() { none } else { quotient(@vector.top, @vector.bottom.re) }
}

// Rounds x and y to this many decimal places, as `Fraction.round` does. Infinity stays infinity.
pub fn Point.round(self, places: Size) -> Point {
  if @coordinates() is some(place) { Point.at(round_parts(place, places)) } else { self }
}
