// Plain values that tests can generate, and the geometry that they stand for.

import mobius { Circle, Complex, Disk, Fraction, Point, Transform }

// The ranges are small so that points often coincide, line up or land on a circle.
type Numerator = Int where -3 <= it <= 3
type Denominator = Int where 1 <= it <= 3
type Positive = Int where it > 0

pub type AnyFraction = whole(Numerator) | small(Numerator, Denominator) | large(Int, Positive)

pub fn AnyFraction.fraction(self) -> Fraction {
  match self {
    :whole(numerator) => Fraction(numerator)
    :small(numerator, denominator) => Fraction(numerator, denominator)
    :large(numerator, denominator) => Fraction(numerator, denominator)
  }
}

pub data AnyComplex { x: AnyFraction, y: AnyFraction }

pub fn AnyComplex.complex(self) -> Complex { Complex { x: @x.fraction(), y: @y.fraction() } }

pub type AnyPoint = infinity | on_grid(Numerator, Numerator) | on_axis(AnyFraction) | at(AnyComplex)

pub fn AnyPoint.point(self) -> Point {
  match self {
    :infinity => Point.infinity()
    :on_grid(x, y) => Point(Fraction(x), Fraction(y))
    :on_axis(x) => Point(x.fraction(), "0")
    :at(place) => Point.at(place.complex())
  }
}

pub fn at(x: Int, y: Int) -> Point { Point(Fraction(x), Fraction(y)) }

pub data AnyTriple { first: AnyPoint, second: AnyPoint, third: AnyPoint }

// These may have repeats.
pub fn AnyTriple.points(self) -> [Point; 3] { [@first.point(), @second.point(), @third.point()] }

// Repeats are replaced, so that no generated case is wasted.
pub fn AnyTriple.different_points(self) -> [Point; 3] {
  var points = Set.of(@points())
  points.extend([at(0, 0), Point.infinity(), at(1, 0)])
  keys = points.keys()
  [keys[0], keys[1], keys[2]]
}

pub data AnyTransform { sources: AnyTriple, images: AnyTriple, is_mirrored: Bool }

pub fn AnyTransform.transform(self) -> Transform {
  direct = Transform.from_points(@sources.different_points(), @images.different_points())
  if @is_mirrored { direct.then(Transform.reflection(Circle.unit())) } else { direct }
}

pub type AnyCircle =
  | through(AnyTriple)
  | on_grid(Numerator, Numerator, Denominator)
  | around(AnyComplex, Positive, Positive)

pub fn AnyCircle.circle(self) -> Circle {
  match self {
    :through(triple) => {
      [first, second, third] = triple.different_points()
      Circle.through(first, second, third)
    }
    :on_grid(x, y, radius) => Circle(at(x, y), Fraction(radius))
    :around(center, above, below) =>
      Circle.with_radius_squared(Point.at(center.complex()), Fraction(above, below))
  }
}

pub data AnyDisk { edge: AnyCircle, is_opposite: Bool }

pub fn AnyDisk.disk(self) -> Disk {
  edge = @edge.circle()

  // No circle passes through all of these.
  corners = [at(0, 0), at(1, 0), at(0, 1), Point.infinity()]
  inner = corners.first_where(point => not edge.passes_through(point)) else panic("one is off it")
  disk = Disk.bounded_by(edge, inner)
  if @is_opposite { disk.opposite() } else { disk }
}
