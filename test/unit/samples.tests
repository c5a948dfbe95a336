// Plain values that tests can generate, and the geometry that they stand for.

import mobius { Arc, Circle, Complex, Disk, Fraction, Kind, Point, Transform }
import ./figures { arc_through, at, basis_to, multiply_by, shift, x_axis }
import ./model

// The ranges are small so that points often coincide, line up or land on a circle.
type Numerator = Int where -3 <= it <= 3
type Denominator = Int where 1 <= it <= 3
type Positive = Int where it > 0

pub type AnyFraction = whole(Numerator) | small(Numerator, Denominator) | large(Int, Positive)

pub fn AnyFraction.fraction(self) -> Fraction {
  match self {
    :whole(numerator) => Fraction(numerator)
    :small(numerator, denominator) => Fraction(numerator, denominator)
    :large(numerator, denominator) => Fraction(numerator, denominator)
  }
}

pub data AnyComplex { x: AnyFraction, y: AnyFraction }

pub fn AnyComplex.complex(self) -> Complex { Complex { x: @x.fraction(), y: @y.fraction() } }

pub type AnyPoint = infinity | on_grid(Numerator, Numerator) | on_axis(AnyFraction) | at(AnyComplex)

pub fn AnyPoint.point(self) -> Point {
  match self {
    :infinity => Point.infinity()
    :on_grid(x, y) => Point(Fraction(x), Fraction(y))
    :on_axis(x) => Point(x.fraction(), "0")
    :at(place) => Point.at(place.complex())
  }
}

pub data AnyTriple { first: AnyPoint, second: AnyPoint, third: AnyPoint }

// These may have repeats.
pub fn AnyTriple.points(self) -> [Point; 3] { [@first.point(), @second.point(), @third.point()] }

// Repeats are replaced, so that no generated case is wasted.
pub fn AnyTriple.different_points(self) -> [Point; 3] {
  var points = Set.of(@points())
  points.extend([at(0, 0), Point.infinity(), at(1, 0)])
  keys = points.keys()
  [keys[0], keys[1], keys[2]]
}

pub data AnyTransform { sources: AnyTriple, images: AnyTriple, is_mirrored: Bool }

pub fn AnyTransform.transform(self) -> Transform {
  direct = Transform.from_points(@sources.different_points(), @images.different_points())
  if @is_mirrored { direct.then(Transform.reflection(Circle.unit())) } else { direct }
}

pub type AnyCircle =
  | through(AnyTriple)
  | on_grid(Numerator, Numerator, Denominator)
  | around(AnyComplex, Positive, Positive)

pub fn AnyCircle.circle(self) -> Circle {
  match self {
    :through(triple) => {
      [first, second, third] = triple.different_points()
      Circle.through(first, second, third)
    }
    :on_grid(x, y, radius) => Circle(at(x, y), Fraction(radius))
    :around(center, above, below) =>
      Circle.with_radius_squared(Point.at(center.complex()), Fraction(above, below))
  }
}

pub data AnyDisk { edge: AnyCircle, is_opposite: Bool }

pub fn AnyDisk.disk(self) -> Disk {
  edge = @edge.circle()

  // No circle passes through all of these.
  corners = [at(0, 0), at(1, 0), at(0, 1), Point.infinity()]
  inner = corners.first_where(point => not edge.passes_through(point)) else panic("one is off it")
  disk = Disk.bounded_by(edge, inner)
  if @is_opposite { disk.opposite() } else { disk }
}

pub data AnyArc { triple: AnyTriple }

// The start, a point on the way and the end.
pub fn AnyArc.points(self) -> [Point; 3] { @triple.different_points() }

pub fn AnyArc.arc(self) -> Arc { arc_through(@points()) }

// A point of the arc's circle, which is on the arc itself if t isn't negative.
pub fn AnyArc.point_on_circle(self, t: AnyFraction) -> Point {
  basis_to(@points()).apply(Point(t.fraction(), "0"))
}

// Every map is one of these simple ones, seen through some other map.
pub type AnySimple =
  | shift
  | times(AnyPoint)
  | mirror_shift
  | mirror_times(AnyFraction)
  | invert_turn(AnyComplex)

// Returns the map, and the kind that it has by definition.
pub fn AnySimple.transform_and_kind(self) -> (Transform, Kind) {
  flip = Transform.reflection(x_axis())
  match self {
    :shift => (shift(), :parabolic)
    :mirror_shift => (flip.then(shift()), :glide_reflection)
    :times(point) => {
      factor = nonzero(point.point().coordinates() else Complex { x: "3/5", y: "4/5" })
      (multiply_by(Point.at(factor)), kind_of_factor(factor))
    }
    :mirror_times(number) => {
      factor = nonzero(Complex { x: number.fraction() })
      is_stretched = model.length_squared(factor) != Fraction(1)
      (
        flip.then(multiply_by(Point.at(factor))),
        if is_stretched { :dilating_reflection } else { :reflection },
      )
    }
    :invert_turn(number) => {
      half_turn = nonzero(number.complex())
      turn =
        model.over(half_turn, model.conjugate(half_turn)).coordinates() else panic("it's not zero")
      is_turned = turn != Complex { x: "1" }
      (
        Transform.reflection(Circle.unit()).then(multiply_by(Point.at(turn))),
        if is_turned { :rotary_reflection } else { :reflection },
      )
    }
  }
}

fn nonzero(number: Complex) -> Complex {
  if Point.at(number) == at(0, 0) { Complex { x: "-1" } } else { number }
}

fn kind_of_factor(factor: Complex) -> Kind {
  is_turned = factor.y.sign() != 0 or factor.x.sign() < 0
  is_stretched = model.length_squared(factor) != Fraction(1)
  match (is_turned, is_stretched) {
    (false, false) => :identity
    (true, false) => :elliptic
    (false, true) => :hyperbolic
    (true, true) => :loxodromic
  }
}
