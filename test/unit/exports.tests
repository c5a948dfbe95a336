// A user's program may name any of these types, wherever in the package it's declared.

import mobius {
  Arc, ArcShape, Circle, Complex, Contact, Disk, Ends, FixedPoint, FixedPoints, Flow, Formula,
  Fraction, Intersection, Kind, Line, Point, Ray, Refusal, RoundArc, RoundCircle, Shape, Side, Surd,
  Transform,
}

test "each type can be imported by its name" {
  (start, end) = (Complex { x: Fraction(1) }, Complex { x: Fraction(-1) })
  circle = RoundCircle { center: Complex { x: "0" }, radius_squared: "1" }
  top = Arc.through(Point.at(start), Point("0", "1"), Point.at(end))
  half = RoundArc { start, end, circle, is_clockwise: false, is_more_than_half: false }
  expect top.shape() == ArcShape.round(half) and top.circle().shape() == Shape.round(circle)
  expect top.intersection(top) == Intersection.overlap

  axis = Arc.through(Point.at(start), Point("2", "0"), Point.infinity())
  expect axis.shape() == :ray_from(Ray { point: start, direction: start })
  expect axis.circle().shape() == :line(Line { nearest: circle.center, direction: start })
  expect Arc.segment(top.start, top.end).shape() == :segment(Ends { start, end })
  expect Circle.unit().contact(axis.circle()) == Contact.crossing
  expect Disk.unit().side_of(top.start) == Side.on_edge
  expect "{Refusal.radius_not_positive}" == "a radius has to be positive"

  golden = Transform.from_formula(Formula { a: start, b: start, c: start, d: circle.center })
  root = Surd { base: Complex { x: "1/2" }, is_subtracted: false, radicand: Complex { x: "5/4" } }
  repelling = FixedPoint.irrational(Surd { ..root, is_subtracted: true })
  expect golden.fixed_points()
    == FixedPoints.flow(Flow { repelling, attracting: :irrational(root) })
  expect golden.kind() == Kind.loxodromic
}
