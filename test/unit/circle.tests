import mobius { Circle, Complex, Fraction, Point, RoundCircle, Transform }
import ./figures { at, reciprocal }
import ./model
import ./samples { AnyCircle, AnyComplex, AnyFraction, AnyPoint, AnyTransform, AnyTriple }

expect "{Circle(at(1, -2), "1/2")}" == "circle around (1, -2) with squared radius 1/4"
expect "{Circle.line(at(0, 2), at(2, 0))}" == "line through (1, 1) along (1, -1)"
expect "{Circle.line(at(3, 5), at(3, 1))}" == "line through (3, 0) along (0, 1)"
expect Circle.through(at(1, 0), at(0, -1), at(-1, 0)) == Circle.unit()
expect Circle.through(at(0, 0), at(2, 2), at(1, 1)).is_line()

expect Circle(at(0, 0), "0") fails :radius_not_positive
expect Circle(at(0, 0), "-1") fails :radius_not_positive
expect Circle.with_radius_squared(at(0, 0), "-1") fails :radius_not_positive
expect Circle(Point.infinity(), "1") fails :center_at_infinity
expect Circle.line(at(1, 1), at(1, 1)) fails :repeated_point(_)
expect Circle.line(at(1, 1), Point.infinity()) fails :repeated_point(_)

test "a circle gives back its center and radius" (place: AnyComplex, length: AnyFraction) {
  (center, radius) = (place.complex(), length.fraction())
  if radius.sign() > 0 {
    expected = RoundCircle { center, radius_squared: radius.mul(radius) }
    expect Circle(Point.at(center), radius).shape() == :round(expected)
  } else {
    expect Circle(Point.at(center), radius) fails :radius_not_positive
  }
}

test "three different points give one circle, in any order" (triple: AnyTriple) {
  [p, q, r] = triple.points()
  if Set.of([p, q, r]).size < 3 {
    expect Circle.through(p, q, r) fails :repeated_point(_)
    return
  }

  circle = Circle.through(p, q, r)
  for point in [p, q, r] {
    expect circle.passes_through(point) and model.side(circle.shape(), point) == 0
  }

  expect Set.of([circle, Circle.through(q, p, r), Circle.through(q, r, p)]).size == 1
}

test "a circle passes through the points of its shape" (c: AnyCircle, z: AnyPoint) {
  expect c.circle().passes_through(z.point()) == (model.side(c.circle().shape(), z.point()) == 0)
}

test "circles are equal exactly when their shapes are" (a: AnyCircle, b: AnyCircle) {
  expect (a.circle() == b.circle()) == (a.circle().shape() == b.circle().shape())
}

test "a circle's image goes through its points' images" (a: AnyTransform, triple: AnyTriple) {
  (transform, points) = (a.transform(), triple.different_points())
  [p, q, r] = points.map(point => transform.apply(point)) else panic("none is lost")
  circle = Circle.through(points[0], points[1], points[2])
  expect transform.apply_circle(circle) == Circle.through(p, q, r)
}

test "just the circles through the pole become lines" (a: AnyTransform, c: AnyCircle) {
  (transform, circle) = (a.transform(), c.circle())
  is_through_pole = model.side(circle.shape(), transform.pole()) == 0
  expect (transform.apply_circle(circle).shape() is :line(_)) == is_through_pole
  expect transform.apply_circle(circle).is_line() == is_through_pole
}

test "a circle that only just misses the pole stays round" {
  almost_one = Fraction.parse("0.{"9".repeat(500)}") else panic("it's a decimal")
  expect reciprocal().apply_circle(Circle(at(1, 0), "1"))
    == Circle.line(Point("1/2", "0"), Point("1/2", "1"))
  expect not reciprocal().apply_circle(Circle(at(1, 0), almost_one)).is_line()
}

// No fractions solve x² + y² = 3, or 7.
test "circles that pass through no Point are still told apart" {
  (three, seven) =
    (Circle.with_radius_squared(at(0, 0), "3"), Circle.with_radius_squared(at(0, 0), "7"))
  expect three != seven and three.contact(seven) == :apart
  expect Transform.reflection(three).fixed_points() == :circle(three)
}

test "a line's direction is (1, slope), or else (0, 1)" (a: AnyPoint, b: AnyPoint) {
  line = Circle.line(a.point(), b.point()) catch _ { return }
  :line(shape) = line.shape() else panic("it's a line")
  expect shape.direction.x == Fraction(1) or shape.direction == Complex { x: "0", y: "1" }
}
