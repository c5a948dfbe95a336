// No claim covers text, or which Refusal is given.

import mobius { Arc, Circle, Complex, Disk, Formula, Point, Transform }
import ./figures { at, multiply_by, shift, third_turn }
import ./refusals { refusal_text }

test "each refusal says what's wrong" {
  one = Complex { x: "1" }
  expect refusal_text(() => Disk(at(0, 0), "-1")) == "a radius has to be positive"
  expect refusal_text(() => Disk(Point.infinity(), "1")) == "a center can't be at infinity"
  expect refusal_text(() => Disk.bounded_by(Circle.unit(), at(0, 1)))
    == "the point (0, 1) is on the edge, so it doesn't choose a side"
  expect refusal_text(() => Transform.from_formula(Formula { a: one, b: one, c: one, d: one }))
    == "ad equals bc, so the formula can't be undone"
}

test "of two faults, the radius is named before the center, and a source before an image" {
  expect refusal_text(() => Circle(Point.infinity(), "-1")) == "a radius has to be positive"
  expect refusal_text(() => Disk(Point.infinity(), "0")) == "a radius has to be positive"

  (sources, images) = ([at(0, 0), at(1, 0), at(1, 0)], [at(2, 0), at(2, 0), at(3, 0)])
  expect refusal_text(() => Transform.from_points(sources, images))
    == "the point (1, 0) is repeated"
}

test "an arc's refusal names the point" {
  expect refusal_text(() => Arc.through(at(1, 0), at(0, 1), at(1, 0)))
    == "the point (1, 0) is repeated"
  expect refusal_text(() => Arc.segment(at(0, 0), Point.infinity()))
    == "the point infinity is repeated"
  expect refusal_text(() => Arc.geodesic(Disk.unit(), at(2, 0), at(3, 0)))
    == "the point (2, 0) is outside the disk"
  expect refusal_text(() => Arc.geodesic(Disk.unit(), at(2, 0), at(2, 0)))
    == "the point (2, 0) is repeated"
}

expect "{Circle.unit().contact(Circle(at(3, 0), "1"))}" == "apart"
expect "{Circle.unit().contact(Circle(at(1, 0), "1"))}" == "crossing"
expect "{Circle.unit().contact(Circle.unit())}" == "the same"

test "fixed points of each form print in words" {
  inversion = Transform.reflection(Circle.unit())
  half_turn = multiply_by(at(-1, 0))
  expect "{Transform.identity().fixed_points()}" == "every point"
  expect "{inversion.then(half_turn).fixed_points()}" == "no point"
  expect "{inversion.fixed_points()}" == "the circle around (0, 0) with squared radius 1"
  expect "{shift().fixed_points()}" == "infinity"
  expect "{third_turn().fixed_points()}" == "(1/2, 0) - sqrt(-3/4, 0) and (1/2, 0) + sqrt(-3/4, 0)"
}
