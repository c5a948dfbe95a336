// The points, arcs and maps that many tests use. samples.tests has those that are generated.

import mobius { Arc, Circle, Fraction, Point, Transform }

pub fn at(x: Int, y: Int) -> Point { Point(Fraction(x), Fraction(y)) }

pub fn x_axis() -> Circle { Circle.line(at(0, 0), at(1, 0)) }

// The arc from the first point, by way of the second, to the third.
pub fn arc_through(points: [Point; 3]) -> Arc { Arc.through(points[0], points[1], points[2]) }

// The top half of the unit circle, from right to left.
pub fn top() -> Arc { Arc.through(at(1, 0), at(0, 1), at(-1, 0)) }

// A level segment at a height. Unless it's told otherwise, it's wider than the unit circle.
pub fn level(y: Fraction, from: Fraction = Fraction(-2), to: Fraction = Fraction(2)) -> Arc {
  Arc.segment(Point(from, y), Point(to, y))
}

pub fn basis() -> [Point; 3] { [at(0, 0), at(1, 0), Point.infinity()] }

// The map that sends 0, 1 and infinity to these points.
pub fn basis_to(images: [Point; 3]) -> Transform { Transform.from_points(basis(), images) }

pub fn multiply_by(factor: Point) -> Transform { basis_to([at(0, 0), factor, Point.infinity()]) }

// z + 1
pub fn shift() -> Transform { basis_to([at(1, 0), at(2, 0), Point.infinity()]) }

// 1/z
pub fn reciprocal() -> Transform { basis_to([Point.infinity(), at(1, 0), at(0, 0)]) }

// 1 + 1/z, which flows to the golden ratio.
pub fn golden() -> Transform { basis_to([Point.infinity(), at(2, 0), at(1, 0)]) }

// 1/(1 - z), which is the identity if it's applied three times.
pub fn third_turn() -> Transform { basis_to([at(1, 0), Point.infinity(), at(0, 0)]) }

// (z - 1)/(z + 1)
pub fn smith_chart() -> Transform { basis_to([at(-1, 0), at(0, 0), at(1, 0)]) }

// Keeps (-1, 0) and (1, 0), and sends (x, 0) to the origin.
pub fn lens(x: Fraction) -> Transform {
  Transform.from_points([at(-1, 0), Point(x, "0"), at(1, 0)], [at(-1, 0), at(0, 0), at(1, 0)])
}
