// An arc as two vectors, so that lines and infinity need no cases of their own.

import big { Integer }
import ../theory/crossings { between_zeros }
import ../theory/geodesics
import ../theory/sweep { Sweep, far_side }
import ../theory/values { inner, values_of }
import ./form { Form }
import ./gaussian { Gaussian }
import ./integers { sign }
import ./matrix { Matrix }
import ./quadratic { Quadratic }
import ./vector { Vector }

// Stands for the points x × end + y × start, for all real x and y that aren't negative. So x/y runs
// from 0 at the start to infinity at the end.
pub data Span { start: Vector, end: Vector }

pub spec fn Span.value(self) -> Sweep { Sweep { start: @start.value(), end: @end.value() } }

pub fn Span.at(self, x: Integer, y: Integer) -> Vector {
  claim result.value() == @value().at(x.value(), y.value())

  @end.scale(Gaussian.real(x)).add(@start.scale(Gaussian.real(y)))
}

// A point on the way, where x/y is 1.
pub fn Span.middle(self) -> Vector { @start.add(@end) }

// Returns another span with the same ends. Each angle of `turn` gives a different one.
pub fn Span.turned(self, turn: Gaussian) -> Span { Span { start: @start, end: @end.scale(turn) } }

// A point's x/y, times a positive number, which is zero at both ends. It's real on the span's
// circle, and positive on the span itself. Turning the span by it gives the one through the point.
pub fn Span.bearing(self, vector: Vector) -> Gaussian {
  claim result.value() == @value().bearing(vector.value())

  vector.cross(@start).mul(@end.cross(vector).conjugate())
}

// Whether a point is on the span, as both of its ends are.
pub fn Span.has(self, vector: Vector) -> Bool {
  claim result == @value().has(vector.value())

  bearing = @bearing(vector)
  sign(bearing.im) == 0 and sign(bearing.re) >= 0 and not vector.is_zero()
}

// Returns the form of the span's circle. Its inside is on the left of someone who follows the span.
pub fn Span.left_side(self) -> Form {
  claim result.value() == @value().left_side()

  Form.upper_half().after(@matrix().adjugate())
}

// Returns the form that's zero at both ends, positive on the span and negative on the rest of its
// circle.
pub fn Span.far_side(self) -> Form {
  claim result.value() == far_side(@value())

  @turned(Gaussian(0, 1)).left_side()
}

// Returns the turn that makes this a geodesic, if both of its ends are in the form's disk. Seen
// with the span as the positive x axis, the form's b is then real and negative. Real means that
// the edge crosses the axis at right angles, and negative that the span is on its inside.
pub fn Span.geodesic_turn(self, form: Form) -> Gaussian {
  claim result.value() == inner(@value(), form.value()).neg()

  proof geodesics.inner_is_seen_from_the_arc(@value(), form.value())
  form.after(@matrix()).b.neg()
}

// The map that sends each x/y to its point.
fn Span.matrix(self) -> Matrix {
  Matrix { a: @end.top, b: @start.top, c: @end.bottom, d: @start.bottom }
}

// Returns a form's values at all of the span's points.
pub fn Span.values_of(self, form: Form) -> Quadratic {
  claim result.value() == values_of(@value(), form.value())

  (a, c) = (form.at(@end), form.at(@start))
  Quadratic { b: form.at(@middle()).sub(a).sub(c), a, c }
}

// Returns the point that's halfway, in a straight line, between the two where the values are zero.
pub fn Span.between_zeros(self, values: Quadratic) -> Vector {
  claim result.value() == between_zeros(@value(), values.value())

  Quadratic { a, b, c } = values
  (first, second) = (@at(b.neg(), a.mul_int(2)), @at(c.mul_int(2), b.neg()))
  first.scale(@start.bottom).add(second.scale(@end.bottom))
}
