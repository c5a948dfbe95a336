// What a form comes to along a span.

import big { Integer }
import ./integers { sign }

// Stands for the function ax² + bxy + cy², where x and y are real and aren't negative. So c is its
// value at the span's start, and a at the end.
pub data Quadratic { a: Integer, b: Integer, c: Integer }

pub fn Quadratic.discriminant(self) -> Integer { @b.mul(@b).sub(@a.mul(@c).mul_int(4)) }

// If neither end is positive, it would have to rise from the start and cross zero twice.
pub fn Quadratic.is_ever_positive(self) -> Bool {
  sign(@a) > 0 or sign(@c) > 0 or sign(@b) > 0 and sign(@discriminant()) > 0
}
