// The points that a map leaves in place.

import ../algebra/complex { quotient }
import ../algebra/form { Form }
import ../algebra/gaussian { Gaussian }
import ../algebra/matrix { Matrix }
import ../algebra/vector { Vector }
import ./circle { Circle }
import ./point { Point }
import ./surd { Surd }
import ./transform { Transform }

pub type FixedPoints =
  | everywhere                      // The identity.
  | nowhere                         // A rotary reflection.
  | circle(Circle)                  // A reflection.
  | one(Point)                      // A parabolic map or a glide reflection.
  | pivots(FixedPoint, FixedPoint)  // An elliptic map.
  | flow(Flow)                      // A hyperbolic or loxodromic map, or a dilating reflection.

// Repeating the map carries every other point away from `repelling`, and toward `attracting`.
pub data Flow { repelling: FixedPoint, attracting: FixedPoint }

// Both cases are exact. A point is only `irrational` if no Point is equal to it.
pub type FixedPoint = rational(Point) | irrational(Surd)

pub FixedPoints is Shown {
  fn text(self) -> Text {
    match self {
      :everywhere => "every point"
      :nowhere => "no point"
      :circle(circle) => "the {circle}"
      :one(point) => "{point}"
      :pivots(first, second) => "{first} and {second}"
      :flow(flow) => "{flow.repelling}, which repels, and {flow.attracting}, which attracts"
    }
  }
}

pub FixedPoint is Shown {
  fn text(self) -> Text {
    match self {
      :rational(point) => "{point}"
      :irrational(surd) => "{surd}"
    }
  }
}

// Returns the point itself if it's rational, and otherwise one whose x and y are each within
// 2^-bits of its own.
pub fn FixedPoint.approximate(self, bits: Size = 64) -> Point {
  match self {
    :rational(point) => point
    :irrational(surd) => surd.approximate(bits)
  }
}

internal fn fixed_points_of(transform: Transform) -> FixedPoints {
  match transform.kind() {
    :identity => :everywhere
    :rotary_reflection => :nowhere
    :reflection => :circle(mirror_of(transform.matrix))
    :parabolic => :one(eigenpoint(transform.matrix, Gaussian(0)))
    :elliptic => {
      (minus, plus) = both_roots(transform.matrix)
      :pivots(minus, plus)
    }
    :hyperbolic | :loxodromic => :flow(flow_of(transform.matrix))
    // Applying one of these twice gives a map that isn't mirrored, and that fixes the same points.
    :glide_reflection => :one(eigenpoint(transform.then(transform).matrix, Gaussian(0)))
    :dilating_reflection => :flow(flow_of(transform.then(transform).matrix))
  }
}

// A reflection's matrix is its circle's `reflector` times some number. Reading the form back gives
// it times that number's real part, so if that's zero, the matrix is turned first.
fn mirror_of(matrix: Matrix) -> Circle {
  var form = read_form(matrix)
  if form.is_zero() { form = read_form(matrix.scale(Gaussian(0, 1))) }
  if form.discriminant().sign() <= 0 { panic("a reflection fixes a circle") }
  Circle.of_form(form)
}

fn read_form(matrix: Matrix) -> Form {
  Matrix { a, b, c, d } = matrix
  Form { a: c.re.mul_int(2), b: d.conjugate().sub(a), c: b.re.mul_int(-2) }
}

// The fixed points are (a - d ± √discriminant)/2c, and their eigenvalues are
// (trace ± √discriminant)/2.
fn discriminant(matrix: Matrix) -> Gaussian {
  gap = matrix.a.sub(matrix.d)
  gap.mul(gap).add(matrix.b.mul(matrix.c).mul(Gaussian(4)))
}

// Returns the fixed point with the minus sign, and then the one with the plus sign.
fn both_roots(matrix: Matrix) -> (FixedPoint, FixedPoint) {
  square = discriminant(matrix)
  root = square.sqrt_truncated()
  if root.mul(root) == square {
    return (:rational(eigenpoint(matrix, root.neg())), :rational(eigenpoint(matrix, root)))
  }

  // If c were zero, the discriminant would be a square. So in a reduced matrix it's real and
  // positive, and can go inside the root without changing which root is meant.
  bottom = matrix.c.re.mul_int(2)
  base = quotient(matrix.a.sub(matrix.d), bottom)
  radicand = quotient(square, bottom.mul(bottom))
  (
    :irrational(Surd { base, is_subtracted: true, radicand }),
    :irrational(Surd { base, is_subtracted: false, radicand }),
  )
}

// Returns the fixed point that goes with one square root of the discriminant.
fn eigenpoint(matrix: Matrix, root: Gaussian) -> Point {
  Matrix { a, b, c, d } = matrix
  vector = Vector { top: a.sub(d).add(root), bottom: c.add(c) }
  if not vector.is_zero() { return Point.of_vector(vector) }

  // That formula gave 0/0, so use the matrix's other row.
  Point.of_vector(Vector { top: b.add(b), bottom: d.sub(a).add(root) })
}

// The point with the larger eigenvalue attracts. That's the one with the plus sign if the trace and
// the root have a positive dot product.
fn flow_of(matrix: Matrix) -> Flow {
  (minus, plus) = both_roots(matrix)
  if matrix.trace().sign_of_dot_with_root(discriminant(matrix)) > 0 {
    Flow { repelling: minus, attracting: plus }
  } else {
    Flow { repelling: plus, attracting: minus }
  }
}
