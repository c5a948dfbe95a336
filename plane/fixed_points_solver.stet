// Finds fixed points from a map's matrix. `Transform.fixed_points` chooses what to ask of it.

import ../algebra/complex { place_of, quotient }
import ../algebra/form { Form }
import ../algebra/gaussian { Gaussian }
import ../algebra/matrix { Matrix }
import ../algebra/vector { Vector }
import ../theory/eigen { discriminant_of, has_root }
import ../theory/flow { a_flow_stretches, factor_of, root_decides_stretch, stretch_of }
import ../theory/kinds { direct_kind_of }
import ../theory/linear { Linear }
import ../theory/lowest { is_upright_linear }
import ../theory/mirrors { finds_the_mirror, form_in, is_reflection }
import ../theory/number { Number }
import ../theory/roots { lean }
import ../theory/textbook
import ./circle { Circle }
import ./exact_point { FixedPoint }
import ./fixed_points { FixedPoints, Flow }
import ./fixed_points_spec { are_both_fixed, are_fixed_by, both_fixed_either_way, flows }
import ./kind_solver { direct_kind }
import ./point { Point, pair_of }
import ./surd { Surd }

// The fixed points of a map that isn't mirrored, from its reduced matrix.
internal fn direct_fixed_points(matrix: Matrix) -> FixedPoints {
  proved require matrix.value().is_invertible() and is_upright_linear(matrix.value())
  claim are_fixed_by(matrix.value(), result)

  kind = direct_kind(matrix)
  if kind == :identity { return :everywhere }
  proof eigen.parabolic_has_one_root(matrix.value())
  if kind == :parabolic {
    point = eigenpoint(matrix, Gaussian(0))
    proof eigen.roots_give_all_fixed_points(
      matrix.value(),
      Number { re: 0 },
      pair_of(point),
      pair_of(point),
    )
    return :one(point)
  }

  if kind != :elliptic { return :flow(flow_of(matrix)) }
  (minus, plus) = both_roots(matrix)
  :pivots(minus, plus)
}

// The point with the larger eigenvalue attracts. That's the one with the plus sign if the trace and
// the root have a positive dot product.
fn flow_of(matrix: Matrix) -> Flow {
  proved require has_two_roots(matrix.value())
  proved require direct_kind_of(matrix.value()) is :hyperbolic | :loxodromic
  claim flows(matrix.value(), result)

  (minus, plus) = both_roots(matrix)
  proof {
    both_fixed_either_way(matrix.value(), minus, plus)
    if (minus, plus) is (:rational(one), :rational(other)) {
      a_flow_stretches(matrix.value(), pair_of(one), pair_of(other))
    }
  }

  if matrix.trace().sign_of_dot_with_root(discriminant(matrix)) > 0 {
    Flow { repelling: minus, attracting: plus }
  } else {
    Flow { repelling: plus, attracting: minus }
  }
}

// The fixed points are (a - d ± √discriminant)/2c, and their eigenvalues are
// (trace ± √discriminant)/2.
fn discriminant(matrix: Matrix) -> Gaussian {
  claim result.value() == discriminant_of(matrix.value())

  gap = matrix.a.sub(matrix.d)
  gap.mul(gap).add(matrix.b.mul(matrix.c).mul(Gaussian(4)))
}

spec fn has_two_roots(m: Linear) -> Bool {
  m.is_invertible() and is_upright_linear(m) and not discriminant_of(m).is_zero()
}

// Returns the fixed point with the minus sign, and then the one with the plus sign.
fn both_roots(matrix: Matrix) -> (FixedPoint, FixedPoint) {
  proved require has_two_roots(matrix.value())
  claim are_both_fixed(matrix.value(), result.0, result.1)
  claim if result.0 is :irrational(minus) { minus.is_subtracted }

  spec m = matrix.value()
  spec toward_plus = lean(m.trace(), discriminant_of(m))
  claim if result is (:rational(minus), :rational(plus)) {
    stretch_of(factor_of(m, pair_of(minus), pair_of(plus))) == toward_plus
      and stretch_of(factor_of(m, pair_of(plus), pair_of(minus))) == -toward_plus
  }

  square = discriminant(matrix)
  root = square.sqrt_truncated()
  if root.mul(root).sub(square).is_zero() {
    (minus, plus) = (eigenpoint(matrix, root.neg()), eigenpoint(matrix, root))
    proof {
      eigen.roots_give_all_fixed_points(m, root.value(), pair_of(minus), pair_of(plus))
      root_decides_stretch(m, root.value(), pair_of(minus), pair_of(plus))
      roots.lean_is_right(m.trace(), root.value())
    }

    return (:rational(minus), :rational(plus))
  }

  // If c were zero, the discriminant would be a square. So in a reduced matrix it's real and
  // positive, and can go inside the root without changing which root is meant.
  proof eigen.triangular_is_square(matrix.value())
  bottom = matrix.c.re.mul_int(2)
  base = quotient(matrix.a.sub(matrix.d), bottom)
  radicand = quotient(square, bottom.mul(bottom))
  proof {
    eigen.quadratic_formula(matrix.value(), place_of(base).pair(), place_of(radicand).pair())
    eigen.no_root_no_point(matrix.value())
  }

  (
    :irrational(Surd { base, is_subtracted: true, radicand }),
    :irrational(Surd { base, is_subtracted: false, radicand }),
  )
}

// Returns the fixed point that goes with one square root of the discriminant.
fn eigenpoint(matrix: Matrix, root: Gaussian) -> Point {
  proved require root.value().mul(root.value()) == discriminant_of(matrix.value())
  proved require not matrix.value().is_scalar()
  claim has_root(matrix.value(), pair_of(result), root.value())

  Matrix { a, b, c, d } = matrix
  proof eigen.rows_have_the_root(matrix.value(), root.value())
  var vector = Vector { top: a.sub(d).add(root), bottom: c.add(c) }

  // If that formula gave 0/0, use the matrix's other row.
  if vector.is_zero() {
    vector = Vector { top: b.add(b), bottom: d.sub(a).add(root) }
  }

  point = Point.of_vector(vector)
  proof eigen.root_decides(matrix.value(), root.value(), pair_of(point), vector.value())
  point
}

// A reflection's matrix is its circle's `reflector` times some number. Reading the form back gives
// it times that number's real part, so if that's zero, the matrix is turned first.
internal fn mirror_of(matrix: Matrix) -> Circle {
  proved require is_reflection(matrix.value())
  claim result.form.value().reflector().acts_like(matrix.value())

  proof finds_the_mirror(matrix.value())
  var form = read_form(matrix)
  if form.is_zero() { form = read_form(matrix.scale(Gaussian(0, 1))) }
  mirror = Circle.of_form(form)
  proof textbook.same_circles_reflect_alike(mirror.form.value(), form.value())

  mirror
}

fn read_form(matrix: Matrix) -> Form {
  claim result.value() == form_in(matrix.value())

  Matrix { a, b, c, d } = matrix
  Form { a: c.re.mul_int(2), b: d.conjugate().sub(a), c: b.re.mul_int(-2) }
}
