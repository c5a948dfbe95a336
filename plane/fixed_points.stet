// The points that a map leaves in place.

import ../algebra/complex { place_of, quotient }
import ../algebra/form { Form }
import ../algebra/gaussian { Gaussian }
import ../algebra/matrix { Matrix }
import ../algebra/vector { Vector }
import ../theory/chains { is_alike }
import ../theory/eigen { discriminant_of, fixes, fixes_just, fixes_surd, has_root }
import ../theory/flow { a_flow_stretches, factor_of, root_decides_stretch, stretch_of }
import ../theory/hermitian
import ../theory/kinds { direct_kind_of, kind_of, twice }
import ../theory/linear { Linear }
import ../theory/lowest { is_upright_linear }
import ../theory/mirrors { finds_the_mirror, form_in, is_reflection }
import ../theory/motion { Motion }
import ../theory/number { Number }
import ../theory/pair { Pair }
import ../theory/roots { lean }
import ../theory/squares
import ../theory/textbook
import ./circle { Circle }
import ./exact_point { FixedPoint }
import ./kind { direct_kind }
import ./point { Point, pair_of }
import ./surd { Surd }
import ./transform { Transform }

pub type FixedPoints =
  | everywhere                      // The identity.
  | nowhere                         // A rotary reflection.
  | circle(Circle)                  // A reflection.
  | one(Point)                      // A parabolic map or a glide reflection.
  | pivots(FixedPoint, FixedPoint)  // An elliptic map.
  | flow(Flow)                      // A hyperbolic or loxodromic map, or a dilating reflection.

// Repeating the map carries every other point away from `repelling`, and toward `attracting`.
pub data Flow { repelling: FixedPoint, attracting: FixedPoint }

// Whether a point is one of those that are given.
internal spec fn FixedPoints.lists(self, v: Pair) -> Bool {
  match self {
    :everywhere => not v.is_zero()
    :nowhere => false
    :circle(circle) => not v.is_zero() and circle.form.value().at(v) == 0
    :one(point) => v.is_like(pair_of(point))
    :pivots(first, second) => first.is_at(v) or second.is_at(v)
    :flow(flow) => flow.repelling.is_at(v) or flow.attracting.is_at(v)
  }
}

// Whether these are two different points that a matrix fixes, and it fixes no other Point.
internal spec fn are_both_fixed(m: Linear, first: FixedPoint, second: FixedPoint) -> Bool {
  match (first, second) {
    (:rational(one), :rational(other)) =>
      fixes_just(m, pair_of(one), pair_of(other)) and not pair_of(one).is_like(pair_of(other))
    (:irrational(one), :irrational(other)) => other
        == Surd { ..one, is_subtracted: not one.is_subtracted }
      and fixes_surd(m, place_of(one.base).pair(), place_of(one.radicand).pair())
      and every v: Pair { not fixes(m, v) }
    else => false
  }
}

proof fn both_fixed_either_way(m: Linear, first: FixedPoint, second: FixedPoint) {
  require are_both_fixed(m, first, second)
  claim are_both_fixed(m, second, first)

  // Being different points doesn't depend on their order.
  if (first, second) is (:rational(one), :rational(other)) {
    pair.like_both_ways(pair_of(one), pair_of(other))
  }
}

// Seen with `attracting` at 0 and `repelling` at infinity, the map has to shrink. No pair stands
// for an irrational point, so there this just asks for the sign that `lean` gives.
spec fn flows(m: Linear, flow: Flow) -> Bool {
  are_both_fixed(m, flow.repelling, flow.attracting) and match (flow.attracting, flow.repelling) {
    (:rational(zero), :rational(far)) => stretch_of(factor_of(m, pair_of(zero), pair_of(far))) < 0
    (:irrational(zero), _) => zero.is_subtracted != (lean(m.trace(), discriminant_of(m)) > 0)
    else => false
  }
}

// Whether these are all the fixed points of a map that isn't mirrored, in the form for its kind.
internal spec fn are_fixed_by(m: Linear, found: FixedPoints) -> Bool {
  kind = direct_kind_of(m)
  match found {
    :everywhere => kind == :identity
    :one(point) => kind == :parabolic and fixes_just(m, pair_of(point), pair_of(point))
    :pivots(first, second) => kind == :elliptic and are_both_fixed(m, first, second)
    :flow(flow) => (kind is :hyperbolic | :loxodromic) and flows(m, flow)
    :nowhere | :circle(_) => false
  }
}

internal spec fn describes(found: FixedPoints, f: Motion) -> Bool {
  if not f.is_mirrored { return are_fixed_by(f.linear, found) }
  kind = kind_of(f)
  match found {
    :circle(mirror) => kind == :reflection and mirror.form.value().reflector().acts_like(f.linear)
    :nowhere => kind == :rotary_reflection
    :one(_) => kind == :glide_reflection and lists_all(found, f)
    :flow(_) => kind == :dilating_reflection and lists_all(found, f)
    :everywhere | :pivots(_, _) => false
  }
}

spec fn lists_all(found: FixedPoints, f: Motion) -> Bool {
  every v: Pair { found.lists(v) == f.apply(v).is_like(v) }
}

internal proof fn lists_just_the_fixed(found: FixedPoints, f: Motion, v: Pair) {
  require f.is_invertible(), describes(found, f), not v.is_zero()
  claim found.lists(v) == f.apply(v).is_like(v)

  if not f.is_mirrored { lists_direct(found, f.linear, v) }
  if f.is_mirrored and found is :nowhere { squares.a_rotary_reflection_fixes_nothing(f.linear, v) }
  if f.is_mirrored and found is :circle(mirror) {
    h = mirror.form.value()
    hermitian.reflector_fixes_the_circle(h, v)
    pair.alike_pairs(h.reflector().apply(v.conjugate()), f.apply(v), v, v)
  }
}

proof fn lists_direct(found: FixedPoints, m: Linear, v: Pair) {
  require m.is_invertible(), are_fixed_by(m, found)
  claim found.lists(v) == fixes(m, v)

  if found is :everywhere { kinds.scalar_moves_nothing(m) }
}

proof fn squares_describe(found: FixedPoints, f: Motion, square: Motion) {
  require f.is_invertible(), kind_of(f) is :glide_reflection | :dilating_reflection
  require is_alike(square, f.then(f)), are_fixed_by(square.linear, found)
  claim describes(found, f)

  m = f.linear
  prove f.is_mirrored and f.then(f).linear == twice(m)
  kinds.alike_kinds(square, f.then(f))
  kinds.twice_cannot_spiral(m)
  prove every v: Pair { fixes(square.linear, v) == fixes(twice(m), v) } by {
    if not v.is_zero() {
      pair.alike_pairs(square.linear.apply(v), twice(m).apply(v), v, v)
    }
  }

  prove every v: Pair { found.lists(v) == f.apply(v).is_like(v) } by {
    if found is :one(point) {
      squares.a_glide_keeps_its_point(m, pair_of(point), v)
    } else {
      squares.a_dilation_keeps_its_points(m, v)
    }
  }
}

pub FixedPoints is Shown {
  fn text(self) -> Text {
    match self {
      :everywhere => "every point"
      :nowhere => "no point"
      :circle(circle) => "the {circle}"
      :one(point) => "{point}"
      :pivots(first, second) => "{first} and {second}"
      :flow(flow) => "{flow.repelling}, which repels, and {flow.attracting}, which attracts"
    }
  }
}

internal fn fixed_points_of(transform: Transform) -> FixedPoints {
  claim describes(result, transform.motion())

  proof mirrors.what_a_kind_tells(transform.motion())
  match transform.kind() {
    :rotary_reflection => :nowhere
    :reflection => :circle(mirror_of(transform.matrix))
    // Applying one of these twice gives a map that isn't mirrored, and that fixes the same points.
    :glide_reflection | :dilating_reflection => {
      square = transform.then(transform)
      found = direct_fixed_points(square)
      proof squares_describe(found, transform.motion(), square.motion())
      found
    }
    :identity | :parabolic | :elliptic | :hyperbolic | :loxodromic => direct_fixed_points(transform)
  }
}

// The fixed points of a map that isn't mirrored.
fn direct_fixed_points(transform: Transform) -> FixedPoints {
  claim are_fixed_by(transform.matrix.value(), result)

  matrix = transform.matrix
  kind = direct_kind(matrix)
  if kind == :identity { return :everywhere }
  proof eigen.parabolic_has_one_root(matrix.value())
  if kind == :parabolic {
    point = eigenpoint(matrix, Gaussian(0))
    proof eigen.roots_give_all_fixed_points(
      matrix.value(),
      Number { re: 0 },
      pair_of(point),
      pair_of(point),
    )
    return :one(point)
  }

  if kind != :elliptic { return :flow(flow_of(matrix)) }
  (minus, plus) = both_roots(matrix)
  :pivots(minus, plus)
}

// A reflection's matrix is its circle's `reflector` times some number. Reading the form back gives
// it times that number's real part, so if that's zero, the matrix is turned first.
fn mirror_of(matrix: Matrix) -> Circle {
  proved require is_reflection(matrix.value())
  claim result.form.value().reflector().acts_like(matrix.value())

  proof finds_the_mirror(matrix.value())
  var form = read_form(matrix)
  if form.is_zero() { form = read_form(matrix.scale(Gaussian(0, 1))) }
  mirror = Circle.of_form(form)
  proof textbook.same_circles_reflect_alike(mirror.form.value(), form.value())

  mirror
}

fn read_form(matrix: Matrix) -> Form {
  claim result.value() == form_in(matrix.value())

  Matrix { a, b, c, d } = matrix
  Form { a: c.re.mul_int(2), b: d.conjugate().sub(a), c: b.re.mul_int(-2) }
}

// The fixed points are (a - d ± √discriminant)/2c, and their eigenvalues are
// (trace ± √discriminant)/2.
fn discriminant(matrix: Matrix) -> Gaussian {
  claim result.value() == discriminant_of(matrix.value())

  gap = matrix.a.sub(matrix.d)
  gap.mul(gap).add(matrix.b.mul(matrix.c).mul(Gaussian(4)))
}

spec fn has_two_roots(m: Linear) -> Bool {
  m.is_invertible() and is_upright_linear(m) and not discriminant_of(m).is_zero()
}

// Returns the fixed point with the minus sign, and then the one with the plus sign.
fn both_roots(matrix: Matrix) -> (FixedPoint, FixedPoint) {
  proved require has_two_roots(matrix.value())
  claim are_both_fixed(matrix.value(), result.0, result.1)
  claim if result.0 is :irrational(minus) { minus.is_subtracted }

  spec m = matrix.value()
  spec toward_plus = lean(m.trace(), discriminant_of(m))
  claim if result is (:rational(minus), :rational(plus)) {
    stretch_of(factor_of(m, pair_of(minus), pair_of(plus))) == toward_plus
      and stretch_of(factor_of(m, pair_of(plus), pair_of(minus))) == -toward_plus
  }

  square = discriminant(matrix)
  root = square.sqrt_truncated()
  if root.mul(root).sub(square).is_zero() {
    (minus, plus) = (eigenpoint(matrix, root.neg()), eigenpoint(matrix, root))
    proof {
      eigen.roots_give_all_fixed_points(m, root.value(), pair_of(minus), pair_of(plus))
      root_decides_stretch(m, root.value(), pair_of(minus), pair_of(plus))
      roots.lean_is_right(m.trace(), root.value())
    }

    return (:rational(minus), :rational(plus))
  }

  // If c were zero, the discriminant would be a square. So in a reduced matrix it's real and
  // positive, and can go inside the root without changing which root is meant.
  proof eigen.triangular_is_square(matrix.value())
  bottom = matrix.c.re.mul_int(2)
  base = quotient(matrix.a.sub(matrix.d), bottom)
  radicand = quotient(square, bottom.mul(bottom))
  proof {
    eigen.quadratic_formula(matrix.value(), place_of(base).pair(), place_of(radicand).pair())
    eigen.no_root_no_point(matrix.value())
  }

  (
    :irrational(Surd { base, is_subtracted: true, radicand }),
    :irrational(Surd { base, is_subtracted: false, radicand }),
  )
}

// Returns the fixed point that goes with one square root of the discriminant.
fn eigenpoint(matrix: Matrix, root: Gaussian) -> Point {
  proved require root.value().mul(root.value()) == discriminant_of(matrix.value())
  proved require not matrix.value().is_scalar()
  claim has_root(matrix.value(), pair_of(result), root.value())

  Matrix { a, b, c, d } = matrix
  proof eigen.rows_have_the_root(matrix.value(), root.value())
  var vector = Vector { top: a.sub(d).add(root), bottom: c.add(c) }

  // If that formula gave 0/0, use the matrix's other row.
  if vector.is_zero() {
    vector = Vector { top: b.add(b), bottom: d.sub(a).add(root) }
  }

  point = Point.of_vector(vector)
  proof eigen.root_decides(matrix.value(), root.value(), pair_of(point), vector.value())
  point
}

// The point with the larger eigenvalue attracts. That's the one with the plus sign if the trace and
// the root have a positive dot product.
fn flow_of(matrix: Matrix) -> Flow {
  proved require has_two_roots(matrix.value())
  proved require direct_kind_of(matrix.value()) is :hyperbolic | :loxodromic
  claim flows(matrix.value(), result)

  (minus, plus) = both_roots(matrix)
  proof {
    both_fixed_either_way(matrix.value(), minus, plus)
    if (minus, plus) is (:rational(one), :rational(other)) {
      a_flow_stretches(matrix.value(), pair_of(one), pair_of(other))
    }
  }

  if matrix.trace().sign_of_dot_with_root(discriminant(matrix)) > 0 {
    Flow { repelling: minus, attracting: plus }
  } else {
    Flow { repelling: plus, attracting: minus }
  }
}
