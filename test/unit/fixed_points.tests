import mobius { Circle, Complex, FixedPoint, Flow, Formula, Fraction, Point, Surd, Transform }
import ./figures { at, basis_to, golden, multiply_by, x_axis }
import ./model
import ./samples { AnyCircle, AnyComplex, AnySimple, AnyTransform }

test "1 + 1/z flows to the golden ratio" {
  :flow(flow) = golden().fixed_points() else panic("it flows")
  expect "{flow.attracting}" == "(1/2, 0) + sqrt(5/4, 0)"
  expect "{flow.repelling}" == "(1/2, 0) - sqrt(5/4, 0)"
  expect flow.attracting.approximate().coordinates()?.to_floats() == (1.618033988749895, 0.0)
}

expect FixedPoint.rational(Point("1/3", "0")).approximate(2) == Point("1/3", "0")

test "fixed points print in words" {
  doubling = multiply_by(at(2, 0))
  expect "{doubling.fixed_points()}" == "(0, 0), which repels, and infinity, which attracts"
}

test "a reflection fixes its circle" (c: AnyCircle) {
  expect Transform.reflection(c.circle()).fixed_points() == :circle(c.circle())
}

test "a simple map's fixed points move with the view" (simple: AnySimple, a: AnyTransform) {
  (transform, kind) = simple.transform_and_kind()
  view = each(Transform.identity(), basis_to([at(1, 1), at(0, 2), Point.infinity()]), a.transform())
  seen = view.inverse().then(transform).then(view)
  zero: FixedPoint = :rational(view.apply(at(0, 0)))
  far: FixedPoint = :rational(view.apply(Point.infinity()))
  found = seen.fixed_points()
  match kind {
    :identity => expect found == :everywhere
    :rotary_reflection => expect found == :nowhere
    :reflection => expect found is :circle(mirror) and Transform.reflection(mirror) == seen
    :parabolic | :glide_reflection => expect found == :one(view.apply(Point.infinity()))
    :elliptic => expect found == :pivots(zero, far) or found == :pivots(far, zero)
    :hyperbolic | :loxodromic | :dilating_reflection => {
      is_growing = model.side(Circle.unit().shape(), transform.apply(at(1, 0))) > 0
      (repelling, attracting) = if is_growing { (zero, far) } else { (far, zero) }
      expect found == :flow(Flow { repelling, attracting })
    }
  }
}

// Enough bits that a generated map can't magnify the rounding into anything that a float can hold.
const precision = 2_500

fn distance_squared(a: Point, b: Point) -> Fraction {
  (some(from), some(to)) = (a.coordinates(), b.coordinates()) else panic("both are finite")
  model.length_squared(model.minus(from, to))
}

test "a fixed point that's irrational is fixed too" (a: AnyTransform) {
  transform = a.transform()
  (first, second) = match transform.fixed_points() {
    :flow(flow) => (flow.repelling, flow.attracting)
    :pivots(one, other) => (one, other)
    else => return
  }

  expect first != second
  if (first, second) is (:rational(one), :rational(other)) {
    expect transform.apply(one) == one and transform.apply(other) == other
    return
  }

  for fixed in [first, second] {
    near = fixed.approximate(precision)
    expect distance_squared(near, transform.apply(near)).to_float() == 0.0
  }

  // Rounding has left this point just off the fixed one, so the map pulls it in or pushes it out.
  if transform.fixed_points() is :flow(_) {
    expect is_pulled_in(transform, second) and not is_pulled_in(transform, first)
  }
}

fn is_pulled_in(transform: Transform, fixed: FixedPoint) -> Bool {
  start = fixed.approximate(precision)
  (next, last) = (transform.apply(start), transform.power(2).apply(start))
  distance_squared(next, last).compare(distance_squared(start, next)) < 0
}

test "a surd whose root is a fraction comes out exactly" (
  base: AnyComplex,
  root: AnyComplex,
  bits: u8,
) {
  (center, offset) = (base.complex(), root.complex())
  is_subtracted = (offset.x.sign(), offset.y.sign()) < (0, 0)
  surd = Surd { base: center, is_subtracted, radicand: model.times(offset, offset) }
  expect surd.approximate(bits) == Point.at(model.plus(center, offset))
}

test "a root that's not a fraction is cut short at the right place" {
  root = Surd {
    base: Complex { x: "0" },
    is_subtracted: false,
    radicand: Complex { x: "1", y: "-1" },
  }

  // The true root is (1.09868..., -0.45508...).
  expect root.approximate(10) == Point("1125/1024", "-466/1024")
}

// Returns the sign of the true root's x, less a number that isn't negative. That x is the
// positive solution of x² - (y/2x)² = the radicand's x, whose left side grows with x.
fn root_versus(radicand: Complex, x: Fraction) -> Int {
  square = x.mul(x)
  radicand.y.mul(radicand.y).compare(square.mul(square.sub(radicand.x)).mul("4"))
}

fn is_near_root_x(radicand: Complex, x: Fraction, error: Fraction) -> Bool {
  (low, high) = (x.sub(error), x.add(error))
  x.sign() >= 0
    and root_versus(radicand, high) <= 0
    and (low.sign() <= 0 or root_versus(radicand, low) >= 0)
}

type Bits = Int where 0 <= it <= 62

test "any surd is approximated to the bits that were asked for" (
  base: AnyComplex,
  number: AnyComplex,
  is_subtracted: Bool,
  bits: Bits,
) {
  (center, radicand) = (base.complex(), number.complex())
  near = Surd { base: center, is_subtracted, radicand }.approximate(bits)
  place = near.coordinates() else panic("it's finite")
  root = if is_subtracted { model.minus(center, place) } else { model.minus(place, center) }
  expect is_near_root_x(radicand, root.x, Fraction(1, 1 << bits))

  // The root's y has the sign of the radicand's, and its size is the x of the opposite's root.
  height = if radicand.y.sign() < 0 { root.y.neg() } else { root.y }
  expect is_near_root_x(Complex { ..radicand, x: radicand.x.neg() }, height, Fraction(1, 1 << bits))
}

test "a mirrored map doesn't swap fixed points that are irrational" {
  // This is 1 + 1/conj(z), which acts on the x axis as 1 + 1/z does.
  mirrored = Transform.reflection(x_axis()).then(golden())
  expect mirrored.kind() == :dilating_reflection
  expect mirrored.fixed_points() == golden().fixed_points()
}

test "the inverse of (z + i)/z flows the other way" {
  spiral = basis_to([Point.infinity(), at(1, 1), at(1, 0)])
  (minus, plus) = ("(1/2, 0) - sqrt(1/4, 1)", "(1/2, 0) + sqrt(1/4, 1)")
  expect "{spiral}" == "((1, 0) z + (0, 1)) / ((1, 0) z + (0, 0))"
  expect spiral.kind() == :loxodromic
  expect "{spiral.fixed_points()}" == "{minus}, which repels, and {plus}, which attracts"
  expect "{spiral.inverse().fixed_points()}" == "{plus}, which repels, and {minus}, which attracts"
}

// The map conj(z) + offset.
fn flip_and_shift(offset: Complex) -> Transform {
  (zero, one) = (Complex { x: "0" }, Complex { x: "1" })
  Transform.from_formula(Formula { a: one, b: offset, c: zero, d: one, is_mirrored: true })
}

test "a flip that's shifted along its axis glides, and one that's only shifted across reflects" {
  glide = flip_and_shift(Complex { x: "1", y: "2" })
  expect "{glide.kind()}" == "glide_reflection" and "{glide.fixed_points()}" == "infinity"
  expect "{glide.power(-3)}" == "((1, 0) conj(z) + (-3, 2)) / ((0, 0) conj(z) + (1, 0))"

  reflection = flip_and_shift(Complex { x: "0", y: "2" })
  expect "{reflection.kind()}" == "reflection"
  expect "{reflection.fixed_points()}" == "the line through (0, 1) along (1, 0)"
}
