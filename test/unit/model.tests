// The textbook's formulas, on fractions and with a special case for infinity. They share nothing
// with the package's matrices.

import mobius { ArcShape, Complex, Formula, Fraction, Point, Shape }

pub fn plus(a: Complex, b: Complex) -> Complex { Complex { x: a.x.add(b.x), y: a.y.add(b.y) } }

pub fn minus(a: Complex, b: Complex) -> Complex { Complex { x: a.x.sub(b.x), y: a.y.sub(b.y) } }

pub fn times(a: Complex, b: Complex) -> Complex {
  Complex { x: a.x.mul(b.x).sub(a.y.mul(b.y)), y: a.x.mul(b.y).add(a.y.mul(b.x)) }
}

pub fn conjugate(a: Complex) -> Complex { Complex { x: a.x, y: a.y.neg() } }

pub fn length_squared(a: Complex) -> Fraction { a.x.mul(a.x).add(a.y.mul(a.y)) }

// Dividing by zero gives infinity.
pub fn over(a: Complex, b: Complex) -> Point {
  scale = Fraction(1).div(length_squared(b)) else return Point.infinity()
  Point.at(times(times(a, conjugate(b)), Complex { x: scale }))
}

pub fn evaluate(formula: Formula, point: Point) -> Point {
  Formula { a, b, c, d, is_mirrored } = formula
  place = point.coordinates() else return over(a, c)
  z = if is_mirrored { conjugate(place) } else { place }
  over(plus(times(a, z), b), plus(times(c, z), d))
}

// The cross ratio that's 0, 1 and infinity at the three given points.
pub fn cross_ratio(z: Point, points: [Point; 3]) -> Point {
  [p, q, r] = points
  if z == p { return Point.origin() }
  if z == r { return Point.infinity() }
  over(times(gap(z, p), gap(q, r)), times(gap(z, r), gap(q, p)))
}

// Whether a point is on the arc from the first of three, by way of the second, to the third.
pub fn is_on_arc(points: [Point; 3], z: Point) -> Bool {
  ratio = cross_ratio(z, points).coordinates() else return true
  ratio.y.sign() == 0 and ratio.x.sign() >= 0
}

// The two differences that involve infinity cancel each other.
fn gap(a: Point, b: Point) -> Complex {
  if (a.coordinates(), b.coordinates()) is (some(from), some(to)) { return minus(from, to) }
  Complex { x: "1" }
}

// Returns 0 for a point on the shape. Otherwise its sign tells the two sides apart, and is -1
// inside a round circle.
pub fn side(shape: Shape, point: Point) -> Int {
  z = point.coordinates() else return if shape is :line(_) { 0 } else { 1 }
  match shape {
    :round(round) => length_squared(minus(z, round.center)).compare(round.radius_squared)
    :line(line) => times(minus(z, line.nearest), conjugate(line.direction)).y.sign()
  }
}

// Returns 1 if z is on the left of the way from one place to another, and -1 if it's on the right.
pub fn turning(from: Complex, to: Complex, z: Complex) -> Int {
  times(minus(z, from), conjugate(minus(to, from))).y.sign()
}

// Whether a point would be inked by someone who drew an arc's shape.
pub fn is_on_shape(shape: ArcShape, point: Point) -> Bool {
  z = point.coordinates() else return shape is not :round(_) | :segment(_)
  match shape {
    :round(arc) => side(:round(arc.circle), point) == 0
      and turning(arc.start, arc.end, z) != if arc.is_clockwise { -1 } else { 1 }
    :segment(ends) => points_along(minus(z, ends.start), minus(ends.end, z))
    :through_infinity(ends) => points_along(minus(z, ends.start), minus(z, ends.end))
    :ray_from(ray) => points_along(minus(z, ray.point), ray.direction)
    :ray_to(ray) => points_along(minus(ray.point, z), ray.direction)
  }
}

// Whether two arrows point the same way, or either is zero.
fn points_along(a: Complex, b: Complex) -> Bool {
  product = times(a, conjugate(b))
  product.y.sign() == 0 and product.x.sign() >= 0
}

// Counts the points that two different circles share, by comparing distances with radii.
pub fn shared_points(first: Shape, second: Shape) -> Int {
  match (first, second) {
    (:line(a), :line(b)) => if times(a.direction, conjugate(b.direction)).y.sign() == 0 {
      1
    } else {
      2
    }
    (:round(round), :line(line)) | (:line(line), :round(round)) => {
      height = times(minus(round.center, line.nearest), conjugate(line.direction)).y
      1 + round.radius_squared.mul(length_squared(line.direction)).compare(height.mul(height))
    }
    // They meet if |r - s| <= d <= r + s, which is to say that (d² - r² - s²)² <= 4r²s².
    (:round(a), :round(b)) => {
      excess = length_squared(minus(a.center, b.center)).sub(a.radius_squared).sub(b.radius_squared)
      1 + a.radius_squared.mul(b.radius_squared).mul("4").compare(excess.mul(excess))
    }
  }
}

pub fn are_at_right_angles(first: Shape, second: Shape) -> Bool {
  match (first, second) {
    (:line(a), :line(b)) => times(a.direction, conjugate(b.direction)).x.sign() == 0
    (:round(round), :line(line)) | (:line(line), :round(round)) =>
      side(:line(line), Point.at(round.center)) == 0
    (:round(a), :round(b)) =>
      length_squared(minus(a.center, b.center)) == a.radius_squared.add(b.radius_squared)
  }
}

pub fn reflect(mirror: Shape, point: Point) -> Point {
  match mirror {
    :round(round) => {
      z = point.coordinates() else return Point.at(round.center)
      offset = over(Complex { x: round.radius_squared }, conjugate(minus(z, round.center)))
      Point.at(plus(round.center, offset.coordinates() else return Point.infinity()))
    }
    :line(line) => {
      z = point.coordinates() else return point
      offset =
        over(times(conjugate(minus(z, line.nearest)), line.direction), conjugate(line.direction))
      Point.at(plus(line.nearest, offset.coordinates() else panic("a direction isn't zero")))
    }
  }
}

// Rounds as it's taught in school: write out one more digit, and go up if that's 5 or more.
pub fn round(number: Fraction, places: Size) -> Fraction {
  var rest = number.numerator.abs(), digits = ""
  for _ in 0..=places + 1 {
    step = rest.div_rem_truncated(number.denominator) else panic("a denominator isn't zero")
    digits.add("{step.quotient}")
    rest = step.remainder.mul_int(10)
  }

  kept = decimal(digits[..digits.size - 1], places)
  size = if digits[digits.size - 1] >= '5' { kept.add(decimal("1", places)) } else { kept }
  if number.sign() < 0 { size.neg() } else { size }
}

// The number with these digits, of which the last `places` come after the point.
pub fn decimal(digits: Str, places: Size) -> Fraction {
  Fraction.parse("{digits}/1{"0".repeat(places)}") else panic("they're digits")
}
