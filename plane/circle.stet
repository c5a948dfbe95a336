// Circles and lines, which are one type since a map can turn either into the other.

import ../algebra/complex { Complex, place_of, quotient }
import ../algebra/form { Form, equal_forms }
import ../algebra/fraction { Fraction, in_lowest_terms, ratio_of }
import ../algebra/gaussian { Gaussian }
import ../algebra/integers { sign }
import ../theory/euclid
import ../theory/hermitian { Hermitian }
import ../theory/lowest { is_lowest_form, is_upright_form, two_lowest_forms }
import ../theory/meeting { Meeting, is_same_circle }
import ../theory/number { Number }
import ../theory/pair { Pair }
import ../theory/ratio { Ratio }
import ../theory/shapes
import ../theory/touching
import ./point { Point, just_infinity_has_no_bottom, pair_of }
import ./refusal { Refusal, has_repeat, refuse_repeats }

// A circle, or a line, which is a circle that passes through infinity. Two are equal exactly when
// they have the same points, and one can be a key.
pub type Circle { internal readonly form: Form }
  claim @form.value().is_circle()
  claim is_lowest_form(@form.value()) and is_upright_form(@form.value())

Circle is Equal

// What a Circle looks like, for drawing it.
pub type Shape = round(RoundCircle) | line(Line)

// The radius is given by its square, since it may not be a fraction itself.
pub data RoundCircle { center: Complex, radius_squared: Fraction }

// `nearest` is the line's closest point to the origin. `direction` is (1, slope), or (0, 1) if the
// line is vertical.
pub data Line { nearest: Complex, direction: Complex }

// The equation of the shape's points.
internal spec fn form_of(shape: Shape) -> Hermitian {
  match shape {
    :round(round) => {
      square = ratio_of(round.radius_squared)
      hermitian.around(place_of(round.center).pair(), square.above, square.below)
    }
    :line(line) =>
      shapes.line_along(place_of(line.nearest).pair(), place_of(line.direction).pair().top)
  }
}

// How two circles meet. Those that are `crossing` share two points, and those that are `touching`
// share just the one that's given. So parallel lines touch at infinity.
pub type Contact = apart | touching(Point) | crossing | same

// The contact, without its point.
internal spec fn Contact.meeting(self) -> Meeting {
  match self {
    :apart => :apart
    :touching(_) => :touching
    :crossing => :crossing
    :same => :same
  }
}

pub Circle is Shown {
  fn text(self) -> Text { "{@shape()}" }
}

pub Shape is Shown {
  fn text(self) -> Text {
    match self {
      :round(round) => "circle around {round.center} with squared radius {round.radius_squared}"
      :line(line) => "line through {line.nearest} along {line.direction}"
    }
  }
}

pub Contact is Shown {
  fn text(self) -> Text {
    match self {
      :apart => "apart"
      :touching(point) => "touching at {point}"
      :crossing => "crossing"
      :same => "the same"
    }
  }
}

// Circles are equal exactly when their equations are in proportion.
internal proof fn equal_circles(first: Circle, second: Circle) {
  spec h = first.form.value()
  spec g = second.form.value()
  claim (first == second) == (meeting.meeting(h, g) == :same)
  claim (first == second) == is_same_circle(h, g)

  equal_forms(first.form, second.form)
  if is_same_circle(h, g) { meeting.same_circles_meet_so(h, g) }
  if meeting.meeting(h, g) == :same { two_lowest_forms(h, g) }
}

// Every Circle is made here, and reduced, so that `==` compares circles and not their equations.
internal fn Circle.of_form(form: Form) -> Circle {
  proved require form.value().is_circle()
  claim is_same_circle(result.form.value(), form.value())

  reduced = form.reduced()
  Circle { form: if reduced.is_reversed() { reduced.neg() } else { reduced } }
}

internal spec fn form_around(center: Point, radius_squared: Ratio) -> Hermitian {
  hermitian.around(pair_of(center), radius_squared.above, radius_squared.below)
}

// Fails if the center is infinity or the radius isn't positive.
pub fn Circle.new(center: Point, radius: Fraction) -> Circle fails Refusal {
  spec exact = ratio_of(radius).mul(ratio_of(radius))
  claim fails == (center.is_infinity() or radius.sign() <= 0)
  claim if succeeds {
    is_same_circle(result.form.value(), form_around(center, exact))
  }

  if radius.sign() <= 0 { fail :radius_not_positive }
  square = radius.mul(radius)
  proof euclid.around_like_radii(pair_of(center), ratio_of(square), exact)
  Circle.with_radius_squared(center, square)
}

// The same as `new`, for a radius such as the square root of 2.
pub fn Circle.with_radius_squared(center: Point, radius_squared: Fraction) -> Circle fails Refusal {
  claim fails == (center.is_infinity() or radius_squared.sign() <= 0)
  claim if succeeds {
    is_same_circle(result.form.value(), form_around(center, ratio_of(radius_squared)))
  }

  if radius_squared.sign() <= 0 { fail :radius_not_positive }
  if center.is_infinity() { fail :center_at_infinity }
  proof hermitian.around_is_a_circle(
    pair_of(center),
    radius_squared.numerator.value(),
    radius_squared.denominator.value(),
  )
  Circle.of_form(Form.around(center.vector, radius_squared))
}

// The circle of radius 1 around the origin.
pub fn Circle.unit() -> Circle {
  claim is_same_circle(result.form.value(), hermitian.around(pair.zero(), 1, 1))

  Circle.of_form(Form.unit())
}

// Returns the circle or line through three points. It fails if two are the same.
pub fn Circle.through(first: Point, second: Point, third: Point) -> Circle fails Refusal {
  claim fails == has_repeat(first, second, third)
  claim if succeeds {
    result.passes_through(first) and result.passes_through(second) and result.passes_through(third)
  }

  refuse_repeats(first, second, third)
  proof hermitian.through_has_its_points(pair_of(first), pair_of(second), pair_of(third))
  Circle.of_form(Form.through(first.vector, second.vector, third.vector))
}

// Returns the line through two points. Infinity is its third, so it counts as repeated here.
pub fn Circle.line(first: Point, second: Point) -> Circle fails Refusal {
  claim fails == (first == second or first.is_infinity() or second.is_infinity())
  claim if succeeds {
    result.is_line() and result.passes_through(first) and result.passes_through(second)
  }

  far = Point.infinity()
  proof {
    just_infinity_has_no_bottom(first, far)
    just_infinity_has_no_bottom(second, far)
  }

  line = Circle.through(first, second, far)
  proof hermitian.like_sides(line.form.value(), pair_of(far), pair.infinity())
  line
}

pub fn Circle.is_line(self) -> Bool {
  claim result == (@form.value().at(pair.infinity()) == 0)

  @form.a.is_zero()
}

pub fn Circle.passes_through(self, point: Point) -> Bool {
  claim result == (@form.value().at(pair_of(point)) == 0)

  @form.at(point.vector).is_zero()
}

pub fn Circle.contact(self, other: Circle) -> Contact {
  claim result.meeting() == meeting.meeting(@form.value(), other.form.value())
  claim if result is :touching(point) {
    pair_of(point).is_like(touching.only_zero(meeting.without(@form.value(), other.form.value())))
  }

  difference = @form.without(other.form)
  if difference.is_zero() { return :same }
  match sign(difference.discriminant()) {
    -1 => :apart
    0 => :touching(Point.of_vector(difference.only_zero()))
    else => :crossing
  }
}

// Whether the two have exactly one point in common.
pub fn Circle.touches(self, other: Circle) -> Bool {
  claim result == (meeting.meeting(@form.value(), other.form.value()) == :touching)

  @contact(other) is :touching(_)
}

pub fn Circle.shape(self) -> Shape {
  claim is_same_circle(@form.value(), form_of(result))
  claim (result is :line(_)) == (@form.value().a == 0)

  // The line is at right angles to the way from the origin to `nearest`.
  claim if result is :line(line) {
    place_of(line.nearest).pair().top.dot(place_of(line.direction).pair().top) == 0
  }

  if @is_line() { return :line(line_of(@form)) }
  Form { a, b, .. } = @form
  (center, radius_squared) = (quotient(b.neg(), a), in_lowest_terms(@form.discriminant(), a.mul(a)))
  proof shapes.is_around_its_center(
    @form.value(),
    place_of(center).pair(),
    ratio_of(radius_squared),
  )
  :round(RoundCircle { center, radius_squared })
}

fn line_of(form: Form) -> Line {
  proved require form.value().is_circle() and form.value().a == 0
  claim is_same_circle(form.value(), form_of(:line(result)))
  claim place_of(result.nearest).pair().top.dot(place_of(result.direction).pair().top) == 0

  Form { b, c, .. } = form
  nearest = quotient(b.scale(c), b.norm().mul_int(-2))
  direction = direction_across(b)
  proof {
    (h, point, arrow) = (form.value(), place_of(nearest).pair(), place_of(direction).pair().top)
    shapes.nearest_is_on_the_line(h, point)
    shapes.is_along_its_direction(h, point, arrow)
    shapes.stays_at_right_angles(point, shapes.nearest_of(h), arrow)
  }

  Line { nearest, direction }
}

fn direction_across(normal: Gaussian) -> Complex {
  claim place_of(result).pair().top.dot(normal.value()) == 0
  claim not place_of(result).pair().top.is_zero()

  if normal.im.is_zero() { return Complex { x: Fraction(0), y: Fraction(1) } }
  top = Gaussian { re: normal.im, im: normal.re.neg() }
  direction = quotient(top, normal.im)
  proof shapes.stays_at_right_angles(
    place_of(direction).pair(),
    Pair { top: top.value(), bottom: Number { re: normal.im.value() } },
    normal.value(),
  )
  direction
}
