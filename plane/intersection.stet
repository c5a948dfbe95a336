// How two arcs meet. Signs of whole numbers decide which points they share, so no root is rounded.

import ../algebra/complex { quotient }
import ../algebra/gaussian { Gaussian }
import ../algebra/integers { square_root }
import ../algebra/quadratic { Quadratic, Slope, blend_of }
import ../algebra/span { Span }
import ../theory/crossings { crosses_at, crossing }
import ../theory/number
import ../theory/pair { Pair }
import ../theory/sweep { Sweep }
import ../theory/values { has_a_blend }
import ../theory/zeros { has_no_whole_zero, has_slope }
import ./arc { Arc }
import ./fixed_points { FixedPoint }
import ./point { Point, pair_of }
import ./surd { Surd }

pub type Intersection =
  | overlap                   // They share a stretch.
  | points(List<FixedPoint>)  // All that they share, in order along the first. That's at most two.

pub Intersection is Shown {
  fn text(self) -> Text {
    match self {
      :overlap => "overlapping"
      :points([]) => "no point"
      :points(points) => points.map(point => "{point}").join(" and then ")
    }
  }
}

internal fn intersection_of(first: Arc, second: Arc) -> Intersection {
  (span, other) = (first.span(), second.span())
  values = span.values_of(other.left_side())
  if values.is_zero() { return on_one_circle(first, second) }

  // Where one arc crosses to the right of the other, that one crosses to the left of it.
  other_values = other.values_of(span.left_side())
  var points = List<FixedPoint>()
  for slope in values.slopes() {
    if values.has_zero(slope) and other_values.has_zero(-slope) {
      points.push(point_at_zero(span, proof_only(other.value()), values, slope))
    }
  }

  :points(points)
}

fn on_one_circle(first: Arc, second: Arc) -> Intersection {
  if first.span().values_of(second.span().far_side()).is_ever_positive() { return :overlap }

  // Any other shared point would have a stretch beside it.
  var points = List<FixedPoint>()
  if second.has(first.start) { points.push(:rational(first.start)) }
  if second.has(first.end) { points.push(:rational(first.end)) }
  :points(points)
}

// Whether a point is the crossing with this slope if that's rational, and is irrational if it's
// not.
spec fn is_crossing(point: FixedPoint, s: Sweep, t: Sweep, slope: Int) -> Bool {
  every v: Pair { point.is_at(v) == crosses_at(s, t, slope, v) }
}

// Returns the point of a span's circle where the values are zero and have this slope.
fn point_at_zero(span: Span, t: ProofOnly<Sweep>, values: Quadratic, slope: Slope) -> FixedPoint {
  spec s = span.value()

  proved require s.is_arc() and values.value() == crossing(s, t) and not values.value().is_zero()
  proved require has_slope(values.value().signs(), slope)
  claim is_crossing(result, s, t, slope)

  square = values.discriminant()
  root = square_root(square.magnitude).to_integer()
  if not root.mul(root).sub(square).is_zero() {
    proof zeros.no_root_no_zero(values.value(), root.value())
    prove every v: Pair { not crosses_at(s, t, slope, v) } by {
      crossings.no_zero_no_crossing(s, t, v)
    }

    return :irrational(surd_at_zero(span, values.reduced(), slope))
  }

  place = values.zero(root.mul_int(slope))
  proof has_a_blend(s, blend_of(place))
  point = Point.of_vector(span.at(place.0, place.1))
  prove zeros.slope_of(values.value(), blend_of(place)) == slope
  prove every v: Pair { v.is_like(pair_of(point)) == crosses_at(s, t, slope, v) } by {
    crossings.a_zero_is_a_crossing(s, t, blend_of(place), pair_of(point), v)
  }

  :rational(point)
}

// The quadratic formula, with the root cleared from the point's denominator, gives
// (middle.top + slope × √discriminant × (end × start))/middle.bottom.
fn surd_at_zero(span: Span, values: Quadratic, slope: Slope) -> Surd {
  proved require span.value().is_arc() and has_no_whole_zero(values.value())

  middle = span.between_zeros(values)
  proof {
    crossings.irrational_zeros_are_finite(span.value(), values.value())
    number.norm_is_positive(middle.bottom.value())
  }

  (turn, bottom) = (middle.bottom.conjugate(), middle.bottom.norm())
  step = span.end.cross(span.start).mul(turn)
  Surd {
    base: quotient(middle.top.mul(turn), bottom),
    is_subtracted: step.is_principal() != (slope > 0),
    radicand: quotient(step.mul(step).scale(values.discriminant()), bottom.mul(bottom)),
  }
}
