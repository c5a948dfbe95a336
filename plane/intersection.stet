// How two arcs meet. Signs of whole numbers decide which points they share, so no root is rounded.

import ../algebra/complex { quotient }
import ../algebra/gaussian { Gaussian }
import ../algebra/integers { square_root }
import ../algebra/quadratic { Quadratic, Slope }
import ../algebra/span { Span }
import ./arc { Arc }
import ./fixed_points { FixedPoint }
import ./point { Point }
import ./surd { Surd }

pub type Intersection =
  | overlap                   // They share a stretch.
  | points(List<FixedPoint>)  // All that they share, in order along the first. That's at most two.

pub Intersection is Shown {
  fn text(self) -> Text {
    match self {
      :overlap => "overlapping"
      :points([]) => "no point"
      :points(points) => points.map(point => "{point}").join(" and then ")
    }
  }
}

internal fn intersection_of(first: Arc, second: Arc) -> Intersection {
  (span, other) = (first.span(), second.span())
  values = span.values_of(other.left_side())
  if values.is_zero() { return on_one_circle(first, second) }

  // Where one arc crosses to the right of the other, that one crosses to the left of it.
  other_values = other.values_of(span.left_side())
  var points = List<FixedPoint>()
  for slope in values.slopes() {
    if values.has_zero(slope) and other_values.has_zero(-slope) {
      points.push(point_at_zero(span, values, slope))
    }
  }

  :points(points)
}

fn on_one_circle(first: Arc, second: Arc) -> Intersection {
  if first.span().values_of(second.span().far_side()).is_ever_positive() { return :overlap }

  // Any other shared point would have a stretch beside it.
  var points = List<FixedPoint>()
  if second.has(first.start) { points.push(:rational(first.start)) }
  if second.has(first.end) { points.push(:rational(first.end)) }
  :points(points)
}

// Returns the point of a span's circle where the values are zero and have this slope.
fn point_at_zero(span: Span, values: Quadratic, slope: Slope) -> FixedPoint {
  square = values.discriminant()
  root = square_root(square.magnitude).to_integer()
  if not root.mul(root).sub(square).is_zero() {
    return :irrational(surd_at_zero(span, values.reduced(), slope))
  }

  (x, y) = values.zero(root.mul_int(slope))
  :rational(Point.of_vector(span.at(x, y)))
}

// The quadratic formula, with the root cleared from the point's denominator, gives
// (middle.top + slope × √discriminant × (end × start))/middle.bottom.
fn surd_at_zero(span: Span, values: Quadratic, slope: Slope) -> Surd {
  middle = span.between_zeros(values)
  (turn, bottom) = (middle.bottom.conjugate(), middle.bottom.norm())
  step = span.end.cross(span.start).mul(turn)
  Surd {
    base: quotient(middle.top.mul(turn), bottom),
    is_subtracted: step.is_principal() != (slope > 0),
    radicand: quotient(step.mul(step).scale(values.discriminant()), bottom.mul(bottom)),
  }
}
