// How two arcs meet. Signs of whole numbers decide which points they share, so no root is rounded.

import ../algebra/complex { quotient }
import ../algebra/integers { square_root }
import ../algebra/quadratic { Quadratic, Slope, blend_of }
import ../algebra/span { Span }
import ../theory/crossings { circle_values, crosses_at, is_before, is_on_both_circles, share }
import ../theory/number
import ../theory/overlaps { overlaps }
import ../theory/pair { Pair }
import ../theory/parabola { Signs }
import ../theory/sweep { Sweep }
import ../theory/tally { Tally, clues_of, count_crossings }
import ../theory/values { has_a_blend }
import ../theory/zeros { first_slope, has_no_whole_zero, has_slope }
import ./exact_point { FixedPoint }
import ./point { Point, pair_of }
import ./surd { Surd }

// A `FixedPoint` here is just a point that may need a square root. No map is involved.
pub type Intersection =
  | overlap                   // They share a stretch.
  | points(List<FixedPoint>)  // All that they share, in order along the first. That's at most two.

pub Intersection is Shown {
  fn text(self) -> Text {
    match self {
      :overlap => "overlapping"
      :points([]) => "no point"
      :points(points) => points.map(point => "{point}").join(" and then ")
    }
  }
}

internal spec fn Intersection.tally(self) -> Tally {
  match self {
    :overlap => :overlap
    :points(points) => :points(points.size)
  }
}

// Whether a Point is one of the first two that are given.
internal spec fn is_among(points: [FixedPoint], v: Pair) -> Bool {
  points.size > 0 and points[0].is_at(v) or points.size > 1 and points[1].is_at(v)
}

// Whether these have every Point that two arcs share and no other, in order along the first.
internal spec fn are_shared(points: [FixedPoint], s: Sweep, t: Sweep) -> Bool {
  points.size <= 2
    and (every v: Pair { is_among(points, v) == (s.has(v) and t.has(v)) })
    and if points is [:rational(first), :rational(second)] {
      is_before(s, pair_of(first), pair_of(second))
    } else {
      true
    }
}

// Whether this is right about two arcs: that they overlap, or else which Points they share, and how
// many points there are in all.
internal spec fn is_intersection_of(found: Intersection, s: Sweep, t: Sweep) -> Bool {
  found.tally() == clues_of(s, t).tally() and match found {
    :overlap => overlaps(s, t)
    :points(points) => not overlaps(s, t) and are_shared(points, s, t)
  }
}

// An arc's turn scales the end of its span, so that one is only like the Point's own pair.
spec fn has_ends(s: Sweep, start: Point, end: Point) -> Bool {
  s.start == pair_of(start) and s.end.is_like(pair_of(end))
}

// Returns how the arc along `span` meets the one along `other`. The first one's ends are passed as
// Points too, so that they needn't be reduced again if they're the answer.
internal fn intersection_of(span: Span, start: Point, end: Point, other: Span) -> Intersection {
  spec s = span.value()
  spec t = other.value()

  proved require s.is_arc() and t.is_arc() and has_ends(s, start, end)
  claim is_intersection_of(result, s, t)

  values = span.values_of(other.left_side())
  proof overlaps.signs_decide_overlap(s, t)
  if values.is_zero() { return on_one_circle(span, start, end, other) }

  slopes = shared_slopes(values, other.values_of(span.left_side()))
  var points = List<FixedPoint>()
  for at, slope in slopes {
    invariant points.size == at and every i in 0..at { is_crossing(points[i], s, t, slopes[i]) }

    points.push(point_at_zero(span, proof_only(t), values, slope))
  }

  proof crossings_are_shared(points, slopes, s, t)
  :points(points)
}

// Whether these are the slopes of the crossings that two arcs share, in order along the first.
spec fn are_shared_slopes(slopes: [Slope], p: Signs, q: Signs) -> Bool {
  slopes.size == count_crossings(p, q) and match slopes {
    [] => true
    [only] => share(p, q, only)
    [first, second] =>
      first == first_slope(p) and second == -first and share(p, q, first) and share(p, q, second)
    else => false
  }
}

// Where one arc crosses to the right of the other, that one crosses to the left of it.
fn shared_slopes(values: Quadratic, other_values: Quadratic) -> List<Slope> {
  claim are_shared_slopes(result, values.value().signs(), other_values.value().signs())

  values.slopes().filter(slope => values.has_zero(slope) and other_values.has_zero(-slope))
}

proof fn crossings_are_shared(points: [FixedPoint], slopes: [Slope], s: Sweep, t: Sweep) {
  require s.is_arc(), t.is_arc(), not circle_values(s, t).is_zero(), points.size == slopes.size
  require are_shared_slopes(slopes, circle_values(s, t).signs(), circle_values(t, s).signs())
  require every i in 0..points.size { is_crossing(points[i], s, t, slopes[i]) }
  claim are_shared(points, s, t)

  prove every v: Pair { is_among(points, v) == (s.has(v) and t.has(v)) } by {
    if is_on_both_circles(s, t, v) { crossings.signs_pick_the_shared_points(s, t, v) }
  }

  if points is [:rational(first), :rational(second)] {
    prove points[0].is_at(pair_of(first)) and points[1].is_at(pair_of(second))
    crossings.crossings_in_order(s, t, pair_of(first), pair_of(second))
  }
}

fn on_one_circle(span: Span, start: Point, end: Point, other: Span) -> Intersection {
  spec s = span.value()
  spec t = other.value()

  proved require s.is_arc() and t.is_arc() and has_ends(s, start, end)
  proved require circle_values(s, t).is_zero()
  claim is_intersection_of(result, s, t)

  far = span.values_of(other.far_side())
  proof {
    overlaps.signs_decide_overlap(s, t)
    prove clues_of(s, t).along_first == circle_values(s, t).signs()
    prove clues_of(s, t).far == far.value().signs()
  }

  if far.is_ever_positive() { return :overlap }

  // Any other shared point would have a stretch beside it.
  var points = List<FixedPoint>()
  if other.has(start.vector) { points.push(:rational(start)) }
  if other.has(end.vector) { points.push(:rational(end)) }
  proof {
    overlaps.ends_in_order(s, t, pair_of(start), pair_of(end))
    prove every v: Pair { is_among(points, v) == (s.has(v) and t.has(v)) } by {
      overlaps.ends_are_all_that_is_shared(s, t, pair_of(start), pair_of(end), v)
    }
  }

  :points(points)
}

// Whether a point is the crossing with this slope if that's rational, and is irrational if it's
// not.
spec fn is_crossing(point: FixedPoint, s: Sweep, t: Sweep, slope: Int) -> Bool {
  every v: Pair { point.is_at(v) == crosses_at(s, t, slope, v) }
}

// Returns the point of a span's circle where the values are zero and have this slope.
fn point_at_zero(span: Span, t: ProofOnly<Sweep>, values: Quadratic, slope: Slope) -> FixedPoint {
  spec s = span.value()

  proved require s.is_arc()
    and values.value() == circle_values(s, t)
    and not values.value().is_zero()
  proved require has_slope(values.value().signs(), slope)
  claim is_crossing(result, s, t, slope)

  square = values.discriminant()
  root = square_root(square.magnitude).to_integer()
  if not root.mul(root).sub(square).is_zero() {
    proof zeros.no_root_no_zero(values.value(), root.value())
    prove every v: Pair { not crosses_at(s, t, slope, v) } by {
      crossings.no_zero_no_crossing(s, t, v)
    }

    return :irrational(surd_at_zero(span, values.reduced(), slope))
  }

  place = values.zero(root.mul_int(slope))
  proof has_a_blend(s, blend_of(place))
  point = Point.of_vector(span.at(place.0, place.1))
  prove every v: Pair { v.is_like(pair_of(point)) == crosses_at(s, t, slope, v) } by {
    crossings.a_zero_is_a_crossing(s, t, blend_of(place), pair_of(point), v)
  }

  :rational(point)
}

// The quadratic formula, with the root cleared from the point's denominator, gives
// (middle.top + slope × √discriminant × (end × start))/middle.bottom.
fn surd_at_zero(span: Span, values: Quadratic, slope: Slope) -> Surd {
  proved require span.value().is_arc() and has_no_whole_zero(values.value())

  middle = span.between_zeros(values)
  proof {
    crossings.irrational_zeros_are_finite(span.value(), values.value())
    number.norm_is_positive(middle.bottom.value())
  }

  (turn, bottom) = (middle.bottom.conjugate(), middle.bottom.norm())
  step = span.end.cross(span.start).mul(turn)
  Surd {
    base: quotient(middle.top.mul(turn), bottom),
    is_subtracted: step.is_principal() != (slope > 0),
    radicand: quotient(step.mul(step).scale(values.discriminant()), bottom.mul(bottom)),
  }
}
