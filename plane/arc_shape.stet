// What an arc looks like, for drawing it.

import ../algebra/complex { Complex, place_of, quotient }
import ../algebra/gaussian { Gaussian }
import ../algebra/integers { sign }
import ../theory/drawing
import ../theory/meeting { is_same_circle }
import ../theory/number { Number }
import ../theory/pair
import ../theory/sweep { Sweep }
import ./circle { Circle, RoundCircle, Shape, form_of }

pub type ArcShape =
  | round(RoundArc)
  | segment(Ends)
  | through_infinity(Ends)  // The line through the ends, less the part that's between them.
  | ray_from(Ray)           // It ends at infinity.
  | ray_to(Ray)             // It starts at infinity.

// Clockwise is as seen with the y axis pointing up.
pub data RoundArc {
  start: Complex,
  end: Complex,
  circle: RoundCircle,
  is_clockwise: Bool,
  is_more_than_half: Bool,
}

pub data Ends { start: Complex, end: Complex }

// `point` is the end that's finite. `direction` is the way of travel, which is the line's own
// direction or the negative of that.
pub data Ray { point: Complex, direction: Complex }

pub ArcShape is Shown {
  fn text(self) -> Text {
    match self {
      :round(arc) => {
        way = if arc.is_clockwise { "clockwise" } else { "counterclockwise" }
        "arc from {arc.start} to {arc.end}, {way} on the {Shape.round(arc.circle)}"
      }
      :segment(ends) => "segment from {ends.start} to {ends.end}"
      :through_infinity(ends) => "arc from {ends.start} to {ends.end} through infinity"
      :ray_from(ray) => "ray from {ray.point} along {ray.direction}"
      :ray_to(ray) => "ray to {ray.point} along {ray.direction}"
    }
  }
}

internal spec fn ends_of(shape: ArcShape) -> Sweep {
  match shape {
    :round(arc) => Sweep { start: place_of(arc.start).pair(), end: place_of(arc.end).pair() }
    :segment(ends) | :through_infinity(ends) => Sweep {
      start: place_of(ends.start).pair(),
      end: place_of(ends.end).pair(),
    }
    :ray_from(ray) => Sweep { start: place_of(ray.point).pair(), end: pair.infinity() }
    :ray_to(ray) => Sweep { start: pair.infinity(), end: place_of(ray.point).pair() }
  }
}

// Whether a shape has an arc's ends, which `plain` holds, and is the one that its turn calls for.
internal spec fn depicts(shape: ArcShape, plain: Sweep, turn: Number) -> Bool {
  ends = ends_of(shape)
  plain.start.is_like(ends.start) and plain.end.is_like(ends.end) and match shape {
    :round(round) => is_same_circle(plain.turned(turn).left_side(), form_of(:round(round.circle)))
      and turn.im != 0
      and round.is_clockwise == (turn.im > 0)
      and round.is_more_than_half == (turn.re < 0)
    :segment(_) => turn.is_positive()
    :through_infinity(_) => turn.neg().is_positive()
    :ray_from(ray) => place_of(ray.direction).pair().top.is_along(turn)
    :ray_to(ray) => place_of(ray.direction).pair().top.is_along(turn.conjugate().neg())
  }
}

// The shape of an arc with finite ends, which is a part of `whole`. Its turn is half of the angle
// that it sweeps clockwise.
internal fn shape_between(
  ends: Ends,
  whole: Circle,
  turn: Gaussian,
  plain: ProofOnly<Sweep>,
) -> ArcShape {
  spec s = plain.turned(turn.value())

  proved require plain.start.bottom.is_positive() and plain.end.bottom.is_positive()
  proved require plain.start.is_like(place_of(ends.start).pair())
  proved require plain.end.is_like(place_of(ends.end).pair())
  proved require is_same_circle(whole.form.value(), s.left_side()) and not turn.value().is_zero()
  claim depicts(result, plain, turn.value())

  proof {
    drawing.infinity_is_outside(plain, turn.value())
    sweep.left_side_value(s, pair.infinity())
  }

  prove (whole.form.value().at(pair.infinity()) == 0) == (turn.value().im == 0)
  match whole.shape() {
    :round(circle) => :round(RoundArc {
      start: ends.start,
      end: ends.end,
      circle,
      is_clockwise: sign(turn.im) > 0,
      is_more_than_half: sign(turn.re) < 0,
    })
    :line(_) => if sign(turn.re) > 0 { :segment(ends) } else { :through_infinity(ends) }
  }
}

// Scales a way of travel as a line's direction is scaled: its x is ±1, or if that's 0, its y is.
internal fn direction_of(travel: Gaussian) -> Complex {
  proved require not travel.value().is_zero()
  claim place_of(result).pair().top.is_along(travel.value())

  unit = if travel.re.is_zero() { travel.im.abs() } else { travel.re.abs() }
  direction = quotient(travel, unit)
  proof drawing.quotient_is_along(place_of(direction).pair(), travel.value(), unit.value())
  direction
}
