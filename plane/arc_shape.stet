// What an arc looks like, for drawing it.

import ../algebra/complex { Complex, place_of, quotient }
import ../algebra/gaussian { Gaussian }
import ../algebra/integers { sign }
import ../theory/drawing
import ../theory/meeting { is_same_circle }
import ../theory/pair
import ../theory/sweep { Sweep }
import ./arc { Arc }
import ./circle { RoundCircle, Shape, form_of }
import ./point { pair_of }

pub type ArcShape =
  | round(RoundArc)
  | segment(Ends)
  | through_infinity(Ends)  // The line through the ends, less the part that's between them.
  | ray_from(Ray)           // It ends at infinity.
  | ray_to(Ray)             // It starts at infinity.

// Clockwise is as seen with the y axis pointing up.
pub data RoundArc {
  start: Complex,
  end: Complex,
  circle: RoundCircle,
  is_clockwise: Bool,
  is_more_than_half: Bool,
}

pub data Ends { start: Complex, end: Complex }

// `point` is the end that's finite. `direction` is the way of travel, which is the line's own
// direction or the negative of that.
pub data Ray { point: Complex, direction: Complex }

pub ArcShape is Shown {
  fn text(self) -> Text {
    match self {
      :round(arc) => {
        way = if arc.is_clockwise { "clockwise" } else { "counterclockwise" }
        "arc from {arc.start} to {arc.end}, {way} on the {Shape.round(arc.circle)}"
      }
      :segment(ends) => "segment from {ends.start} to {ends.end}"
      :through_infinity(ends) => "arc from {ends.start} to {ends.end} through infinity"
      :ray_from(ray) => "ray from {ray.point} along {ray.direction}"
      :ray_to(ray) => "ray to {ray.point} along {ray.direction}"
    }
  }
}

internal spec fn ends_of(shape: ArcShape) -> Sweep {
  match shape {
    :round(arc) => Sweep { start: place_of(arc.start).pair(), end: place_of(arc.end).pair() }
    :segment(ends) | :through_infinity(ends) => Sweep {
      start: place_of(ends.start).pair(),
      end: place_of(ends.end).pair(),
    }
    :ray_from(ray) => Sweep { start: place_of(ray.point).pair(), end: pair.infinity() }
    :ray_to(ray) => Sweep { start: pair.infinity(), end: place_of(ray.point).pair() }
  }
}

// Whether a shape has an arc's ends, and is the one that its turn calls for.
internal spec fn depicts(shape: ArcShape, arc: Arc) -> Bool {
  (ends, turn) = (ends_of(shape), arc.turn.value())
  pair_of(arc.start).is_like(ends.start) and pair_of(arc.end).is_like(ends.end) and match shape {
    :round(round) => is_same_circle(arc.sweep().left_side(), form_of(:round(round.circle)))
      and turn.im != 0
      and round.is_clockwise == (turn.im > 0)
      and round.is_more_than_half == (turn.re < 0)
    :segment(_) => turn.is_positive()
    :through_infinity(_) => turn.neg().is_positive()
    :ray_from(ray) => place_of(ray.direction).pair().top.is_along(turn)
    :ray_to(ray) => place_of(ray.direction).pair().top.is_along(turn.conjugate().neg())
  }
}

// A ray's turn is its way of travel, mirrored in the y axis if it starts at infinity.
internal fn shape_of(arc: Arc) -> ArcShape {
  claim depicts(result, arc)

  match (arc.start.coordinates(), arc.end.coordinates()) {
    (some(start), some(end)) => shape_between(arc, Ends { start, end })
    (some(point), none) => :ray_from(Ray { point, direction: direction_of(arc.turn) })
    (none, some(point)) =>
      :ray_to(Ray { point, direction: direction_of(arc.turn.conjugate().neg()) })
    (none, none) => never
  }
}

// Between finite ends, an arc's turn is half of the angle that it sweeps clockwise.
fn shape_between(arc: Arc, ends: Ends) -> ArcShape {
  proved require pair_of(arc.start).is_like(place_of(ends.start).pair())
  proved require pair_of(arc.end).is_like(place_of(ends.end).pair())
  claim depicts(result, arc)

  proof {
    drawing.infinity_is_outside(arc.plain_sweep(), arc.turn.value())
    sweep.left_side_value(arc.sweep(), pair.infinity())
  }

  whole = arc.circle()
  prove (whole.form.value().at(pair.infinity()) == 0) == (arc.turn.value().im == 0)
  match whole.shape() {
    :round(circle) => :round(RoundArc {
      start: ends.start,
      end: ends.end,
      circle,
      is_clockwise: sign(arc.turn.im) > 0,
      is_more_than_half: sign(arc.turn.re) < 0,
    })
    :line(_) => if sign(arc.turn.re) > 0 { :segment(ends) } else { :through_infinity(ends) }
  }
}

// Scales a way of travel as a line's direction is scaled: its x is ±1, or if that's 0, its y is.
fn direction_of(travel: Gaussian) -> Complex {
  proved require not travel.value().is_zero()
  claim place_of(result).pair().top.is_along(travel.value())

  unit = if travel.re.is_zero() { travel.im.abs() } else { travel.re.abs() }
  direction = quotient(travel, unit)
  proof drawing.quotient_is_along(place_of(direction).pair(), travel.value(), unit.value())
  direction
}
