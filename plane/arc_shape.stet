// What an arc looks like, for drawing it.

import ../algebra/complex { Complex }
import ../algebra/gaussian { Gaussian }
import ../algebra/integers { sign }
import ./arc { Arc }
import ./circle { Line, RoundCircle, Shape }

pub type ArcShape =
  | round(RoundArc)
  | segment(Ends)
  | through_infinity(Ends)  // The line through the ends, less the part that's between them.
  | ray_from(Ray)           // It ends at infinity.
  | ray_to(Ray)             // It starts at infinity.

// Clockwise is as seen with the y axis pointing up.
pub data RoundArc {
  start: Complex,
  end: Complex,
  circle: RoundCircle,
  is_clockwise: Bool,
  is_more_than_half: Bool,
}

pub data Ends { start: Complex, end: Complex }

// `point` is the end that's finite. `direction` is the way of travel, which is the line's own
// direction or the negative of that.
pub data Ray { point: Complex, direction: Complex }

pub ArcShape is Shown {
  fn text(self) -> Text {
    match self {
      :round(arc) => {
        way = if arc.is_clockwise { "clockwise" } else { "counterclockwise" }
        "arc from {arc.start} to {arc.end}, {way} on the {Shape.round(arc.circle)}"
      }
      :segment(ends) => "segment from {ends.start} to {ends.end}"
      :through_infinity(ends) => "arc from {ends.start} to {ends.end} through infinity"
      :ray_from(ray) => "ray from {ray.point} along {ray.direction}"
      :ray_to(ray) => "ray to {ray.point} along {ray.direction}"
    }
  }
}

// Between finite ends, an arc's turn is half of the angle that it sweeps clockwise. A ray's turn
// is its way of travel, mirrored in the y axis if it starts at infinity.
internal fn shape_of(arc: Arc) -> ArcShape {
  turn = arc.turn
  match (arc.start.coordinates(), arc.end.coordinates(), arc.circle().shape()) {
    (some(start), some(end), :round(circle)) => :round(RoundArc {
      start,
      end,
      circle,
      is_clockwise: sign(turn.im) > 0,
      is_more_than_half: sign(turn.re) < 0,
    })
    (some(start), some(end), :line(_)) => {
      ends = Ends { start, end }
      if sign(turn.re) > 0 { :segment(ends) } else { :through_infinity(ends) }
    }
    (some(start), none, :line(line)) => :ray_from(ray_along(line, start, turn))
    (none, some(end), :line(line)) => :ray_to(ray_along(line, end, turn.conjugate().neg()))
    else => never
  }
}

fn ray_along(line: Line, point: Complex, travel: Gaussian) -> Ray {
  Complex { x, y } = line.direction
  direction = if travel.is_principal() {
    line.direction
  } else {
    Complex { x: x.neg(), y: y.neg() }
  }

  Ray { point, direction }
}
