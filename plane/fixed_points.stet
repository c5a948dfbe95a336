// The points that a map leaves in place, as users see them. fixed_points_solver.stet finds them.

import ./circle { Circle }
import ./exact_point { FixedPoint }
import ./point { Point }

pub type FixedPoints =
  | everywhere                      // The identity.
  | nowhere                         // A rotary reflection.
  | circle(Circle)                  // A reflection.
  | one(Point)                      // A parabolic map or a glide reflection.
  | pivots(FixedPoint, FixedPoint)  // An elliptic map.
  | flow(Flow)                      // A hyperbolic or loxodromic map, or a dilating reflection.

// Repeating the map carries every other point away from `repelling`, and toward `attracting`.
pub data Flow { repelling: FixedPoint, attracting: FixedPoint }

pub FixedPoints is Shown {
  fn text(self) -> Text {
    match self {
      :everywhere => "every point"
      :nowhere => "no point"
      :circle(circle) => "the {circle}"
      :one(point) => "{point}"
      :pivots(first, second) => "{first} and {second}"
      :flow(flow) => "{flow.repelling}, which repels, and {flow.attracting}, which attracts"
    }
  }
}
