// Why a definition was refused.

import ../theory/pair { Triple }
import ./point { Point, equal_points, pair_of }

pub type Refusal =
  | repeated_point(Point)
  | radius_not_positive
  | center_at_infinity
  | point_on_edge(Point)
  | constant_formula
  | point_outside(Point)

pub Refusal is Shown {
  fn text(self) -> Text {
    match self {
      :repeated_point(point) => "the point {point} is repeated"
      :radius_not_positive => "a radius has to be positive"
      :center_at_infinity => "a center can't be at infinity"
      :point_on_edge(point) => "the point {point} is on the edge, so it doesn't choose a side"
      :constant_formula => "ad equals bc, so the formula can't be undone"
      :point_outside(point) => "the point {point} is outside the disk"
    }
  }
}

internal spec fn has_repeat(first: Point, second: Point, third: Point) -> Bool {
  first == second or first == third or second == third
}

internal fn refuse_repeats(first: Point, second: Point, third: Point) fails Refusal {
  claim fails == has_repeat(first, second, third)
  claim fails != Triple { p: pair_of(first), q: pair_of(second), r: pair_of(third) }.is_distinct()

  proof {
    equal_points(first, second)
    equal_points(first, third)
    equal_points(second, third)
  }

  if first == second or first == third { fail :repeated_point(first) }
  if second == third { fail :repeated_point(second) }
}
