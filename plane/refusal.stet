// Why a definition was refused.

import ./point { Point }

pub type Refusal =
  | repeated_point(Point)
  | radius_not_positive
  | center_at_infinity
  | point_on_edge(Point)
  | constant_formula

pub Refusal is Shown {
  fn text(self) -> Text {
    match self {
      :repeated_point(point) => "the point {point} is repeated"
      :radius_not_positive => "a radius has to be positive"
      :center_at_infinity => "a center can't be at infinity"
      :point_on_edge(point) => "the point {point} is on the edge, so it doesn't choose a side"
      :constant_formula => "ad equals bc, so the formula can't be undone"
    }
  }
}

internal spec fn has_repeat(first: Point, second: Point, third: Point) -> Bool {
  first.is_same(second) or first.is_same(third) or second.is_same(third)
}

internal fn refuse_repeats(first: Point, second: Point, third: Point) fails Refusal {
  claim fails == has_repeat(first, second, third)

  if coincide(first, second) or coincide(first, third) { fail :repeated_point(first) }
  if coincide(second, third) { fail :repeated_point(second) }
}

fn coincide(a: Point, b: Point) -> Bool {
  claim result == a.is_same(b)

  a.vector.cross(b.vector).is_zero()
}
