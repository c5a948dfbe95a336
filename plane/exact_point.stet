// Answers that are points, but may need a square root.

import ../theory/pair { Pair }
import ./point { Point, pair_of }
import ./surd { Surd }

// A point that's given exactly. It's only `irrational` if no Point is equal to it.
//
// It's named for a map's fixed points, but `Intersection` uses it too, for crossings that no map
// need fix. The name stays, since users import it.
pub type FixedPoint = rational(Point) | irrational(Surd)

pub FixedPoint is Shown {
  fn text(self) -> Text {
    match self {
      :rational(point) => "{point}"
      :irrational(surd) => "{surd}"
    }
  }
}

// Returns the point itself if it's rational, and otherwise one whose x and y are each within
// 2^-bits of its own.
pub fn FixedPoint.approximate(self, bits: Size = 64) -> Point {
  match self {
    :rational(point) => point
    :irrational(surd) => surd.approximate(bits)
  }
}

// Whether it's the point that a pair stands for, which an irrational one never is.
internal spec fn FixedPoint.is_at(self, v: Pair) -> Bool {
  self is :rational(point) and v.is_like(pair_of(point))
}
