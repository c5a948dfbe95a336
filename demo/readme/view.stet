// README.md's rounded view. Change the two together.

import mobius { Complex, Disk, Formula, Fraction, Point, Transform }

fn main() {
  var view = Transform.identity()
  for i in 0..3_000 {
    view = dragged(view, Fraction(i % 7 - 3, 101), Fraction(i * i % 5 - 2, 103))
  }

  // ((-1683/100, 9/25) z + (1, -1/25)) / ((1, 0) z + (-1683/100, 27/100))
  Console.print("{view.round(2)}")
}

// Returns the view after a drag, or as it was if the drag would take it too far for 12 places.
fn dragged(view: Transform, x: Fraction, y: Fraction) -> Transform {
  moved = view.then(drag(x, y)) catch :constant_formula { return view }
  if not Disk(Point.origin(), "999/1000").has(moved.apply(Point.origin())) { return view }
  moved.round(12) catch :constant_formula { view }
}

// Slides the unit disk's center to (x, y). It fails if that's on the rim.
fn drag(x: Fraction, y: Fraction) -> Transform {
  (one, b, c) = (Complex { x: "1" }, Complex { x, y }, Complex { x, y: y.neg() })
  Transform.from_formula(Formula { a: one, b, c, d: one })
}
