// README.md's rounded view, which is here so that it's tested. Change the two together.

import mobius { Complex, Formula, Fraction, Transform }

fn main() {
  var view = Transform.identity()
  for i in 0..3_000 {
    view = dragged(view, Fraction(i % 7 - 3, 101), Fraction(i * i % 5 - 2, 103))
  }

  // ((-1683/100, 9/25) z + (1, -1/25)) / ((1, 0) z + (-1683/100, 27/100))
  Console.print("{view.round(2)}")
}

fn dragged(view: Transform, x: Fraction, y: Fraction) -> Transform {
  moved = view.then(drag(x, y))

  // If 12 places are too few to make a map, keep the exact one.
  moved.round(12) catch :constant_formula { moved }
}

// Slides the unit disk's center to (x, y).
fn drag(x: Fraction, y: Fraction) -> Transform {
  (one, b, c) = (Complex { x: "1" }, Complex { x, y }, Complex { x, y: y.neg() })
  Transform.from_formula(Formula { a: one, b, c, d: one })
}
