test "the example prints what its comment says" {
  expect main() == 0
  expect Console.print.calls.map(call => call.args.t)
    == ["((-1683/100, 9/25) z + (1, -1/25)) / ((1, 0) z + (-1683/100, 27/100))"]
}

// Drags a view `count` times, and also returns how many drags it took before one was ignored. It
// checks that all the rest are ignored too.
fn drag_often(start: Transform, count: Int, x: Fraction, y: Fraction) -> (Transform, Int) {
  var view = start, applied = 0
  for i in 0..count {
    next = dragged(view, x, y)
    if next != view {
      expect applied == i
      applied += 1
    }

    view = next
  }

  (view, applied)
}

fn center_is_within(view: Transform, distance: Fraction) -> Bool {
  Disk(Point.origin(), distance).has(view.apply(Point.origin()))
}

// The text of a view along the x axis, whose a and d are this many 10^-12.
fn on_axis(digits: Int) -> Text {
  a = "({digits}/1000000000000, 0)"
  "({a} z + (1, 0)) / ((1, 0) z + {a})"
}

test "a view stops at the limit, and comes back" {
  (far, applied) = drag_often(Transform.identity(), 500, "3/101", "0")
  expect applied == 127
  expect "{far}" == on_axis(1_001_056_177_237)

  (back, returned) = drag_often(far, 127, "-3/101", "0")
  expect returned == 127 and center_is_within(back, "0.000000001")
}

test "a view comes back from long drags too" {
  (far, applied) = drag_often(Transform.identity(), 26, "1/2", "0")
  expect applied == 6
  expect center_is_within(drag_often(far, 6, "-1/2", "0").0, "0.000000001")
}

test "a view doesn't turn the disk inside out" {
  (far, applied) = drag_often(Transform.identity(), 28, "40/101", "30/103")
  image = far.apply_disk(Disk.unit())
  expect image.has(Point.origin()) and not image.has(Point.infinity())
  expect applied == 7
}

test "a view's digits don't pile up at the limit" {
  (far, applied) = drag_often(Transform.identity(), 6_000, "51/101", "0")
  expect applied == 6
  expect "{far}" == on_axis(1_002_537_108_679)
}

test "a drag may reach the limit, but not pass it" {
  start = Transform.identity()
  expect "{dragged(start, "999/1000", "0")}" == on_axis(1_001_001_001_001)
  expect dragged(start, "9991/10000", "0") == start

  // The limit is on the distance, and is judged before rounding could hide a hair.
  expect dragged(start, "-0.5994", "0.7992") != start
  expect dragged(start, "-0.5994", "0.79920000000000000001") == start
}

test "a drag to the rim or beyond is ignored" {
  view = dragged(Transform.identity(), each("0", "-1/2"), "0")
  expect dragged(view, "1", "0") == view and dragged(view, "3/5", "-4/5") == view
  expect dragged(view, "2", "0") == view
}

test "a drag is ignored if its rounding is refused" {
  (tiny, zero, one) = (Complex { x: Fraction(1, 1 << 50) }, Complex { x: "0" }, Complex { x: "1" })
  view = Transform.from_formula(Formula { a: tiny, b: zero, c: one, d: one })
  moved = view.then(drag("1/2", "0"))
  expect center_is_within(moved, "1/2")
  expect moved.round(12) fails :constant_formula
  expect dragged(view, "1/2", "0") == view
}

// One drag, made many times running. It may be long, or even reach the rim or pass it.
data Gesture { x: Step, y: Step, is_fine: Bool, count: Count }
type Step = Int where -10 <= it <= 10
type Count = Int where 1 <= it <= 40

test "however it's dragged, a view stays short, true and free to move" (gestures: [Gesture; 4]) {
  // This is where the drags that were applied would send the origin, if nothing were rounded.
  var view = Transform.identity(), exact = Point.origin()
  for gesture in gestures {
    parts = if gesture.is_fine { 101 } else { 10 }
    (x, y) = (Fraction(gesture.x, parts), Fraction(gesture.y, parts))
    for _ in 0..gesture.count {
      next = dragged(view, x, y)
      if next != view { exact = drag(x, y).apply(exact) }
      view = next
    }

    image = view.apply_disk(Disk.unit())
    expect image.has(Point.origin()) and not image.has(Point.infinity())
    expect "{view}".size < 300
    expect Disk(exact, "0.000001").has(view.apply(Point.origin()))

    // Wherever it has got to, one drag brings it home.
    center = view.apply(Point.origin()).coordinates() else panic("it's in the disk")
    expect center_is_within(dragged(view, center.x.neg(), center.y.neg()), "0.000001")
  }
}
