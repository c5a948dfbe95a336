// README.md's first example, of maps and circles. Change the two together.

import mobius { Circle, Disk, Point, Transform }

fn main() {
  // A lens that keeps both ends of a diameter, and brings (1/2, 0) to the center.
  (left, right) = (Point("-1", "0"), Point("1", "0"))
  lens = Transform.from_points([left, Point("1/2", "0"), right], [left, Point.origin(), right])
  Console.print("{lens.apply(Point.infinity())}")  // (-2, 0)
  Console.print("{lens.kind()}")                   // hyperbolic
  Console.print("{lens.preserves(Disk.unit())}")   // true

  // (1, 0), which repels, and (-1, 0), which attracts
  Console.print("{lens.fixed_points()}")

  // The same map, from two reflections.
  bulge = Circle.with_radius_squared(Point("2", "0"), "3")
  axis = Circle.line(Point.origin(), Point("0", "1"))
  Console.print("{Transform.from_reflections([bulge, axis]) == lens}")  // true

  // This circle touches the unit circle, and passes through (2, 0), which is sent to infinity.
  image = lens.apply_circle(Circle(Point("3/2", "0"), "1/2"))
  Console.print("{image}")                         // line through (1, 0) along (0, 1)
  Console.print("{image.contact(Circle.unit())}")  // touching at (1, 0)
}
