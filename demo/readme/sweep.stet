// README.md's example of arcs. Change the two together.

import mobius { Arc, Complex, Disk, Point, Transform }

fn main() {
  // A matching chart, and a sweep that it bends.
  chart = Transform.from_points(
    [Point.origin(), Point("1", "0"), Point.infinity()],
    [Point("-1", "0"), Point.origin(), Point("1", "0")],
  )
  sweep = chart.apply_arc(Arc.segment(Point("1", "-1"), Point("1", "1")))
  Console.print("{sweep.lies_within(Disk.unit())}")  // true
  Console.print(svg_path(sweep) else "endless")      // M 0.2 0.4 A 0.5 0.5 0 0 1 0.2 -0.4

  level = Arc.segment(Point("-1", "1/4"), Point("1", "1/4"))
  Console.print("{sweep.intersection(level)}")  // (1/2, 1/4) - sqrt(3/16, 0)
}

// Returns none if the arc reaches infinity, or is too large for floats.
fn svg_path(arc: Arc) -> Text? {
  match arc.shape() {
    :round(round) => {
      radius = (try round.circle.radius_squared.to_float()).sqrt()
      flags = "{Int(round.is_more_than_half)} {Int(round.is_clockwise)}"
      "M {try svg_point(round.start)} A {radius} {radius} 0 {flags} {try svg_point(round.end)}"
    }
    :segment(ends) => "M {try svg_point(ends.start)} L {try svg_point(ends.end)}"
    :through_infinity(_) | :ray_from(_) | :ray_to(_) => none
  }
}

// Our y axis points up, and SVG's points down.
fn svg_point(place: Complex) -> Text? {
  (x, y) = try place.to_floats()
  "{x} {-y}"
}
