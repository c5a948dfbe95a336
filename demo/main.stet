// Prints an SVG picture of a fisheye view, a hyperbolic tiling and a Smith chart. Everything is
// exact until the last step, which rounds a circle or an arc to floats in order to draw it.

import markup
import mobius { Arc, Circle, Complex, Disk, Fraction, Point, RoundCircle, Transform }

fn at(x: Int, y: Int) -> Point { Point(Fraction(x), Fraction(y)) }

// Packed coins, seen through a lens that magnifies those near (1/2, 0). They still touch.
fn fisheye() -> List<Circle> {
  lens =
    Transform.from_points([at(-1, 0), Point("1/2", "0"), at(1, 0)], [at(-1, 0), at(0, 0), at(1, 0)])
  var coins = List<Circle>()
  for column in -12..=12 {
    for row in -12..=12 {
      coin = Circle(Point(Fraction(column, 12), Fraction(row, 12)), "1/24")
      coins.push(lens.apply_circle(coin))
    }
  }

  coins
}

// The walls of a square whose corners are on the rim, reflected in one another again and again.
fn tiling() -> List<Arc> {
  corners = [at(1, 0), at(0, 1), at(-1, 0), at(0, -1)]
  var newest = List.filled_by(4, i => Arc.geodesic(Disk.unit(), corners[i], corners[(i + 1) % 4]))
  mirrors = newest.map(wall => Transform.reflection(wall.circle()))

  // Arcs are exact, so a Set knows a wall that's been reached before.
  var walls = Set.of(newest)
  for _ in 0..5 {
    images = newest.flat_map(wall => mirrors.map(mirror => mirror.apply_arc(wall)))
    newest = images.filter(wall => not walls.has(wall))
    walls.extend(newest)
  }

  walls.keys()
}

// Lines of constant resistance and reactance. A short circuit goes to the left, a matched load to
// the center and an open circuit to the right.
fn smith_chart() -> List<Circle> {
  chart =
    Transform.from_points([at(0, 0), at(1, 0), Point.infinity()], [at(-1, 0), at(0, 0), at(1, 0)])
  var lines = [Circle.line(at(0, 0), at(1, 0))].list()
  for tenths in [1, 2, 3, 5, 7, 10, 15, 20, 30, 50, 100] {
    value = Fraction(tenths, 10)
    lines.push(Circle.line(Point(value, "0"), Point(value, "1")))
    for y in [value, value.neg()] { lines.push(Circle.line(Point("0", y), Point("1", y))) }
  }

  lines.map(line => chart.apply_circle(line))
}

// The unit disk is drawn this many pixels in radius.
const scale = 190.0

fn pixels(place: Complex) -> (F64, F64) {
  (x, y) = place.to_floats() else panic("these pictures have no huge numbers")
  (x * scale, -y * scale)
}

fn radius_in_pixels(round: RoundCircle) -> Text {
  square = round.radius_squared.to_float() else panic("no radius is huge")
  (square.sqrt() * scale).to_fixed(2)
}

fn draw(circle: Circle) -> Html {
  match circle.shape() {
    :round(round) => {
      (x, y) = pixels(round.center)
      "<circle cx='{x.to_fixed(2)}' cy='{y.to_fixed(2)}' r='{radius_in_pixels(round)}'/>"
    }
    :line(line) => {
      ((x, y), (dx, dy)) = (pixels(line.nearest), pixels(line.direction))
      "<path d='M {x - dx} {y - dy} L {x + dx} {y + dy}'/>"
    }
  }
}

fn path_point(place: Complex) -> Text {
  (x, y) = pixels(place)
  "{x.to_fixed(2)} {y.to_fixed(2)}"
}

fn draw_arc(arc: Arc) -> Html {
  path = match arc.shape() {
    :round(round) => {
      radius = radius_in_pixels(round.circle)
      flags = "{Int(round.is_more_than_half)} {Int(round.is_clockwise)}"
      "M {path_point(round.start)} A {radius} {radius} 0 {flags} {path_point(round.end)}"
    }
    :segment(ends) => "M {path_point(ends.start)} L {path_point(ends.end)}"
    :through_infinity(_) | :ray_from(_) | :ray_to(_) => panic("these arcs are in the unit disk")
  }

  "<path d='{path}'/>"
}

// Whole circles reach past the rim, so they're cut off there.
fn clipped(circles: [Circle]) -> Html {
  "<g clip-path='url(#disk)'>{circles.map(circle => draw(circle))}</g>"
}

fn panel(position: Int, title: Str, color: Str, drawing: Html) -> Html {
  """
    <g transform="translate({210 + 420 * position} 210)" fill="none" stroke="{color}">
      {drawing}
      <g stroke-width="2">{draw(Disk.unit().edge())}</g>
      <text y="225" fill="{color}" stroke="none" text-anchor="middle">{title}</text>
    </g>
    """
}

fn main() {
  walls: Html = "{tiling().map(wall => draw_arc(wall))}"
  picture: Html = """
    <svg xmlns="http://www.w3.org/2000/svg" viewBox="0 0 1260 455" font-family="sans-serif">
      <rect width="1260" height="455" fill="white"/>
      <clipPath id="disk">{draw(Circle.unit())}</clipPath>
      {panel(0, "A fisheye view", "teal", clipped(fisheye()))}
      {panel(1, "A hyperbolic tiling", "indigo", walls)}
      {panel(2, "A Smith chart", "firebrick", clipped(smith_chart()))}
    </svg>
    """

  Console.print(picture.xml())
}
