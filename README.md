# mobius
Möbius transformations as exact values. These are the maps that bend the plane but keep circles
round, as in fisheye views, hyperbolic tilings and Smith charts. Coordinates are fractions of any
size and infinity is an ordinary point, so nothing is rounded until you ask for it.

Add it to your project with `stet add PATH/TO/THIS/FOLDER geometry/mobius`.

```stet
import geometry/mobius { Circle, Disk, Point, Transform }

fn main() {
  // A lens that keeps both ends of a diameter, and brings (1/2, 0) to the center.
  (left, right) = (Point("-1", "0"), Point("1", "0"))
  lens = Transform.from_points([left, Point("1/2", "0"), right], [left, Point.origin(), right])
  Console.print("{lens.apply(Point.infinity())}")  // (-2, 0)
  Console.print("{lens.kind()}")                   // hyperbolic
  Console.print("{lens.fixed_points()}")           // (1, 0), which repels, and (-1, 0), which attracts
  Console.print("{lens.preserves(Disk.unit())}")   // true

  // The same map, from two reflections.
  bulge = Circle.with_radius_squared(Point("2", "0"), "3")
  axis = Circle.line(Point.origin(), Point("0", "1"))
  Console.print("{Transform.from_reflections([bulge, axis]) == lens}")  // true

  // This circle touches the unit circle, and passes through (2, 0), which is sent to infinity.
  image = lens.apply_circle(Circle(Point("3/2", "0"), "1/2"))
  Console.print("{image}")                         // line through (1, 0) along (0, 1)
  Console.print("{image.contact(Circle.unit())}")  // touching at (1, 0)
}
```

The demo draws a fisheye view, a tiling and a chart: `stet run demo/main.stet > pictures.svg`.

| Type | To make one | What it does |
|-|-|-|
| `Fraction` | `"-3/4"`, `"0.25"`, `Fraction(n, d)`, `parse`, `from_float` | `add`, `sub`, `mul`, `div`, `compare`, `to_float` |
| `Point` | `Point(x, y)`, `origin`, `infinity` | `coordinates`, `is_infinity` |
| `Circle`, which may be a line | `Circle(center, radius)`, `with_radius_squared`, `through`, `line`, `unit` | `shape` (for drawing), `is_line`, `passes_through`, `touches`, `contact` |
| `Disk`, either side of a Circle | `Disk(center, radius)`, `bounded_by`, `unit` | `has`, `side_of`, `edge`, `opposite` |
| `Transform` | `from_points`, `reflection`, `from_reflections`, `from_formula`, `identity` | `then`, `inverse`, `power`, `apply`, `apply_circle`, `apply_disk`, `pole`, `kind`, `fixed_points`, `preserves`, `formula` |

- All five can be printed, compared with `==` and used as keys. A definition that makes no sense,
  such as one that repeats a point, fails with a `Refusal`.
- `f.then(g)` applies `f` first.
- A map's kind is identity, parabolic, elliptic, hyperbolic or loxodromic. An odd number of
  reflections makes a map that `is_mirrored`, which is a reflection, or a glide, rotary or dilating
  one.
- A fixed point often needs a square root. It's then given exactly, as a `Surd`, and `approximate`
  returns a Point as near to it as you like.
- No size is limited, so limit the digits and exponents that you take from outside. With small
  coordinates a call takes a few microseconds. But most maps' digits grow in step with a power's
  exponent, and the time with its square: 10,000 takes tenths of a second, and 300,000 about a minute.

## What's proved
These hold for all maps, mirrored or not, and all points, including infinity. They're about calls
that return. The claims are in plane/laws/ and on the functions themselves.
- `from_points` and `Circle.through` are refused exactly when a point is repeated. Otherwise the map
  sends each point to its image, and the circle passes through all three.
- A reflection leaves just the points of its circle in place.
- A composed map applies its two parts in turn, and an inverse undoes its map.
- A point is on a circle, or on a given side of a disk, exactly when its image is on the image.
- Circles touch after mapping exactly when they did before. Those that are said to touch share the
  point that's reported and no other Point, and those said to be apart share none.
- The pole is sent to infinity, and a circle becomes a line exactly when it passes through the pole.
- No point enters or leaves a disk that a map is said to preserve.

In these proofs, two points are the same if they stand for the same quotient. That they're then `==`
is only tested, as it is for maps, circles and disks, though the greatest common divisor that it rests
on is proved.

Also only tested, mostly against textbook formulas on generated input, are powers, lists of
reflections, where a reflection sends other points, kinds and fixed points. So is that `preserves`
recognizes every disk that's preserved, and that circles said to cross or to be the same really are.
So are Fractions, text, and the conversions to and from coordinates, radii, shapes and formulas.
