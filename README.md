# mobius
This is a Stet package for Möbius transformations, the maps that bend the plane but keep circles
round. Fisheye views, hyperbolic tilings and Smith charts all rely on them. You define a map, and it
carries your points, circles, lines, disks and arcs to their images.

Every answer is exact. Coordinates are fractions of any size, infinity is an ordinary point, and
nothing is rounded until you ask. So circles that touch still touch after mapping, and maps that act
alike compare equal.

Add it to your project with `stet add PATH/TO/THIS/FOLDER geometry/mobius`. To see what it can draw,
run `stet run demo/main.stet > pictures.svg` in this folder.

## The types
| Type | To make one | What it does |
|-|-|-|
| `Fraction` | `"-3/4"`, `"0.25"`, `Fraction(n, d)`, `parse`, `from_float` | `add`, `sub`, `mul`, `div`, `compare`, `round`, `to_float` |
| `Point`, which may be infinity | `Point(x, y)`, `origin`, `infinity` | `coordinates`, `is_infinity`, `round` |
| `Circle`, which may be a line | `Circle(center, radius)`, `with_radius_squared`, `through`, `line`, `unit` | `shape` (for drawing), `is_line`, `passes_through`, `touches`, `contact` |
| `Disk`, either side of a Circle | `Disk(center, radius)`, `bounded_by`, `unit` | `has`, `side_of`, `edge`, `opposite` |
| `Arc`, a piece of a Circle | `through`, `segment`, `geodesic` | `start`, `end`, `circle`, `shape` (for drawing), `has`, `reverse`, `complement`, `lies_within`, `intersection` |
| `Transform`, a map | `from_points`, `reflection`, `from_reflections`, `from_formula`, `identity` | `then`, `inverse`, `power`, `apply`, `apply_circle`, `apply_disk`, `apply_arc`, `pole`, `kind`, `fixed_points`, `preserves`, `formula`, `round` |

All six can be printed, compared with `==` and used as keys. A definition that makes no sense, such
as one that repeats a point, fails with a `Refusal`. The other types hold these calls' answers, and
`stet doc geometry/mobius` describes them all.

## Making and using a map
Define a map by three points and their images, or by reflections in circles, and then apply it.

<!-- demo/readme/lens.stet -->
```stet
import geometry/mobius { Circle, Disk, Point, Transform }

fn main() {
  // A lens that keeps both ends of a diameter, and brings (1/2, 0) to the center.
  (left, right) = (Point("-1", "0"), Point("1", "0"))
  lens = Transform.from_points([left, Point("1/2", "0"), right], [left, Point.origin(), right])
  Console.print("{lens.apply(Point.infinity())}")  // (-2, 0)
  Console.print("{lens.kind()}")                   // hyperbolic
  Console.print("{lens.preserves(Disk.unit())}")   // true

  // (1, 0), which repels, and (-1, 0), which attracts
  Console.print("{lens.fixed_points()}")

  // The same map, from two reflections.
  bulge = Circle.with_radius_squared(Point("2", "0"), "3")
  axis = Circle.line(Point.origin(), Point("0", "1"))
  Console.print("{Transform.from_reflections([bulge, axis]) == lens}")  // true

  // This circle touches the unit circle, and passes through (2, 0), which is sent to infinity.
  image = lens.apply_circle(Circle(Point("3/2", "0"), "1/2"))
  Console.print("{image}")                         // line through (1, 0) along (0, 1)
  Console.print("{image.contact(Circle.unit())}")  // touching at (1, 0)
}
```

- `f.then(g)` is the map that applies `f` first, and then `g`.
- A map's kind is identity, parabolic, elliptic, hyperbolic or loxodromic. An odd number of
  reflections makes a map that `is_mirrored`, which is a reflection, or a glide, rotary or dilating
  one.
- A fixed point often needs a square root. So a `FixedPoint` is a Point if it can be, and is otherwise
  given exactly as a `Surd`. Its `approximate` returns a Point as near to it as you like.
- A disk includes its edge, and `side_of` tells the edge from the inside.
- A map `preserves` a disk if the image is the whole of that same disk. It doesn't if it shrinks the
  disk into itself, or keeps the edge but swaps the two sides.

## Drawing arcs
An arc runs along a circle or a line, from its start to a different end, and includes both. It may
start at, end at or pass through infinity. To draw one, match on its `shape`.

<!-- demo/readme/sweep.stet -->
```stet
import geometry/mobius { Arc, Complex, Disk, Point, Transform }

fn main() {
  // A matching chart, and a sweep that it bends.
  chart = Transform.from_points(
    [Point.origin(), Point("1", "0"), Point.infinity()],
    [Point("-1", "0"), Point.origin(), Point("1", "0")],
  )
  sweep = chart.apply_arc(Arc.segment(Point("1", "-1"), Point("1", "1")))
  Console.print("{sweep.lies_within(Disk.unit())}")  // true
  Console.print(svg_path(sweep) else "endless")      // M 0.2 0.4 A 0.5 0.5 0 0 1 0.2 -0.4

  level = Arc.segment(Point("-1", "1/4"), Point("1", "1/4"))
  Console.print("{sweep.intersection(level)}")  // (1/2, 1/4) - sqrt(3/16, 0)
}

// Returns none if the arc reaches infinity, or is too large for floats.
fn svg_path(arc: Arc) -> Text? {
  match arc.shape() {
    :round(round) => {
      radius = (try round.circle.radius_squared.to_float()).sqrt()
      flags = "{Int(round.is_more_than_half)} {Int(round.is_clockwise)}"
      "M {try svg_point(round.start)} A {radius} {radius} 0 {flags} {try svg_point(round.end)}"
    }
    :segment(ends) => "M {try svg_point(ends.start)} L {try svg_point(ends.end)}"
    :through_infinity(_) | :ray_from(_) | :ray_to(_) => none
  }
}

// Our y axis points up, and SVG's points down.
fn svg_point(place: Complex) -> Text? {
  (x, y) = try place.to_floats()
  "{x} {-y}"
}
```

- To make a ray, give `through` infinity as an end. A ray's `direction` is the way of travel.
- An arc's `complement` goes from the same start to the same end, the other way round.
- A `geodesic` is the arc in a disk whose circle meets the edge at right angles.
- Two arcs' `intersection` is `overlap` if they share a stretch. Otherwise it's their shared `points`,
  in order along the first. A crossing may need a square root too, so each is a `FixedPoint`, though
  no map is involved.

## Rounding
Digits pile up as maps are composed. To keep them short, `round` a fraction, a point or a map to a
number of decimal places, from 0 up. These are its rules.

- A fraction becomes the nearest one with that many places, and a tie goes away from zero.
- A point has its x and y rounded in that way. Infinity stays infinity, and no other point becomes it.
- A map has each x and y of its `formula` rounded in that way, and stays mirrored, or not. That formula
  is (az + b)/(cz + d), where c is 1, or else c is 0 and d is 1.
- Rounding a map is refused exactly when the rounded formula has ad = bc.
- A value that needs no more places comes back equal, and isn't refused.

A rounded map is an ordinary exact map, but it's only near the first one. **It may be of another
kind, or no longer preserve the same disk.** At 2 places, the elliptic turn by (5/13, 12/13) becomes
loxodromic, and doesn't preserve the unit disk.

The refusal is `constant_formula`. It's what z/1000 gets at 2 places, and a view that's been dragged
very far can get it too. A map that's close to being refused can send points far from where it did,
though its numbers hardly moved, so give it more places.

This view of the unit disk is rounded after each drag. It takes under a tenth of a second, and over
20 seconds unrounded.

<!-- demo/readme/view.stet -->
```stet
import geometry/mobius { Complex, Disk, Formula, Fraction, Point, Transform }

fn main() {
  var view = Transform.identity()
  for i in 0..3_000 {
    view = dragged(view, Fraction(i % 7 - 3, 101), Fraction(i * i % 5 - 2, 103))
  }

  // ((-1683/100, 9/25) z + (1, -1/25)) / ((1, 0) z + (-1683/100, 27/100))
  Console.print("{view.round(2)}")
}

// Returns the view after a drag, or as it was if the drag would take it too far for 12 places.
fn dragged(view: Transform, x: Fraction, y: Fraction) -> Transform {
  moved = view.then(drag(x, y)) catch :constant_formula { return view }
  if not Disk(Point.origin(), "999/1000").has(moved.apply(Point.origin())) { return view }
  moved.round(12) catch :constant_formula { view }
}

// Slides the unit disk's center to (x, y). It fails if that's on the rim.
fn drag(x: Fraction, y: Fraction) -> Transform {
  (one, b, c) = (Complex { x: "1" }, Complex { x, y }, Complex { x, y: y.neg() })
  Transform.from_formula(Formula { a: one, b, c, d: one })
}
```

**The view ignores a drag that would send the origin more than 999/1000 from the origin.** The nearer
the rim it goes, the more its formula's last places matter. Without the limit, rounding to 12 places
can freeze it, bring it back to the wrong place or turn the disk inside out, and nothing is refused.
A view that goes further needs more places. The limit is judged before rounding, and it's the
example's own, since `round` has none. The view also ignores a drag by a point on the rim, which
makes no map, and one whose rounding is refused.

**A limited view still drifts a little.** After 127 drags by (3/101, 0) and 127 back, the origin is
about 2 × 10^-10 from where it began, and such errors can add up.

## Size and speed
No size is limited, so limit the digits, places and exponents that you take from outside. With small
coordinates a call takes a few microseconds. But most maps' digits grow in step with a power's
exponent, and the time with its square: 10,000 takes tenths of a second, and 300,000 about a minute.
Later calls on such a map are slow too. Its `fixed_points` can take ten times as long as the power,
and an irrational crossing of two arcs that it has carried can take thirty times as long.

## What's proved
These rules hold for all maps, mirrored or not. Unless it's called irrational, a point here is any
Point: infinity, or one whose coordinates are fractions. The rules are about calls that return, and
they rest on the claims of the `big` package's arithmetic. Their own claims are in plane/laws/ and on
the functions themselves.

**Your numbers**
- A Fraction has the value of the numerator and denominator that made it. `add`, `sub`, `mul`, `div`
  and `compare` are exact.
- A Point gives back the coordinates that made it.
- A Circle has just the points at its radius from its center, and its `shape` has that center and
  the square of that radius. A Disk has just the points within its radius, or on the side that you
  chose, and includes its edge.
- Any circle or line has just the points of its `shape`.
- A map does what its formula says, and `formula` gives one that makes an equal map. Its c is 1, or
  else its c is 0 and its d is 1.
- A definition is refused exactly when it repeats a point, its radius isn't positive, its center is
  infinity, its chosen point is on the edge or its ad equals its bc.

**Equality**
- Maps are `==` exactly when they send every point to the same place. Fractions and points are `==`
  exactly when their values are, and disks when every point is on the same side of both.
- Circles are `==` exactly when their shapes are, and when `contact` says that they're the same. Two
  that share three points are `==`.

**Mapping**
- `from_points` sends each point to its image, and `Circle.through` and `line` pass through theirs.
- A reflection sends every point where the textbook's formula does, and leaves just the points of
  its circle in place.
- A composed map applies its two parts in turn, and an inverse undoes its map. A power repeats its
  map or its inverse, and `from_reflections` applies each reflection from the first to the last.
- A point is on a circle, or on a given side of a disk, exactly when its image is on the image.
- `contact` and `touches` say that circles and lines cross, touch or are apart just as their
  distances, radii and directions call for. Those that touch share the point that's reported and no
  other Point.
- Circles touch after mapping exactly when they did before.
- The pole is sent to infinity, and a circle becomes a line exactly when it passes through the pole.
- `preserves` is true exactly when every point's image is on the same side of the disk as the point.

**Kinds and fixed points**
- A Point stays in place exactly when it's among the `fixed_points`. So if they're given as irrational,
  no Point is fixed. They're of the sort that the kind calls for, such as one for a parabolic map.
- The kind is the one that the textbook's test of trace and determinant gives. For a mirrored map, the
  test is of its square.
- Only the identity has the kind `identity`. Only the reflection in a circle or line has `reflection`,
  and its `fixed_points` are that circle or line.
- If a map isn't mirrored and has two rational fixed points, it turns and stretches every other
  point around them just as its kind says. In a flow, each moves toward the one that attracts.
- If a map isn't mirrored and its two fixed points are irrational, both solve z = (az + b)/(cz + d).
- A glide or dilating reflection has the same `fixed_points` as its square, which isn't mirrored.

**Arcs**
- An arc has the start and end that you gave, and the point that it goes by way of. It's refused
  exactly when a point is repeated, a segment's end is infinity or a geodesic's is outside its disk.
- An arc has just the Points of its `shape`. The shape has the right ends, circle and way round, and
  says truly whether it's more than half. `Arc.segment` always gives the shape `segment`.
- A reverse swaps the ends and has the same Points. A complement has the same ends, and the rest of
  the circle's Points.
- Arcs are `==` exactly when they have the same start, end and Points.
- A point is on an arc exactly when its image is on the arc's image, which runs from the start's
  image to the end's.
- `lies_within` is true exactly when the disk has every Point of the arc.
- Arcs overlap exactly when they're on one circle and one has a Point between the other's ends.
  Otherwise `intersection` gives every Point that's on both, and no other Point. If it gives two
  Points, they're in order along the first arc.
- Mapping everything never changes whether arcs overlap, how many points they're said to share,
  irrational ones included, or whether one lies within a disk.
- A geodesic lies within its disk, and its circle is at right angles to the edge. Its image is the
  geodesic between the images of its ends, in the disk's image.

**Rounding**
- Each of the five rules that are listed under [Rounding](#rounding) holds.
- One rounding moves none of those numbers by more than half of the last place. That doesn't limit how
  far a point's image moves, or how far a view drifts over many roundings.

**Panics.** None of the package's own indexes, sums or conditions can fail, apart from `Fraction(n, 0)`.
It has two calls of `panic`, both in reading a literal such as "3/4", which your build has checked.
Passing a negative number of places to `round`, or of bits to `approximate`, panics in your own code.

## What's only tested
These things are tested and not proved, mostly against textbook formulas on generated input.
- That every call ends. No size is limited, so one can also run out of time or memory.
- How points move around fixed points that are irrational. Their kind, and which one attracts, are
  proved to follow the same tests as for rational ones.
- That a dilating reflection fixes each irrational point itself, and doesn't swap the two.
- Arcs' irrational crossings: that each `Surd` is really on both arcs, that none is missed, and that
  two are in order.
- How near `approximate` comes.
- Which Refusal is given, all text and parsing, the conversions to and from floats, and using values
  as keys.
- That a line's `direction` is (1, slope) or (0, 1), and that a ray's is that or its negative.
- That the examples above print what their comments say, and that the view keeps to its limit and stays
  near the exact one.
- That a program which uses any of the calls can be released. If it has claims of its own, its release
  also proves the package's, for the calls that it makes.
