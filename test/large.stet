// Runs the built package on many small values and on a few huge ones, and prints the times.

import mobius { Arc, Circle, Complex, Disk, Formula, Fraction, Point, Refusal, Transform }

fn at(x: Int, y: Int) -> Point { Point(Fraction(x), Fraction(y)) }

fn timed(name: Str, holds: fn() -> Bool fails Refusal) {
  start = Clock.monotonic()
  if not holds() { panic("wrong answer: {name}") }
  Console.print("{name}: {Clock.monotonic() - start}")
}

fn walls() -> List<Circle> {
  [at(1, 1), at(-1, 1), at(-1, -1), at(1, -1)].map(center => Circle(center, "1") catch _ {
    panic("it's a circle")
  })
}

// Counts the maps that up to `depth` reflections in the walls can make.
fn count_symmetries(depth: Int) -> Int {
  mirrors = walls().map(wall => Transform.reflection(wall))
  var newest: List<Transform> = [Transform.identity()]
  var seen = Set.of(newest)
  for _ in 0..depth {
    products = newest.flat_map(known => mirrors.map(mirror => known.then(mirror)))
    newest = products.filter(product => not seen.has(product))
    seen.extend(newest)
  }

  seen.size
}

fn shared_count(first: Arc, second: Arc) -> Int? {
  if first.intersection(second) is :points(points) { points.size } else { none }
}

fn main() {
  spiral =
    Transform.from_points([at(0, 0), at(1, 0), at(2, 3)], [at(1, 1), at(-2, 0), Point("1/3", "5")])
  [first, second, third, _] = walls() else panic("a square has four walls")

  timed("100,000 points there and back", () => {
    back = spiral.inverse()
    for i in 0..100_000 {
      point = Point(Fraction(i, 7), Fraction(1, i + 1))
      if back.apply(spiral.apply(point)) != point { return false }
    }

    true
  })

  // Only reflecting twice running in one wall cancels, so there are 4 × 3^(n - 1) of length n.
  timed("118,097 symmetries of a tiling", () => count_symmetries(10) == 118_097)

  timed("9,999 reflections", () => {
    many = Transform.from_reflections(List.filled_by(9_999, i => [first, second, third][i % 3]))
    many == Transform.from_reflections([first, second, third]).power(3_333)
      and many.preserves(Disk.unit())
  })

  var huge = spiral
  timed("a power of 10,000", () => {
    huge = spiral.power(10_000)
    huge.then(spiral.power(-9_999)) == spiral
  })

  timed(
    "its kind and fixed points",
    () => huge.kind() == :loxodromic and huge.fixed_points() == spiral.fixed_points(),
  )

  timed("touching circles under it", () => {
    huge.apply_circle(first).contact(huge.apply_circle(second)) == :touching(huge.apply(at(0, 1)))
  })

  top = Arc.through(at(1, 0), at(0, 1), at(-1, 0))
  timed("10,000 segments across an arc", () => {
    for i in 1..=10_000 {
      level = Arc.segment(Point("-2", Fraction(i, 10_001)), Point("2", Fraction(i, 10_001)))
      if shared_count(spiral.apply_arc(top), spiral.apply_arc(level)) != 2 { return false }
    }

    true
  })

  large = spiral.power(1_000)
  timed("a geodesic under a power of 1,000", () => {
    wall = large.apply_arc(Arc.geodesic(Disk.unit(), at(1, 0), at(0, 1)))
    disk = large.apply_disk(Disk.unit())
    wall == Arc.geodesic(disk, wall.start, wall.end)
      and wall.lies_within(disk)
      and wall.shape() is :round(_)
  })

  level = Arc.segment(Point("-2", "1/2"), Point("2", "1/2"))
  timed(
    "irrational crossings under it",
    () => shared_count(large.apply_arc(top), large.apply_arc(level)) == 2,
  )

  timed("100,000 steps, each rounded", () => {
    (a, b) = (Complex { x: "-6", y: "-8" }, Complex { x: "3/5", y: "4/5" })
    (c, d) = (Complex { x: "1" }, Complex { x: "-10" })
    step = Transform.from_formula(Formula { a, b, c, d })
    var view = Transform.identity()
    for _ in 0..100_000 { view = view.then(step).round(12) }
    "{view}".size < 300
  })

  timed("a power of 1,000, rounded to 10,000 places", () => {
    rounded = large.round(10_000)
    rounded.round(10_000) == rounded and rounded.round(2_000) == large.round(2_000)
  })

  timed(
    "a third at 100,000 places",
    () => "{Fraction(1, 3).round(100_000)}" == "{"3".repeat(100_000)}/1{"0".repeat(100_000)}",
  )
}
