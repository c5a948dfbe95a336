import mobius { Circle, Fraction, Point, Transform }
import ./figures { at, basis, shift, smith_chart, third_turn }
import ./model
import ./refusals { refusal_text }
import ./samples { AnyPoint, AnyTransform, AnyTriple }

test "the Smith chart's map sends impedances to their reflection coefficients" {
  chart = smith_chart()
  expect chart.apply(at(1, 1)) == Point("1/5", "2/5")
  expect chart.apply(at(0, 1)) == at(0, 1)
  expect chart.pole() == at(-1, 0)
}

test "a definition is refused exactly when it repeats a point" (from: AnyTriple, to: AnyTriple) {
  (sources, images) = (from.points(), to.points())
  if Set.of(sources).size == 3 and Set.of(images).size == 3 {
    transform = Transform.from_points(sources, images)
    for i in 0..3 { expect transform.apply(sources[i]) == images[i] }
  } else {
    expect Transform.from_points(sources, images) fails :repeated_point(_)
  }
}

test "a refusal names the point, wherever it's repeated and however it's written" {
  (half, again, other) = (Point("1/2", "0"), Point("0.5", "0/3"), Point.infinity())
  repeats = each([half, again, other], [half, other, again], [other, half, again])
  (sources, images) = each((repeats, basis()), (basis(), repeats))
  expect refusal_text(() => Transform.from_points(sources, images))
    == "the point (1/2, 0) is repeated"
}

test "a map keeps cross ratios" (from: AnyTriple, to: AnyTriple, z: AnyPoint) {
  (sources, images) = (from.different_points(), to.different_points())
  image = Transform.from_points(sources, images).apply(z.point())
  expect model.cross_ratio(image, images) == model.cross_ratio(z.point(), sources)
}

test "a composed map applies its parts in turn" (a: AnyTransform, b: AnyTransform, z: AnyPoint) {
  (first, second) = (a.transform(), b.transform())
  expect first.then(second).apply(z.point()) == second.apply(first.apply(z.point()))
}

test "an inverse undoes its map" (a: AnyTransform, z: AnyPoint) {
  transform = a.transform()
  expect transform.inverse().apply(transform.apply(z.point())) == z.point()
  expect transform.then(transform.inverse()) == Transform.identity()
  expect transform.apply(transform.pole()) == Point.infinity()
}

test "a map is the same whichever points define it" (a: AnyTransform, from: AnyTriple) {
  (transform, sources) = (a.transform(), from.different_points())
  images = [transform.apply(sources[0]), transform.apply(sources[1]), transform.apply(sources[2])]
  direct = Transform.from_points(sources, images)

  // Just one other map does the same to those three points.
  mirrored = direct.then(Transform.reflection(Circle.through(images[0], images[1], images[2])))
  expect direct != mirrored
  expect Set.of([transform, if a.is_mirrored { mirrored } else { direct }]).size == 1
}

test "maps are equal exactly when they act alike" (a: AnyTransform, b: AnyTransform) {
  (first, second) = (a.transform(), b.transform())
  probes = [at(0, 0), at(1, 0), Point.infinity(), at(0, 1)]
  expect (first == second) == probes.all(point => first.apply(point) == second.apply(point))
  expect first.then(second).then(first) == first.then(second.then(first))
}

type Exponent = Int where 0 <= it <= 12

test "a power repeats its map" (a: AnyTransform, exponent: Exponent) {
  transform = a.transform()
  var repeated = Transform.identity()
  for _ in 0..exponent { repeated = repeated.then(transform) }
  expect transform.power(exponent) == repeated
  expect transform.power(-exponent) == repeated.inverse()
}

test "a shift and a turn take any exponent" {
  exponent = each(Int.min_value(), Int.min_value() + 1, -1, 0, Int.max_value())
  expect shift().power(exponent).apply(at(0, 0)) == Point(Fraction(exponent), "0")
  expect third_turn().power(exponent) == third_turn().power(exponent.floor_mod(3))
}
