import mobius { Circle, Complex, Disk, Formula, Fraction, Point, Transform }
import ./figures { at, lens, multiply_by }
import ./model { decimal }
import ./samples { AnyComplex, AnyFraction, AnyTransform }

// This goes past the places that an Int or a float can hold.
type Places = Int where 0 <= it <= 40

expect Fraction(2, 3).round(2) == Fraction(67, 100)
expect Fraction(1, 8).round(2) == Fraction(13, 100)
expect Fraction(-1, 8).round(2) == Fraction(-13, 100)
expect Fraction(-1, 300).round(2) == Fraction(0)
expect "{Fraction(-1, 300).round(2)}" == "0"
expect Fraction(5, 2).round(0) == Fraction(3)
expect "{Fraction(1, 3).round(30)}" == "{"3".repeat(30)}/1{"0".repeat(30)}"
expect Fraction(2, 3).round(6000) == decimal("{"6".repeat(5999)}7", 6000)

test "a fraction is rounded as it is by hand" (number: AnyFraction, places: Places) {
  expect number.fraction().round(places) == model.round(number.fraction(), places)
}

test "a tie goes away from zero, and a hair less doesn't" (digits: u64, places: Places) {
  (below, above) = (decimal("{digits}", places), decimal("{i128(digits) + 1}", places))
  tie = decimal("{digits}5", places + 1)
  less = tie.sub(decimal("1", 200))
  expect tie.round(places) == above and tie.neg().round(places) == above.neg()
  expect less.round(places) == below and less.neg().round(places) == below.neg()
}

test "a fraction with few enough places comes back equal" (digits: Int, has: Places, more: Places) {
  expect decimal("{digits}", has).round(has + more) == decimal("{digits}", has)
}

fn by_hand(number: Complex, places: Size) -> Complex {
  Complex { x: model.round(number.x, places), y: model.round(number.y, places) }
}

expect Point("1/3", "-2/3").round(3) == Point("333/1000", "-667/1000")
expect Point.infinity().round(3) == Point.infinity()

test "a point has its x and its y rounded, and then stays put" (place: AnyComplex, places: Places) {
  rounded = Point.at(place.complex()).round(places)
  expect rounded == Point.at(by_hand(place.complex(), places))
  expect rounded.round(places + each(0, 1, 50)) == rounded
}

fn complex(x: Fraction, y: Fraction) -> Complex { Complex { x, y } }

test "a lens is rounded through the formula whose c is 1" {
  rounded = lens("3/7").round(2)
  expect "{rounded}" == "((-233/100, 0) z + (1, 0)) / ((1, 0) z + (-233/100, 0))"
  expect rounded.apply(at(0, 0)) == Point("-100/233", "0")
  expect lens("1/2").round(each(0, 1, 50)) == lens("1/2")
}

test "a map whose c is 0 is rounded through the formula whose d is 1" {
  (a, b, c, d) = (complex("14", "3"), complex("7/2", "0"), complex("0", "0"), complex("21", "0"))
  expect "{Transform.from_formula(Formula { a, b, c, d }).round(1)}"
    == "((7/10, 1/10) z + (1/5, 0)) / ((0, 0) z + (1, 0))"
}

test "a rounded reflection is still mirrored" {
  rounded = Transform.reflection(Circle(Point("1/3", "0"), "1")).round(2)
  expect "{rounded}" == "((33/100, 0) conj(z) + (89/100, 0)) / ((1, 0) conj(z) + (-33/100, 0))"
  expect rounded.is_mirrored
}

test "a rounded turn is of another kind, and doesn't preserve its disk" {
  turn = multiply_by(Point("5/13", "12/13"))
  expect turn.kind() == :elliptic and turn.preserves(Disk.unit())

  rounded = turn.round(2)
  expect rounded == multiply_by(Point("19/50", "23/25"))
  expect rounded.kind() == :loxodromic and not rounded.preserves(Disk.unit())
}

test "a view that's rounded after each of 1,000 steps stays near the exact one" {
  (a, b) = (complex("-6", "-8"), complex("3/5", "4/5"))
  step = Transform.from_formula(Formula { a, b, c: complex("1", "0"), d: complex("-10", "0") })
  rounded = step.power(1_000).round(4)
  expect "{rounded}"
    == "((-893/10000, -50447/10000) z + (3/5, 4/5)) / ((1, 0) z + (-40893/10000, 29553/10000))"

  var view = Transform.identity()
  for _ in 0..1_000 { view = view.then(step).round(12) }
  expect view.round(4) == rounded
}

test "a map is refused if its rounded formula has ad = bc" {
  expect multiply_by(Point("1/1000", "0")).round(2) fails :constant_formula
  expect multiply_by(Point("1/1000", "0")).round(3) == multiply_by(Point("1/1000", "0"))
  expect multiply_by(Point("1/200", "0")).round(2) == multiply_by(Point("1/100", "0"))

  // Here no number becomes zero, but a and d both become -1.
  far = lens("1/2").power(30)
  expect far.round(12) fails :constant_formula
  expect far.round(20).preserves(Disk.unit())
}

test "a map has its formula rounded, and then stays put" (any_map: AnyTransform, most: Places) {
  // It's with the fewest places that a formula most often collapses.
  (transform, places) = (any_map.transform(), each(0, 1, most))
  exact = transform.formula()
  [a, b, c, d] = [exact.a, exact.b, exact.c, exact.d].map(number => by_hand(number, places))
    else panic("none is lost")
  if model.times(a, d) == model.times(b, c) {
    expect transform.round(places) fails :constant_formula
    return
  }

  rounded = transform.round(places)
  expect rounded.formula() == Formula { a, b, c, d, is_mirrored: transform.is_mirrored }
  expect rounded.round(places) == rounded and rounded.round(places + 7) == rounded
}
