import mobius { Complex, Fraction, Point }
import ./model { decimal }
import ./samples { AnyComplex, AnyFraction }

// This goes past the places that an Int or a float can hold.
type Places = Int where 0 <= it <= 40

expect Fraction(2, 3).round(2) == Fraction(67, 100)
expect Fraction(1, 8).round(2) == Fraction(13, 100)
expect Fraction(-1, 8).round(2) == Fraction(-13, 100)
expect Fraction(-1, 300).round(2) == Fraction(0)
expect "{Fraction(-1, 300).round(2)}" == "0"
expect Fraction(5, 2).round(0) == Fraction(3)
expect "{Fraction(1, 3).round(30)}" == "{"3".repeat(30)}/1{"0".repeat(30)}"
expect Fraction(2, 3).round(6000) == decimal("{"6".repeat(5999)}7", 6000)

test "a fraction is rounded as it is by hand" (number: AnyFraction, places: Places) {
  expect number.fraction().round(places) == model.round(number.fraction(), places)
}

test "a tie goes away from zero, and a hair less doesn't" (digits: u64, places: Places) {
  (below, above) = (decimal("{digits}", places), decimal("{i128(digits) + 1}", places))
  tie = decimal("{digits}5", places + 1)
  less = tie.sub(decimal("1", 200))
  expect tie.round(places) == above and tie.neg().round(places) == above.neg()
  expect less.round(places) == below and less.neg().round(places) == below.neg()
}

test "a fraction with few enough places comes back equal" (digits: Int, has: Places, more: Places) {
  expect decimal("{digits}", has).round(has + more) == decimal("{digits}", has)
}

fn by_hand(number: Complex, places: Size) -> Complex {
  Complex { x: model.round(number.x, places), y: model.round(number.y, places) }
}

expect Point("1/3", "-2/3").round(3) == Point("333/1000", "-667/1000")
expect Point.infinity().round(3) == Point.infinity()

test "a point has its x and its y rounded, and then stays put" (place: AnyComplex, places: Places) {
  rounded = Point.at(place.complex()).round(places)
  expect rounded == Point.at(by_hand(place.complex(), places))
  expect rounded.round(places + each(0, 1, 50)) == rounded
}
