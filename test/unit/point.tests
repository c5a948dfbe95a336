import mobius { Point }
import ./samples { AnyComplex, AnyPoint }

expect "{Point("2/4", "-3")}" == "(1/2, -3)"
expect "{Point.infinity()}" == "infinity"
expect Point.origin() == Point("0", "0")
expect Point.infinity().is_infinity() and not Point.origin().is_infinity()
expect Point("1/4", "-3").coordinates()?.to_floats() == (0.25, -3.0)

test "a point gives back its coordinates" (place: AnyComplex) {
  expect Point.at(place.complex()).coordinates() == place.complex()
}

test "points are equal exactly when their coordinates are" (a: AnyPoint, b: AnyPoint) {
  expect (a.point() == b.point()) == (a.point().coordinates() == b.point().coordinates())
}
