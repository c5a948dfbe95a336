import mobius { Circle, Kind, Point, Transform }
import ./figures { at, multiply_by, shift }
import ./samples { AnyCircle, AnySimple, AnyTransform }

expect Transform.identity().kind() == :identity
expect shift().kind() == :parabolic
expect multiply_by(at(-1, 0)).kind() == :elliptic
expect multiply_by(Point("3/5", "4/5")).kind() == :elliptic
expect multiply_by(Point("3/5", "0.800000000000000000000000000001")).kind() == :loxodromic
expect multiply_by(Point("1.000000000000000000000000000001", "0")).kind() == :hyperbolic
expect multiply_by(at(-2, 0)).kind() == :loxodromic

test "the map to the opposite point of the sphere undoes itself, but isn't a reflection" {
  half_turn = multiply_by(at(-1, 0))
  antipode = Transform.reflection(Circle.unit()).then(half_turn)
  expect antipode.power(2) == Transform.identity()
  expect antipode.kind() == :rotary_reflection
}

test "a map has its kind in every view of the plane" (simple: AnySimple, a: AnyTransform) {
  ((transform, kind), view) = (simple.transform_and_kind(), a.transform())
  expect view.inverse().then(transform).then(view).kind() == kind
}

test "the kind of two reflections depends on how their circles meet" (a: AnyCircle, b: AnyCircle) {
  expected: Kind = match a.circle().contact(b.circle()) {
    :same => :identity
    :touching(_) => :parabolic
    :crossing => :elliptic
    :apart => :hyperbolic
  }

  expect Transform.reflection(a.circle()).kind() == :reflection
  expect Transform.from_reflections([a.circle(), b.circle()]).kind() == expected
}
