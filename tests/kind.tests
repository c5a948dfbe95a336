import mobius { Circle, Kind, Point, Transform }
import ./samples { AnyCircle, AnySimple, AnyTransform, at, basis_to }

fn kind_of_times(factor: Point) -> Kind { basis_to([at(0, 0), factor, Point.infinity()]).kind() }

expect Transform.identity().kind() == :identity
expect basis_to([at(1, 0), at(2, 0), Point.infinity()]).kind() == :parabolic
expect kind_of_times(at(-1, 0)) == :elliptic
expect kind_of_times(Point("3/5", "4/5")) == :elliptic
expect kind_of_times(Point("3/5", "0.800000000000000000000000000001")) == :loxodromic
expect kind_of_times(Point("1.000000000000000000000000000001", "0")) == :hyperbolic
expect kind_of_times(at(-2, 0)) == :loxodromic

test "the map to the opposite point of the sphere undoes itself, but isn't a reflection" {
  half_turn = basis_to([at(0, 0), at(-1, 0), Point.infinity()])
  antipode = Transform.reflection(Circle.unit()).then(half_turn)
  expect antipode.power(2) == Transform.identity()
  expect antipode.kind() == :rotary_reflection
}

test "a map has its kind in every view of the plane" (simple: AnySimple, a: AnyTransform) {
  ((transform, kind), view) = (simple.transform_and_kind(), a.transform())
  expect view.inverse().then(transform).then(view).kind() == kind
}

test "the kind of two reflections depends on how their circles meet" (a: AnyCircle, b: AnyCircle) {
  expected: Kind = match a.circle().contact(b.circle()) {
    :same => :identity
    :touching(_) => :parabolic
    :crossing => :elliptic
    :apart => :hyperbolic
  }

  expect Transform.reflection(a.circle()).kind() == :reflection
  expect Transform.from_reflections([a.circle(), b.circle()]).kind() == expected
}
