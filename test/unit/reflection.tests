import mobius { Circle, Point, Transform }
import ./figures { at }
import ./model
import ./samples { AnyCircle, AnyPoint, AnyTransform }

expect Transform.reflection(Circle.unit()).apply(at(2, 0)) == Point("1/2", "0")
expect Transform.reflection(Circle(at(1, 2), "3")).pole() == at(1, 2)
expect Transform.reflection(Circle.line(at(0, 0), at(1, 1))).apply(at(3, 1)) == at(1, 3)
expect Transform.from_reflections([]) == Transform.identity()

test "reflections in parallel lines equal a shift that's defined by points" {
  mirrors = [Circle.line(at(0, 0), at(0, 1)), Circle.line(at(1, 0), at(1, 1))]
  shift = Transform.from_points([at(0, 0), at(0, 1), at(5, 5)], [at(2, 0), at(2, 1), at(7, 5)])
  expect Transform.from_reflections(mirrors) == shift
}

test "a reflection fixes just its circle, and undoes itself" (c: AnyCircle, z: AnyPoint) {
  (circle, point) = (c.circle(), z.point())
  reflection = Transform.reflection(circle)
  expect (reflection.apply(point) == point) == circle.passes_through(point)
  expect reflection.apply_circle(circle) == circle
  expect reflection.inverse() == reflection
}

// Each mirror adds digits, so hundreds of them would make this slow.
type Mirrors = List<AnyCircle> where it.size <= 12

test "reflections are applied from first to last" (circles: Mirrors, z: AnyPoint) {
  mirrors = circles.map(c => c.circle())
  var expected = z.point()
  for mirror in mirrors { expected = model.reflect(mirror.shape(), expected) }
  transform = Transform.from_reflections(mirrors)
  expect transform.apply(z.point()) == expected
  expect transform.is_mirrored == (mirrors.size % 2 == 1)
}

test "a map carries a reflection to that in the circle's image" (a: AnyTransform, c: AnyCircle) {
  (transform, circle) = (a.transform(), c.circle())
  carried = transform.inverse().then(Transform.reflection(circle)).then(transform)
  expect carried == Transform.reflection(transform.apply_circle(circle))
}
