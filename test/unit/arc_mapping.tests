import mobius { Arc, Point, Transform }
import ./figures { at, reciprocal, top, x_axis }
import ./samples { AnyArc, AnyFraction, AnyPoint, AnyTransform }

expect Transform.reflection(x_axis()).apply_arc(top()) == top().complement()

test "1/z carries segments to arcs of other forms" {
  expect "{reciprocal().apply_arc(Arc.segment(at(-1, 0), at(1, 0)))}"
    == "arc from (-1, 0) to (1, 0) through infinity"
  expect "{reciprocal().apply_arc(Arc.segment(at(0, 0), at(1, 0)))}"
    == "ray to (1, 0) along (-1, 0)"
  expect "{reciprocal().apply_arc(Arc.segment(at(1, -1), at(1, 1)))}"
    == "arc from (1/2, 1/2) to (1/2, -1/2), clockwise on the circle around (1/2, 0) with squared radius 1/4"
}

test "a map keeps just an arc's points on it" (
  f: AnyTransform,
  a: AnyArc,
  z: AnyPoint,
  t: AnyFraction,
) {
  (transform, arc) = (f.transform(), a.arc())
  image = transform.apply_arc(arc)
  expect image.start == transform.apply(arc.start) and image.end == transform.apply(arc.end)

  on_circle = a.point_on_circle(t)
  for point in [z.point(), on_circle, Point.infinity(), transform.pole()] {
    expect image.has(transform.apply(point)) == arc.has(point)
  }

  expect image.circle() == transform.apply_circle(arc.circle())
  expect image.reverse() == transform.apply_arc(arc.reverse())
  expect image.complement() == transform.apply_arc(arc.complement())
  expect transform.inverse().apply_arc(image) == arc
}
