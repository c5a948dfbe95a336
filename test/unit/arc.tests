import mobius { Arc, Circle, Point }
import ./figures { at, top }
import ./model
import ./refusals { refusal_of }
import ./samples { AnyArc, AnyFraction, AnyPoint, AnyTriple }

expect top().start == at(1, 0) and top().end == at(-1, 0) and top().circle() == Circle.unit()
expect top().has(at(1, 0)) and top().has(at(-1, 0)) and top().has(Point("-3/5", "4/5"))
expect not top().has(at(0, -1)) and not top().has(at(0, 0))
expect top() == Arc.through(at(1, 0), Point("3/5", "4/5"), at(-1, 0)) and top() != top().reverse()

test "an arc is refused just as its circle would be" (triple: AnyTriple) {
  [p, q, r] = triple.points()
  refusal = refusal_of(() => Circle.through(p, q, r))
  expect refusal_of(() => Arc.through(p, q, r)) == refusal
  if refusal is not none { return }

  (arc, circle) = (Arc.through(p, q, r), Circle.through(p, q, r))
  expect arc.start == p and arc.has(q) and arc.end == r and arc.circle() == circle
}

test "a segment is refused just as its line would be" (a: AnyPoint, b: AnyPoint) {
  (start, end) = (a.point(), b.point())
  refusal = refusal_of(() => Circle.line(start, end))
  expect refusal_of(() => Arc.segment(start, end)) == refusal
  if refusal is not none { return }

  segment = Arc.segment(start, end)
  expect segment.circle() == Circle.line(start, end)
  expect segment == Arc.through(start, Point.infinity(), end).complement()
}

test "an arc has the points whose cross ratio isn't negative" (
  a: AnyArc,
  z: AnyPoint,
  t: AnyFraction,
) {
  (arc, points) = (a.arc(), a.points())
  on_circle = a.point_on_circle(t)
  for point in [z.point(), on_circle, Point.infinity(), points[0], points[1], points[2]] {
    is_end = point == points[0] or point == points[2]
    is_on = model.is_on_arc(points, point)
    is_on_rest = model.side(arc.circle().shape(), point) == 0 and not is_on
    expect arc.has(point) == is_on and arc.reverse().has(point) == is_on
    expect arc.complement().has(point) == (is_end or is_on_rest)
  }
}

test "arcs are equal just when their ends and points are" (a: AnyArc, z: AnyPoint, t: AnyFraction) {
  (arc, points) = (a.arc(), a.points())
  [start, _, end] = points
  for via in [z.point(), a.point_on_circle(t)] {
    if via == start or via == end { continue }
    other = Arc.through(start, via, end)
    expect (other == arc) == model.is_on_arc(points, via)
    expect Set.of([arc]).has(other) == (other == arc)
  }

  expect arc.reverse() == Arc.through(end, points[1], start)
  expect arc.complement().complement() == arc
  expect Set.of([arc, arc.reverse(), arc.complement(), arc.complement().reverse()]).size == 4
}
