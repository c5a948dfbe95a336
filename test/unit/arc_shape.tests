import mobius { Arc, Complex, Point }
import ./figures { at, top }
import ./model
import ./samples { AnyArc, AnyFraction, AnyPoint }

expect "{top()}"
  == "arc from (1, 0) to (-1, 0), counterclockwise on the circle around (0, 0) with squared radius 1"

expect top().shape() is :round(half) and not half.is_clockwise and not half.is_more_than_half

expect Arc.through(at(1, 0), at(-1, 0), at(0, 1)).shape() is :round(most)
  and most.is_clockwise
  and most.is_more_than_half

test "each straight form prints in words" {
  (far, segment) = (Point.infinity(), Arc.segment(at(1, 2), at(-1, 3)))
  expect "{segment}" == "segment from (1, 2) to (-1, 3)"
  expect "{segment.complement()}" == "arc from (1, 2) to (-1, 3) through infinity"
  expect "{Arc.through(at(1, 2), at(-1, 3), far)}" == "ray from (1, 2) along (-1, 1/2)"
  expect "{Arc.through(far, at(1, 2), at(-1, 3))}" == "ray to (-1, 3) along (-1, 1/2)"
  expect "{Arc.through(at(1, 2), at(1, -5), far)}" == "ray from (1, 2) along (0, -1)"
  expect "{Arc.through(far, at(1, -5), at(1, 2))}" == "ray to (1, 2) along (0, 1)"
}

test "an arc has just the points of its shape" (a: AnyArc, z: AnyPoint, t: AnyFraction) {
  points = a.points()
  on_circle = a.point_on_circle(t)
  for point in [z.point(), on_circle, Point.infinity(), points[0], points[1], points[2]] {
    expect model.is_on_shape(a.arc().shape(), point) == model.is_on_arc(points, point)
  }
}

test "a shape gives the arc's ends, circle and direction" (a: AnyArc) {
  arc = a.arc()
  (start, end, circle) = (arc.start.coordinates(), arc.end.coordinates(), arc.circle().shape())
  match arc.shape() {
    :round(round) => {
      expect start == round.start and end == round.end and circle == :round(round.circle)

      // An arc is more than half if the center is on its side of the chord.
      center_side = model.turning(round.start, round.end, round.circle.center)
      expect round.is_more_than_half == (center_side == if round.is_clockwise { 1 } else { -1 })
    }
    :segment(ends) | :through_infinity(ends) => expect start == ends.start and end == ends.end
    :ray_from(ray) => expect start == ray.point and end is none
    :ray_to(ray) => expect start is none and end == ray.point
  }

  if arc.shape() is :ray_from(ray) | :ray_to(ray) {
    backward = model.times(ray.direction, Complex { x: "-1" })
    expect circle is :line(line) and [ray.direction, backward].has(line.direction)
  }
}
