import mobius { Arc, Intersection, Point }
import ./figures { arc_through, at, level, top }
import ./model_arcs
import ./samples { AnyArc, AnyFraction, AnyTransform }

fn exactly(points: [Point]) -> Intersection { :points(points.map(point => :rational(point))) }

test "the top meets level segments" {
  (right, left) = ("(0, 1/2) + sqrt(3/4, 0)", "(0, 1/2) - sqrt(3/4, 0)")
  expect "{top().intersection(level("1/2"))}" == "{right} and then {left}"
  expect "{level("1/2").intersection(top())}" == "{left} and then {right}"
  expect "{top().intersection(level("1/2", from: "-2", to: "0"))}" == left
  expect top().intersection(level("1", from: "-1", to: "1")) == exactly([at(0, 1)])
  expect "{top().intersection(level("-1/2"))}" == "no point"
}

test "ends and infinity count, and a stretch is an overlap" {
  expect top().intersection(top().complement()) == exactly([at(1, 0), at(-1, 0)])
  expect "{top().intersection(top().reverse())}" == "overlapping"

  far = Point.infinity()
  (low, high) = (Arc.through(at(0, 0), at(1, 0), far), Arc.through(at(0, 1), at(1, 1), far))
  expect low.intersection(high) == exactly([far])

  // These share a stretch, and the lone point (1, 0) too.
  expect top().intersection(Arc.through(at(0, 1), at(0, -1), at(1, 0))) == :overlap
}

test "an arc that stops a hair short of an irrational crossing misses it" {
  // The crossing's x is 0.86602540378443864676372317075293618...
  expect top().intersection(level("1/2", from: "0", to: "0.8660254037844386467637231707529361"))
    == exactly([])
  expect "{top().intersection(level("1/2", from: "0", to: "0.8660254037844386467637231707529362"))}"
    == "(0, 1/2) + sqrt(3/4, 0)"
}

fn count_of(found: Intersection) -> Int? {
  if found is :points(points) { points.size } else { none }
}

fn expect_the_textbook(first: [Point; 3], second: [Point; 3], view: AnyTransform) {
  found = arc_through(first).intersection(arc_through(second))
  expect found == model_arcs.intersection(first, second)

  transform = view.transform()
  images =
    transform.apply_arc(arc_through(first)).intersection(transform.apply_arc(arc_through(second)))
  expect count_of(images) == count_of(found)
}

test "any two arcs meet as the textbook says, in any view" (a: AnyArc, b: AnyArc, f: AnyTransform) {
  expect_the_textbook(a.points(), b.points(), f)
}

test "so do arcs of one circle" (a: AnyArc, places: [AnyFraction; 3], f: AnyTransform) {
  var points = Set.of(places.map(t => a.point_on_circle(t)))
  points.extend(a.points().reversed())
  keys = points.keys()
  expect_the_textbook(a.points(), [keys[0], keys[1], keys[2]], f)
  expect_the_textbook(a.points(), [keys[1], keys[2], keys[0]], f)
}

test "so do all the arcs through a few points, which often touch or share an end" {
  (far, few) = (Point.infinity(), [at(1, 0), at(0, 1), at(-1, 0), at(0, -1), at(1, 1), at(0, 0)])
  first =
    each([at(1, 0), at(0, 1), at(-1, 0)], [at(-1, 1), at(0, 1), far], [at(0, 0), far, at(2, 1)])
  points = few.list() + [far]
  for start in points {
    for via in points {
      for end in points {
        if start == via or start == end or via == end { continue }
        second = [start, via, end]
        expect arc_through(first).intersection(arc_through(second))
          == model_arcs.intersection(first, second)
        expect arc_through(second).intersection(arc_through(first))
          == model_arcs.intersection(second, first)
      }
    }
  }
}

test "crossings whose root is imaginary are given in order, and can be approximated" {
  upright = Arc.segment(Point("1/2", "-2"), Point("1/2", "2"))
  found = upright.intersection(Arc.through(at(0, 1), at(1, 0), at(0, -1)))
  expect "{found}" == "(1/2, 0) - sqrt(-3/4, 0) and then (1/2, 0) + sqrt(-3/4, 0)"

  :points(points) = found else panic("they cross")
  expect points.map(point => point.approximate().round(4))
    == [Point("1/2", "-433/500"), Point("1/2", "433/500")]
}

test "infinity takes its turn along an arc that passes through it" {
  outer = Arc.through(at(1, 0), Point.infinity(), at(-1, 0))
  ray = Arc.through(at(2, 1), at(2, 0), Point.infinity())
  expect "{outer.intersection(ray)}" == "(2, 0) and then infinity"
  expect "{outer.reverse().intersection(ray)}" == "infinity and then (2, 0)"
}
