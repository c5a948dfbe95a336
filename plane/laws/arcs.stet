// Which points an arc has, and when two arcs are equal.

import ../../theory/number
import ../../theory/pair { Pair }
import ../../theory/sweep
import ../arc { Arc, equal_arcs, just_the_ends_have_no_bearing }
import ../intersection { Intersection }
import ../point { Point, equal_points, pair_of }

// Every pair that isn't 0/0 is a Point, unless it has too many digits to fit in memory.
pub proof fn arcs_with_the_same_ends_and_points_are_equal(a: Arc, b: Arc) {
  claim (a == b)
    == (a.start == b.start
      and a.end == b.end
      and every v: Pair { a.sweep().has(v) == b.sweep().has(v) })

  (s, t) = (a.sweep(), b.sweep())
  equal_arcs(a, b)
  if a.start == b.start and a.end == b.end and s.has(t.middle()) {
    sweep.turned_is_an_arc(b.plain_sweep(), b.turn.value())
    sweep.has_its_points(t)
    sweep.turned_bearing(b.plain_sweep(), b.turn.value(), t.middle())
    sweep.turned_bearing(a.plain_sweep(), a.turn.value(), t.middle())
    number.zero_product(a.plain_sweep().bearing(t.middle()), a.turn.value().conjugate())
    prove s.passes(t.middle())
    sweep.one_turn_passes(a.plain_sweep(), a.turn.value(), b.turn.value())
    sweep.turned_is_an_arc(a.plain_sweep(), a.turn.value())
    pair.alike_pairs(s.end, pair_of(a.end), t.end, pair_of(a.end))
  }

  sweep.turned_is_an_arc(b.plain_sweep(), b.turn.value())
  sweep.has_its_points(t)
}

pub fn a_reverse_has_the_same_points(arc: Arc, point: Point) -> Bool {
  claim result

  reverse = arc.reverse()

  reverse.start == arc.end and reverse.end == arc.start and reverse.has(point) == arc.has(point)
}

// Between them they have the circle's points and no others, and they share just their ends.
pub fn a_complement_has_the_rest_of_the_circle(arc: Arc, point: Point) -> Bool {
  claim result

  (complement, circle) = (arc.complement(), arc.circle())
  (is_on, is_on_rest) = (arc.has(point), complement.has(point))
  proof {
    sweep.left_side_value(arc.sweep(), pair_of(point))
    just_the_ends_have_no_bearing(arc, point)
  }

  complement.start == arc.start
    and complement.end == arc.end
    and (is_on or is_on_rest) == circle.passes_through(point)
    and (is_on and is_on_rest) == (point == arc.start or point == arc.end)
}

// This is the harm that a wrong `intersection` would do. The Bool says whether both have the point.
pub fn just_shared_points_are_given(a: Arc, b: Arc, point: Point) -> (Intersection, Bool) {
  claim if result.0 is :points(points) {
    result.1 == any given in points { given is :rational(spot) and spot == point }
  }

  found = a.intersection(b)
  proof if found is :points(points) {
    if points.first() is some(:rational(spot)) { equal_points(point, spot) }
    if points.last() is some(:rational(spot)) { equal_points(point, spot) }
  }

  (found, a.has(point) and b.has(point))
}
