// Pieces of circles and lines.

import ../algebra/gaussian { Gaussian, equal_gaussians }
import ../algebra/span { Span }
import ../algebra/vector { Vector }
import ../theory/geodesics { is_geodesic }
import ../theory/lowest { is_lowest_number, one_lowest_number }
import ../theory/meeting { is_same_circle }
import ../theory/number
import ../theory/pair { Pair, Triple }
import ../theory/sweep { Sweep }
import ../theory/values { is_within }
import ./arc_shape { ArcShape, Ends, Ray, depicts, direction_of, shape_between }
import ./circle { Circle }
import ./disk { Disk }
import ./intersection { Intersection, intersection_of, is_intersection_of }
import ./point { Point, equal_points, just_infinity_has_no_bottom, pair_of }
import ./refusal { Refusal, has_repeat, refuse_repeats }

// The part of a circle or a line from a start to a different end, with both of those. It may start
// at, end at or pass through infinity. Two are equal exactly when they have the same start, end and
// points, and one can be a key.
pub type Arc {
  pub readonly start: Point,
  pub readonly end: Point,
  // Its angle says which arc between the ends this is. If they're finite, that's the angle of
  // (z - start)/(end - z), which is the same at every z on the way.
  internal readonly turn: Gaussian,
}
  claim @plain_sweep().is_arc() and @sweep().is_arc()
  claim not @turn.value().is_zero() and is_lowest_number(@turn.value())

Arc is Equal

pub Arc is Shown {
  fn text(self) -> Text { "{@shape()}" }
}

spec fn between(start: Point, end: Point) -> Sweep {
  Sweep { start: pair_of(start), end: pair_of(end) }
}

// The arc's two ends, before its turn is applied.
internal spec fn Arc.plain_sweep(self) -> Sweep { between(@start, @end) }

internal spec fn Arc.sweep(self) -> Sweep { @plain_sweep().turned(@turn.value()) }

// Arcs are equal exactly when they have the same ends, and share a point on the way.
internal proof fn equal_arcs(first: Arc, second: Arc) {
  claim (first == second) == first.sweep().is_like(second.sweep())

  (m, n) = (first.turn.value(), second.turn.value())
  equal_points(first.start, second.start)
  equal_points(first.end, second.end)
  equal_gaussians(first.turn, second.turn)
  sweep.turned_is_an_arc(first.plain_sweep(), m)
  pair.alike_pairs(first.sweep().end, pair_of(first.end), second.sweep().end, pair_of(second.end))
  if first.start == second.start and first.end == second.end {
    sweep.one_turn_passes(first.plain_sweep(), m, n)
    if n.is_along(m) { one_lowest_number(n, m) }
    number.norm_is_positive(m)
  }
}

internal proof fn just_the_ends_have_no_bearing(arc: Arc, point: Point) {
  claim arc.sweep().bearing(pair_of(point)).is_zero() == (point == arc.start or point == arc.end)

  (s, v) = (arc.plain_sweep(), pair_of(point))
  sweep.turned_bearing(s, arc.turn.value(), v)
  number.zero_product(s.bearing(v), arc.turn.value().conjugate())
  sweep.zero_at_the_ends(s, v)
  equal_points(point, arc.start)
  equal_points(arc.end, point)
}

internal fn Arc.span(self) -> Span {
  claim result.value() == @sweep()

  plain_span(@start, @end).turned(@turn)
}

fn plain_span(start: Point, end: Point) -> Span { Span { start: start.vector, end: end.vector } }

// Every Arc is made here, and reduced, so that `==` compares arcs and not ways to write them.
fn Arc.of_turn(take start: Point, take end: Point, turn: Gaussian) -> Arc {
  proved require between(start, end).is_arc() and not turn.value().is_zero()
  claim result.start == start and result.end == end and turn.value().is_along(result.turn.value())
  claim result.sweep().is_like(between(start, end).turned(turn.value()))

  reduced = turn.reduced()
  proof {
    sweep.turned_is_an_arc(between(start, end), reduced.value())
    sweep.one_turn_passes(between(start, end), reduced.value(), turn.value())
  }

  Arc { start, end, turn: reduced }
}

// The same as `through`, for points that are known to be different.
internal fn Arc.by_way_of(take start: Point, via: Vector, take end: Point) -> Arc {
  proved require Triple { p: pair_of(start), q: via.value(), r: pair_of(end) }.is_distinct()
  claim result.start == start and result.end == end and result.sweep().passes(via.value())

  spec plain = between(start, end)
  turn = plain_span(start, end).bearing(via)
  proof sweep.zero_at_the_ends(plain, via.value())
  arc = Arc.of_turn(start, end, turn)
  proof {
    number.norm_is_positive(turn.value())
    sweep.turned_bearing(plain, turn.value(), via.value())
    prove plain.turned(turn.value()).passes(via.value())
    sweep.like_bearings(arc.sweep(), plain.turned(turn.value()), via.value())
  }

  arc
}

// Returns the arc from `start` by way of `via` to `end`. It fails if two of them are the same.
pub fn Arc.through(start: Point, via: Point, end: Point) -> Arc fails Refusal {
  claim fails == has_repeat(start, via, end)
  claim if succeeds {
    result.start == start and result.has(via) and result.end == end
  }

  refuse_repeats(start, via, end)
  Arc.by_way_of(start, via.vector, end)
}

// Returns the straight arc between two points that doesn't pass through infinity. It fails as
// `Circle.line` does, if they're the same or either is infinity. For a ray, use `through`.
pub fn Arc.segment(start: Point, end: Point) -> Arc fails Refusal {
  claim fails == (start == end or start.is_infinity() or end.is_infinity())
  claim if succeeds {
    result.start == start and result.end == end and result.turn.value().is_positive()
  }

  far = Point.infinity()
  proof {
    just_infinity_has_no_bottom(start, far)
    just_infinity_has_no_bottom(end, far)
  }

  refuse_repeats(start, end, far)
  Arc.of_turn(start, end, Gaussian(1))
}

// Returns the arc in a disk between two of its points whose circle meets the edge at right angles.
// The ends may be on the edge. It fails if they're the same, or else if one is outside the disk.
pub fn Arc.geodesic(disk: Disk, start: Point, end: Point) -> Arc fails Refusal {
  claim fails == (start == end or not disk.has(start) or not disk.has(end))
  claim if succeeds {
    result.start == start and result.end == end and is_geodesic(result.sweep(), disk.form.value())
  }

  if start == end { fail :repeated_point(start) }
  if not disk.has(start) { fail :point_outside(start) }
  if not disk.has(end) { fail :point_outside(end) }

  turn = plain_span(start, end).geodesic_turn(disk.form)
  proof {
    equal_points(end, start)
    geodesics.a_geodesic_exists(between(start, end), disk.form.value())
  }

  arc = Arc.of_turn(start, end, turn)
  proof geodesics.like_geodesics(
    arc.sweep(),
    between(start, end).turned(turn.value()),
    disk.form.value(),
  )
  arc
}

// Returns the circle or line that the arc is a part of.
pub fn Arc.circle(self) -> Circle {
  claim is_same_circle(result.form.value(), @sweep().left_side())

  proof sweep.left_side_is_a_circle(@sweep())
  Circle.of_form(@span().left_side())
}

// Says which of five forms the arc has, with what's needed to draw it.
pub fn Arc.shape(self) -> ArcShape {
  claim depicts(result, @plain_sweep(), @turn.value())

  // A ray's turn is its way of travel, mirrored in the y axis if it starts at infinity.
  match (@start.coordinates(), @end.coordinates()) {
    (some(start), some(end)) =>
      shape_between(Ends { start, end }, @circle(), @turn, proof_only(@plain_sweep()))
    (some(point), none) => :ray_from(Ray { point, direction: direction_of(@turn) })
    (none, some(point)) => :ray_to(Ray { point, direction: direction_of(@turn.conjugate().neg()) })
    (none, none) => never
  }
}

// Whether a point is on the arc, as both of its ends are.
pub fn Arc.has(self, point: Point) -> Bool {
  claim result == @sweep().has(pair_of(point))

  @span().has(point.vector)
}

// Whether every real point of the arc is inside a disk or on its edge.
pub fn Arc.lies_within(self, disk: Disk) -> Bool {
  claim result == is_within(@sweep(), disk.form.value())

  proof values.signs_decide_within(@sweep(), disk.form.value())
  not @span().values_of(disk.form).is_ever_positive()
}

// Says that two arcs overlap, or else gives every real point that they share, in order along this
// one. Ends, infinity and points of touching count.
pub fn Arc.intersection(self, other: Arc) -> Intersection {
  claim is_intersection_of(result, @sweep(), other.sweep())

  proof sweep.turned_is_an_arc(@plain_sweep(), @turn.value())
  intersection_of(@span(), @start, @end, other.span())
}

// Returns the arc with the same points that goes from this one's end to its start.
pub fn Arc.reverse(self) -> Arc {
  claim result.start == @end and result.end == @start
  claim every v: Pair { result.sweep().has(v) == @sweep().has(v) }

  reverse = Arc.of_turn(@end, @start, @turn.conjugate())
  prove every v: Pair { reverse.sweep().has(v) == @sweep().has(v) } by {
    sweep.like_bearings(reverse.sweep(), between(@end, @start).turned(@turn.value().conjugate()), v)
    sweep.reversed_bearing(@plain_sweep(), @turn.value(), v)
  }

  reverse
}

// Returns the arc from the same start to the same end that goes the other way round the circle.
pub fn Arc.complement(self) -> Arc {
  claim result.start == @start and result.end == @end
  claim every v: Pair {
    result.sweep().bearing(v).has_signs_of(@sweep().bearing(v).neg())
  }

  complement = Arc.of_turn(@start, @end, @turn.neg())
  prove every v: Pair {
    complement.sweep().bearing(v).has_signs_of(@sweep().bearing(v).neg())
  } by {
    sweep.like_bearings(complement.sweep(), @plain_sweep().turned(@turn.value().neg()), v)
    sweep.opposite_bearing(@plain_sweep(), @turn.value(), v)
  }

  complement
}
