// Pieces of circles and lines.

import ../algebra/gaussian { Gaussian }
import ../algebra/integers { sign }
import ../algebra/span { Span }
import ../algebra/vector { Vector }
import ./arc_shape { ArcShape, shape_of }
import ./circle { Circle }
import ./disk { Disk }
import ./intersection { Intersection, intersection_of }
import ./point { Point }
import ./refusal { Refusal, refuse_repeats }

// The part of a circle or a line from a start to a different end, with both of those. It may start
// at, end at or pass through infinity. Two are equal exactly when they have the same start, end and
// points, and one can be a key.
pub type Arc {
  pub readonly start: Point,
  pub readonly end: Point,
  // Its angle says which arc between the ends this is. If they're finite, that's the angle of
  // (z - start)/(end - z), which is the same at every z on the way.
  internal readonly turn: Gaussian,
}

Arc is Equal

pub Arc is Shown {
  fn text(self) -> Text { "{@shape()}" }
}

internal fn Arc.span(self) -> Span { plain_span(@start, @end).turned(@turn) }

fn plain_span(start: Point, end: Point) -> Span { Span { start: start.vector, end: end.vector } }

// Every Arc is made here, and reduced, so that `==` compares arcs and not ways to write them.
fn Arc.of_turn(take start: Point, take end: Point, turn: Gaussian) -> Arc {
  Arc { start, end, turn: turn.reduced() }
}

// The same as `through`, for points that are known to be different.
internal fn Arc.by_way_of(take start: Point, via: Vector, take end: Point) -> Arc {
  turn = plain_span(start, end).bearing(via)
  Arc.of_turn(start, end, turn)
}

// Returns the arc from `start` by way of `via` to `end`. It fails if two of them are the same.
pub fn Arc.through(start: Point, via: Point, end: Point) -> Arc fails Refusal {
  refuse_repeats(start, via, end)
  Arc.by_way_of(start, via.vector, end)
}

// Returns the straight arc between two points that doesn't pass through infinity. It fails as
// `Circle.line` does, if they're the same or either is infinity. For a ray, use `through`.
pub fn Arc.segment(start: Point, end: Point) -> Arc fails Refusal {
  refuse_repeats(start, end, Point.infinity())
  Arc.of_turn(start, end, Gaussian(1))
}

// Returns the arc in a disk between two of its points whose circle meets the edge at right angles.
// The ends may be on the edge. It fails if they're the same, or else if one is outside the disk.
pub fn Arc.geodesic(disk: Disk, start: Point, end: Point) -> Arc fails Refusal {
  if start == end { fail :repeated_point(start) }
  if not disk.has(start) { fail :point_outside(start) }
  if not disk.has(end) { fail :point_outside(end) }
  Arc.of_turn(start, end, plain_span(start, end).geodesic_turn(disk.form))
}

// Returns the circle or line that the arc is a part of.
pub fn Arc.circle(self) -> Circle { Circle.of_form(@span().left_side()) }

// Says which of five forms the arc has, with what's needed to draw it.
pub fn Arc.shape(self) -> ArcShape { shape_of(self) }

// Whether a point is on the arc, as both of its ends are.
pub fn Arc.has(self, point: Point) -> Bool {
  bearing = @span().bearing(point.vector)
  sign(bearing.im) == 0 and sign(bearing.re) >= 0
}

// Whether every real point of the arc is inside a disk or on its edge.
pub fn Arc.lies_within(self, disk: Disk) -> Bool {
  not @span().values_of(disk.form).is_ever_positive()
}

// Says that two arcs overlap, or else gives every real point that they share, in order along this
// one. Ends, infinity and points of touching count.
pub fn Arc.intersection(self, other: Arc) -> Intersection { intersection_of(self, other) }

// Returns the arc with the same points that goes from this one's end to its start.
pub fn Arc.reverse(self) -> Arc { Arc.of_turn(@end, @start, @turn.conjugate()) }

// Returns the arc from the same start to the same end that goes the other way round the circle.
pub fn Arc.complement(self) -> Arc { Arc.of_turn(@start, @end, @turn.neg()) }
