// Someone who draws an arc's shape draws just its points.

import ../../algebra/complex { Complex, place_of }
import ../../algebra/fraction { ratio_of }
import ../../theory/drawing as theory { bend, points_along, way }
import ../../theory/euclid { Place }
import ../../theory/number { Number }
import ../../theory/pair
import ../../theory/sweep
import ../arc { Arc }
import ../arc_shape { ArcShape, RoundArc, depicts, ends_of }
import ../point { Point, pair_of }
import ../refusal { Refusal }

// How the way from the start to a place turns there, to go on to the end.
spec fn corner(start: Complex, z: Place, end: Complex) -> Number {
  bend(way(place_of(start), z), way(z, place_of(end)))
}

spec fn is_on_its_circle(arc: RoundArc, z: Place) -> Bool {
  z.distance_squared(place_of(arc.circle.center)).sub(ratio_of(arc.circle.radius_squared)).sign()
    == 0
}

// A clockwise arc has the points of its circle where the way doesn't turn left.
spec fn is_on(shape: ArcShape, z: Place) -> Bool {
  match shape {
    :round(arc) => {
      right = corner(arc.start, z, arc.end).im
      is_on_its_circle(arc, z) and if arc.is_clockwise { right >= 0 } else { right <= 0 }
    }
    :segment(ends) => points_along(way(place_of(ends.start), z), way(z, place_of(ends.end)))
    :through_infinity(ends) =>
      points_along(way(place_of(ends.start), z), way(place_of(ends.end), z))
    :ray_from(ray) => points_along(way(place_of(ray.point), z), place_of(ray.direction).pair().top)
    :ray_to(ray) => points_along(way(z, place_of(ray.point)), place_of(ray.direction).pair().top)
  }
}

// By Thales, an arc is more than half if the way turns by more than a right angle at its points.
spec fn knows_its_size(shape: ArcShape, z: Place) -> Bool {
  :round(arc) = shape else return true
  turn = corner(arc.start, z, arc.end)
  not is_on(shape, z) or turn.is_zero() or arc.is_more_than_half == (turn.re < 0)
}

pub fn an_arc_has_just_the_points_of_its_shape(arc: Arc, place: Complex) -> (ArcShape, Bool) {
  claim is_on(result.0, place_of(place)) == result.1 and knows_its_size(result.0, place_of(place))

  (shape, point) = (arc.shape(), Point.at(place))
  proof {
    sweep.like_points(arc.sweep(), pair_of(point), place_of(place).pair())
    shape_has_its_points(arc, shape, place_of(place))
  }

  (shape, arc.has(point))
}

proof fn shape_has_its_points(arc: Arc, shape: ArcShape, z: Place) {
  require depicts(shape, arc.plain_sweep(), arc.turn.value()), z.is_valid()
  claim is_on(shape, z) == arc.sweep().has(z.pair()) and knows_its_size(shape, z)

  (turn, w) = (arc.turn.value(), ends_of(shape).bearing(z.pair()))
  theory.upright_ends(arc.plain_sweep(), ends_of(shape), turn, z.pair())
  prove arc.sweep().has(z.pair()) == points_along(w, turn)
  match shape {
    :round(round) => {
      theory.between_places(place_of(round.start), place_of(round.end), z)
      sweep.left_side_value(arc.sweep(), z.pair())
      euclid.around_measures_distance(
        place_of(round.circle.center),
        ratio_of(round.circle.radius_squared),
        z,
      )
      prove is_on_its_circle(round, z) == (bend(w, turn).im == 0)
      if bend(w, turn).im == 0 { theory.round_turns(w, turn) }
    }
    :segment(ends) | :through_infinity(ends) => {
      theory.between_places(place_of(ends.start), place_of(ends.end), z)
      theory.real_turns(w, turn)
      prove bend(way(place_of(ends.start), z), way(place_of(ends.end), z)) == w.neg()
    }
    :ray_from(ray) =>
      theory.ray_from(place_of(ray.point), turn, place_of(ray.direction).pair().top, z)
    :ray_to(ray) => theory.ray_to(place_of(ray.point), turn, place_of(ray.direction).pair().top, z)
  }
}

pub fn a_segment_has_that_shape(start: Point, end: Point) -> ArcShape fails Refusal {
  claim if succeeds { result is :segment(_) }

  Arc.segment(start, end).shape()
}

// The Bool says whether the arc has infinity.
pub fn just_endless_shapes_have_infinity(arc: Arc) -> (ArcShape, Bool) {
  claim result.1 == (result.0 is :through_infinity(_) | :ray_from(_) | :ray_to(_))

  (shape, far) = (arc.shape(), Point.infinity())
  proof {
    sweep.like_points(arc.sweep(), pair_of(far), pair.infinity())
    shape_knows_infinity(arc, shape)
  }

  (shape, arc.has(far))
}

proof fn shape_knows_infinity(arc: Arc, shape: ArcShape) {
  require depicts(shape, arc.plain_sweep(), arc.turn.value())
  claim arc.sweep().has(pair.infinity())
    == (shape is :through_infinity(_) | :ray_from(_) | :ray_to(_))

  (ends, turn) = (ends_of(shape), arc.turn.value())
  theory.upright_ends(arc.plain_sweep(), ends, turn, pair.infinity())
  if shape is :ray_from(_) | :ray_to(_) {
    sweep.zero_at_the_ends(ends, pair.infinity())
    prove ends.bearing(pair.infinity()).is_zero()
  } else {
    theory.infinity_is_outside(ends, turn)
    sweep.turned_bearing(ends, turn, pair.infinity())
    prove arc.sweep().bearing(pair.infinity()).has_signs_of(turn.conjugate().neg())
  }
}
