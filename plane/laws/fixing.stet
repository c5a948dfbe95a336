// A map's fixed points are true of it.

import ../../theory/pair
import ../exact_point { FixedPoint }
import ../fixed_points { FixedPoints }
import ../fixed_points_spec { is_listed, lists_just_the_fixed }
import ../kind { Kind }
import ../point { Point, equal_points, pair_of }
import ../transform { Transform }

fn has(found: FixedPoints, point: Point) -> Bool {
  claim result == is_listed(found, pair_of(point))

  match found {
    :everywhere => true
    :nowhere => false
    :circle(circle) => circle.passes_through(point)
    :one(fixed) => is_at(:rational(fixed), point)
    :pivots(first, second) => is_at(first, point) or is_at(second, point)
    :flow(flow) => is_at(flow.repelling, point) or is_at(flow.attracting, point)
  }
}

fn is_at(fixed: FixedPoint, point: Point) -> Bool {
  claim result == fixed.is_at(pair_of(point))

  proof if fixed is :rational(other) { equal_points(point, other) }
  fixed == :rational(point)
}

pub fn just_the_points_that_are_given_stay_in_place(transform: Transform, point: Point) -> Bool {
  claim result

  (found, image) = (transform.fixed_points(), transform.apply(point))
  proof {
    v = pair_of(point)
    lists_just_the_fixed(found, transform.motion(), v)
    pair.alike_pairs(pair_of(image), transform.motion().apply(v), v, v)
    equal_points(image, point)
  }

  has(found, point) == (image == point)
}

pub fn the_kind_tells_what_is_fixed(transform: Transform) -> (Kind, FixedPoints) {
  claim match result.0 {
    :identity => result.1 is :everywhere
    :parabolic | :glide_reflection => result.1 is :one(_)
    :elliptic => result.1 is :pivots(_, _)
    :hyperbolic | :loxodromic | :dilating_reflection => result.1 is :flow(_)
    :reflection => result.1 is :circle(_)
    :rotary_reflection => result.1 is :nowhere
  }

  (transform.kind(), transform.fixed_points())
}

// So what's proved of a flow, and of irrational points, holds for these maps if they're applied
// twice.
pub fn a_glide_or_a_dilation_has_the_fixed_points_of_its_square(transform: Transform) -> Bool {
  claim result

  transform.kind() is not :glide_reflection | :dilating_reflection
    or transform.fixed_points() == transform.then(transform).fixed_points()
}
