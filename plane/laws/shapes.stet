// The shape that a circle gives back is true of it.

import ../../algebra/complex { Complex, equal_complexes, place_of }
import ../../algebra/fraction { Fraction, equal_fractions, ratio_of }
import ../../theory/euclid { Place }
import ../../theory/hermitian { like_sides }
import ../../theory/pair { like_both_ways, like_chain }
import ../../theory/ratio { like_ratios }
import ../../theory/shapes { center_of, has_one_center, radius_squared_of }
import ../circle { Circle, RoundCircle, Shape, equal_circles }
import ../point { Point, pair_of }
import ../refusal { Refusal }

pub fn a_circle_gives_back_its_center_and_radius(center: Complex, radius_squared: Fraction) -> Shape
    fails Refusal {
  claim if succeeds { result == :round(RoundCircle { center, radius_squared }) }

  middle = Point.at(center)
  circle = Circle.with_radius_squared(middle, radius_squared)
  shape = circle.shape()
  proof {
    h = circle.form.value()
    has_one_center(h, pair_of(middle), ratio_of(radius_squared))
    if shape is :round(round) {
      found = place_of(round.center).pair()
      has_one_center(h, found, ratio_of(round.radius_squared))
      like_both_ways(center_of(h), found)
      like_chain(found, center_of(h), pair_of(middle))
      like_chain(found, pair_of(middle), place_of(center).pair())
      equal_complexes(round.center, center)
      like_ratios(ratio_of(round.radius_squared), radius_squared_of(h), ratio_of(radius_squared))
      equal_fractions(round.radius_squared, radius_squared)
    }
  }

  shape
}

spec fn is_on(shape: Shape, place: Place) -> Bool {
  match shape {
    :round(round) =>
      place.distance_squared(place_of(round.center)).sub(ratio_of(round.radius_squared)).sign() == 0
    :line(line) => place_of(line.direction).cross(place.sub(place_of(line.nearest))).above == 0
  }
}

pub fn a_circle_has_just_the_points_of_its_shape(circle: Circle, place: Complex) -> (Shape, Bool) {
  claim is_on(result.0, place_of(place)) == result.1

  (shape, point) = (circle.shape(), Point.at(place))
  proof {
    like_sides(circle.form.value(), pair_of(point), place_of(place).pair())
    if shape is :round(round) {
      euclid.around_measures_distance(
        place_of(round.center),
        ratio_of(round.radius_squared),
        place_of(place),
      )
    }

    if shape is :line(line) {
      shapes.along_measures_offset(
        place_of(line.nearest),
        place_of(line.direction),
        place_of(place),
      )
    }
  }

  (shape, circle.passes_through(point))
}

pub fn circles_with_one_shape_are_equal(a: Circle, b: Circle) -> Bool {
  claim if result { a == b }

  proof equal_circles(a, b)
  a.shape() == b.shape()
}
