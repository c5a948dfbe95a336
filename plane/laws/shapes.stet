// The shape that a circle gives back is true of it, and of the reflection in it.

import ../../algebra/complex { Complex, equal_complexes, place_of }
import ../../algebra/fraction { Fraction, equal_fractions, ratio_of }
import ../../theory/euclid { Place }
import ../../theory/hermitian { like_sides }
import ../../theory/pair { Pair, like_both_ways, like_chain }
import ../../theory/ratio { like_ratios }
import ../../theory/shapes { center_of, has_one_center, radius_squared_of }
import ../../theory/textbook { flipped, inverted }
import ../circle { Circle, RoundCircle, Shape, equal_circles, form_of }
import ../point { Point, pair_of }
import ../refusal { Refusal }
import ../transform { Transform, reflection_in }

pub fn a_circle_gives_back_its_center_and_radius(center: Complex, radius_squared: Fraction) -> Shape
    fails Refusal {
  claim if succeeds { result == :round(RoundCircle { center, radius_squared }) }

  middle = Point.at(center)
  circle = Circle.with_radius_squared(middle, radius_squared)
  shape = circle.shape()
  proof {
    h = circle.form.value()
    has_one_center(h, pair_of(middle), ratio_of(radius_squared))
    if shape is :round(round) {
      found = place_of(round.center).pair()
      has_one_center(h, found, ratio_of(round.radius_squared))
      like_both_ways(center_of(h), found)
      like_chain(found, pair_of(middle), place_of(center).pair())
      equal_complexes(round.center, center)
      like_ratios(ratio_of(round.radius_squared), radius_squared_of(h), ratio_of(radius_squared))
      equal_fractions(round.radius_squared, radius_squared)
    }
  }

  shape
}

spec fn is_on(shape: Shape, place: Place) -> Bool {
  match shape {
    :round(round) =>
      place.distance_squared(place_of(round.center)).sub(ratio_of(round.radius_squared)).sign() == 0
    :line(line) => place_of(line.direction).cross(place.sub(place_of(line.nearest))).above == 0
  }
}

pub fn a_circle_has_just_the_points_of_its_shape(circle: Circle, place: Complex) -> (Shape, Bool) {
  claim is_on(result.0, place_of(place)) == result.1

  (shape, point) = (circle.shape(), Point.at(place))
  proof {
    like_sides(circle.form.value(), pair_of(point), place_of(place).pair())
    if shape is :round(round) {
      euclid.around_measures_distance(
        place_of(round.center),
        ratio_of(round.radius_squared),
        place_of(place),
      )
    }

    if shape is :line(line) {
      shapes.line_measures_offset(place_of(line.nearest), place_of(line.direction), place_of(place))
    }
  }

  (shape, circle.passes_through(point))
}

pub fn circles_with_one_shape_are_equal(a: Circle, b: Circle) -> Bool {
  claim if result { a == b }

  proof equal_circles(a, b)
  a.shape() == b.shape()
}

spec fn reflected(mirror: Shape, z: Pair) -> Pair {
  match mirror {
    :round(round) => inverted(z, place_of(round.center).pair(), ratio_of(round.radius_squared))
    :line(line) => flipped(z, place_of(line.nearest).pair(), place_of(line.direction).pair().top)
  }
}

pub fn a_reflection_follows_the_textbook(mirror: Circle, point: Point) -> (Shape, Point) {
  claim pair_of(result.1).is_like(reflected(result.0, pair_of(point)))

  (shape, reflection) = (mirror.shape(), Transform.reflection(mirror))
  image = reflection.apply(point)
  proof {
    z = pair_of(point)
    textbook.same_circles_reflect_alike(mirror.form.value(), form_of(shape))
    like_chain(pair_of(image), reflection.motion().apply(z), reflection_in(mirror).apply(z))
    by_shape = form_of(shape).reflector().apply(z.conjugate())
    like_chain(pair_of(image), reflection_in(mirror).apply(z), by_shape)
    reflects_by_its_shape(shape, z, pair_of(image))
  }

  (shape, image)
}

proof fn reflects_by_its_shape(shape: Shape, z: Pair, image: Pair) {
  require image.is_like(form_of(shape).reflector().apply(z.conjugate()))
  claim image.is_like(reflected(shape, z))

  // A round circle's matrix gives just what the formula does, and a line's gives a multiple of it.
  if shape is :round(round) {
    textbook.reflector_inverts(z, place_of(round.center).pair(), ratio_of(round.radius_squared))
  }

  if shape is :line(line) {
    textbook.reflector_flips(z, place_of(line.nearest).pair(), place_of(line.direction).pair().top)
  }
}
