// The laws that tie points, circles and disks to a user's own numbers.

import ../../algebra/complex { Complex, equal_complexes, place_of }
import ../../algebra/fraction { Fraction, ratio_of }
import ../../theory/euclid { Place }
import ../../theory/hermitian { like_sides }
import ../../theory/pair { like_chain }
import ../../theory/ratio { Ratio }
import ../circle { Circle }
import ../disk { Disk, Side }
import ../point { Point, equal_points, pair_of }
import ../refusal { Refusal }

pub fn a_point_gives_back_its_coordinates(x: Fraction, y: Fraction) -> Complex? {
  claim result == Complex { x, y }

  point = Point(x, y)
  found = point.coordinates()
  proof if found is some(place) {
    like_chain(place_of(place).pair(), pair_of(point), place_of(Complex { x, y }).pair())
    equal_complexes(place, Complex { x, y })
  }

  found
}

pub fn a_point_is_at_its_coordinates(point: Point) -> Point {
  claim result == point

  again = if point.coordinates() is some(place) {
    found = Point.at(place)
    proof like_chain(pair_of(found), place_of(place).pair(), pair_of(point))
    found
  } else {
    far = Point.infinity()
    proof like_chain(pair_of(far), pair.infinity(), pair_of(point))
    far
  }

  proof equal_points(again, point)
  again
}

pub fn a_circle_has_the_points_at_its_radius(
  center: Complex,
  radius_squared: Fraction,
  place: Complex,
) -> Bool fails Refusal {
  claim fails == (ratio_of(radius_squared).sign() <= 0)
  claim if succeeds {
    result
      == (place_of(place).distance_squared(place_of(center)).sub(ratio_of(radius_squared)).sign()
        == 0)
  }

  (middle, point) = (Point.at(center), Point.at(place))
  circle = Circle.with_radius_squared(middle, radius_squared)
  proof {
    square = ratio_of(radius_squared)
    euclid.around_like_centers(pair_of(middle), place_of(center).pair(), square.above, square.below)
    euclid.around_measures_distance(place_of(center), square, place_of(place))
    like_sides(circle.form.value(), pair_of(point), place_of(place).pair())
  }

  circle.passes_through(point)
}

// The Bool says whether the point is on the Circle with that center and radius.
pub fn a_disk_has_the_points_within_its_radius(
  center: Complex,
  radius: Fraction,
  place: Complex,
) -> (Side, Bool) fails Refusal {
  spec square = ratio_of(radius).mul(ratio_of(radius))
  spec excess = place_of(place).distance_squared(place_of(center)).sub(square).sign()
  claim fails == (ratio_of(radius).sign() <= 0)
  claim if succeeds { result.0.sign() == excess and result.1 == (excess == 0) }

  (middle, point) = (Point.at(center), Point.at(place))
  (disk, circle) = (Disk(middle, radius), Circle(middle, radius))
  proof {
    euclid.around_like_centers(pair_of(middle), place_of(center).pair(), square.above, square.below)
    euclid.around_measures_distance(place_of(center), square, place_of(place))
    like_sides(disk.form.value(), pair_of(point), place_of(place).pair())
    like_sides(circle.form.value(), pair_of(point), place_of(place).pair())
  }

  (disk.side_of(point), circle.passes_through(point))
}

pub fn a_disk_is_the_side_that_was_chosen(edge: Circle, chosen: Point, point: Point) -> Bool
    fails Refusal {
  claim fails == edge.passes_through(chosen)
  claim if succeeds { result }

  disk = Disk.bounded_by(edge, chosen)
  disk.side_of(chosen) == :inside
    and (disk.side_of(point) == :on_edge) == edge.passes_through(point)
}

pub fn an_opposite_disk_swaps_the_sides(disk: Disk, point: Point) -> (Side, Side) {
  claim result.0.sign() == -result.1.sign()

  (disk.side_of(point), disk.opposite().side_of(point))
}

pub fn a_disk_includes_its_edge(disk: Disk, point: Point) -> Bool {
  claim result

  disk.has(point) == (disk.side_of(point) == :inside or disk.edge().passes_through(point))
}

// The Bool says whether the point is on the unit circle.
pub fn the_unit_disk_has_radius_one(place: Complex) -> (Side, Bool) {
  spec center = Place { x: Ratio { above: 0 }, y: Ratio { above: 0 } }
  spec excess = place_of(place).distance_squared(center).sub(Ratio { above: 1 }).sign()
  claim result.0.sign() == excess and result.1 == (excess == 0)

  (disk, circle, point) = (Disk.unit(), Circle.unit(), Point.at(place))
  proof {
    euclid.around_measures_distance(center, Ratio { above: 1 }, place_of(place))
    like_sides(disk.form.value(), pair_of(point), place_of(place).pair())
  }

  (disk.side_of(point), circle.passes_through(point))
}
