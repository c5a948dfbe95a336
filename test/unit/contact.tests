import mobius { Circle, Contact, Fraction, Point }
import ./figures { at }
import ./model
import ./samples { AnyCircle, AnyTransform }

// Pairs of circles that meet in each way.
fn known_pairs() -> List<(Circle, Circle, Contact)> {
  (unit, tangent) = (Circle.unit(), Circle.line(at(0, 1), at(1, 1)))
  hair = Fraction(1, Int.max_value())

  // This circle passes through no Point, so it shares none with those that it crosses.
  irrational = Circle.with_radius_squared(at(0, 0), "3")
  [
    (unit, Circle(at(3, 4), "4"), :touching(Point("3/5", "4/5"))),
    (unit, Circle(at(3, 4), "6"), :touching(Point("-3/5", "-4/5"))),
    (unit, Circle(at(3, 4), Fraction(4).sub(hair)), :apart),
    (unit, Circle(at(3, 4), Fraction(4).add(hair)), :crossing),
    (unit, Circle(at(0, 0), "2"), :apart),
    (unit, unit, :same),
    (unit, tangent, :touching(at(0, 1))),
    (tangent, Circle.line(at(0, 5), at(1, 5)), :touching(Point.infinity())),
    (tangent, Circle.line(at(0, 5), at(1, 6)), :crossing),
    (irrational, tangent, :crossing),
    (irrational, Circle(at(2, 0), "1"), :crossing),
    (irrational, Circle(at(3, 0), "1"), :apart),
  ]
}

expect "{Circle.unit().contact(Circle(at(2, 0), "1"))}" == "touching at (1, 0)"

test "circles meet as expected" {
  for (first, second, contact) in known_pairs() {
    expect first.contact(second) == contact and second.contact(first) == contact
    expect first.touches(second) == (contact is :touching(_))
  }
}

test "circles meet in the same way after mapping" (a: AnyTransform) {
  transform = a.transform()
  for (first, second, contact) in known_pairs() {
    expected: Contact = if contact is :touching(point) {
      :touching(transform.apply(point))
    } else {
      contact
    }

    expect transform.apply_circle(first).contact(transform.apply_circle(second)) == expected
  }
}

test "contact agrees with distances and radii" (a: AnyCircle, b: AnyCircle) {
  (first, second) = (a.circle().shape(), b.circle().shape())
  shared = model.shared_points(first, second)
  match a.circle().contact(b.circle()) {
    :same => expect first == second
    :apart => expect shared == 0
    :crossing => expect shared == 2
    :touching(point) => {
      expect first != second and shared == 1
      expect model.side(first, point) == 0 and model.side(second, point) == 0
    }
  }
}
