// How two circles are said to meet is true of their shapes, even where no Point is on both.

import ../../algebra/complex { place_of }
import ../../algebra/fraction { ratio_of }
import ../../theory/distances {
  by_centers, by_directions, by_height, crossing_margin, margin_decides,
}
import ../../theory/meeting { meeting }
import ../../theory/ratio { sign_of }
import ../circle { Circle, Contact, Shape, equal_circles, form_of }

// The textbook's test, which gives 1 for shapes that cross, -1 for those that are apart, and 0 for
// those that touch or are the same.
spec fn by_distances(first: Shape, second: Shape) -> Int {
  match (first, second) {
    (:round(a), :round(b)) => by_centers(
      place_of(a.center),
      ratio_of(a.radius_squared),
      place_of(b.center),
      ratio_of(b.radius_squared),
    )
    (:round(round), :line(line)) | (:line(line), :round(round)) => by_height(
      place_of(round.center),
      ratio_of(round.radius_squared),
      place_of(line.nearest),
      place_of(line.direction),
    )
    (:line(a), :line(b)) => by_directions(place_of(a.direction), place_of(b.direction))
  }
}

// The Bool is what `touches` says.
pub fn circles_meet_as_their_distances_say(a: Circle, b: Circle) -> (Shape, Shape, Contact, Bool) {
  claim (result.2 is :crossing) == (by_distances(result.0, result.1) > 0)
  claim (result.2 is :apart) == (by_distances(result.0, result.1) < 0)
  claim (result.2 is :touching(_)) == result.3
  claim result.3 == (by_distances(result.0, result.1) == 0 and a != b)

  (first, second) = (a.shape(), b.shape())
  proof {
    (h, g) = (form_of(first), form_of(second))

    // Each circle in turn is replaced by the equation of its shape.
    prove meeting(a.form.value(), b.form.value()) == meeting(h, b.form.value())
    prove meeting(h, b.form.value()) == meeting(h, g)
    margin_decides(h, g)
    margin_of_shapes(first, second)
    equal_circles(a, b)
  }

  (first, second, a.contact(b), a.touches(b))
}

proof fn margin_of_shapes(first: Shape, second: Shape) {
  claim sign_of(crossing_margin(form_of(first), form_of(second))) == by_distances(first, second)

  match (first, second) {
    (:round(a), :round(b)) => distances.margin_of_rounds(
      place_of(a.center),
      ratio_of(a.radius_squared),
      place_of(b.center),
      ratio_of(b.radius_squared),
    )
    (:round(round), :line(line)) | (:line(line), :round(round)) => {
      distances.margin_of_round_and_line(
        place_of(round.center),
        ratio_of(round.radius_squared),
        place_of(line.nearest),
        place_of(line.direction),
      )
      prove crossing_margin(form_of(first), form_of(second))
        == crossing_margin(form_of(second), form_of(first))
    }
    (:line(a), :line(b)) => distances.margin_of_lines(
      place_of(a.nearest),
      place_of(a.direction),
      place_of(b.nearest),
      place_of(b.direction),
    )
  }
}
