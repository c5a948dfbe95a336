// A map does what its formula says.

import ../../theory/chains { alike_in_turn }
import ../../theory/formulas { linear_evaluates }
import ../../theory/pair { like_chain }
import ../point { Point, pair_of }
import ../refusal { Refusal }
import ../transform { Formula, Transform, coefficients_of, equal_transforms, motion_of }

pub fn a_map_does_what_its_formula_says(formula: Formula, point: Point) -> Point fails Refusal {
  spec z = if formula.is_mirrored { pair_of(point).conjugate() } else { pair_of(point) }
  claim if succeeds {
    pair_of(result).is_like(coefficients_of(formula).evaluate(z))
  }

  transform = Transform.from_formula(formula)
  image = transform.apply(point)
  proof {
    v = pair_of(point)
    like_chain(pair_of(image), transform.motion().apply(v), motion_of(formula).apply(v))
    linear_evaluates(coefficients_of(formula), z, pair_of(image))
  }

  image
}

pub fn a_formula_gives_back_its_map(transform: Transform) -> Transform fails Refusal {
  claim succeeds and result == transform

  formula = transform.formula()
  again = Transform.from_formula(formula)
  proof {
    alike_in_turn(again.motion(), motion_of(formula), transform.motion())
    equal_transforms(again, transform)
  }

  again
}
