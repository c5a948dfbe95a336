// A map does what its formula says.

import ../../algebra/complex { equal_complexes }
import ../../theory/chains { alike_in_turn, is_alike }
import ../../theory/formulas { linear_evaluates, one_standard_formula }
import ../../theory/pair { like_chain }
import ../../theory/proportion { alike_are_multiples, multiple }
import ../formula { Formula, coefficients_of, motion_of }
import ../point { Point, pair_of }
import ../refusal { Refusal }
import ../transform { Transform, equal_transforms }

pub fn a_map_does_what_its_formula_says(formula: Formula, point: Point) -> Point fails Refusal {
  spec z = if formula.is_mirrored { pair_of(point).conjugate() } else { pair_of(point) }
  claim if succeeds {
    pair_of(result).is_like(coefficients_of(formula).evaluate(z))
  }

  transform = Transform.from_formula(formula)
  image = transform.apply(point)
  proof {
    v = pair_of(point)
    like_chain(pair_of(image), transform.motion().apply(v), motion_of(formula).apply(v))
    linear_evaluates(coefficients_of(formula), z, pair_of(image))
  }

  image
}

pub fn a_formula_gives_back_its_map(transform: Transform) -> Transform fails Refusal {
  claim succeeds and result == transform

  formula = transform.formula()
  again = Transform.from_formula(formula)
  proof {
    alike_in_turn(again.motion(), motion_of(formula), transform.motion())
    equal_transforms(again, transform)
  }

  again
}

// A map has just one formula whose c is 1, or else whose c is 0 and d is 1.
internal proof fn equal_formulas(first: Formula, second: Formula) {
  require coefficients_of(first).is_standard(), coefficients_of(second).is_standard()
  require is_alike(motion_of(first), motion_of(second))
  claim first == second

  (f, g) = (coefficients_of(first), coefficients_of(second))
  alike_are_multiples(motion_of(first), motion_of(second))
  one_standard_formula(f, g.linear().determinant(), g, multiple(f.linear(), g.linear()))
  equal_complexes(first.a, second.a)
  equal_complexes(first.b, second.b)
  equal_complexes(first.c, second.c)
  equal_complexes(first.d, second.d)
}
