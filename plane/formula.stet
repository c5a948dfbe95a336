// A map as the four numbers that a user reads, writes and rounds.

import ../algebra/complex {
  Complex, is_rounded, over_one_denominator, place_of, quotient, round_parts,
}
import ../algebra/matrix { Matrix }
import ../theory/chains { is_alike }
import ../theory/formulas { Coefficients }
import ../theory/lowest { is_upright_linear }
import ../theory/motion { Motion }

// The map from z to (az + b)/(cz + d). If it's mirrored, z is replaced by its conjugate first.
pub data Formula { a: Complex, b: Complex, c: Complex, d: Complex, is_mirrored: Bool = false }

pub Formula is Shown {
  fn text(self) -> Text {
    Formula { a, b, c, d, is_mirrored } = self
    z = if is_mirrored { "conj(z)" } else { "z" }
    "({a} {z} + {b}) / ({c} {z} + {d})"
  }
}

internal spec fn coefficients_of(formula: Formula) -> Coefficients {
  Coefficients {
    a: place_of(formula.a).pair(),
    b: place_of(formula.b).pair(),
    c: place_of(formula.c).pair(),
    d: place_of(formula.d).pair(),
  }
}

internal spec fn motion_of(formula: Formula) -> Motion {
  Motion { linear: coefficients_of(formula).linear(), is_mirrored: formula.is_mirrored }
}

// Divides a reduced matrix by its c, or by its d if c is 0.
internal fn Formula.of_matrix(matrix: Matrix, is_mirrored: Bool) -> Formula {
  proved require matrix.value().is_invertible() and is_upright_linear(matrix.value())
  claim is_alike(motion_of(result), Motion { linear: matrix.value(), is_mirrored })
  claim coefficients_of(result).is_standard()

  Matrix { a, b, c, d } = matrix
  unit = if c.is_zero() { d.re } else { c.re }
  formula = Formula {
    a: quotient(a, unit),
    b: quotient(b, unit),
    c: quotient(c, unit),
    d: quotient(d, unit),
    is_mirrored,
  }

  proof {
    formulas.quotients_act_alike(coefficients_of(formula), matrix.value(), unit.value())
    formulas.quotients_are_standard(coefficients_of(formula), matrix.value(), unit.value())
  }

  formula
}

// Returns the four numbers, times the product of their denominators.
internal fn Formula.matrix(self) -> Matrix {
  claim result.value() == coefficients_of(self).linear()

  (a, under_a) = over_one_denominator(@a)
  (b, under_b) = over_one_denominator(@b)
  (c, under_c) = over_one_denominator(@c)
  (d, under_d) = over_one_denominator(@d)
  (under_top, under_bottom) = (under_a.mul(under_b), under_c.mul(under_d))
  Matrix {
    a: a.scale(under_b.mul(under_bottom)),
    b: b.scale(under_a.mul(under_bottom)),
    c: c.scale(under_d.mul(under_top)),
    d: d.scale(under_c.mul(under_top)),
  }
}

internal fn Formula.round(self, places: Size) -> Formula {
  claim is_rounded(result.a, @a, places) and is_rounded(result.b, @b, places)
  claim is_rounded(result.c, @c, places) and is_rounded(result.d, @d, places)
  claim result.is_mirrored == @is_mirrored

  Formula {
    a: round_parts(@a, places),
    b: round_parts(@b, places),
    c: round_parts(@c, places),
    d: round_parts(@d, places),
    is_mirrored: @is_mirrored,
  }
}
