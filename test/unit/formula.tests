import mobius { Circle, Complex, Formula, Transform }
import ./figures { smith_chart }
import ./model
import ./samples { AnyComplex, AnyPoint, AnyTransform }

expect "{smith_chart()}" == "((1, 0) z + (-1, 0)) / ((1, 0) z + (1, 0))"

expect "{Transform.reflection(Circle.unit())}"
  == "((0, 0) conj(z) + (1, 0)) / ((1, 0) conj(z) + (0, 0))"

test "a map does what its formula says" (numbers: [AnyComplex; 4], is_mirrored: Bool, z: AnyPoint) {
  [a, b, c, d] = numbers.map(number => number.complex()) else panic("none is lost")
  formula = Formula { a, b, c, d, is_mirrored }
  if model.times(a, d) == model.times(b, c) {
    expect Transform.from_formula(formula) fails :constant_formula
  } else {
    expect Transform.from_formula(formula).apply(z.point()) == model.evaluate(formula, z.point())
  }
}

test "a formula whose top is a multiple of its bottom is refused" (numbers: [AnyComplex; 3]) {
  [c, d, factor] = numbers.map(number => number.complex()) else panic("none is lost")
  formula = Formula { a: model.times(factor, c), b: model.times(factor, d), c, d }
  expect Transform.from_formula(formula) fails :constant_formula
}

test "any multiple of a map's formula gives an equal map" (any_map: AnyTransform, k: AnyComplex) {
  (transform, factor) = (any_map.transform(), k.complex())
  formula = transform.formula()
  expect Transform.from_formula(formula) == transform
  if model.length_squared(factor).sign() == 0 { return }

  [a, b, c, d] = [formula.a, formula.b, formula.c, formula.d].map(n => model.times(factor, n))
    else panic("none is lost")
  expect Transform.from_formula(Formula { ..formula, a, b, c, d }) == transform
}

test "a formula's c is 1, or else its c is 0 and its d is 1" (any_map: AnyTransform) {
  (zero, one) = (Complex { x: "0" }, Complex { x: "1" })
  Formula { c, d, .. } = any_map.transform().formula()
  expect c == one or c == zero and d == one
}
