// A user's program that makes every call of the package, and prints every type that has a text.
// A method is called on the sample that's named for its type, so that ../every_call.sh finds it.

import big { Integer }
import mobius { Arc, Circle, Complex, Disk, FixedPoint, Fraction, Point, Refusal, Surd, Transform }

fn at(x: Int, y: Int) -> Point { Point(Fraction(x), Fraction(y)) }

fn fraction() -> Fraction { "1/4" }

fn complex() -> Complex { Complex { x: "1/4", y: "1/2" } }

fn point() -> Point { Point("1/3", "2/3") }

fn circle() -> Circle { Circle(at(2, 0), "1") }

fn disk() -> Disk { Disk(at(0, 0), "2") }

fn arc() -> Arc { Arc.through(at(1, 0), at(0, 1), at(-1, 0)) }

fn level() -> Arc { Arc.segment(Point("-2", "1/2"), Point("2", "1/2")) }

fn transform() -> Transform {
  Transform.from_points([at(-1, 0), Point("1/2", "0"), at(1, 0)], [at(-1, 0), at(0, 0), at(1, 0)])
}

fn surd() -> Surd {
  Surd { base: Complex { x: "0" }, is_subtracted: false, radicand: Complex { x: "2" } }
}

fn fixed_point() -> FixedPoint { :irrational(surd()) }

fn main() {
  Console.print("{Fraction.new(2, 8)}")                                                   // 1/4
  Console.print("{Fraction.of(Integer.from_int(1), Integer.from_int(4)) == fraction()}")  // true
  Console.print("{Fraction.parse("0.25") == fraction()}")                                 // true
  Console.print("{Fraction.from_float(0.25) == fraction()}")                              // true
  Console.print("{fraction().to_float() == 0.25}")                                        // true
  Console.print("{fraction().sign()}")                                                    // 1
  Console.print("{fraction().compare("1/3")}")                                            // -1
  Console.print("{fraction().neg()}")                                                     // -1/4
  Console.print("{fraction().add("1/3")}")                                                // 7/12
  Console.print("{fraction().sub("1/3")}")                                                // -1/12
  Console.print("{fraction().mul("1/3")}")                                                // 1/12
  Console.print("{fraction().div("1/3") == Fraction(3, 4)}")                              // true
  Console.print("{fraction().round(1)}")                                                  // 3/10
  Console.print("{complex().to_floats() == (0.25, 0.5)}")                                 // true

  Console.print("{Point.new("1", "2")}")                 // (1, 2)
  Console.print("{Point.at(complex())}")                 // (1/4, 1/2)
  Console.print("{Point.origin()}")                      // (0, 0)
  Console.print("{Point.infinity()}")                    // infinity
  Console.print("{point().is_infinity()}")               // false
  Console.print("{point().coordinates() == complex()}")  // false
  Console.print("{point().round(1)}")                    // (3/10, 7/10)

  // circle around (2, 0) with squared radius 9
  Console.print("{Circle.new(at(2, 0), "3")}")

  // circle around (2, 0) with squared radius 3
  Console.print("{Circle.with_radius_squared(at(2, 0), "3")}")

  // circle around (0, 0) with squared radius 1
  Console.print("{Circle.unit()}")

  // circle around (1, 1) with squared radius 2
  Console.print("{Circle.through(at(0, 0), at(2, 0), at(0, 2))}")

  // line through (0, 0) along (1, 2)
  Console.print("{Circle.line(at(0, 0), at(1, 2))}")

  // circle around (2, 0) with squared radius 1
  Console.print("{circle().shape()}")
  Console.print("{circle().is_line()}")                 // false
  Console.print("{circle().passes_through(at(2, 1))}")  // true
  Console.print("{circle().contact(Circle.unit())}")    // touching at (1, 0)
  Console.print("{circle().touches(Circle.unit())}")    // true

  // inside of the circle around (2, 0) with squared radius 9
  Console.print("{Disk.new(at(2, 0), "3")}")

  // inside of the circle around (0, 0) with squared radius 1
  Console.print("{Disk.unit()}")

  // outside of the circle around (2, 0) with squared radius 1
  Console.print("{Disk.bounded_by(circle(), at(0, 0))}")

  // circle around (0, 0) with squared radius 4
  Console.print("{disk().edge()}")

  // outside of the circle around (0, 0) with squared radius 4
  Console.print("{disk().opposite()}")
  Console.print("{disk().side_of(at(2, 0))}")  // on_edge
  Console.print("{disk().has(point())}")       // true

  // ray from (0, 0) along (1, 0)
  Console.print("{Arc.through(at(0, 0), at(1, 0), Point.infinity())}")

  // segment from (0, 0) to (1, 0)
  Console.print("{Arc.segment(at(0, 0), at(1, 0))}")

  // segment from (-1, 0) to (1, 0)
  Console.print("{Arc.geodesic(disk(), at(-1, 0), at(1, 0))}")

  // circle around (0, 0) with squared radius 1
  Console.print("{arc().circle()}")

  // arc from (1, 0) to (-1, 0), counterclockwise on the circle around (0, 0) with squared radius 1
  Console.print("{arc().shape()}")

  // arc from (-1, 0) to (1, 0), clockwise on the circle around (0, 0) with squared radius 1
  Console.print("{arc().reverse()}")

  // arc from (1, 0) to (-1, 0), clockwise on the circle around (0, 0) with squared radius 1
  Console.print("{arc().complement()}")

  // (0, 1/2) + sqrt(3/4, 0) and then (0, 1/2) - sqrt(3/4, 0)
  Console.print("{arc().intersection(level())}")
  Console.print("{arc().has(at(0, -1))}")       // false
  Console.print("{arc().lies_within(disk())}")  // true

  // ((1, 0) z + (0, 0)) / ((0, 0) z + (1, 0))
  Console.print("{Transform.identity()}")

  // ((3/2, 0) z + (-3/2, 0)) / ((1, 0) z + (-3/2, 0))
  Console.print(
    "{Transform.from_points([at(0, 0), at(1, 0), at(2, 0)], [at(1, 0), at(0, 0), at(3, 0)])}"
  )

  // ((2, 0) conj(z) + (-3, 0)) / ((1, 0) conj(z) + (-2, 0))
  Console.print("{Transform.reflection(circle())}")

  // ((1, 0) z + (0, 0)) / ((0, 0) z + (1, 0))
  Console.print("{Transform.from_reflections([circle(), circle()])}")

  // ((-2, 0) z + (1, 0)) / ((1, 0) z + (-2, 0))
  Console.print("{Transform.from_formula(transform().formula())}")

  // ((-2, 0) z + (1, 0)) / ((1, 0) z + (-2, 0))
  Console.print("{transform().formula()}")

  // ((-2, 0) z + (1, 0)) / ((1, 0) z + (-2, 0))
  Console.print("{transform().round(1)}")

  // ((-5/4, 0) z + (1, 0)) / ((1, 0) z + (-5/4, 0))
  Console.print("{transform().then(transform())}")

  // ((2, 0) z + (1, 0)) / ((1, 0) z + (2, 0))
  Console.print("{transform().inverse()}")

  // ((5/4, 0) z + (1, 0)) / ((1, 0) z + (5/4, 0))
  Console.print("{transform().power(-2)}")

  // circle around (-2, 0) with squared radius 9
  Console.print("{transform().apply_circle(circle())}")

  // right of the line through (-5/4, 0) along (0, 1)
  Console.print("{transform().apply_disk(disk())}")

  // arc from (1, 0) to (-1, 0), counterclockwise on the circle around (0, 0) with squared radius 1
  Console.print("{transform().apply_arc(arc())}")

  // (1, 0), which repels, and (-1, 0), which attracts
  Console.print("{transform().fixed_points()}")
  Console.print("{transform().apply(at(0, 0))}")    // (-1/2, 0)
  Console.print("{transform().preserves(disk())}")  // false
  Console.print("{transform().pole()}")             // (2, 0)
  Console.print("{transform().kind()}")             // hyperbolic

  Console.print("{surd().approximate().round(2)}")         // (141/100, 0)
  Console.print("{fixed_point().approximate().round(1)}")  // (7/5, 0)
  Console.print("{Refusal.radius_not_positive}")           // a radius has to be positive
}
