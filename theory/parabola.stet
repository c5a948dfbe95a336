// A form's values along an arc, as claims see them. Signs alone decide what's said of an arc, and
// those are the same for all real x and y as for whole ones.

import ./ratio { sign_of }

// The function ax² + bxy + cy². It's the twin of the code's `Quadratic`.
pub spec data Parabola { a: Int, b: Int, c: Int }

// Stands for x/y, which is infinity if y is zero.
pub spec data Blend { x: Int, y: Int }

pub spec data Signs { a: Int, b: Int, c: Int, discriminant: Int }

pub spec fn Parabola.at(self, n: Blend) -> Int {
  opaque
  @a * n.x * n.x + @b * n.x * n.y + @c * n.y * n.y
}

pub spec fn Parabola.discriminant(self) -> Int {
  opaque
  @b * @b - 4 * @a * @c
}

pub spec fn Parabola.is_zero(self) -> Bool { @a == 0 and @b == 0 and @c == 0 }

pub spec fn Parabola.scale(self, factor: Int) -> Parabola {
  Parabola { a: @a * factor, b: @b * factor, c: @c * factor }
}

pub spec fn Parabola.signs(self) -> Signs {
  Signs { a: sign_of(@a), b: sign_of(@b), c: sign_of(@c), discriminant: sign_of(@discriminant()) }
}

pub spec fn Signs.neg(self) -> Signs { Signs { ..self, a: -@a, b: -@b, c: -@c } }

pub spec fn Signs.is_ever_positive(self) -> Bool {
  @a > 0 or @c > 0 or @b > 0 and @discriminant > 0
}

// Measuring x and y in other units leaves the signs as they were.
pub proof fn stretched_signs(p: Parabola, at_end: Int, between: Int, at_start: Int) {
  require at_end > 0, at_start > 0, at_end * at_start == between * between, between > 0
  claim Parabola { a: p.a * at_end, b: p.b * between, c: p.c * at_start }.signs() == p.signs()

  stretched = Parabola { a: p.a * at_end, b: p.b * between, c: p.c * at_start }
  prove stretched.discriminant() == p.discriminant() * (between * between)
}

pub proof fn scaled_signs(p: Parabola, factor: Int) {
  require factor != 0
  claim p.scale(factor).signs() == if factor > 0 { p.signs() } else { p.signs().neg() }
  claim p.scale(factor).discriminant() == p.discriminant() * (factor * factor)

  prove p.scale(factor).discriminant() == p.discriminant() * (factor * factor)
}

pub proof fn never_positive(p: Parabola, n: Blend) {
  require not p.signs().is_ever_positive(), n.x >= 0, n.y >= 0
  claim p.at(n) <= 0

  if p.b > 0 {
    slant = 2 * p.a * n.x + p.b * n.y
    prove 4 * p.a * p.at(n) == slant * slant - p.discriminant() * (n.y * n.y)
  }
}

// A place where the values are positive, if there is one.
pub spec fn peak(p: Parabola) -> Blend {
  opaque
  if p.a > 0 { return Blend { x: 1, y: 0 } }
  if p.c > 0 { return Blend { x: 0, y: 1 } }
  if p.a == 0 { Blend { x: 1 - p.c, y: 1 } } else { Blend { x: p.b, y: -2 * p.a } }
}

pub proof fn peak_is_positive(p: Parabola) {
  require p.signs().is_ever_positive()
  claim p.at(peak(p)) > 0 and peak(p).x >= 0 and peak(p).y >= 0

  prove p.at(Blend { x: p.b, y: -2 * p.a }) == -p.a * p.discriminant()
}
