// Finds a map's kind from its matrix.

import ../algebra/integers { sign }
import ../algebra/matrix { Matrix }
import ../theory/kinds {
  direct_kind_of, kind_by_quotient, kind_by_trace, mirrored_kind_of, twice_cannot_spiral,
}
import ./kind { Kind }

// The kind depends on trace²/determinant, which is the same in every view of the plane.
internal fn direct_kind(matrix: Matrix) -> Kind {
  claim result == direct_kind_of(matrix.value())

  if matrix.is_scalar() { return :identity }
  (trace, determinant) = (matrix.trace(), matrix.determinant())

  // That quotient is top/bottom, and bottom is positive.
  (top, bottom) = (trace.mul(trace).mul(determinant.conjugate()), determinant.norm())
  prove kind_by_trace(trace.value(), determinant.value())
    == kind_by_quotient(top.value(), bottom.value())

  if not top.im.is_zero() or sign(top.re) < 0 { return :loxodromic }
  match top.re.compare(bottom.mul_int(4)) {
    -1 => :elliptic
    0 => :parabolic
    else => :hyperbolic
  }
}

// A mirrored map is known by what it does when it's applied twice.
internal fn mirrored_kind(matrix: Matrix) -> Kind {
  proved require matrix.value().is_invertible()
  claim result == mirrored_kind_of(matrix.value())

  // This mustn't be reduced. Its sign is what tells a reflection from -1/z̄, which also undoes
  // itself but fixes nothing.
  twice = matrix.mul(matrix.conjugate())
  proof twice_cannot_spiral(matrix.value())
  match direct_kind(twice) {
    :identity => if sign(twice.a.re) > 0 { :reflection } else { :rotary_reflection }
    :parabolic => :glide_reflection
    :elliptic => :rotary_reflection
    :hyperbolic => :dilating_reflection
    else => never
  }
}
