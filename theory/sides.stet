// Why two disks that have the same points are the same disk. An edge may have no point whose
// coordinates are fractions, so the proof closes in on it from both sides.

import ./hermitian { Hermitian, has_same_sides, value_after }
import ./linear { Linear }
import ./meeting { meeting, meeting_after }
import ./number { Number }
import ./pair { Pair }
import ./ratio { sign_of }

// A form along one line, where it's the function ax² + 2bxy + cy² of two whole numbers.
spec data Slice { a: Int, b: Int, c: Int }

spec data Whole { x: Int, y: Int }

spec fn Slice.at(self, n: Whole) -> Int {
  opaque
  @a * n.x * n.x + 2 * @b * n.x * n.y + @c * n.y * n.y
}

spec fn has_same_signs(f: Slice, g: Slice) -> Bool {
  every n: Whole { sign_of(f.at(n)) == sign_of(g.at(n)) }
}

// Searches down from `start` for the last y at which weight × y² is within the limit.
spec fn last_within(weight: Int, limit: Int, start: Int) -> Int {
  opaque

  require limit >= 0, start >= 0, weight * (start + 1) * (start + 1) > limit
  claim 0 <= result <= start
  claim weight * result * result <= limit < weight * (result + 1) * (result + 1)

  if weight * start * start <= limit { start } else { last_within(weight, limit, start - 1) }
}

// Between y and y + 1, f changes its sign and so must g. That limits how much the two can differ.
proof fn straddle(f: Slice, g: Slice, x: Int, y: Int) {
  require f.a < 0, f.b == 0, f.c > 0, g.c > 0, has_same_signs(f, g), x > 0, y >= 0
  require f.c * y * y <= -f.a * x * x < f.c * (y + 1) * (y + 1)

  spec room = g.c * f.c * (2 * y + 1)
  spec gap = (f.c * g.a - g.c * f.a) * x * x
  spec tilt = 2 * f.c * g.b * x
  claim gap + tilt * y < room and gap - tilt * y < room
  claim gap + tilt * (y + 1) > -room and gap - tilt * (y + 1) > -room

  within(f, g, Whole { x, y }, f.c * (2 * y + 1))
  within(f, g, Whole { x, y: -y }, f.c * (2 * y + 1))
  beyond(f, g, Whole { x, y: y + 1 }, f.c * (2 * y + 1))
  beyond(f, g, Whole { x, y: -y - 1 }, f.c * (2 * y + 1))
}

proof fn within(f: Slice, g: Slice, n: Whole, step: Int) {
  require f.b == 0, f.c > 0, g.c > 0, has_same_signs(f, g)
  require -step < f.a * n.x * n.x + f.c * n.y * n.y <= 0
  claim (f.c * g.a - g.c * f.a) * n.x * n.x + 2 * f.c * g.b * n.x * n.y < g.c * step

  prove f.c * g.at(n) - g.c * f.at(n) < g.c * step
}

proof fn beyond(f: Slice, g: Slice, n: Whole, step: Int) {
  require f.b == 0, f.c > 0, g.c > 0, has_same_signs(f, g)
  require 0 < f.a * n.x * n.x + f.c * n.y * n.y <= step
  claim (f.c * g.a - g.c * f.a) * n.x * n.x + 2 * f.c * g.b * n.x * n.y > -g.c * step

  prove f.c * g.at(n) - g.c * f.at(n) > -g.c * step
}

// Far enough out, those limits leave no room for any difference.
proof fn no_room(gap: Int, tilt: Int, k: Int, q: Int, x: Int, y: Int) {
  require k > 0, q > 0, x == 3 * k * q, 0 <= y <= q * x

  spec room = k * (2 * y + 1)

  require gap * x * x + tilt * x * y < room, gap * x * x - tilt * x * y < room
  require gap * x * x + tilt * x * (y + 1) > -room, gap * x * x - tilt * x * (y + 1) > -room

  claim gap == 0 and tilt == 0

  // Both are whole numbers, and so can't be this small unless they're zero.
  prove -2 * k < tilt * x < 2 * k
  prove tilt == 0 and -(x * x) < gap * x * x < x * x
}

proof fn slices_are_in_proportion(f: Slice, g: Slice) {
  require f.a < 0, f.b == 0, f.c > 0, has_same_signs(f, g)
  claim g.b == 0 and g.c > 0 and f.c * g.a == g.c * f.a

  prove f.at(Whole { x: 0, y: 1 }) > 0 and g.at(Whole { x: 0, y: 1 }) == g.c

  (k, q) = (g.c * f.c, -f.a)
  x = 3 * k * q
  can_start(f.c, q, x)
  y = last_within(f.c, q * x * x, q * x)
  straddle(f, g, x, y)
  no_room(f.c * g.a - g.c * f.a, 2 * f.c * g.b, k, q, x, y)
}

proof fn can_start(weight: Int, q: Int, x: Int) {
  require weight > 0, q > 0, x > 0
  claim q * x * x >= 0 and q * x >= 0 and weight * (q * x + 1) * (q * x + 1) > q * x * x
}

// The form along the line through the origin in a direction, times a sign.
spec fn slice(h: Hermitian, direction: Number, sign: Int) -> Slice {
  Slice { a: sign * h.a, b: sign * h.b.dot(direction), c: sign * h.c }
}

spec fn slice_point(direction: Number, n: Whole) -> Pair {
  Pair { top: direction.scale(n.x), bottom: Number { re: n.y } }
}

spec fn is_one_or_i(direction: Number) -> Bool {
  direction == Number { re: 1 } or direction == Number { re: 0, im: 1 }
}

proof fn slice_value(h: Hermitian, direction: Number, sign: Int, n: Whole) {
  require is_one_or_i(direction)
  claim slice(h, direction, sign).at(n) == sign * h.at(slice_point(direction, n))
}

proof fn slices_agree(h: Hermitian, g: Hermitian, direction: Number, sign: Int) {
  require has_same_sides(h, g), is_one_or_i(direction), sign == 1 or sign == -1
  claim has_same_signs(slice(h, direction, sign), slice(g, direction, sign))

  prove every n: Whole {
    sign_of(slice(h, direction, sign).at(n)) == sign_of(slice(g, direction, sign).at(n))
  } by {
    slice_value(h, direction, sign, n)
  }
}

proof fn centered_disks_are_the_same(h: Hermitian, g: Hermitian) {
  require h.is_circle(), h.b.is_zero(), has_same_sides(h, g)
  claim meeting(h, g) == :same

  (sign, across, up) = (sign_of(h.c), Number { re: 1 }, Number { re: 0, im: 1 })
  slices_agree(h, g, across, sign)
  slices_are_in_proportion(slice(h, across, sign), slice(g, across, sign))
  slices_are_in_proportion(slice(h, up, sign), slice(g, up, sign))
  meeting.multiples_meet_so(h, g.c, g, h.c)
}

// No circle passes through all of these four.
pub spec fn point_off(h: Hermitian) -> Pair {
  opaque

  claim h.is_zero() or h.at(result) != 0

  proof hermitian.values_on_basis(h)

  if h.c != 0 { return pair.zero() }
  if h.a != 0 { return pair.infinity() }
  if h.b.re != 0 { pair.one() } else { pair.i() }
}

// Returns the view in which a point is at infinity and its reflection is at 0, as the center.
spec fn centering(h: Hermitian, v: Pair) -> Linear {
  opaque
  w = h.reflector().apply(v.conjugate())
  Linear { a: v.top, b: w.top, c: v.bottom, d: w.bottom }
}

proof fn centering_centers(h: Hermitian, v: Pair) {
  claim centering(h, v).determinant() == Number { re: h.at(v) }
  claim h.after(centering(h, v)).b.is_zero()

  centering_determinant(h, v)
  form_of_reflection(h, v)
  columns_cancel(h, centering(h, v), h.discriminant())
}

proof fn centering_determinant(h: Hermitian, v: Pair) {
  claim centering(h, v).determinant() == Number { re: h.at(v) }
}

proof fn form_of_reflection(h: Hermitian, v: Pair) {
  claim h.linear().apply(h.reflector().apply(v.conjugate())) == Pair {
    top: v.bottom.conjugate().scale(h.discriminant()),
    bottom: v.top.conjugate().scale(-h.discriminant()),
  }
}

proof fn columns_cancel(h: Hermitian, m: Linear, k: Int) {
  require h.linear().apply(Pair { top: m.b, bottom: m.d })
    == Pair { top: m.c.conjugate().scale(k), bottom: m.a.conjugate().scale(-k) }
  claim h.after(m).b.is_zero()

  hermitian.after_by_columns(h, m)
}

pub proof fn sides_decide(h: Hermitian, g: Hermitian) {
  require h.is_circle(), g.is_circle(), has_same_sides(h, g)
  claim meeting(h, g) == :same and meeting.pairing(h, g) > 0

  off = point_off(h)
  m = centering(h, off)
  centering_centers(h, off)
  hermitian.circle_after(h, m)

  // Both disks are moved by one map, so they still have the same sides.
  prove every v: Pair { h.after(m).side(v) == g.after(m).side(v) } by {
    value_after(h, m, v)
    value_after(g, m, v)
  }

  centered_disks_are_the_same(h.after(m), g.after(m))
  meeting_after(h, g, m)
  meeting.same_is_a_multiple(h, g)
  meeting.one_side_decides(h, g, off)
}
