// The two sides of a circle or a line.

import ../algebra/form { Form, equal_forms }
import ../algebra/fraction { Fraction, ratio_of }
import ../algebra/integers
import ../theory/euclid
import ../theory/hermitian { has_same_sides }
import ../theory/lowest { is_lowest_form, two_lowest_forms }
import ../theory/meeting { is_same_circle, is_same_disk }
import ../theory/pair { Pair }
import ../theory/sides { sides_decide }
import ./circle { Circle, form_around }
import ./point { Point, pair_of }
import ./refusal { Refusal }

// One side of a circle, along with that circle. It may be the outside, or a half-plane, since a map
// can turn any of these into another. Two are equal exactly when they have the same points, and
// one can be a key.
pub type Disk { internal readonly form: Form }
  claim @form.value().is_circle() and is_lowest_form(@form.value())

Disk is Equal

// Where a point is, in relation to a disk.
pub type Side = inside | on_edge | outside

// The side, as the sign of a form.
internal spec fn Side.sign(self) -> Int {
  match self {
    :inside => -1
    :on_edge => 0
    :outside => 1
  }
}

pub Disk is Shown {
  fn text(self) -> Text {
    side = match @side_of(Point.infinity()) {
      :outside => "inside"
      :inside => "outside"
      :on_edge => if @is_left_of_line() { "left" } else { "right" }
    }

    "{side} of the {@edge()}"
  }
}

// Whether a half-plane is on the left as you go along its edge's `direction`.
fn Disk.is_left_of_line(self) -> Bool { (@form.b.im.sign(), -@form.b.re.sign()) < (0, 0) }

// Disks are equal exactly when every point is on the same side of both.
internal proof fn equal_disks(first: Disk, second: Disk) {
  spec h = first.form.value()
  spec g = second.form.value()
  claim (first == second) == has_same_sides(h, g)

  equal_forms(first.form, second.form)
  if has_same_sides(h, g) {
    sides_decide(h, g)
    two_lowest_forms(h, g)
  }
}

// Every Disk is made here, and reduced, so that `==` compares disks and not their equations.
internal fn Disk.of_form(form: Form) -> Disk {
  proved require form.value().is_circle()
  claim is_same_disk(result.form.value(), form.value())

  Disk { form: form.reduced() }
}

// Returns the points within `radius` of a center. It fails if the center is infinity or the radius
// isn't positive.
pub fn Disk.new(center: Point, radius: Fraction) -> Disk fails Refusal {
  spec exact = ratio_of(radius).mul(ratio_of(radius))
  claim fails == (center.is_infinity() or radius.sign() <= 0)
  claim if succeeds {
    is_same_disk(result.form.value(), form_around(center, exact))
  }

  edge = Circle(center, radius)
  proof euclid.around_has_its_center(pair_of(center), exact.above, exact.below)
  disk = Disk.bounded_by(edge, center)
  proof meeting.one_side_decides(disk.form.value(), form_around(center, exact), pair_of(center))
  disk
}

// The disk of radius 1 around the origin.
pub fn Disk.unit() -> Disk {
  claim is_same_disk(result.form.value(), hermitian.around(pair.zero(), 1, 1))

  Disk.of_form(Form.unit())
}

// Returns the side of a circle or a line that has the given point. It fails if the point is on the
// edge, and so on both sides.
pub fn Disk.bounded_by(edge: Circle, containing: Point) -> Disk fails Refusal {
  claim fails == (edge.form.value().at(pair_of(containing)) == 0)
  claim if succeeds {
    is_same_circle(result.form.value(), edge.form.value())
      and result.form.value().side(pair_of(containing)) < 0
  }

  sign = integers.sign(edge.form.at(containing.vector))
  if sign == 0 { fail :point_on_edge(containing) }
  Disk.of_form(if sign < 0 { edge.form } else { edge.form.neg() })
}

pub fn Disk.edge(self) -> Circle {
  claim is_same_circle(result.form.value(), @form.value())

  Circle.of_form(@form)
}

// Returns the other side of the same edge.
pub fn Disk.opposite(self) -> Disk {
  claim every v: Pair { result.form.value().side(v) == -@form.value().side(v) }

  Disk.of_form(@form.neg())
}

pub fn Disk.side_of(self, point: Point) -> Side {
  claim result.sign() == @form.value().side(pair_of(point))

  match integers.sign(@form.at(point.vector)) {
    -1 => :inside
    0 => :on_edge
    else => :outside
  }
}

// Whether a point is inside the disk or on its edge.
pub fn Disk.has(self, point: Point) -> Bool { @side_of(point) != :outside }
