// Values that act alike are `==`, however they were built, and no others are.

import ../../algebra/complex { Complex, place_of }
import ../../algebra/fraction { Fraction, ratio_of }
import ../../theory/meeting
import ../../theory/motion
import ../../theory/number { Number }
import ../../theory/pair { Pair, like_chain }
import ../../theory/proportion
import ../../theory/ratio { Ratio }
import ../circle { Circle, equal_circles }
import ../disk { Disk, equal_disks }
import ../point { Point, equal_points, pair_of }
import ../refusal { Refusal, has_repeat }
import ../transform { Transform, equal_transforms }

// Four points that aren't on one circle are enough to tell any two maps apart. So maps that agree
// on all points are equal.
pub fn maps_that_act_alike_are_equal(first: Transform, second: Transform) -> Bool {
  claim result == (first == second)

  (zero, one) = (Fraction(0), Fraction(1))
  (origin, right, above) = (Point(zero, zero), Point(one, zero), Point(zero, one))
  proof whole_place(origin, zero, zero, pair.zero())

  is_alike = agree(first, second, origin, proof_only(pair.zero()))
    and agree(first, second, right, proof_only(pair.one()))
    and agree(first, second, Point.infinity(), proof_only(pair.infinity()))
    and agree(first, second, above, proof_only(pair.i()))
  proof {
    if is_alike {
      proportion.four_points_decide(first.motion(), second.motion())
    }

    equal_transforms(first, second)
  }

  is_alike
}

fn agree(first: Transform, second: Transform, point: Point, written: ProofOnly<Pair>) -> Bool {
  proved require pair_of(point).is_like(written)
  claim result == first.motion().apply(written).is_like(second.motion().apply(written))

  (left, right) = (first.apply(point), second.apply(point))
  proof {
    motion.image_of(first.motion(), pair_of(point), written, pair_of(left))
    pair.alike_pairs(
      pair_of(left),
      first.motion().apply(written),
      pair_of(right),
      second.motion().apply(written),
    )
    equal_points(left, right)
  }

  left == right
}

proof fn whole_place(point: Point, x: Fraction, y: Fraction, written: Pair) {
  require written.bottom == Number { re: 1 }
  require ratio_of(x).is_like(Ratio { above: written.top.re })
  require ratio_of(y).is_like(Ratio { above: written.top.im })
  require pair_of(point).is_like(place_of(Complex { x, y }).pair())
  claim pair_of(point).is_like(written)

  like_chain(pair_of(point), place_of(Complex { x, y }).pair(), written)
}

pub fn circles_that_share_three_points_are_equal(a: Circle, b: Circle, points: [Point; 3]) -> Bool {
  claim if result and not has_repeat(points[0], points[1], points[2]) { a == b }

  [p, q, r] = points
  is_shared = shares(a, b, p) and shares(a, b, q) and shares(a, b, r)
  proof if is_shared and not has_repeat(p, q, r) {
    equal_points(p, q)
    equal_points(p, r)
    equal_points(q, r)
    meeting.three_points_make_one_circle(
      a.form.value(),
      b.form.value(),
      pair_of(p),
      pair_of(q),
      pair_of(r),
    )
    equal_circles(a, b)
  }

  is_shared
}

fn shares(a: Circle, b: Circle, point: Point) -> Bool {
  a.passes_through(point) and b.passes_through(point)
}

pub fn just_equal_circles_are_said_to_be_the_same(a: Circle, b: Circle) -> Bool {
  claim result == (a == b)

  proof equal_circles(a, b)
  a.contact(b) == :same
}

pub fn a_disk_gives_back_its_edge(edge: Circle, chosen: Point) -> Circle fails Refusal {
  claim if succeeds { result == edge }

  found = Disk.bounded_by(edge, chosen).edge()
  proof equal_circles(found, edge)
  found
}

// Every pair that isn't 0/0 is a Point, unless it has too many digits to fit in memory.
pub proof fn disks_with_the_same_points_are_equal(a: Disk, b: Disk) {
  claim (a == b) == every v: Pair { a.form.value().side(v) == b.form.value().side(v) }

  equal_disks(a, b)
}
