import mobius { Arc, Disk, Fraction, Point }
import ./figures { at, level, smith_chart, top }
import ./samples { AnyArc, AnyDisk, AnyFraction, AnyTransform }

test "a sweep on a chart lies within a disk only if all of it does" {
  sweep = smith_chart().apply_arc(Arc.segment(at(1, -1), at(1, 1)))
  expect "{sweep}"
    == "arc from (1/5, -2/5) to (1/5, 2/5), clockwise on the circle around (1/2, 0) with squared radius 1/4"

  half = Disk(at(0, 0), "1/2")
  expect sweep.lies_within(half) and not sweep.lies_within(Disk(at(0, 0), "2/5"))
  expect sweep.complement().lies_within(Disk.unit()) and not sweep.complement().lies_within(half)
  expect half.has(sweep.start) and half.has(sweep.end)
}

fn known_answers() -> List<(Arc, Disk, Bool)> {
  (inside, outside) = (Disk.unit(), Disk.unit().opposite())
  hair = Fraction(1, Int.max_value())
  [
    (level("1"), outside, true),
    (level("1/2"), outside, false),
    (level(Fraction(1).sub(hair)), outside, false),
    (top(), inside, true),
    (top(), outside, true),
    (Arc.segment(at(1, 0), at(-1, 0)), inside, true),
    (Arc.segment(at(1, 0), at(-1, 0)), outside, false),
    (Arc.segment(at(1, 0), at(-1, 0)).complement(), inside, false),
    (Arc.segment(at(1, 0), at(2, 0)), outside, true),
    (Arc.segment(at(0, 0), Point(hair.add("1"), "0")), inside, false),
    (Arc.through(at(0, 1), at(1, 1), Point.infinity()), outside, true),
    (Arc.through(at(0, 1), at(1, 0), Point.infinity()), outside, false),
  ]
}

test "an arc may reach a disk's edge but not pass it, in any view" (f: AnyTransform) {
  view = f.transform()
  for (arc, disk, is_within) in known_answers() {
    expect arc.lies_within(disk) == is_within and arc.reverse().lies_within(disk) == is_within
    expect view.apply_arc(arc).lies_within(view.apply_disk(disk)) == is_within
  }
}

test "a disk has each point of an arc that lies within it" (a: AnyArc, d: AnyDisk, t: AnyFraction) {
  (arc, disk) = (a.arc(), d.disk())
  on_circle = a.point_on_circle(t)
  for point in [arc.start, arc.end, on_circle, Point.infinity()] {
    expect not arc.lies_within(disk) or not arc.has(point) or disk.has(point)
  }
}
