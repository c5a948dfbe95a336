import mobius { Arc, Disk, Point, Transform }
import ./figures { at, x_axis }
import ./model
import ./refusals { refusal_of }
import ./samples { AnyDisk, AnyPoint, AnyTransform }

test "geodesics in the unit disk, a half-plane and the outside of a circle" {
  (unit, upper) = (Disk.unit(), Disk.bounded_by(x_axis(), at(0, 1)))
  expect "{Arc.geodesic(unit, Point("1/2", "0"), Point("0", "1/2"))}"
    == "arc from (1/2, 0) to (0, 1/2), clockwise on the circle around (5/4, 5/4) with squared radius 17/8"
  expect "{Arc.geodesic(unit, at(1, 0), at(0, 1))}"
    == "arc from (1, 0) to (0, 1), clockwise on the circle around (1, 1) with squared radius 1"
  expect "{Arc.geodesic(unit, Point("-1/2", "0"), at(1, 0))}" == "segment from (-1/2, 0) to (1, 0)"
  expect "{Arc.geodesic(upper, at(0, 1), Point.infinity())}" == "ray from (0, 1) along (0, 1)"
  expect "{Arc.geodesic(unit.opposite(), at(2, 0), at(-2, 0))}"
    == "arc from (2, 0) to (-2, 0) through infinity"
}

test "a geodesic stays in its disk, at right angles to the edge" (
  d: AnyDisk,
  a: AnyPoint,
  b: AnyPoint,
) {
  (disk, start, end) = (d.disk(), a.point(), b.point())
  if refusal_of(() => Arc.geodesic(disk, start, end)) is some(refusal) {
    if start == end {
      expect refusal == :repeated_point(start)
    } else if not disk.has(start) {
      expect refusal == :point_outside(start)
    } else {
      expect refusal == :point_outside(end) and not disk.has(end)
    }

    return
  }

  arc = Arc.geodesic(disk, start, end)
  expect arc.start == start and arc.end == end and arc.lies_within(disk)
  expect not arc.complement().lies_within(disk)
  expect model.are_at_right_angles(arc.circle().shape(), disk.edge().shape())
}

// Brings a point into a disk, so that no generated case is wasted.
fn within(disk: Disk, point: Point) -> Point {
  if disk.has(point) { point } else { Transform.reflection(disk.edge()).apply(point) }
}

test "a geodesic's image is the geodesic between the images" (
  f: AnyTransform,
  d: AnyDisk,
  a: AnyPoint,
  b: AnyPoint,
) {
  (view, disk) = (f.transform(), d.disk())
  (start, end) = (within(disk, a.point()), within(disk, b.point()))
  if start == end { return }
  arc = Arc.geodesic(disk, start, end)
  expect view.apply_arc(arc)
    == Arc.geodesic(view.apply_disk(disk), view.apply(start), view.apply(end))
  expect arc.reverse() == Arc.geodesic(disk, end, start)
}
