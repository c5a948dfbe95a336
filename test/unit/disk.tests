import mobius { Circle, Disk, Point, Transform }
import ./figures { at, lens, multiply_by, reciprocal, smith_chart }
import ./model
import ./samples { AnyCircle, AnyDisk, AnyPoint, AnyTransform }

fn half_plane(from: Point, to: Point, inner: Point) -> Disk {
  Disk.bounded_by(Circle.line(from, to), inner)
}

expect Disk(at(0, 0), "1") == Disk.unit() and Disk.unit() != Disk.unit().opposite()
expect Disk(at(0, 0), "0") fails :radius_not_positive
expect Disk.unit().has(at(0, 0)) and Disk.unit().has(at(1, 0)) and not Disk.unit().has(at(1, 1))

expect "{Disk.unit()}" == "inside of the circle around (0, 0) with squared radius 1"
expect "{Disk.unit().opposite()}" == "outside of the circle around (0, 0) with squared radius 1"

expect "{half_plane(at(0, 0), at(1, 0), at(0, 1))}"
  == "left of the line through (0, 0) along (1, 0)"

expect "{half_plane(at(0, 0), at(1, 1), at(1, 0))}"
  == "right of the line through (0, 0) along (1, 1)"

expect "{half_plane(at(0, 0), at(0, 1), at(-1, 0))}"
  == "left of the line through (0, 0) along (0, 1)"

test "a disk is the side that has the chosen point" (c: AnyCircle, a: AnyPoint, z: AnyPoint) {
  (edge, chosen, point) = (c.circle(), a.point(), z.point())
  if model.side(edge.shape(), chosen) == 0 {
    expect Disk.bounded_by(edge, chosen) fails :point_on_edge(_)
    return
  }

  disk = Disk.bounded_by(edge, chosen)
  agreement = model.side(edge.shape(), chosen) * model.side(edge.shape(), point)
  expect (disk.side_of(point) == :inside) == (agreement > 0)
  expect (disk.side_of(point) == :outside) == (agreement < 0)
  expect disk.opposite().has(point) == (agreement <= 0)
  expect disk.edge() == edge and disk.opposite().edge() == edge
}

test "a map keeps a point on its side of a disk" (a: AnyTransform, d: AnyDisk, z: AnyPoint) {
  (transform, disk, point) = (a.transform(), d.disk(), z.point())
  expect transform.apply_disk(disk).side_of(transform.apply(point)) == disk.side_of(point)
  expect transform.apply_disk(disk).edge() == transform.apply_circle(disk.edge())
  expect transform.inverse().apply_disk(transform.apply_disk(disk)) == disk
}

test "the Smith chart holds the right half-plane" {
  expect smith_chart().apply_disk(half_plane(at(0, 0), at(0, 1), at(1, 0))) == Disk.unit()
}

test "a disk is preserved only if it's mapped onto itself" (a: AnyTransform) {
  (transform, is_preserved) = each(
    (Transform.identity(), true),
    (lens("1/2"), true),
    (Transform.reflection(Circle(at(1, 1), "1")), true),
    (Transform.reflection(Circle.unit()), false),  // It swaps the sides.
    (reciprocal(), false),                         // So does 1/z.
    (multiply_by(Point("1/2", "0")), false),       // It shrinks the disk.
    (multiply_by(at(2, 0)), false),
  )

  expect transform.preserves(Disk.unit()) == is_preserved

  // The answer is the same in any other view of the plane.
  view = a.transform()
  seen = view.inverse().then(transform).then(view)
  expect seen.preserves(view.apply_disk(Disk.unit())) == is_preserved
}

test "a half-plane has infinity on its edge" {
  right = half_plane(at(3, 5), at(3, 1), at(4, 0))
  expect "{right}" == "right of the line through (3, 0) along (0, 1)"
  expect "{right.side_of(Point.infinity())}" == "on_edge" and right.has(Point.infinity())
}
