// What maps do to points, circles and disks.

import ../../theory/hermitian { like_sides }
import ../../theory/meeting { without }
import ../../theory/motion {
  Motion, carry_keeps_meetings, carry_keeps_sides, inverse_undoes, like_through,
}
import ../../theory/pair { alike_to_the_same, like_both_ways, like_chain }
import ../../theory/touching { no_other_point_is_shared, only_zero, touching_point_is_shared }
import ../circle { Circle, Contact }
import ../disk { Disk }
import ../point { Point, equal_points, pair_of }
import ../refusal { Refusal }
import ../transform { Transform, pairs, reflection_in }

// A map's image of a point is the one that its unreduced form would give.
proof fn image_is(transform: Transform, unreduced: Motion, point: Point, image: Point) {
  require transform.motion().acts_like(unreduced)
  require pair_of(image).is_like(transform.motion().apply(pair_of(point)))
  claim pair_of(image).is_like(unreduced.apply(pair_of(point)))

  like_chain(
    pair_of(image),
    transform.motion().apply(pair_of(point)),
    unreduced.apply(pair_of(point)),
  )
}

pub fn points_reach_their_images(sources: [Point; 3], images: [Point; 3], i: Int) -> Point
    fails Refusal {
  require 0 <= i < 3
  claim if succeeds { result == images[i] }

  defined = Transform.from_points(sources, images)
  image = defined.apply(sources[i])
  proof {
    unreduced = motion.sending(pairs(sources), pairs(images))
    image_is(defined, unreduced, sources[i], image)
    like_chain(pair_of(image), unreduced.apply(pair_of(sources[i])), pair_of(images[i]))
    equal_points(image, images[i])
  }

  image
}

pub fn a_reflection_fixes_just_its_circle(mirror: Circle, point: Point) -> (Point, Bool) {
  claim (result.0 == point) == result.1

  reflection = Transform.reflection(mirror)
  image = reflection.apply(point)
  proof {
    unreduced = reflection_in(mirror)
    image_is(reflection, unreduced, point, image)
    hermitian.reflector_fixes_the_circle(mirror.form.value(), pair_of(point))
    alike_to_the_same(pair_of(image), unreduced.apply(pair_of(point)), pair_of(point))
    equal_points(image, point)
  }

  (image, mirror.passes_through(point))
}

pub fn composing_applies_each_in_turn(
  first: Transform,
  second: Transform,
  point: Point,
) -> (Point, Point) {
  claim result.0 == result.1

  (composed, halfway) = (first.then(second), first.apply(point))
  (in_turn, at_once) = (second.apply(halfway), composed.apply(point))
  proof {
    (f, g, v) = (first.motion(), second.motion(), pair_of(point))
    image_is(composed, f.then(g), point, at_once)
    motion.then_applies(f, g, v)
    like_both_ways(pair_of(at_once), g.apply(f.apply(v)))
    like_through(g, pair_of(halfway), f.apply(v), pair_of(at_once))
    like_chain(pair_of(in_turn), g.apply(pair_of(halfway)), pair_of(at_once))
    equal_points(in_turn, at_once)
  }

  (in_turn, at_once)
}

pub fn an_inverse_undoes_its_map(transform: Transform, point: Point) -> Point {
  claim result == point

  (inverse, image) = (transform.inverse(), transform.apply(point))
  back = inverse.apply(image)
  proof {
    f = transform.motion()
    inverse_undoes(f, pair_of(point))
    like_through(f.inverse(), pair_of(image), f.apply(pair_of(point)), pair_of(point))

    // Without this step, the search is slow.
    image_is(inverse, f.inverse(), image, back)
    like_chain(pair_of(back), f.inverse().apply(pair_of(image)), pair_of(point))
    equal_points(back, point)
  }

  back
}

pub fn a_circle_keeps_just_its_points(transform: Transform, circle: Circle, point: Point) -> Bool {
  claim result

  image = transform.apply(point)
  proof carry_keeps_sides(transform.motion(), circle.form.value(), pair_of(point), pair_of(image))
  transform.apply_circle(circle).passes_through(image) == circle.passes_through(point)
}

pub fn a_point_stays_on_its_side(transform: Transform, disk: Disk, point: Point) -> Bool {
  claim result

  image = transform.apply(point)
  proof carry_keeps_sides(transform.motion(), disk.form.value(), pair_of(point), pair_of(image))
  transform.apply_disk(disk).side_of(image) == disk.side_of(point)
}

// This is the harm that a wrong `preserves` would do.
pub fn nothing_enters_or_leaves_a_preserved_disk(
  transform: Transform,
  disk: Disk,
  point: Point,
) -> Bool {
  claim result

  image = transform.apply(point)
  proof carry_keeps_sides(transform.motion(), disk.form.value(), pair_of(point), pair_of(image))
  not transform.preserves(disk) or disk.side_of(image) == disk.side_of(point)
}

pub fn the_pole_goes_to_infinity(transform: Transform) -> Bool {
  claim result

  pole = transform.pole()
  image = transform.apply(pole)
  image.is_infinity()
}

pub fn just_circles_through_the_pole_become_lines(transform: Transform, circle: Circle) -> Bool {
  claim result

  pole = transform.pole()
  proof carry_keeps_sides(transform.motion(), circle.form.value(), pair_of(pole), pair.infinity())

  transform.apply_circle(circle).is_line() == circle.passes_through(pole)
}

pub fn circles_meet_as_before(transform: Transform, a: Circle, b: Circle) -> (Contact, Contact) {
  claim result.0.meeting() == result.1.meeting()

  proof carry_keeps_meetings(transform.motion(), a.form.value(), b.form.value())
  (a.contact(b), transform.apply_circle(a).contact(transform.apply_circle(b)))
}

pub fn touching_circles_still_touch(transform: Transform, a: Circle, b: Circle) -> Bool {
  claim result

  proof carry_keeps_meetings(transform.motion(), a.form.value(), b.form.value())
  transform.apply_circle(a).touches(transform.apply_circle(b)) == a.touches(b)
}

// This is the harm that a wrong `contact` would do. The Bool says whether both have the point.
pub fn touching_circles_share_just_one_point(
  a: Circle,
  b: Circle,
  point: Point,
) -> (Contact, Bool) {
  claim if result.0 is :touching(spot) { result.1 == (point == spot) }
  claim if result.0 is :apart { not result.1 }

  contact = a.contact(b)
  is_shared = a.passes_through(point) and b.passes_through(point)
  proof {
    (h, g, v) = (a.form.value(), b.form.value(), pair_of(point))
    if is_shared { no_other_point_is_shared(h, g, v) }
    if contact is :touching(spot) {
      touching_point_is_shared(h, g)
      alike_to_the_same(pair_of(spot), only_zero(without(h, g)), v)
      equal_points(point, spot)
      if point == spot {
        like_sides(h, v, only_zero(without(h, g)))
        like_sides(g, v, only_zero(without(h, g)))
      }
    }
  }

  (contact, is_shared)
}
