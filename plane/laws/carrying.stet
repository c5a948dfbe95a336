// What maps do to arcs.

import ../../theory/carrying { carried }
import ../../theory/pair { Pair }
import ../../theory/sweep
import ../../theory/tally
import ../../theory/values
import ../arc { Arc }
import ../disk { Disk }
import ../intersection { Intersection }
import ../point { Point, equal_points, pair_of }
import ../transform { Transform }

pub fn an_arc_keeps_just_its_points(transform: Transform, arc: Arc, point: Point) -> Bool {
  claim result

  (image, moved) = (transform.apply_arc(arc), transform.apply(point))
  proof {
    (f, s, v) = (transform.motion(), arc.sweep(), pair_of(point))
    carrying.carried_keeps_points(f, s, v)
    sweep.like_points(carried(f, s), pair_of(moved), f.apply(v))
    sweep.like_bearings(image.sweep(), carried(f, s), pair_of(moved))
  }

  image.has(moved) == arc.has(point)
}

internal proof fn one_image(first: Point, second: Point, image: Pair) {
  require pair_of(first).is_like(image), pair_of(second).is_like(image)
  claim first == second

  pair.alike_pairs(pair_of(first), image, pair_of(second), image)
  equal_points(first, second)
}

pub fn an_image_runs_between_the_images_of_the_ends(transform: Transform, arc: Arc) -> Bool {
  claim result

  (image, start, end) =
    (transform.apply_arc(arc), transform.apply(arc.start), transform.apply(arc.end))
  proof {
    f = transform.motion()
    one_image(image.start, start, f.apply(pair_of(arc.start)))
    one_image(image.end, end, f.apply(pair_of(arc.end)))
  }

  image.start == start and image.end == end
}

pub fn an_arc_stays_within_just_its_disks(transform: Transform, arc: Arc, disk: Disk) -> Bool {
  claim result

  (image, moved) = (transform.apply_arc(arc), transform.apply_disk(disk))
  proof {
    (f, s, h) = (transform.motion(), arc.sweep(), disk.form.value())
    values.signs_decide_within(s, h)
    values.carried_signs(f, s, h)
    values.like_sweeps_share_signs(image.sweep(), carried(f, s), f.carry(h))
    values.same_disks_share_signs(image.sweep(), moved.form.value(), f.carry(h))
    values.signs_decide_within(image.sweep(), moved.form.value())
  }

  image.lies_within(moved) == arc.lies_within(disk)
}

// Both overlap, or else both have the same number of points.
pub fn arcs_meet_as_before(transform: Transform, a: Arc, b: Arc) -> (Intersection, Intersection) {
  claim result.0.tally() == result.1.tally()

  (first, second) = (transform.apply_arc(a), transform.apply_arc(b))
  proof {
    (f, s, t) = (transform.motion(), a.sweep(), b.sweep())
    tally.carried_tally(f, s, t)
    tally.like_arcs_share_clues(first.sweep(), carried(f, s), second.sweep(), carried(f, t))
  }

  (a.intersection(b), first.intersection(second))
}
