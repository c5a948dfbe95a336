// A geodesic is what it's defined to be, and maps keep it so.

import ../../theory/carrying { carried }
import ../../theory/geodesics as theory
import ../../theory/hermitian
import ../../theory/meeting { pairing }
import ../../theory/motion { carry_keeps_sides }
import ../../theory/sweep
import ../arc { Arc, equal_arcs }
import ../disk { Disk }
import ../point { Point, equal_points, pair_of }
import ../refusal { Refusal }
import ../transform { Transform }
import ./carrying as mapped { one_image }

// Two circles are at right angles when their pairing is zero. The Bool is what `lies_within` says.
pub fn a_geodesic_stays_in_its_disk_at_right_angles(
  disk: Disk,
  start: Point,
  end: Point,
) -> (Arc, Bool) fails Refusal {
  claim if succeeds {
    result.1 and pairing(result.0.sweep().left_side(), disk.form.value()) == 0
  }

  arc = Arc.geodesic(disk, start, end)
  proof {
    sweep.turned_is_an_arc(arc.plain_sweep(), arc.turn.value())
    hermitian.like_sides(disk.form.value(), arc.sweep().end, pair_of(end))
    theory.geodesics_are_as_defined(arc.sweep(), disk.form.value())
  }

  is_within = arc.lies_within(disk)
  (arc, is_within)
}

// The geodesic between the images is never refused unless the first one is.
pub fn a_geodesic_is_carried_to_a_geodesic(
  transform: Transform,
  disk: Disk,
  start: Point,
  end: Point,
) -> Bool fails Refusal {
  claim fails == (start == end or not disk.has(start) or not disk.has(end))
  claim if succeeds { result }

  spec f = transform.motion()
  spec h = disk.form.value()
  arc = Arc.geodesic(disk, start, end)
  (image, moved) = (transform.apply_arc(arc), transform.apply_disk(disk))
  (from, to) = (transform.apply(start), transform.apply(end))
  proof {
    carry_keeps_sides(f, h, pair_of(start), pair_of(from))
    carry_keeps_sides(f, h, pair_of(end), pair_of(to))
    one_image(image.start, from, f.apply(pair_of(start)))
    one_image(image.end, to, f.apply(pair_of(end)))
    equal_points(to, from)
    prove from != to
  }

  direct = Arc.geodesic(moved, from, to)
  proof {
    g = moved.form.value()
    theory.carried_geodesic(f, arc.sweep(), h, g)
    theory.like_geodesics(image.sweep(), carried(f, arc.sweep()), g)
    theory.just_one_geodesic(image.plain_sweep(), g, image.turn.value(), direct.turn.value())
    equal_arcs(image, direct)
  }

  image == direct
}
