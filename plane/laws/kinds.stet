// A map's kind is true of it.

import ../../theory/chains
import ../../theory/flow { factor_of, growth, kind_of_factor, stretch_of }
import ../../theory/kinds { alike_kinds, direct_kind_of, is_direct, scalar_moves_nothing }
import ../../theory/mirrors
import ../../theory/motion { Motion }
import ../../theory/pair { Pair }
import ../circle { Circle }
import ../fixed_points { FixedPoints }
import ../fixed_points_spec { are_fixed_by }
import ../kind { Kind }
import ../point { Point, equal_points, pair_of }
import ../transform { Transform, equal_transforms, reflection_in }

pub fn just_the_identity_has_that_kind(transform: Transform) -> (Kind, Bool) {
  claim (result.0 == :identity) == result.1

  identity = Transform.identity()
  proof {
    alike_kinds(identity.motion(), chains.identity())
    if not transform.is_mirrored and transform.matrix.value().is_scalar() {
      scalar_moves_nothing(transform.matrix.value())
      chains.alike_both_ways(identity.motion(), chains.identity())
      chains.alike_in_turn(transform.motion(), chains.identity(), identity.motion())
      equal_transforms(transform, identity)
    }
  }

  (transform.kind(), transform == identity)
}

pub fn just_mirrored_maps_have_mirrored_kinds(transform: Transform) -> Kind {
  claim is_direct(result) != transform.is_mirrored

  transform.kind()
}

pub fn a_map_of_that_kind_is_a_reflection(transform: Transform) -> Bool {
  claim result

  :circle(mirror) = transform.fixed_points() else return transform.kind() != :reflection
  reflection = Transform.reflection(mirror)
  proof {
    motion.alike_by_matrix(reflection_in(mirror), transform.motion())
    chains.alike_in_turn(reflection.motion(), reflection_in(mirror), transform.motion())
    equal_transforms(reflection, transform)
  }

  transform.kind() == :reflection and reflection == transform
}

pub fn every_reflection_has_that_kind(mirror: Circle) -> Kind {
  claim result == :reflection

  reflection = Transform.reflection(mirror)
  proof mirrors.reflections_are_known(reflection.motion(), mirror.form.value())
  reflection.kind()
}

// The two fixed points, if they're Points. In a flow, the one that attracts comes first.
spec fn two_points(found: FixedPoints) -> (Point, Point)? {
  match found {
    :pivots(:rational(one), :rational(other)) => (one, other)
    :flow(flows) => if (flows.attracting, flows.repelling) is (:rational(one), :rational(other)) {
      (one, other)
    } else {
      none
    }
    else => none
  }
}

// Seen with its two fixed points at 0 and infinity, a map turns and stretches any other point just
// as its kind says. If it has a flow, the point gets nearer to the one that attracts.
pub fn points_move_as_the_kind_says(
  transform: Transform,
  point: Point,
) -> (Kind, FixedPoints, Point) {
  claim if not transform.is_mirrored
      and two_points(result.1) is some((zero, far))
      and point != zero
      and point != far {
    factor = growth(pair_of(point), pair_of(result.2), pair_of(zero), pair_of(far))
    result.0 == kind_of_factor(factor) and (result.1 is not :flow(_) or stretch_of(factor) < 0)
  }

  (found, image) = (transform.fixed_points(), transform.apply(point))
  proof if not transform.is_mirrored
      and two_points(found) is some((zero, far))
      and point != zero
      and point != far {
    equal_points(zero, point)
    grows_by_the_factor(found, transform.motion(), zero, far, pair_of(point), pair_of(image))
  }

  (transform.kind(), found, image)
}

proof fn grows_by_the_factor(
  found: FixedPoints,
  f: Motion,
  zero: Point,
  far: Point,
  z: Pair,
  image: Pair,
) {
  require f.is_invertible(), not f.is_mirrored, are_fixed_by(f.linear, found)
  require two_points(found) == (zero, far), not z.is_zero(), image.is_like(f.apply(z))
  require not pair_of(zero).is_like(z), not pair_of(far).is_like(z)

  spec factor = growth(z, image, pair_of(zero), pair_of(far))
  claim direct_kind_of(f.linear) == kind_of_factor(factor)
  claim found is not :flow(_) or stretch_of(factor) < 0

  (m, u, v) = (f.linear, pair_of(zero), pair_of(far))
  prove u.is_like(u) and v.is_like(v) and f.apply(z) == m.apply(z)
  pair.like_both_ways(u, v)
  flow.factor_decides_kind(m, u, v)
  flow.growth_is_the_factor(m, u, v, z, image)
  flow.like_factors(factor, factor_of(m, u, v))
}
