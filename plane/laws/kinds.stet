// A map's kind is true of it.

import ../../theory/chains
import ../../theory/kinds { alike_kinds, is_direct, scalar_moves_nothing }
import ../../theory/mirrors
import ../../theory/motion
import ../circle { Circle }
import ../kind { Kind }
import ../transform { Transform, equal_transforms, reflection_in }

pub fn just_the_identity_has_that_kind(transform: Transform) -> (Kind, Bool) {
  claim (result.0 == :identity) == result.1

  identity = Transform.identity()
  proof {
    alike_kinds(identity.motion(), chains.identity())
    if not transform.is_mirrored and transform.matrix.value().is_scalar() {
      scalar_moves_nothing(transform.matrix.value())
      chains.alike_both_ways(identity.motion(), chains.identity())
      chains.alike_in_turn(transform.motion(), chains.identity(), identity.motion())
      equal_transforms(transform, identity)
    }
  }

  (transform.kind(), transform == identity)
}

pub fn just_mirrored_maps_have_mirrored_kinds(transform: Transform) -> Kind {
  claim is_direct(result) != transform.is_mirrored

  transform.kind()
}

pub fn a_map_of_that_kind_is_a_reflection(transform: Transform) -> Bool {
  claim result

  :circle(mirror) = transform.fixed_points() else return transform.kind() != :reflection
  reflection = Transform.reflection(mirror)
  proof {
    motion.alike_by_matrix(reflection_in(mirror), transform.motion())
    chains.alike_in_turn(reflection.motion(), reflection_in(mirror), transform.motion())
    equal_transforms(reflection, transform)
  }

  transform.kind() == :reflection and reflection == transform
}

pub fn every_reflection_has_that_kind(mirror: Circle) -> Kind {
  claim result == :reflection

  reflection = Transform.reflection(mirror)
  proof mirrors.reflections_are_known(reflection.motion(), mirror.form.value())
  reflection.kind()
}
