// A map's kind is true of it.

import ../../theory/chains
import ../../theory/kinds { alike_kinds, is_direct, scalar_moves_nothing }
import ../kind { Kind }
import ../transform { Transform, equal_transforms }

pub fn just_the_identity_has_that_kind(transform: Transform) -> (Kind, Bool) {
  claim (result.0 == :identity) == result.1

  identity = Transform.identity()
  proof {
    alike_kinds(identity.motion(), chains.identity())
    if not transform.is_mirrored and transform.matrix.value().is_scalar() {
      scalar_moves_nothing(transform.matrix.value())
      chains.alike_both_ways(identity.motion(), chains.identity())
      chains.alike_in_turn(transform.motion(), chains.identity(), identity.motion())
      equal_transforms(transform, identity)
    }
  }

  (transform.kind(), transform == identity)
}

pub fn just_mirrored_maps_have_mirrored_kinds(transform: Transform) -> Kind {
  claim is_direct(result) != transform.is_mirrored

  transform.kind()
}
