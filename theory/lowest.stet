// The one way in which each point, map and disk is stored, and why there's no other.

import ./divisors { content, lowest_is_unique }
import ./number { zero_product }
import ./pair { Pair }

// The numbers that a reduced pair has, in the order that the code looks for their factor.
pub spec fn pair_terms(v: Pair) -> [Int] { [v.bottom.re, v.top.re, v.top.im] }

// Whether its last number that isn't zero is real and positive.
pub spec fn is_upright_pair(v: Pair) -> Bool {
  v.bottom.im == 0 and (v.bottom.re > 0 or v.bottom.re == 0 and v.top.im == 0 and v.top.re > 0)
}

pub spec fn is_lowest_pair(v: Pair) -> Bool { is_upright_pair(v) and content(pair_terms(v)) == 1 }

pub proof fn one_lowest_pair(u: Pair, v: Pair) {
  require is_lowest_pair(u), is_lowest_pair(v)
  claim u.is_like(v) == (u == v)

  if u.is_like(v) {
    zero_product(u.top, v.bottom)
    zero_product(u.bottom, v.top)
    if u.bottom.is_zero() {
      lowest_is_unique(pair_terms(u), v.top.re, pair_terms(v), u.top.re)
    } else {
      lowest_is_unique(pair_terms(u), v.bottom.re, pair_terms(v), u.bottom.re)
    }
  }
}
