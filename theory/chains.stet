// Maps that are applied one after another, as powers and lists of reflections are.

import ./linear { Linear }
import ./motion { Motion, acts_like_itself, then_applies, then_associates, then_is_invertible }
import ./number { Number }
import ./pair { Pair, like_both_ways, like_chain }

pub spec fn identity() -> Motion {
  (zero, one) = (Number { re: 0 }, Number { re: 1 })
  Motion { linear: Linear { a: one, b: zero, c: zero, d: one }, is_mirrored: false }
}

// The map that applies f `count` times.
pub spec fn repeated(f: Motion, count: Int) -> Motion {
  opaque
  if count <= 0 { identity() } else { repeated(f, count - 1).then(f) }
}

// The map that applies each of a list, from the first to the last.
pub spec fn chain(parts: [Motion]) -> Motion {
  opaque
  last = parts.last() else return identity()
  chain(parts[..parts.size - 1]).then(last)
}

// The same as `acts_like`, for two that are both maps.
pub spec fn is_alike(f: Motion, g: Motion) -> Bool {
  opaque
  f.is_invertible() and g.is_invertible() and f.acts_like(g)
}

pub proof fn identity_moves_nothing(v: Pair) { claim identity().apply(v) == v }

pub proof fn alike_both_ways(f: Motion, g: Motion) {
  require is_alike(f, g)
  claim is_alike(g, f)

  prove every v: Pair { v.is_zero() or g.apply(v).is_like(f.apply(v)) } by {
    like_both_ways(f.apply(v), g.apply(v))
  }
}

pub proof fn alike_in_turn(f: Motion, g: Motion, h: Motion) {
  require is_alike(f, g), is_alike(g, h)
  claim is_alike(f, h)

  prove every v: Pair { v.is_zero() or f.apply(v).is_like(h.apply(v)) } by {
    if not v.is_zero() { like_chain(f.apply(v), g.apply(v), h.apply(v)) }
  }
}

// A composed map doesn't depend on how it's written, or on how its parts are.
proof fn then_alike(both: Motion, f: Motion, g: Motion, other_f: Motion, other_g: Motion) {
  require is_alike(both, f.then(g)), is_alike(f, other_f), is_alike(g, other_g)
  claim is_alike(both, other_f.then(other_g))

  then_is_invertible(f, g)
  prove every v: Pair {
    v.is_zero() or f.then(g).apply(v).is_like(other_f.then(other_g).apply(v))
  } by {
    if not v.is_zero() {
      then_applies(f, g, v)
      motion.like_through(g, f.apply(v), other_f.apply(v), other_g.apply(other_f.apply(v)))
    }
  }
}

proof fn counts_add(f: Motion, m: Int, n: Int) {
  require m >= 0, n >= 0
  decreases n
  claim repeated(f, m).then(repeated(f, n)) == repeated(f, m + n)

  if n > 0 {
    counts_add(f, m, n - 1)
    then_associates(repeated(f, m), repeated(f, n - 1), f)
  }
}

pub proof fn repeats_add(both: Motion, f: Motion, g: Motion, step: Motion, m: Int, n: Int) {
  require is_alike(both, f.then(g)), m >= 0, n >= 0
  require is_alike(f, repeated(step, m)), is_alike(g, repeated(step, n))
  claim is_alike(both, repeated(step, m + n))

  counts_add(step, m, n)
  then_alike(both, f, g, repeated(step, m), repeated(step, n))
}

pub proof fn chain_of_one(parts: [Motion]) {
  require parts.size == 1
  claim chain(parts) == parts[0]
}

pub proof fn repeated_once(f: Motion) { claim repeated(f, 0) == identity() and repeated(f, 1) == f }

// Whether `joined` has each pair of neighbors composed, and then any that's left over.
pub spec fn is_joined(joined: [Motion], parts: [Motion]) -> Bool {
  joined.size == (parts.size + 1) / 2 and every i in 0..joined.size {
    if 2 * i + 1 < parts.size {
      is_alike(joined[i], parts[2 * i].then(parts[2 * i + 1]))
    } else {
      is_alike(joined[i], parts[2 * i])
    }
  }
}

pub proof fn joining_keeps_the_chain(joined: [Motion], parts: [Motion]) {
  require is_joined(joined, parts)
  decreases joined.size
  claim is_alike(chain(joined), chain(parts))

  if joined.size != 0 {
    last = joined.size - 1
    (front, before) = (joined[..last], parts[..2 * last])
    joining_keeps_the_chain(front, before)
    if 2 * last + 1 < parts.size {
      then_associates(chain(before), parts[2 * last], parts[2 * last + 1])
      both_alike(
        chain(front),
        joined[last],
        chain(before),
        parts[2 * last].then(parts[2 * last + 1]),
      )
    }
  }
}

pub proof fn alike_parts(parts: [Motion], others: [Motion]) {
  require parts.size == others.size, every i in 0..parts.size { is_alike(parts[i], others[i]) }
  decreases parts.size
  claim is_alike(chain(parts), chain(others))

  if parts.size != 0 {
    last = parts.size - 1
    alike_parts(parts[..last], others[..last])
    both_alike(chain(parts[..last]), parts[last], chain(others[..last]), others[last])
  }
}

proof fn both_alike(f: Motion, g: Motion, other_f: Motion, other_g: Motion) {
  require is_alike(f, other_f), is_alike(g, other_g)
  claim is_alike(f.then(g), other_f.then(other_g))

  then_is_invertible(f, g)
  acts_like_itself(f.then(g))
  then_alike(f.then(g), f, g, other_f, other_g)
}

// Takes a point that's reached by one map on through another.
pub proof fn one_more_step(
  f: Motion,
  g: Motion,
  written: Motion,
  start: Pair,
  here: Pair,
  next: Pair,
) {
  require here.is_like(f.apply(start)), is_alike(g, written), next.is_like(g.apply(here))
  claim next.is_like(f.then(written).apply(start))

  then_applies(f, written, start)
  like_chain(next, g.apply(here), written.apply(here))
  motion.image_of(written, here, f.apply(start), next)
}
