// A power and a list of reflections do what their maps do one at a time.

import ../../theory/chains { chain, identity_moves_nothing, is_alike, one_more_step, repeated }
import ../../theory/divisors { absolute }
import ../../theory/motion { Motion }
import ../../theory/pair { like_both_ways, like_chain }
import ../circle { Circle }
import ../point { Point, equal_points, pair_of }
import ../transform { Transform, reflection_in }

pub fn a_power_repeats_its_map(
  transform: Transform,
  exponent: Int,
  start: Point,
) -> (Point, Point) {
  claim result.0 == result.1

  step = if exponent < 0 { transform.inverse() } else { transform }
  spec written = if exponent < 0 { transform.motion().inverse() } else { transform.motion() }
  proof {
    motion.acts_like_itself(transform.motion())
    identity_moves_nothing(pair_of(start))
  }

  var point = copy start, done = 0
  while done != exponent {
    invariant min(exponent, 0) <= done <= max(exponent, 0)

    // The point is where the steps so far would send it, if they were one map.
    invariant pair_of(point).is_like(repeated(written, absolute(done)).apply(pair_of(start)))

    next = step.apply(point)
    proof one_more_step(
      repeated(written, absolute(done)),
      step.motion(),
      written,
      pair_of(start),
      pair_of(point),
      pair_of(next),
    )
    point = next
    done += exponent.sign()
  }

  power = transform.power(exponent)
  at_once = power.apply(start)
  proof arrive_together(power, repeated(written, absolute(exponent)), start, at_once, point)
  (at_once, point)
}

pub fn reflections_are_applied_from_first_to_last(
  mirrors: [Circle],
  start: Point,
) -> (Point, Point) {
  claim result.0 == result.1

  spec steps = mirrors.map(mirror => reflection_in(mirror))
  var point = copy start
  for at, mirror in mirrors {
    // The point is where the reflections so far would send it, if they were one map.
    invariant pair_of(point).is_like(chain(steps[..at]).apply(pair_of(start)))

    reflection = Transform.reflection(mirror)
    next = reflection.apply(point)
    proof one_more_step(
      chain(steps[..at]),
      reflection.motion(),
      steps[at],
      pair_of(start),
      pair_of(point),
      pair_of(next),
    )
    point = next
  }

  whole = Transform.from_reflections(mirrors)
  at_once = whole.apply(start)
  proof arrive_together(whole, chain(steps), start, at_once, point)
  (at_once, point)
}

proof fn arrive_together(
  whole: Transform,
  written: Motion,
  start: Point,
  at_once: Point,
  by_steps: Point,
) {
  require is_alike(whole.motion(), written)
  require pair_of(at_once).is_like(whole.motion().apply(pair_of(start)))
  require pair_of(by_steps).is_like(written.apply(pair_of(start)))
  claim at_once == by_steps

  like_chain(pair_of(at_once), whole.motion().apply(pair_of(start)), written.apply(pair_of(start)))
  like_both_ways(pair_of(by_steps), written.apply(pair_of(start)))
  equal_points(at_once, by_steps)
}
