// What find is asked for, in either timing.
import ./readings { is_kept_reading, is_prime }
import ./state { Limits, State, Throw, leads }

pub type Period = Size where it >= 1

pub data Query { limits: Limits, only_prime: Bool = false }

// Whether the query is for usual patterns, and these throws, from this state, belong in its list.
pub spec fn Query.lists(self, start: State, throws: [Throw]) -> Bool {
  opaque

  @limits.timing is :usual
    and start.balls() == @limits.balls
    and leads(@limits.allowed(), start, throws, start)
    and is_kept_reading(start, throws)
    and (is_prime(start, throws) or not @only_prime)
}
