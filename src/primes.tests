import sim
import ./cycles
import ./state { Limits, Timing, any_throw }

pub fn period_by_period(query: Query, shortest: Period, longest: Period) -> List<Pattern> {
  var patterns = List<Pattern>()
  for period in shortest..=longest {
    match query.limits.timing {
      :usual => cycles.each_pattern(query, period, found => patterns.push(found))
      :synchronous => sync_cycles.each_pattern(query, period, found => patterns.push(found))
    }
  }

  patterns
}

// The window may be anywhere. It has few enough states and throws for all the cycles to be found.
test "one search finds what a search of each period does, in the same order" (_run: u16) {
  timing = sim.one_of([Timing.usual, Timing.synchronous])
  (balls, width) = sim.one_of([(0, 2), (1, 6), (2, 4), (2, 6), (3, 6), (2, 8), (6, 8), (7, 8)])
  low = timing.move_size * Sim.below(8)
  var allowed: u64 = 0
  for throw in [Sim.below(2), width + Sim.below(timing.move_size)] { allowed |= u64(1) << throw }
  for _ in 0..Sim.below(if timing is :usual { 6 } else { 3 }) {
    allowed |= u64(1) << Sim.below(width + timing.move_size)
  }

  limits = Limits {
    balls: Throw(low + balls),
    height: Throw(low + width + 2 * Sim.below(2)),
    avoided: any_throw ^ (allowed << low),
    timing,
  }

  query = Query { limits, only_prime: true }
  shortest = sim.one_of([1, 1 + Sim.below(12)])
  longest = shortest + Sim.below(16)
  expect all(query, shortest, longest, Int.max_value())
    == period_by_period(query, shortest, longest)
}

test "it gives up, and doesn't give part of the list, if that's too much work" (work: u16) {
  query = Query { limits: Limits { balls: 3, height: 5 }, only_prime: true }
  expect all(query, 1, 10, 10) is none
  expect all(query, 1, 10, Int(work)) is none
    or all(query, 1, 10, Int(work)) == period_by_period(query, 1, 10)
}

test "it gives up on a path that's too long for the stack" {
  query = Query { limits: Limits { balls: 9, height: 20 }, only_prime: true }
  expect all(query, 1, 1 << 56, Int.max_value()) is none
}
