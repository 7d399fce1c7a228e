// Works out how long a pattern can be, so that find needn't search the periods beyond that.
part proofs/periods

import ./inside { Inside, each_has_its_own_number }
import ./pairs
import ./proofs/ways
import ./query { Period, Query }
import ./readings { is_kept_reading, reading_from }
import ./state { Limits, State, Throw, ThrowSet, has, leads, state_at }
import ./window { Window, a_cycle_stays_inside, first_gap }

// Returns the longest period that's worth searching, up to `longest`. Some throws allow only short
// patterns, and a prime pattern can't have more moves than there are states that it can be in.
pub fn last_period(query: Query, longest: Period) -> Period {
  claim result <= longest
  claim every start: State {
    every throws: List<Throw> {
      if query.lists(start, throws) and throws.size <= longest { throws.size <= result }
    }
  }

  (window, timing) = (Window.of(query.limits), query.limits.timing)
  if most_moves(query) is some(moves) { return min(longest, moves * timing.move_size) }
  if not query.only_prime { return longest }

  longest_prime = window.state_count() * timing.move_size
  if longest <= longest_prime or timing is :synchronous { return min(longest, longest_prime) }

  // The numbering is slower to make than that count, and its size is the same. But it's proved to
  // have every state, which the claim about usual patterns needs.
  inside = Inside.new(window)
  prove every start: State {
    every throws: List<Throw> {
      if query.lists(start, throws) { throws.size <= inside.size() }
    }
  } by {
    each_beat_has_its_own_number(query, start, throws, inside)
  }

  min(longest, inside.size())
}

// Returns the most moves that a pattern can have, if its throws alone set a limit.
fn most_moves(query: Query) -> Period? {
  spec limits = query.limits
  claim every start: State {
    every throws: List<Throw> {
      if result is some(most) and query.lists(start, throws) { throws.size <= most }
    }
  } by {
    if Window.of(limits).is_one_sided() {
      a_one_sided_pattern_is_plain(Window.of(limits), limits.allowed(), start, throws)
    } else {
      two_throws_go_round(Window.of(limits), limits.allowed(), start, throws)
    }
  }

  window = Window.of(query.limits)
  if window.is_one_sided() {
    // A mixture of plain patterns repeats their one state.
    return if has_two_plain_patterns(query.limits) and not query.only_prime { none } else { 1 }
  }

  // With just two throws there's never a choice, since the low one has to fill any gap that comes
  // to the window's edge. So the window's beats only go round and round. Pairs go round in half as
  // many moves, but may have to go twice, since the hands may have changed places.
  if has_two_throws(query.limits, window) { Int(window.high - window.low) } else { none }
}

// Whether there are two such as (4,4) and (4x,4x).
fn has_two_plain_patterns(limits: Limits) -> Bool {
  limits.timing is :synchronous and pairs.have_both(pairs.allowed_names(limits), limits.balls)
}

// Whether there's only a throw for each edge of the window.
fn has_two_throws(limits: Limits, window: Window) -> Bool {
  match limits.timing {
    :usual => limits.allowed() == window.edges()
    :synchronous => pairs.allowed_names(limits).count_ones() == 2
  }
}
