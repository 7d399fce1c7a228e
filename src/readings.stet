// What it means to list each pattern once. This has no code: the searches' claims are in its terms.
//
// A cycle can be read from any of its beats, and only one reading is kept: the one that starts in
// the lowest state, and if several do, the one whose throws come last in a dictionary. So nothing
// has to be remembered about the patterns that were found before.
part proofs/readings

import ./proofs/ways
import ./state { State, Throw, ThrowSet, has, leads, played, state_at }

pub spec fn reading_from(throws: [Throw], beat: Int) -> [Throw] {
  claim result.size == throws.size

  if 0 <= beat <= throws.size { throws[beat..] + throws[..beat] } else { throws }
}

// Whether these come after those in a dictionary.
pub spec fn comes_after(these: [Throw], those: [Throw]) -> Bool {
  opaque

  any beat in 0..min(these.size, those.size) {
    these[beat] > those[beat] and every earlier in 0..beat { these[earlier] == those[earlier] }
  }
}

pub spec fn is_kept_reading(start: State, throws: [Throw]) -> Bool {
  opaque

  every beat in 1..throws.size {
    state = state_at(start, throws, beat)
    state.landings > start.landings
      or state == start and comes_after(throws, reading_from(throws, beat))
  }
}

// A prime pattern is never in the same state twice in a round.
pub spec fn is_prime(start: State, throws: [Throw]) -> Bool {
  opaque

  every beat in 0..throws.size {
    every earlier in 0..beat {
      state_at(start, throws, earlier) != state_at(start, throws, beat)
    }
  }
}

// A pattern isn't kept twice: neither from another beat, nor from another state.
pub proof fn no_other_reading_is_kept(
  allowed: ThrowSet,
  start: State,
  throws: [Throw],
  other_start: State,
  beat: Int,
) {
  require leads(allowed, start, throws, start),
    is_kept_reading(start, throws),
    0 <= beat < throws.size

  spec other = reading_from(throws, beat)

  require leads(allowed, other_start, other, other_start), is_kept_reading(other_start, other)

  claim beat == 0 and other_start == start

  a_reading_is_a_cycle(allowed, start, throws, beat)
  differences_land(state_at(start, throws, beat), other_start, other, other.size)
  prove other_start == state_at(start, throws, beat)
  if beat > 0 {
    prove state_at(other_start, other, throws.size - beat) == start

    // Each reading would have to come after the other.
    prove comes_after(throws, other) and comes_after(other, throws)
  }
}

// A pattern has a reading that's kept, unless it only repeats a shorter one.
pub proof fn one_reading_is_kept(allowed: ThrowSet, start: State, throws: [Throw]) {
  require leads(allowed, start, throws, start), throws.size > 0
  require every beat in 1..throws.size { reading_from(throws, beat) != throws }
  claim any beat in 0..throws.size {
    state = state_at(start, throws, beat)
    reading = reading_from(throws, beat)
    is_kept_reading(state, reading)
      and leads(allowed, state, reading, state)
      and state.balls() == start.balls()
      and (is_prime(state, reading) or not is_prime(start, throws))
  }

  first = first_of(start, throws, throws.size)
  is_ahead_of_the_others(start, throws, throws.size)
  a_reading_is_a_cycle(allowed, start, throws, first)
  the_first_is_kept(allowed, start, throws, first)
}
