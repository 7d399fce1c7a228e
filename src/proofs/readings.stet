part of readings

spec fn wrapped(beat: Int, period: Int) -> Int {
  if beat < period { beat } else { beat - period }
}

proof fn a_reading_is_played(
  allowed: ThrowSet,
  start: State,
  throws: [Throw],
  first: Int,
  beats: Int,
) {
  require leads(allowed, start, throws, start), 0 <= first < throws.size, 0 <= beats <= throws.size
  decreases beats
  claim played(state_at(start, throws, first), reading_from(throws, first), beats)
    == state_at(start, throws, wrapped(first + beats, throws.size))

  if beats > 0 {
    a_reading_is_played(allowed, start, throws, first, beats - 1)
    ways.each_beat(allowed, start, throws, start, wrapped(first + beats - 1, throws.size))
    prove state_at(start, throws, throws.size) == start
  }
}

pub proof fn a_reading_is_a_cycle(allowed: ThrowSet, start: State, throws: [Throw], first: Int) {
  require leads(allowed, start, throws, start), 0 <= first < throws.size

  spec state = state_at(start, throws, first)
  spec reading = reading_from(throws, first)
  claim leads(allowed, state, reading, state) by {
    a_reading_is_played(allowed, start, throws, first, throws.size)
  }

  claim state.balls() == start.balls() by { ways.balls_are_kept(start, throws, first) }
  claim every beat in 0..throws.size {
    state_at(state, reading, beat) == state_at(start, throws, wrapped(first + beat, throws.size))
  } by {
    a_reading_is_played(allowed, start, throws, first, beat)
  }

  claim is_prime(state, reading) or not is_prime(start, throws)
}

// If two jugglers make the same throws, any difference between their states comes closer.
proof fn differences_land(start: State, other: State, throws: [Throw], beats: Int) {
  require 0 <= beats <= throws.size
  require played(start, throws, beats) is not none, played(other, throws, beats) is not none
  claim beats == 0
    or state_at(start, throws, beats).landings ^ state_at(other, throws, beats).landings
      <= (start.landings ^ other.landings) / 2

  if beats > 0 {
    differences_land(start, other, throws, beats - 1)
    (this, that, throw) =
      (state_at(start, throws, beats - 1), state_at(other, throws, beats - 1), throws[beats - 1])
    prove this.can_throw(throw) and that.can_throw(throw)
    prove this.after(throw).landings ^ that.after(throw).landings
      <= (this.landings ^ that.landings) / 2 by bits
  }
}

proof fn readings_add_up(throws: [Throw], first: Int, second: Int) {
  require 0 <= first < throws.size, 0 <= second <= throws.size
  claim reading_from(reading_from(throws, first), second)
    == reading_from(throws, wrapped(first + second, throws.size))
}

pub proof fn dictionary_order(first: [Throw], second: [Throw], third: [Throw]) {
  require comes_after(first, second), comes_after(second, third)
  claim comes_after(first, third) and first != third
}

proof fn one_comes_after(these: [Throw], those: [Throw], same: Int) {
  require these.size == those.size, these != those, 0 <= same <= these.size
  require every beat in 0..same { these[beat] == those[beat] }
  decreases these.size - same
  claim comes_after(these, those) or comes_after(those, these)

  if same < these.size and these[same] == those[same] { one_comes_after(these, those, same + 1) }
}

spec fn is_ahead(start: State, throws: [Throw], beat: Int, other: Int) -> Bool {
  (state, other_state) = (state_at(start, throws, beat), state_at(start, throws, other))
  state.landings < other_state.landings
    or state == other_state and comes_after(reading_from(throws, beat), reading_from(throws, other))
}

// Of the first `count` beats, the one whose reading is ahead.
spec fn first_of(start: State, throws: [Throw], count: Int) -> Int {
  claim 0 <= result < max(count, 1)

  if count <= 1 { return 0 }
  so_far = first_of(start, throws, count - 1)
  if is_ahead(start, throws, count - 1, so_far) { count - 1 } else { so_far }
}

proof fn is_ahead_of_the_others(start: State, throws: [Throw], count: Int) {
  require 1 <= count <= throws.size,
    every beat in 1..throws.size { reading_from(throws, beat) != throws }

  spec first = first_of(start, throws, count)
  claim every other in 0..count { other == first or is_ahead(start, throws, first, other) }

  if count > 1 {
    (so_far, last) = (first_of(start, throws, count - 1), count - 1)
    is_ahead_of_the_others(start, throws, last)
    readings_add_up(throws, last, throws.size - so_far)
    one_comes_after(reading_from(throws, so_far), reading_from(throws, last), 0)
    prove every other in 0..last {
      if comes_after(reading_from(throws, last), reading_from(throws, so_far))
          and comes_after(reading_from(throws, so_far), reading_from(throws, other)) {
        comes_after(reading_from(throws, last), reading_from(throws, other))
      }
    } by {
      dictionary_order(
        reading_from(throws, last),
        reading_from(throws, so_far),
        reading_from(throws, other),
      )
    }
  }
}

proof fn the_first_is_kept(allowed: ThrowSet, start: State, throws: [Throw], first: Int) {
  require leads(allowed, start, throws, start), 0 <= first < throws.size
  require every other in 0..throws.size { other == first or is_ahead(start, throws, first, other) }
  claim is_kept_reading(state_at(start, throws, first), reading_from(throws, first))

  a_reading_is_a_cycle(allowed, start, throws, first)
  prove every beat in 1..throws.size {
    reading_from(reading_from(throws, first), beat)
      == reading_from(throws, wrapped(first + beat, throws.size))
  }
}

pub proof fn order_of_parts(
  head: [Throw],
  tail: [Throw],
  other_head: [Throw],
  other_tail: [Throw],
) {
  require head.size == other_head.size
  claim comes_after(head + tail, other_head + other_tail)
    == (comes_after(head, other_head) or head == other_head and comes_after(tail, other_tail))
}
