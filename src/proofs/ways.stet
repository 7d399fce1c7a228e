// Lemmas about sequences of throws, and where they lead.
import ./bits
import ../state { State, Throw, ThrowSet, before_undoes_after, has, leads, played, state_at }

pub proof fn later_throws_are_ignored(start: State, these: [Throw], those: [Throw], beats: Int) {
  require 0 <= beats <= these.size, beats <= those.size
  require every beat in 0..beats { these[beat] == those[beat] }
  claim played(start, these, beats) == played(start, those, beats)

  if beats > 0 { later_throws_are_ignored(start, these, those, beats - 1) }
}

pub proof fn no_throws(allowed: ThrowSet, start: State, end: State) {
  claim leads(allowed, start, [], end) == (start == end)
}

pub proof fn add_last(allowed: ThrowSet, start: State, throws: [Throw], end: State, last: Throw) {
  require leads(allowed, start, throws, end), has(allowed, last), end.can_throw(last)
  claim leads(allowed, start, throws + [last], end.after(last))
}

pub proof fn each_beat(allowed: ThrowSet, start: State, throws: [Throw], end: State, beat: Int) {
  require leads(allowed, start, throws, end), 0 <= beat < throws.size
  decreases throws.size - beat
  claim played(start, throws, beat) is not none and has(allowed, throws[beat])
  claim state_at(start, throws, beat).can_throw(throws[beat])
  claim state_at(start, throws, beat).after(throws[beat]) == state_at(start, throws, beat + 1)

  if beat + 1 < throws.size { each_beat(allowed, start, throws, end, beat + 1) }
}

proof fn played_in_two_parts(
  start: State,
  first: [Throw],
  middle: State,
  second: [Throw],
  beats: Int,
) {
  require played(start, first, first.size) == middle, 0 <= beats <= second.size
  claim played(start, first + second, first.size + beats) == played(middle, second, beats)

  if beats == 0 {} else { played_in_two_parts(start, first, middle, second, beats - 1) }
}

pub proof fn join(
  allowed: ThrowSet,
  start: State,
  first: [Throw],
  middle: State,
  second: [Throw],
  end: State,
) {
  require leads(allowed, start, first, middle), leads(allowed, middle, second, end)
  claim leads(allowed, start, first + second, end)

  played_in_two_parts(start, first, middle, second, second.size)
}

// The last landing comes a beat closer each time, unless a throw lands later.
proof fn landings_come_closer(start: State, throws: [Throw], height: Throw, beat: Int) {
  require played(start, throws, beat) is not none, 0 <= beat <= throws.size
  require every throw in throws { throw <= height }
  claim every earlier in 0..beat + 1 {
    state = state_at(start, throws, earlier)
    state.balls() == start.balls()
      and state.landings.bit_width() <= max(Int(height), start.landings.bit_width() - earlier)
  }

  if beat > 0 {
    landings_come_closer(start, throws, height, beat - 1)
    last = state_at(start, throws, beat - 1)
    throw = throws[beat - 1]
    prove last.after(throw).landings.bit_width()
      <= max(Int(throw), last.landings.bit_width() - 1) by bits
  }
}

pub proof fn a_cycle_stays_under(start: State, throws: [Throw], height: Throw) {
  require throws.size > 0, played(start, throws, throws.size) == start
  require every throw in throws { throw <= height }
  claim every beat in 0..throws.size {
    state = state_at(start, throws, beat)
    state.balls() == start.balls() and state.landings >> Int(height) == 0
  } by {
    landings_come_closer(start, throws, height, throws.size)
  }
}

// The same goes for pairs, whose first throw may be one higher, since a second beat follows it.
proof fn landings_come_closer_by_pairs(start: State, throws: [Throw], height: Throw, beat: Int) {
  require played(start, throws, beat) is not none, 0 <= beat <= throws.size
  require every at, throw in throws { throw <= height + 1 - at % 2 }
  claim every earlier in 0..beat + 1 {
    state = state_at(start, throws, earlier)
    state.balls() == start.balls()
      and state.landings.bit_width()
        <= max(height + earlier % 2, start.landings.bit_width() - earlier)
  }

  if beat > 0 {
    landings_come_closer_by_pairs(start, throws, height, beat - 1)
    last = state_at(start, throws, beat - 1)
    throw = throws[beat - 1]
    prove last.after(throw).landings.bit_width()
      <= max(Int(throw), last.landings.bit_width() - 1) by bits
  }
}

pub proof fn a_cycle_of_pairs_stays_under(start: State, throws: [Throw], height: Throw) {
  require throws.size > 0, throws.size % 2 == 0, played(start, throws, throws.size) == start
  require every at, throw in throws { throw <= height + 1 - at % 2 }
  claim every beat in 0..throws.size {
    state = state_at(start, throws, beat)
    state.balls() == start.balls() and (beat % 2 == 1 or state.landings >> Int(height) == 0)
  } by {
    landings_come_closer_by_pairs(start, throws, height, throws.size)
  }
}

pub proof fn balls_are_kept(start: State, throws: [Throw], beat: Int) {
  decreases max(beat, 0)
  claim state_at(start, throws, beat).balls() == start.balls()

  if beat > 0 { balls_are_kept(start, throws, beat - 1) }
}

pub proof fn no_gap_is_no_difference(state: State, goal: State) {
  require state.balls() == goal.balls(), state.can_become(goal, 0)
  claim state == goal

  bits.count_in_and_out_of_mask(goal.landings, state.landings)
  bits.count_by_halving(goal.landings & ~state.landings)
}

// If the goal is in reach at the end of some throws, then it was on each of their beats.
pub proof fn the_goal_was_in_reach(
  allowed: ThrowSet,
  start: State,
  throws: [Throw],
  end: State,
  goal: State,
  more: Size,
  beat: Int,
) {
  require leads(allowed, start, throws, end), end.can_become(goal, more)
  require 0 <= beat <= throws.size, throws.size + more <= 1 << 56
  decreases throws.size - beat
  claim state_at(start, throws, beat).can_become(goal, throws.size + more - beat)

  if beat < throws.size {
    the_goal_was_in_reach(allowed, start, throws, end, goal, more, beat + 1)
    each_beat(allowed, start, throws, end, beat)
    in_reach_a_beat_sooner(
      state_at(start, throws, beat),
      throws[beat],
      goal,
      throws.size + more - beat,
    )
  }
}

proof fn in_reach_a_beat_sooner(state: State, throw: Throw, goal: State, beats: Size) {
  require beats >= 1, state.can_throw(throw), state.after(throw).can_become(goal, beats - 1)
  claim state.can_become(goal, beats)
}

// A throw adds its height to the sum of the landings, and a beat takes 1 off it for each ball.
proof fn landings_add_up(start: State, throws: [Throw], beats: Int) {
  require 0 <= beats <= throws.size, played(start, throws, beats) is not none
  claim bits.position_sum(state_at(start, throws, beats).landings)
    == bits.position_sum(start.landings) + throws[..beats].sum() - start.balls() * beats

  if beats > 0 {
    (state, throw) = (state_at(start, throws, beats - 1), throws[beats - 1])
    landings_add_up(start, throws, beats - 1)
    balls_are_kept(start, throws, beats - 1)
    a_throw_adds_up(state, throw)
  }
}

proof fn a_throw_adds_up(state: State, throw: Throw) {
  require state.can_throw(throw)
  claim bits.position_sum(state.after(throw).landings)
    == bits.position_sum(state.landings) + throw - state.balls()

  bits.sums_with_one_more(state.landings, throw)
}

pub proof fn throws_average_the_balls(allowed: ThrowSet, start: State, throws: [Throw]) {
  require leads(allowed, start, throws, start)
  claim throws.sum() == start.balls() * throws.size

  landings_add_up(start, throws, throws.size)
}

pub proof fn the_second_part(
  allowed: ThrowSet,
  start: State,
  first: [Throw],
  middle: State,
  second: [Throw],
  end: State,
) {
  require leads(allowed, start, first, middle)
  claim leads(allowed, start, first + second, end) == leads(allowed, middle, second, end) by {
    played_in_two_parts(start, first, middle, second, second.size)
  }

  claim every beat in 0..second.size + 1 {
    if leads(allowed, middle, second, end) {
      state_at(start, first + second, first.size + beat) == state_at(middle, second, beat)
    }
  } by {
    played_in_two_parts(start, first, middle, second, beat)
    if beat < second.size { each_beat(allowed, middle, second, end, beat) }
  }
}

// The throws and where they end decide where they began.
pub proof fn only_one_start(
  allowed: ThrowSet,
  start: State,
  other: State,
  throws: [Throw],
  end: State,
  beat: Int,
) {
  require leads(allowed, start, throws, end),
    leads(allowed, other, throws, end),
    0 <= beat <= throws.size
  decreases throws.size - beat
  claim state_at(start, throws, beat) == state_at(other, throws, beat)

  if beat < throws.size {
    only_one_start(allowed, start, other, throws, end, beat + 1)
    each_beat(allowed, start, throws, end, beat)
    each_beat(allowed, other, throws, end, beat)
    before_undoes_after(state_at(start, throws, beat), throws[beat])
    before_undoes_after(state_at(other, throws, beat), throws[beat])
  }
}

pub proof fn cut_in_two(allowed: ThrowSet, start: State, throws: [Throw], end: State, beat: Int) {
  require leads(allowed, start, throws, end), 0 <= beat < throws.size

  spec middle = state_at(start, throws, beat)
  claim leads(allowed, middle, throws[beat..], end)

  each_beat(allowed, start, throws, end, beat)
  later_throws_are_ignored(start, throws, throws[..beat], beat)
  the_second_part(allowed, start, throws[..beat], middle, throws[beat..], end)
}
