part of periods

proof fn a_one_sided_pattern_is_plain(
  window: Window,
  allowed: ThrowSet,
  start: State,
  throws: [Throw],
) {
  require window.is_one_sided(), window.spans(allowed), start.balls() == window.balls
  require leads(allowed, start, throws, start), is_kept_reading(start, throws)
  claim throws.size <= 1

  ways.throws_average_the_balls(allowed, start, throws)
  equal_to_their_average(throws, window.balls)
  if throws.size > 1 {
    readings.no_other_reading_is_kept(allowed, start, throws, start, 1)
  }
}

proof fn equal_to_their_average(throws: [Throw], average: Int) {
  decreases throws.size
  claim if every throw in throws { throw >= average } {
    throws.sum() > average * throws.size
      or throws.sum() == average * throws.size and every throw in throws { throw == average }
  }

  claim if every throw in throws { throw <= average } {
    throws.sum() < average * throws.size
      or throws.sum() == average * throws.size and every throw in throws { throw == average }
  }

  if throws.size > 0 { equal_to_their_average(throws[..throws.size - 1], average) }
}

spec fn is_a_cycle_of_two_throws(window: Window, start: State, throws: [Throw]) -> Bool {
  not window.is_one_sided()
    and start.balls() == window.balls
    and leads(window.edges(), start, throws, start)
    and throws.size > window.high - window.low
}

proof fn only_the_edges(window: Window) {
  claim every throw: Throw {
    has(window.edges(), throw) == (throw == window.low or throw == window.high)
  } by bits
}

// The high throw is made just when the low one's beat is taken.
proof fn there_is_no_choice(window: Window, start: State, throws: [Throw], beat: Int) {
  require is_a_cycle_of_two_throws(window, start, throws), 0 <= beat < throws.size
  claim throws[beat]
    == if state_at(start, throws, beat).lands_on(window.low) { window.high } else { window.low }

  (state, throw) = (state_at(start, throws, beat), throws[beat])
  only_the_edges(window)
  a_cycle_stays_inside(window, window.edges(), start, throws)
  ways.each_beat(window.edges(), start, throws, start, beat)
  prove first_gap(state.after(throw)) >= window.low
  prove state.lands_on(window.low) == (throw != window.low) by bits
}

// The beat on which a high first throw would land stays as that throw left it.
proof fn the_first_throw_comes_closer(window: Window, start: State, throws: [Throw], beat: Int) {
  require is_a_cycle_of_two_throws(window, start, throws), 1 <= beat <= window.high - window.low
  decreases beat
  claim state_at(start, throws, beat).lands_on(window.high - beat) == (throws[0] == window.high)

  ways.each_beat(window.edges(), start, throws, start, beat - 1)
  if beat > 1 {
    the_first_throw_comes_closer(window, start, throws, beat - 1)
  } else {
    a_cycle_stays_inside(window, window.edges(), start, throws)
  }
}

proof fn a_throw_comes_round(window: Window, start: State, throws: [Throw], beat: Int) {
  require is_a_cycle_of_two_throws(window, start, throws), 0 <= beat < throws.size

  spec width = window.high - window.low
  claim reading_from(throws, width)[beat] == throws[beat]

  (state, reading) = (state_at(start, throws, beat), reading_from(throws, beat))
  readings.a_reading_is_a_cycle(window.edges(), start, throws, beat)
  the_first_throw_comes_closer(window, state, reading, width)

  // The first throw was high just if the low one's beat is taken now, so this one is the same.
  there_is_no_choice(window, state, reading, width)
}

proof fn two_throws_go_round(window: Window, allowed: ThrowSet, start: State, throws: [Throw]) {
  require not window.is_one_sided(), allowed == window.edges(), start.balls() == window.balls
  require leads(allowed, start, throws, start), is_kept_reading(start, throws)

  spec width = window.high - window.low
  claim throws.size <= width

  if throws.size > width {
    prove every beat in 0..throws.size { reading_from(throws, width)[beat] == throws[beat] } by {
      a_throw_comes_round(window, start, throws, beat)
    }

    readings.no_other_reading_is_kept(allowed, start, throws, start, width)
  }
}

proof fn each_beat_has_its_own_number(query: Query, start: State, throws: [Throw], inside: Inside) {
  require query.only_prime, query.lists(start, throws)
  require inside.window == Window.of(query.limits)
  claim throws.size <= inside.size()

  unfold query.lists(start, throws)
  if throws.size == 0 { return }
  a_cycle_stays_inside(inside.window, query.limits.allowed(), start, throws)
  states = range_list(0, throws.size).map(beat => state_at(start, throws, beat))
  prove every beat, state in states {
    every other in 0..states.size {
      0 <= inside.number(state) < inside.size()
        and (other == beat or inside.number(state) != inside.number(states[other]))
    }
  } by {
    each_has_its_own_number(inside, state, states[other])
  }

  pigeonhole_in_range(states, state => inside.number(state), 0, inside.size())
}
