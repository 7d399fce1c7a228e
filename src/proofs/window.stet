part of window

// A gap before the lowest throw comes closer on every beat.
proof fn a_gap_comes_closer(window: Window, start: State, throws: [Throw], beat: Int) {
  require played(start, throws, beat) is not none, 0 <= beat <= throws.size
  require every throw in throws { throw >= window.low }

  spec gap = first_gap(state_at(start, throws, beat))
  claim every earlier in 0..beat {
    first_gap(state_at(start, throws, earlier)) >= window.low
      or gap < first_gap(state_at(start, throws, earlier))
  }

  if beat > 0 {
    a_gap_comes_closer(window, start, throws, beat - 1)
    (last, throw) = (state_at(start, throws, beat - 1), throws[beat - 1])
    prove first_gap(last) >= throw or first_gap(last.after(throw)) < first_gap(last) by bits
  }
}

pub proof fn a_cycle_stays_inside(
  window: Window,
  allowed: ThrowSet,
  start: State,
  throws: [Throw],
) {
  require window.spans(allowed), start.balls() == window.balls
  require leads(allowed, start, throws, start), throws.size > 0
  claim every beat in 0..throws.size + 1 { window.has(state_at(start, throws, beat)) }

  ways.a_cycle_stays_under(start, throws, window.high)
  a_gap_comes_closer(window, start, throws, throws.size)
  prove state_at(start, throws, 0) == start and state_at(start, throws, throws.size) == start
}
