part of window

pub proof fn a_one_sided_pattern_is_plain(
  window: Window,
  allowed: ThrowSet,
  start: State,
  throws: [Throw],
) {
  require window.is_one_sided(), window.spans(allowed), start.balls() == window.balls
  require leads(allowed, start, throws, start), is_kept_reading(start, throws)
  claim throws.size <= 1

  ways.throws_average_the_balls(allowed, start, throws)
  prove every throw in throws { window.low <= throw <= window.high }
  equal_to_their_average(throws, window.balls)
  if throws.size > 1 {
    prove reading_from(throws, 1) == throws
    readings.no_other_reading_is_kept(allowed, start, throws, start, 1)
  }
}

proof fn equal_to_their_average(throws: [Throw], average: Int) {
  decreases throws.size
  claim if every throw in throws { throw >= average } {
    throws.sum() > average * throws.size
      or throws.sum() == average * throws.size and every throw in throws { throw == average }
  }

  claim if every throw in throws { throw <= average } {
    throws.sum() < average * throws.size
      or throws.sum() == average * throws.size and every throw in throws { throw == average }
  }

  if throws.size > 0 { equal_to_their_average(throws[..throws.size - 1], average) }
}
