// What the lowest and the highest allowed throws say about every pattern, whatever its period.
part proofs/window

import ./moves { Moves }
import ./proofs/bits
import ./proofs/ways
import ./readings { is_kept_reading, reading_from }
import ./state { Limits, State, Throw, ThrowSet, has, leads }

// No allowed throw is below `low` or above `high`. A pattern's throws average its number of balls,
// so the window is stretched to take that in.
pub data Window { balls: Throw, low: Throw, high: Throw } where low <= balls <= high

pub fn Window.of(limits: Limits) -> Window {
  claim result.balls == limits.balls and result.high <= limits.height
  claim if limits.timing is :usual { result.spans(limits.allowed()) }

  names = Moves.of(limits).first
  (lowest, highest) = (names.trailing_zeros(), (names | 1).bit_width() - 1)

  // A crossing throw's name is one more than its height.
  Window {
    balls: limits.balls,
    low: Throw(min(lowest - lowest % limits.timing.move_size, limits.balls)),
    high: Throw(max(highest - highest % limits.timing.move_size, limits.balls)),
  }
}

pub spec fn Window.spans(self, allowed: ThrowSet) -> Bool {
  every throw: Throw {
    if has(allowed, throw) { @low <= throw <= @high }
  }
}

// Whether no throw is below the number of balls, or none is above it. Then every throw of a pattern
// is just that high.
pub fn Window.is_one_sided(self) -> Bool { @low == @balls or @high == @balls }
