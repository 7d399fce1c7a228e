// What the lowest and the highest allowed throws say about every pattern, whatever its period.
part proofs/window

import ./pairs
import ./proofs/bits
import ./proofs/ways
import ./state { Limits, State, Throw, ThrowSet, has, leads, played, state_at }

// No allowed throw is below `low` or above `high`. A pattern's throws average its number of balls,
// so the window is stretched to take that in.
//
// A pattern's states can differ only between those beats. No throw could fill a gap before `low`,
// so it would come closer until the hand was empty. And no throw lands after `high`.
pub data Window { balls: Throw, low: Throw, high: Throw } where low <= balls <= high

pub fn Window.of(limits: Limits) -> Window {
  claim result.balls == limits.balls and result.high <= limits.height
  claim if limits.timing is :usual { result.spans(limits.allowed()) }

  heights = match limits.timing {
    :usual => limits.allowed()
    :synchronous => pairs.heights_in(pairs.allowed_names(limits))
  }

  all = heights | (u64(1) << Int(limits.balls))
  Window { balls: limits.balls, low: Throw(all.trailing_zeros()), high: Throw(all.bit_width() - 1) }
}

pub spec fn Window.spans(self, allowed: ThrowSet) -> Bool {
  every throw: Throw {
    if has(allowed, throw) { @low <= throw <= @high }
  }
}

// Whether a pattern could be in this state.
pub inline fn Window.has(self, state: State) -> Bool {
  state.balls() == @balls and not @has_early_gap(state) and state.landings >> Int(@high) == 0
}

pub inline fn Window.has_early_gap(self, state: State) -> Bool { first_gap(state) < @low }

pub inline fn first_gap(state: State) -> Int { (~state.landings).trailing_zeros() }

pub fn Window.state_count(self) -> Size {
  Limits { balls: @balls - @low, height: @high - @low }.state_count()
}

// Whether no throw is below the number of balls, or none is above it. Then every throw of a pattern
// is just that high.
pub fn Window.is_one_sided(self) -> Bool { @low == @balls or @high == @balls }

pub fn Window.edges(self) -> ThrowSet { (u64(1) << Int(@low)) | (u64(1) << Int(@high)) }
