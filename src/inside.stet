// Numbers the states that are inside a window as 0, 1, 2 and so on, with no gaps.
import ./numbering { Numbering, every_state_has_its_own_number }
import ./proofs/bits
import ./state { State }
import ./window { Window }

// The states differ only in the window's own beats, so it's those that are numbered.
pub type Inside { pub readonly window: Window, numbering: Numbering }
  claim @numbering.balls == @window.balls - @window.low
    and @numbering.height == @window.high - @window.low

pub fn Inside.new(window: Window) -> Inside {
  claim result.window == window

  Inside { window, numbering: Numbering.new(window.balls - window.low, window.high - window.low) }
}

pub fn Inside.size(self) -> Size { @numbering.size }

inline fn Inside.window_beats(self, state: State) -> State {
  State { landings: state.landings >> Int(@window.low) }
}

pub spec fn Inside.number(self, state: State) -> Int { @numbering.number(@window_beats(state)) }

pub inline fn Inside.number_of(self, state: State) -> Int {
  claim result == @number(state)

  @numbering.number_of(@window_beats(state))
}

pub fn Inside.state_at(self, number: Size) -> State {
  require number < @size()
  claim @window.has(result) and @number(result) == number

  (low, high) = (Int(@window.low), Int(@window.high))
  beats = @numbering.state_at(number).landings
  landings = (beats <<% low) | State.ground(@window.low).landings
  prove landings >> low == beats and landings >> high == 0 by bits
  proof bits.count_past_low_ones(landings, low)
  prove not @window.has_early_gap(State { landings }) by bits
  State { landings }
}

pub proof fn each_has_its_own_number(inside: Inside, state: State, other: State) {
  require inside.window.has(state), inside.window.has(other)
  claim 0 <= inside.number(state) < inside.size()
  claim (inside.number(state) == inside.number(other)) == (state == other)

  is_covered(inside, state)
  is_covered(inside, other)
  every_state_has_its_own_number(
    inside.numbering,
    inside.window_beats(state),
    inside.window_beats(other),
  )
}

proof fn is_covered(inside: Inside, state: State) {
  require inside.window.has(state)

  spec low = Int(inside.window.low)
  spec beats = inside.window_beats(state).landings
  claim inside.numbering.covers(inside.window_beats(state))
  claim state.landings == (beats <<% low) | ((u64(1) << low) - 1) by bits

  prove ~state.landings & ((u64(1) << low) - 1) == 0 by bits
  prove beats >> (inside.window.high - low) == 0 by bits
  bits.count_past_low_ones(state.landings, low)
}
