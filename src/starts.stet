// Finds the states that a pattern of some period can be read from.
//
// This never looks at the other states, of which there may be billions. A ball that lands `period`
// or more beats from now was also in the air a round ago. So in each lane of beats (lane, lane +
// period, and so on), the balls take the earliest ones, and all that's left to choose is how many
// balls each lane has.
part proofs/starts

import ./proofs/bits
import ./state { Landings, Limits, State, has, max_throw }
import ./window { Window }

// The state can come back after `period` beats. And a cycle's lowest state has a ball on beat 0,
// or else the state after it would be lower.
pub spec fn is_start(state: State, limits: Limits, period: Size) -> Bool {
  Window.of(limits).has(state)
    and state.can_become(state, period)
    and (state.lands_on(0) or limits.balls == 0)
}

// A state that's partly chosen. The open beats are undecided, and `beat` is the next of them.
type Partial { landings: Landings, open: Landings, beat: Size }

// From one beat of a lane to the next. In any longer period, each lane still has just one beat.
type Stride = Int where 1 <= it <= max_throw

type Lanes { balls: Size, stride: Stride, first: u64 }
  claim @first == (@first <<% @stride) | 1

// Every start has the required landings, which are those before the lowest throw.
pub type Starts { lanes: Lanes, required: Landings, stack: List<Partial> }
  claim every partial in @stack { partial.is_in_lanes(@lanes) }

// How many more times `next` will return the state.
pub spec fn Starts.times_to_come(self, state: State) -> Int {
  claim result >= 0

  if @required & ~state.landings != 0 { return 0 }
  @stack.count(partial => partial.covers(state, @lanes))
}

pub fn Starts.new(limits: Limits, period: Size) -> Starts {
  require period >= 1

  // Each start comes once, and nothing else does.
  claim every state: State {
    result.times_to_come(state) == Int(is_start(state, limits, period))
  }

  stride = min(period, max_throw)
  var first: u64 = 1
  while first != (first <<% stride) | 1 { first = (first <<% stride) | 1 }
  lanes = Lanes { balls: limits.balls, stride, first }
  window = Window.of(limits)
  required = State.ground(window.low).landings
  all = if limits.balls == 0 {
    Partial { landings: 0, open: 0, beat: 0 }
  } else {
    Partial { landings: 0, open: (u64(1) << Int(window.high)) - 1, beat: 0 }.with_ball(lanes)
  }

  proof the_first_is_in_lanes(all, lanes, window)
  prove every state: State {
    (all.covers(state, lanes) and required & ~state.landings == 0)
      == is_start(state, limits, period)
  } by {
    the_first_covers_every_start(all, lanes, limits, period, state)
  }

  Starts { lanes, required, stack: [all] }
}

// The order decides which of two patterns that tie is listed first. The earlier lanes change the
// slowest, and each has 1 ball, then 2 and so on, and last of all none.
pub fn Starts.next(edit self) -> State? {
  claim every state: State {
    @times_to_come(state) == (old self).times_to_come(state) - Int(result == state)
  }

  claim if result is none {
    every state: State { @times_to_come(state) == 0 }
  }

  while @stack.pop() is some(partial) {
    invariant every state: State { @times_to_come(state) == (old self).times_to_come(state) }

    proof what_a_partial_covers(partial, @lanes)
    if not partial.has_room_for(@required, @lanes) { continue }
    balls_left = @lanes.balls - partial.landings.count_ones()
    if balls_left == 0 { return State { landings: partial.landings } }
    if balls_left > partial.open.count_ones() { continue }

    (fuller, closed) = (partial.with_ball(@lanes), partial.with_lane_closed(@lanes))
    is_lane_empty = partial.beat < @lanes.stride
    @stack.push(if is_lane_empty { closed } else { fuller })
    @stack.push(if is_lane_empty { fuller } else { closed })
  }

  none
}

// Returns a number that's lower for a start that `next` returns sooner. It has a bit for each beat,
// lane by lane, which is 0 for the choice that's tried first.
pub fn place_of(start: State, period: Size) -> Int {
  var place = 0
  for lane in 0..min(period, max_throw) {
    for beat in lane..max_throw by period {
      place = 2 * place + Int(start.lands_on(beat) != (beat == lane))
    }
  }

  place
}

// Whether it has those landings, or has the beats and the balls left for them.
inline fn Partial.has_room_for(self, required: Landings, lanes: Lanes) -> Bool {
  claim every state: State {
    if @covers(state, lanes) and required & ~state.landings == 0 { result }
  }

  claim if result and @landings.count_ones() == lanes.balls { required & ~@landings == 0 }

  required & ~(@landings | @open) == 0 and (@landings | required).count_ones() <= lanes.balls
}

inline fn Partial.with_ball(self, lanes: Lanes) -> Partial {
  open = @open & ~(u64(1) << @beat)
  beat = if has(open, @beat + lanes.stride) { @beat + lanes.stride } else { open.trailing_zeros() }
  Partial { landings: @landings | (u64(1) << @beat), open, beat }
}

inline fn Partial.with_lane_closed(self, lanes: Lanes) -> Partial {
  open = @open & ~(lanes.first <<% @beat)
  Partial { landings: @landings, open, beat: open.trailing_zeros() }
}
