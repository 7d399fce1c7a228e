// A juggler's state, and the throws that lead from one state to the next.
//
// The hands take turns, one on each beat. A throw is the number of beats until its ball is thrown
// again, and 0 is a beat with an empty hand.

// The notation has one character for a throw: 0 to 9, and then a to z.
pub const max_throw = 35

pub type Throw = u8 where it <= max_throw

// A set of throws, with bit t for the throw t.
pub type ThrowSet = u64 where it < 1 << (max_throw + 1)

pub type Landings = u64 where it < 1 << max_throw

// Bit i is set if a ball lands i beats from now. Bit 0 is the beat that's about to be played.
pub data State { landings: Landings }

// Whether the hands take turns, or throw together as pairs.stet explains. A move is what's thrown
// at one time: a single throw, or a pair.
pub table Timing | move_size: Size {
  usual          | 1
  synchronous    | 2
}

pub inline fn Timing.has_whole_moves(self, beats: Int) -> Bool { self is :usual or beats % 2 == 0 }

// When the move that has this beat's throw is made. Both of a pair's are made on its first beat.
pub fn Timing.move_start(self, beat: Int) -> Int { beat - beat.floor_mod(@move_size) }

pub type Hand = left | right

// The hand that has this beat of a synchronous pattern.
pub inline fn Hand.on(beat: Int) -> Hand {
  if beat % 2 == 0 { :left } else { :right }
}

// The part of the state graph that a search may use. Synchronous throws are avoided by their names.
pub data Limits { balls: Throw, height: Throw, avoided: ThrowSet = 0, timing: Timing = :usual }
  where balls <= height and (timing is :usual or height % 2 == 0)

pub const any_throw: ThrowSet = (1 << (max_throw + 1)) - 1

// The usual throws that are allowed. `Moves.of` has those of either timing.
pub fn Limits.allowed(self) -> ThrowSet {
  claim every throw in 0..64 {
    has(result, throw) == (throw <= @height and not has(@avoided, throw))
  } by bits

  ((u64(2) << Int(@height)) - 1) & ~@avoided
}

// Returns the number of ways to choose the balls' beats from those below the height.
pub fn Limits.state_count(self) -> Size {
  var count = 1
  for ball in 0..Int(@balls) { count = count * (Int(@height) - ball) / (ball + 1) }
  count
}

// Whether the state has these balls, and none of them is still to land at the height or above.
pub inline fn Limits.has_state(self, state: State) -> Bool {
  state.balls() == @balls and state.landings >> Int(@height) == 0
}

// Returns false only if no `period` allowed throws average the number of balls, as a pattern's do.
// If the throws all leave one remainder, as the even ones do, that decides their sum's remainder.
pub fn Limits.can_average(self, period: Size) -> Bool {
  claim every throws: List<Throw> {
    if throws.size == period
        and (every throw in throws { has(@allowed(), throw) })
        and throws.sum() == @balls * period {
      result
    }
  }

  allowed = @allowed()
  lowest = allowed.trailing_zeros()
  for step in 2..=second_lowest(allowed) - lowest {
    if (Int(@balls) - lowest) * period % step != 0 and are_spaced(allowed, lowest, step) {
      prove every throws: List<Throw> {
        if every throw in throws { has(allowed, throw) } {
          (throws.sum() - lowest * throws.size) % step == 0
        }
      } by {
        remainders_add_up(throws, lowest, step)
      }

      return false
    }
  }

  true
}

fn are_spaced(throws: ThrowSet, lowest: Int, step: Int) -> Bool {
  for throw in 0..=max_throw {
    if has(throws, throw) and (throw - lowest) % step != 0 { return false }
  }

  true
}

proof fn remainders_add_up(throws: [Throw], lowest: Int, step: Int) {
  require step >= 2, every throw in throws { (throw - lowest) % step == 0 }
  decreases throws.size
  claim (throws.sum() - lowest * throws.size) % step == 0

  if throws.size > 0 { remainders_add_up(throws[..throws.size - 1], lowest, step) }
}

// Returns 64 if there aren't two.
pub inline fn second_lowest(throws: ThrowSet) -> Int { (throws & (throws -% 1)).trailing_zeros() }

pub inline fn has(bits: u64, index: Int) -> Bool { 0 <= index < 64 and (bits >> index) & 1 == 1 }

// The state of the plain cascade or fountain, in which the balls land on the very next beats.
pub fn State.ground(balls: Throw) -> State { State { landings: (u64(1) << Int(balls)) - 1 } }

pub fn State.balls(self) -> Int { @landings.count_ones() }

pub fn State.lands_on(self, beat: Int) -> Bool { has(@landings, beat) }

// A ball that lands has to be thrown to a free beat, and an empty hand can only wait.
pub fn State.can_throw(self, throw: Throw) -> Bool {
  if @lands_on(0) { not @lands_on(throw) } else { throw == 0 }
}

// Returns every throw that can be made now.
pub inline fn State.throws(self) -> ThrowSet {
  claim every throw in 0..36 { has(result, throw) == @can_throw(Throw(throw)) } by bits

  if @landings & 1 == 1 { ~@landings & any_throw } else { 1 }
}

// Returns the state one beat later.
pub inline fn State.after(self, throw: Throw) -> State {
  require @can_throw(throw)

  // The thrown ball joins the schedule, and every other one comes a beat closer.
  claim every beat in 1..64 {
    result.lands_on(beat - 1) == (@lands_on(beat) or beat == throw)
  } by bits

  // No ball appears or vanishes, as one would if two landed on the same beat.
  claim result.balls() == @balls() by bits

  State { landings: (@landings | (u64(1) << Int(throw))) >> 1 }
}

// Returns the state one beat earlier, given the throw that led to this one.
pub fn State.before(self, throw: Throw) -> State {
  claim if throw == 0 or @lands_on(throw - 1) {
    result.can_throw(throw) and result.after(throw) == self
  } by bits

  if throw == 0 { return State { landings: @landings << 1 } }
  State { landings: ((@landings << 1) ^ (u64(1) << Int(throw))) | 1 }
}

pub proof fn before_undoes_after(state: State, throw: Throw) {
  require state.can_throw(throw)
  claim state.after(throw).before(throw) == state by bits
}

// Returns the state after all of the throws, or none if one of them can't be made.
pub fn State.after_all(self, throws: [Throw]) -> State? {
  claim result == played(self, throws, throws.size)
  claim if result is some(end) { end.balls() == @balls() }

  // So if `can_become` is false for some number of beats, no sequence of that length gets there.
  claim if result is some(end) { @can_become(end, throws.size) }

  var state = self
  for beat, throw in throws {
    invariant state.balls() == @balls() and @can_become(state, beat)
    invariant played(self, throws, beat) == state

    if not state.can_throw(throw) {
      proof a_bad_throw_is_final(self, throws, beat + 1, throws.size)
      return none
    }

    prove @can_become(state.after(throw), beat + 1) by bits
    state = state.after(throw)
  }

  state
}

// The state after the first `beats` throws. It keeps `after_all` from refusing good throws, which
// would make the claims about transitions empty.
pub spec fn played(start: State, throws: [Throw], beats: Int) -> State? {
  if beats <= 0 or beats > throws.size { return start }
  state = try played(start, throws, beats - 1)
  if state.can_throw(throws[beats - 1]) { state.after(throws[beats - 1]) } else { none }
}

// The state before that beat's throw.
pub spec fn state_at(start: State, throws: [Throw], beat: Int) -> State {
  played(start, throws, beat) else start
}

proof fn a_bad_throw_is_final(start: State, throws: [Throw], beats: Int, later: Int) {
  require 0 <= beats <= later <= throws.size, played(start, throws, beats) is none
  claim played(start, throws, later) is none

  if later > beats { a_bad_throw_is_final(start, throws, beats, later - 1) }
}

// The throws are all allowed, and can be juggled from the start, and finish in that state.
pub spec fn leads(allowed: ThrowSet, start: State, throws: [Throw], end: State) -> Bool {
  opaque

  played(start, throws, throws.size) == end and every throw in throws { has(allowed, throw) }
}

// Whether every ball that stays in the air for that many beats lands where the goal has one. The
// others are caught in time, and can be thrown wherever the goal needs them.
pub inline fn State.can_become(self, goal: State, beats: Size) -> Bool {
  beats >= max_throw or (@landings >> beats) & ~goal.landings == 0
}

// Returns the throws after which the goal can still be reached, `beats` beats from now.
pub inline fn State.throws_toward(self, goal: State, beats: Size) -> ThrowSet {
  claim every throw in 0..36 {
    if has(result, throw) { @can_throw(Throw(throw)) }
  } by bits

  if beats > max_throw { return @throws() }
  caught_in_time = (u64(1) << beats) - 1
  @throws() & (caught_in_time | (goal.landings <<% beats))
}

// The searches try only `throws_toward`, so it must leave out just the throws that are hopeless.
pub proof fn only_hopeless_throws_are_skipped(from: State, goal: State, beats: Size, throw: Throw) {
  require beats >= 1, from.can_become(goal, beats), from.can_throw(throw)
  claim has(from.throws_toward(goal, beats), throw)
    == from.after(throw).can_become(goal, beats - 1) by bits
}

// Draws the next beats, with an x where a ball lands, as in xx-x-.
pub fn State.text(self, beats: Throw) -> Text {
  var text = ""
  for beat in 0..Int(beats) {
    text.push(if @lands_on(beat) { 'x' } else { '-' })
  }

  text
}

// Calls visit with each throw in the set, from the lowest up.
pub inline fn each_throw(throws: ThrowSet, visit: fn(Throw)) {
  var left = throws
  while left != 0 {
    visit(Throw(left.trailing_zeros()))
    left &= left - 1
  }
}
