// A pattern is a sequence of throws that can be repeated forever. It's written in siteswap
// notation, with a character for each throw, as in 531 or db97531, or else in pairs, as in (4,2x).
import ./pairs
import ./proofs/ways
import ./state { Hand, Limits, State, Throw, Timing, max_throw, played, state_at }

const symbols = "0123456789abcdefghijklmnopqrstuvwxyz"

pub type Pattern {
  pub readonly start: State,
  pub readonly throws: List<Throw>,
  pub readonly timing: Timing,
}
  // Every pattern can be juggled, and ends in the state that it began in.
  claim @throws.size > 0
  claim @start.after_all(@throws) == @start
  claim @timing is :usual or pairs.are_pairs(@throws)

// Positions count from 1, as a person would count them.
pub type ParseError =
  | empty
  | not_a_throw(position: Int)
  | collision(first: Int, second: Int)
  | not_a_pair(pair: Int)
  | odd_throw(pair: Int)
  | crossing_zero(pair: Int)
  | collision_in_a_hand(first: Int, second: Int)

pub fn ParseError.message(self) -> Text {
  match self {
    :empty => "it has no throws"
    :not_a_throw(position) => "character {position} isn't a throw (0 to 9, or a to z for 10 to 35)"
    :collision(first, second) => "throws {first} and {second} would land on the same beat"
    :not_a_pair(pair) => "pair {pair} isn't written as (left,right)"
    :odd_throw(pair) => "pair {pair} has an odd throw, but synchronous throws are even"
    :crossing_zero(pair) => "pair {pair} has 0x, but an empty hand has nothing to throw across"
    :collision_in_a_hand(first, second) =>
      "throws {first} and {second} would land in the same hand on the same beat"
  }
}

// Makes a pattern of throws that are known to lead from the state back to itself.
pub fn Pattern.of_cycle(start: State, throws: [Throw], timing: Timing = :usual) -> Pattern {
  if throws.is_empty() or start.after_all(throws) != start { panic("the throws aren't a cycle") }
  if timing is :synchronous and not pairs.are_pairs(throws) { panic("the throws aren't pairs") }
  Pattern { start, throws, timing }
}

pub fn Pattern.parse(text: Str) -> Pattern {
  if text.starts_with("(") { return Pattern.of_throws(pairs.read(text), :synchronous) }

  var throws = List<Throw>()
  for index, symbol in text.bytes {
    digit = symbol.to_digit(max_throw + 1) else fail ParseError.not_a_throw(index + 1)
    throws.push(Throw(digit))
  }

  Pattern.of_throws(throws, :usual)
}

fn Pattern.of_throws(throws: [Throw], timing: Timing) -> Pattern {
  if throws.is_empty() { fail ParseError.empty }

  // The pattern repeats, so two throws collide if they land on the same beat of any round.
  var landed_from = List<Int?>.filled(throws.size, none)
  for beat, throw in throws {
    edit earlier = landed_from[(beat + throw) % throws.size]
    if earlier is some(other) {
      fail match timing {
        :usual => ParseError.collision(other + 1, beat + 1)
        :synchronous => ParseError.collision_in_a_hand(other + 1, beat + 1)
      }
    }

    earlier = beat
  }

  Pattern.of_cycle(state_after_many_rounds(throws), throws, timing)
}

// Looks back from the end of a round, for the throws that haven't landed yet.
pub fn state_after_many_rounds(throws: [Throw]) -> State {
  require throws.size > 0

  var landings: u64 = 0
  for beats_ago in 1..=max_throw {
    beat = Int(throws[(-beats_ago).floor_mod(throws.size)]) - beats_ago
    if beat >= 0 { landings |= u64(1) << beat }
  }

  State { landings }
}

pub fn Pattern.period(self) -> Size { @throws.size }

pub fn Pattern.balls(self) -> Int { @start.balls() }

pub fn Pattern.height(self) -> Throw {
  var highest: Throw = 0
  for beat, throw in @throws { highest = max(highest, height_of(throw, beat, @timing)) }
  highest
}

pub fn Pattern.text(self) -> Text { notation_for(@throws, @timing) }

// Whether it has the limits' timing and balls, and no throw above their height. It may have avoided
// throws.
pub fn Pattern.fits(self, limits: Limits) -> Bool {
  claim result
    == (@timing == limits.timing
      and @balls() == limits.balls
      and every beat, throw in @throws { height_of(throw, beat, @timing) <= limits.height })
  claim if result {
    every beat in 0..@period() {
      if @has_move_on(beat) { limits.has_state(@state_at(beat)) }
    }
  } by {
    if @timing is :usual {
      ways.a_cycle_stays_under(@start, @throws, limits.height)
    } else {
      ways.a_cycle_of_pairs_stays_under(@start, @throws, limits.height)
    }
  }

  @timing == limits.timing and @balls() == limits.balls and @height() <= limits.height
}

// Whether a move begins on the beat, which it doesn't in the middle of a pair.
pub spec fn Pattern.has_move_on(self, beat: Int) -> Bool {
  0 <= beat < @period() and @timing.has_whole_moves(beat)
}

pub spec fn Pattern.state_at(self, beat: Int) -> State { state_at(@start, @throws, beat) }

// Returns the state before each throw.
pub fn Pattern.states(self) -> List<State> {
  claim result.size == @period()
  claim every beat, state in result { state == @state_at(beat) }

  var states = List<State>(), state = @start
  for beat, throw in @throws {
    invariant played(@start, @throws, beat) == state

    states.push(state)
    state = state.after(throw)
  }

  states
}

// Returns the state before each move.
pub fn Pattern.states_before_moves(self) -> List<State> {
  claim result.size * @timing.move_size == @period()
  claim every move, state in result { state == @state_at(move * @timing.move_size) }
  claim every beat in 0..@period() {
    if @has_move_on(beat) { result[beat / @timing.move_size] == @state_at(beat) }
  }

  states = @states()
  List.filled_by(@period() / @timing.move_size, move => states[move * @timing.move_size])
}

// Whether it passes through the plain pattern's state, and so needs no transition from that.
pub fn Pattern.is_ground(self) -> Bool {
  ground = State.ground(Throw(@balls()))
  match @timing {
    :usual => @states().has(ground)
    :synchronous => @states_before_moves().any(state => pairs.rank(state) == pairs.rank(ground))
  }
}

// Returns one round of the pattern that begins with the given beat.
pub fn Pattern.round_from(self, beat: Size) -> List<Throw> { @throws[beat..] + @throws[..beat] }

// The number that's written for the throw, on this beat of a pattern.
pub inline fn height_of(throw: Throw, beat: Int, timing: Timing) -> Throw {
  match timing {
    :usual => throw
    :synchronous => pairs.height_of(pairs.name_of(throw, Hand.on(beat)))
  }
}

pub fn notation_for(throws: [Throw], timing: Timing) -> Text {
  match timing {
    :usual => notation(throws)
    :synchronous => pairs.notation(throws)
  }
}

pub inline fn symbol_of(throw: Throw) -> u8 {
  claim result == digit(throw)

  symbols[throw]
}

pub spec fn digit(throw: Throw) -> u8 {
  if throw < 10 { '0' + throw } else { 'a' + throw - 10 }
}

pub spec fn written(throws: [Throw]) -> [u8] {
  claim result.size == throws.size
    and every beat, symbol in result { symbol == digit(throws[beat]) }

  throws.map(throw => digit(throw))
}

// The symbols are words of one size with nothing between them, and this one is these throws.
pub spec fn has_word(words: [u8], index: Int, throws: [Throw]) -> Bool {
  at = index * throws.size
  index >= 0 and at + throws.size <= words.size and words[at..at + throws.size] == written(throws)
}

pub fn notation(throws: [Throw]) -> Text {
  claim result.bytes == written(throws)

  var text = ""
  for throw in throws { text.push(symbol_of(throw)) }
  text
}
