// A pattern is a sequence of throws that can be repeated forever. It's written in siteswap
// notation, with a character for each throw, as in 531 or db97531.
import ./proofs/ways
import ./state { Limits, State, Throw, max_throw, played, state_at }

const symbols = "0123456789abcdefghijklmnopqrstuvwxyz"

pub type Pattern { pub readonly start: State, pub readonly throws: List<Throw> }
  // Every pattern can be juggled, and ends in the state that it began in.
  claim @throws.size > 0
  claim @start.after_all(@throws) == @start

// Positions count from 1, as a person would count them.
pub type ParseError = empty | not_a_throw(position: Int) | collision(first: Int, second: Int)

pub fn ParseError.message(self) -> Text {
  match self {
    :empty => "it has no throws"
    :not_a_throw(position) => "character {position} isn't a throw (0 to 9, or a to z for 10 to 35)"
    :collision(first, second) => "throws {first} and {second} would land on the same beat"
  }
}

// Makes a pattern of throws that are known to lead from the state back to itself.
pub fn Pattern.of_cycle(start: State, throws: [Throw]) -> Pattern {
  if throws.is_empty() or start.after_all(throws) != start { panic("the throws aren't a cycle") }
  Pattern { start, throws }
}

pub fn Pattern.parse(text: Str) -> Pattern {
  var throws = List<Throw>()
  for index, symbol in text.bytes {
    digit = symbol.to_digit(max_throw + 1) else fail ParseError.not_a_throw(index + 1)
    throws.push(Throw(digit))
  }

  if throws.is_empty() { fail ParseError.empty }

  // The pattern repeats, so two throws collide if they land on the same beat of any round.
  var landed_from = List<Int?>.filled(throws.size, none)
  for beat, throw in throws {
    edit earlier = landed_from[(beat + throw) % throws.size]
    if earlier is some(other) { fail ParseError.collision(other + 1, beat + 1) }
    earlier = beat
  }

  Pattern.of_cycle(state_after_many_rounds(throws), throws)
}

// Looks back from the end of a round, for the throws that haven't landed yet.
fn state_after_many_rounds(throws: [Throw]) -> State {
  require throws.size > 0

  var landings: u64 = 0
  for beats_ago in 1..=max_throw {
    beat = Int(throws[(-beats_ago).floor_mod(throws.size)]) - beats_ago
    if beat >= 0 { landings |= u64(1) << beat }
  }

  State { landings }
}

pub fn Pattern.period(self) -> Size { @throws.size }

pub fn Pattern.balls(self) -> Int { @start.balls() }

pub fn Pattern.height(self) -> Throw { @throws.max() else panic("a pattern has a throw") }

pub fn Pattern.text(self) -> Text { notation(@throws) }

// Whether it has the limits' balls, and no throw above their height. It may have avoided throws.
pub fn Pattern.fits(self, limits: Limits) -> Bool {
  claim result == (@balls() == limits.balls and every throw in @throws { throw <= limits.height })
  claim if result {
    every beat in 0..@period() { limits.has_state(@state_at(beat)) }
  } by {
    ways.a_cycle_stays_under(@start, @throws, limits.height)
  }

  @balls() == limits.balls and @height() <= limits.height
}

pub spec fn Pattern.state_at(self, beat: Int) -> State { state_at(@start, @throws, beat) }

// Returns the state before each throw.
pub fn Pattern.states(self) -> List<State> {
  claim result.size == @period()
  claim every beat, state in result { state == @state_at(beat) }

  var states = List<State>(), state = @start
  for beat, throw in @throws {
    invariant played(@start, @throws, beat) == state

    states.push(state)
    state = state.after(throw)
  }

  states
}

// Whether it passes through the plain pattern's state, and so needs no transition from that.
pub fn Pattern.is_ground(self) -> Bool { @states().has(State.ground(Throw(@balls()))) }

// Returns one round of the pattern that begins with the given beat.
pub fn Pattern.round_from(self, beat: Size) -> List<Throw> { @throws[beat..] + @throws[..beat] }

pub inline fn symbol_of(throw: Throw) -> u8 {
  claim result == digit(throw)

  symbols[throw]
}

pub spec fn digit(throw: Throw) -> u8 {
  if throw < 10 { '0' + throw } else { 'a' + throw - 10 }
}

pub spec fn written(throws: [Throw]) -> [u8] {
  claim result.size == throws.size
    and every beat, symbol in result { symbol == digit(throws[beat]) }

  throws.map(throw => digit(throw))
}

// The symbols are words of one size with nothing between them, and this one is these throws.
pub spec fn has_word(words: [u8], index: Int, throws: [Throw]) -> Bool {
  at = index * throws.size
  index >= 0 and at + throws.size <= words.size and words[at..at + throws.size] == written(throws)
}

pub fn notation(throws: [Throw]) -> Text {
  claim result.bytes == written(throws)

  var text = ""
  for throw in throws { text.push(symbol_of(throw)) }
  text
}
