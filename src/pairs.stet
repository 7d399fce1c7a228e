// Synchronous throws, which are made in pairs and written as (left,right).
//
// A pair takes two beats, so the left hand can have the first of them in a state and the right hand
// the second. Then a pair is just two usual throws, and all that's known of states still holds. A 4
// is a 4 from either hand, and a 4x is a 5 from the left hand but a 3 from the right.
import ./pattern { symbol_of }
import ./state { Hand, Limits, State, Throw, ThrowSet, max_throw }

// A throw as it's written, whichever hand makes it. It's the height, plus 1 if there's an x. So
// names are in the order that throws are compared in.
pub type Name = Throw

// The left hand's beats in a state, or the names that have no x.
pub const even_bits: u64 = 0x5555_5555_5555_5555

pub inline fn crosses(name: Name) -> Bool { name % 2 == 1 }

pub inline fn height_of(name: Name) -> Throw { name - name % 2 }

pub inline fn throw_of(name: Name, hand: Hand) -> Throw {
  if hand is :right and crosses(name) { name - 2 } else { name }
}

pub inline fn name_of(throw: Throw, hand: Hand) -> Name {
  if hand is :right and crosses(throw) { throw + 2 } else { throw }
}

// The names of these throws, when that hand makes them.
pub inline fn names_in(throws: ThrowSet, hand: Hand) -> u64 {
  if hand is :left { throws } else { (throws & even_bits) | ((throws & ~even_bits) << 2) }
}

// There's no 0x, whose name would be 1.
pub fn allowed_names(limits: Limits) -> ThrowSet {
  require limits.timing is :synchronous

  ((u64(4) << Int(limits.height)) - 1) & ~limits.avoided & ~0b10
}

pub fn throws_of(names: [Name]) -> List<Throw> {
  List.filled_by(names.size, beat => throw_of(names[beat], Hand.on(beat)))
}

pub fn names_of(throws: [Throw]) -> List<Name> {
  List.filled_by(throws.size, beat => name_of(throws[beat], Hand.on(beat)))
}

// Whether the throws make whole pairs that can be written, with no 0x and nothing above y.
pub fn are_pairs(throws: [Throw]) -> Bool {
  for beat, throw in throws {
    if throw == if Hand.on(beat) is :left { 1 } else { max_throw } { return false }
  }

  throws.size % 2 == 0
}

pub fn mirror_image(names: [Name]) -> List<Name> {
  List.filled_by(names.size, beat => names[beat ^ 1])
}

// Orders states by beats alone. It has a digit in base 4 for each pair, which counts its landings.
pub inline fn rank(state: State) -> u64 {
  (state.landings & even_bits) + ((state.landings >> 1) & even_bits)
}

pub fn notation(throws: [Throw]) -> Text {
  var text = ""
  for beat, throw in throws {
    hand = Hand.on(beat)
    name = name_of(throw, hand)
    text.push(if hand is :left { '(' } else { ',' })
    text.push(symbol_of(height_of(name)))
    if crosses(name) { text.push('x') }
    if hand is :right { text.push(')') }
  }

  text
}

// Reads the pairs of a text such as (4,2x)*, which may not be a pattern.
pub fn read(text: Str) -> List<Throw> {
  symbols = text.bytes.lower_ascii()
  written = symbols.strip_suffix("*") else symbols[..]
  var names = List<Name>(), at = 0
  while at < written.size {
    pair = names.size / 2 + 1
    for mark in "(,".bytes {
      if written.get(at) != mark { fail pattern.ParseError.not_a_pair(pair) }
      height =
        written.get(at + 1)?.to_digit(max_throw + 1) else fail pattern.ParseError.not_a_pair(pair)
      has_x = written.get(at + 2) == 'x'
      if height % 2 == 1 { fail pattern.ParseError.odd_throw(pair) }
      if height == 0 and has_x { fail pattern.ParseError.crossing_zero(pair) }
      names.push(Name(Int(height) + Int(has_x)))
      at += 2 + Int(has_x)
    }

    if written.get(at) != ')' { fail pattern.ParseError.not_a_pair(pair) }
    at += 1
  }

  throws_of(if written.size < symbols.size { names + mirror_image(names) } else { names })
}
