// Synchronous throws, which are made in pairs and written as (left,right).
//
// A pair takes two beats, so the left hand can have the first of them in a state and the right hand
// the second. Then a pair is just two usual throws, and all that's known of states still holds. A 4
// is a 4 from either hand, and a 4x is a 5 from the left hand but a 3 from the right.
//
// So a crossing throw has three numbers: its height, its name, and the usual throw that it's kept
// as. This module does all of the arithmetic between them.
import ./pattern { symbol_of }
import ./state { Hand, Limits, State, Throw, ThrowSet, any_throw, has, max_throw }

// A throw as it's written, whichever hand makes it. It's the height, plus 1 if there's an x. So
// names are in the order that throws are compared in.
pub type Name = Throw

// A set of names, with bit n for the name n.
pub type Names = ThrowSet

// The left hand's beats in a state, or the names that have no x.
const even_bits: u64 = 0x5555_5555_5555_5555

fn name_for(height: Throw, has_x: Bool) -> Name { Name(Int(height) + Int(has_x)) }

pub inline fn crosses(name: Name) -> Bool { name % 2 == 1 }

pub inline fn height_of(name: Name) -> Throw { name - name % 2 }

// What some heights add up to, given the sum of their names and how many of them cross.
pub inline fn sum_of_heights(sum_of_names: Int, crossings: Int) -> Int { sum_of_names - crossings }

pub inline fn throw_of(name: Name, hand: Hand) -> Throw {
  if hand is :right and crosses(name) { name - 2 } else { name }
}

pub inline fn name_of(throw: Throw, hand: Hand) -> Name {
  if hand is :right and crosses(throw) { throw + 2 } else { throw }
}

// The names of these throws, when that hand makes them.
pub inline fn names_in(throws: ThrowSet, hand: Hand) -> u64 {
  if hand is :left { throws } else { (throws & even_bits) | ((throws & ~even_bits) << 2) }
}

// The throws that have these names, when that hand makes them.
pub inline fn throws_in(names: Names, hand: Hand) -> ThrowSet {
  if hand is :left { names } else { (names & even_bits) | ((names & ~even_bits) >> 2) }
}

pub inline fn heights_in(names: Names) -> ThrowSet { (names | (names >> 1)) & even_bits }

// Those of the names that are no higher than an even height.
pub inline fn no_higher_than(names: Names, height: Int) -> Names {
  names & ((u64(4) << height) - 1)
}

// Whether the names have both the plain throw and the crossing one of that height.
pub fn have_both(names: Names, height: Throw) -> Bool {
  height % 2 == 0 and has(names, name_for(height, false)) and has(names, name_for(height, true))
}

// There's no 0x, whose name would be 1.
pub fn allowed_names(limits: Limits) -> Names {
  require limits.timing is :synchronous

  no_higher_than(any_throw & ~limits.avoided & ~0b10, limits.height)
}

// Returns the names in a row of characters such as 22x4, each of which was read as a usual throw.
// An x only counts straight after an even throw above 0, and odd throws have no names.
pub fn names_among(symbols: [Throw]) -> Names {
  var names: Names = 0
  for at, height in symbols {
    if height % 2 == 1 { continue }
    has_x = height > 0 and symbols.get(at + 1) is some(next) and symbol_of(next) == 'x'
    names |= u64(1) << Int(name_for(height, has_x))
  }

  names
}

pub fn throws_of(names: [Name]) -> List<Throw> {
  List.filled_by(names.size, beat => throw_of(names[beat], Hand.on(beat)))
}

pub fn names_of(throws: [Throw]) -> List<Name> {
  List.filled_by(throws.size, beat => name_of(throws[beat], Hand.on(beat)))
}

// Whether the throws make whole pairs that can be written, with no 0x and nothing above y.
pub fn are_pairs(throws: [Throw]) -> Bool {
  for beat, throw in throws {
    if throw == if Hand.on(beat) is :left { 1 } else { max_throw } { return false }
  }

  throws.size % 2 == 0
}

pub fn mirror_image(names: [Name]) -> List<Name> {
  List.filled_by(names.size, beat => names[beat ^ 1])
}

// Orders states by beats alone. It has a digit in base 4 for each pair, which counts its landings.
pub inline fn rank(state: State) -> u64 {
  (state.landings & even_bits) + ((state.landings >> 1) & even_bits)
}

pub fn notation(throws: [Throw]) -> Text {
  var text = ""
  for beat, throw in throws {
    hand = Hand.on(beat)
    name = name_of(throw, hand)
    text.push(if hand is :left { '(' } else { ',' })
    text.push(symbol_of(height_of(name)))
    if crosses(name) { text.push('x') }
    if hand is :right { text.push(')') }
  }

  text
}

// Reads the pairs of a text such as (4,2x)*, which may not be a pattern.
pub fn read(text: Str) -> List<Throw> {
  symbols = text.bytes.lower_ascii()
  written = symbols.strip_suffix("*") else symbols[..]
  var names = List<Name>(), at = 0
  while at < written.size {
    pair = names.size / 2 + 1
    for mark in "(,".bytes {
      if written.get(at) != mark { fail pattern.ParseError.not_a_pair(pair) }
      height =
        written.get(at + 1)?.to_digit(max_throw + 1) else fail pattern.ParseError.not_a_pair(pair)
      has_x = written.get(at + 2) == 'x'
      if height % 2 == 1 { fail pattern.ParseError.odd_throw(pair) }
      if height == 0 and has_x { fail pattern.ParseError.crossing_zero(pair) }
      names.push(name_for(Throw(height), has_x))
      at += 2 + Int(has_x)
    }

    if written.get(at) != ')' { fail pattern.ParseError.not_a_pair(pair) }
    at += 1
  }

  throws_of(if written.size < symbols.size { names + mirror_image(names) } else { names })
}
