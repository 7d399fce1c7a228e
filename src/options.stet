// The command line.
import cli
import ./pairs
import ./pattern
import ./query { Period }
import ./routine { Rounds }
import ./state { Throw, ThrowSet, Timing, max_throw }

// Invents juggling patterns. A throw is the number of beats until its ball is thrown again, written
// as 0 to 9 and then a to z. A synchronous pattern is in pairs, such as (4,2x)(2x,4).
pub type Command =
  // list patterns with no throw above HEIGHT, best first
  | find(balls: Number, height: Number, Find)
  // print the shortest transition from each pattern into the next
  | link(from: Text, to: Patterns, Link, Practice)
  // animate the patterns in turn, with the transitions between them
  | show(patterns: Patterns, Link)
  // count the states by their distance from the ground state
  | map(balls: Number, height: Number, Survey)

// A number of balls, or a height. No pattern has more balls than its highest throw.
pub type Number = Int where 0 <= it <= max_throw

pub data Find {
  sync: Bool,  // synchronous patterns, in which both hands throw at once
  period: Periods = Periods { shortest: 1, longest: 5 },  // how many throws, such as 4 or 3-7
  avoid: List<Avoided>,  // throws to do without, such as 012
  prime: Bool,  // only those that never repeat a state
  top: Count?,  // only the best N
  unranked: Bool,  // print each as it's found, and keep none in memory
  show: Bool,  // then animate the list, which has the best 5 unless there's a --top
} where not (unranked and (show or top is not none)), "--unranked can't go with --top or --show"

pub type Count = Int where it >= 1

pub type Patterns = List<Text> where it.size > 0

pub data Link {
  height: Number?,       // the highest throw, if it's above the patterns' own
  avoid: List<Avoided>,  // throws to keep out of the transitions, such as 012
}

pub data Practice {
  routine: Rounds?,  // go back to the first, then print it all on one line, with N rounds of each
}

pub data Survey {
  avoid: List<Avoided>,  // throws to do without, such as 012
}

pub Command is cli.Cli

pub Find is cli.Cli {
  period as "-p --period N", avoid as "--avoid THROWS", top as "--top N"
}

pub Link is cli.Cli { height as "--height N", avoid as "--avoid THROWS" }
pub Practice is cli.Cli { routine as "--routine N" }
pub Survey is cli.Cli { avoid as "--avoid THROWS" }

pub data Periods { shortest: Period, longest: Period } where shortest <= longest

pub Periods is Shown, FromText {
  misfit = "must be a number from 1 up, or a range such as 3-7"

  fn text(self) -> Text { "{@shortest}-{@longest}" }

  fn read(text: Str) -> Periods? {
    (first, last) = text.cut('-')
    shortest = try Period.of(try first.parse_digits(10))
    longest = try Period.of(try (last else first).parse_digits(10))
    if shortest <= longest { Periods { shortest, longest } } else { none }
  }
}

// The characters of one --avoid, each read as a usual throw.
pub type Avoided { symbols: List<Throw> }

// Synchronous throws are given by their names.
pub fn all_avoided(options: [Avoided], timing: Timing) -> ThrowSet {
  var avoided: ThrowSet = 0
  for Avoided { symbols } in options {
    match timing {
      :usual => for throw in symbols { avoided |= u64(1) << Int(throw) }
      :synchronous => avoided |= pairs.names_among(symbols)
    }
  }

  avoided
}

pub Avoided is Shown, FromText {
  misfit = "must be throws with nothing between them, such as 012"

  fn text(self) -> Text { pattern.notation(@symbols) }

  fn read(text: Str) -> Avoided? {
    var symbols = List<Throw>()
    for symbol in text.bytes { symbols.push(Throw(try symbol.to_digit(max_throw + 1))) }
    Avoided { symbols }
  }
}
