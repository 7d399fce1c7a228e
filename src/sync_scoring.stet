// Scores synchronous patterns, and says whether one that's only begun can still be finished.
import ./cycles { Period }
import ./pairs { Name, crosses, height_of }
import ./pattern { Pattern }
import ./scoring { ceiling_cost }
import ./state { Limits, Throw, ThrowSet }

// What the score needs to know about some throws. It counts them by their names, as if they were
// usual throws, and so takes a crossing throw for one higher than it is.
pub data Tally { names: scoring.Tally = scoring.Tally {}, crossings: Size = 0 }

pub inline fn Tally.plus(self, name: Name) -> Tally {
  Tally { names: @names.plus(name), crossings: @crossings + Int(crosses(name)) }
}

// The score of a pattern with just these throws.
pub inline fn Tally.score(self, balls: Int, period: Size) -> Int {
  @names.score(balls, period) + ceiling_cost * (@names.highest() % 2)
}

pub fn score(pattern: Pattern) -> Int {
  var tally = Tally {}
  for name in pairs.names_of(pattern.throws) { tally = tally.plus(name) }
  tally.score(pattern.balls(), pattern.period())
}

// The patterns that a search is after. The allowed throws are given by their names.
pub data Target { balls: Throw, period: Period, allowed: ThrowSet }

pub fn Target.new(limits: Limits, period: Period) -> Target {
  Target { balls: limits.balls, period, allowed: pairs.allowed_names(limits) }
}

// Returns false only if no pattern that has these throws, and `beats_left` more, meets the target.
pub fn Tally.may_meet(self, target: Target, beats_left: Size) -> Bool {
  finish = Finish {
    choices: target.allowed,
    count: beats_left,
    sum: Int(target.balls) * target.period - (@names.sum - @crossings),
    crossings: @crossings,
  }

  finish.is_in_range() and finish.fits_spacing()
}

// The throws that a pattern still lacks, in no order. A pattern's heights average its number of
// balls, so their sum is known. And as many balls cross one way as the other, so with the
// `crossings` so far, an even number of throws cross.
type Finish { choices: ThrowSet, count: Size, sum: Int, crossings: Size }

fn Finish.is_in_range(self) -> Bool {
  if @count == 0 { return @sum == 0 and @crossings % 2 == 0 }
  @choices != 0 and @count * lowest_height(@choices) <= @sum <= @count * highest_height(@choices)
}

// Evenly spaced heights, such as 2, 6 and 10, decide their sum's remainder. So they do if the
// crossing throws are all halfway between the others, since an even number of them cross.
fn Finish.fits_spacing(self) -> Bool {
  if @count == 0 { return true }
  lowest = Name(@choices.trailing_zeros())

  // Those that cross as the lowest does are whole steps above it, and the others `offset` more.
  var step = 0, offset: Int? = none, left = @choices
  while left != 0 {
    name = Name(left.trailing_zeros())
    left &= left - 1
    above = Int(height_of(name) - height_of(lowest))
    if crosses(name) == crosses(lowest) {
      step = step.gcd(above)
    } else {
      offset = offset else above
      step = step.gcd(above + (offset else above))
    }

    if step == 2 and offset is not none { return true }
  }

  var excess = @sum - @count * height_of(lowest)
  if (@crossings + @count * Int(crosses(lowest))) % 2 == 1 { excess -= offset else return false }
  if step == 0 { excess == 0 } else { excess % step == 0 }
}

inline fn lowest_height(names: ThrowSet) -> Int { height_of(Name(names.trailing_zeros())) }

inline fn highest_height(names: ThrowSet) -> Int { height_of(Name(names.bit_width() - 1)) }
