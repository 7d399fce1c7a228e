// Scores patterns, and says how well one that's only begun might still score.
//
// A good trick has many different heights for its length, keeps the hands busy, and doesn't need
// the ceiling.
import ./pattern { Pattern }
import ./state { Throw, ThrowSet, has }

pub const height_reward = 10  // for each different throw that isn't a rest
pub const beat_cost = 4
pub const rest_cost = 6
pub const ceiling_cost = 2  // for each step that the highest throw is above the number of balls

// Every score is a multiple of this.
pub const score_step = 2

// A 0 is an empty hand, and a 2 is just held.
pub const rest_throws: ThrowSet = 0b101

// What the score needs to know about some throws.
pub data Tally { throws: ThrowSet = 0, rests: Size = 0, sum: Size = 0 }

pub inline fn Tally.plus(self, throw: Throw) -> Tally {
  Tally {
    throws: @throws | (u64(1) << Int(throw)),
    rests: @rests + Int(has(rest_throws, throw)),
    sum: @sum + throw,
  }
}

// The score of a pattern with just these throws.
pub inline fn Tally.score(self, balls: Int, period: Size) -> Int {
  height_reward * (@throws & ~rest_throws).count_ones()
    - beat_cost * period
    - rest_cost * @rests
    - ceiling_cost * (@highest() - balls)
}

pub inline fn Tally.highest(self) -> Int { (@throws | 1).bit_width() - 1 }

pub fn score(pattern: Pattern) -> Int {
  var tally = Tally {}
  for throw in pattern.throws { tally = tally.plus(throw) }
  tally.score(pattern.balls(), pattern.period())
}

// The patterns that a search is after.
pub data Target { balls: Throw, period: Size, allowed: ThrowSet, lowest_score: Int }

// Returns false only if no pattern that has these throws, and `beats_left` more, meets the target.
//
// A pattern's throws average its number of balls, so the sum of those to come is known. For each
// number of new heights among them, that sum may force some rests, or a higher ceiling.
pub fn Tally.may_meet(self, target: Target, beats_left: Size) -> Bool {
  shortfall = target.lowest_score - @score(target.balls, target.period)
  if shortfall <= 0 { return true }

  sum_left = Int(target.balls) * target.period - @sum
  lowest_busy = (target.allowed & ~rest_throws).trailing_zeros()
  saved_by_a_rest = lowest_busy - target.allowed.trailing_zeros()
  highest_allowed = target.allowed.bit_width() - 1
  choices = target.allowed & ~rest_throws & ~@throws
  var unused = choices, new_sum = 0
  for new_count in 1..=min(beats_left, choices.count_ones()) {
    newest = unused.trailing_zeros()
    unused &= unused - 1
    new_sum += newest
    var spare = height_reward * new_count - shortfall
    if spare < 0 { continue }

    // The lowest throws that there are may add up to too much, unless some are rests.
    repeats = beats_left - new_count
    excess = new_sum + repeats * lowest_busy - sum_left
    if excess > repeats * saved_by_a_rest { return false }
    rests = if excess > 0 { excess.ceil_div(saved_by_a_rest) } else { 0 }

    // And the highest that it can afford may add up to too little.
    spare -= rest_cost * rests
    if spare < 0 { continue }
    ceiling = min(@highest() + spare / ceiling_cost, highest_allowed)
    affordable = choices & ((u64(2) << ceiling) - 1)
    if newest <= ceiling and sum_of_highest(affordable, new_count) + repeats * ceiling >= sum_left {
      return true
    }
  }

  false
}

inline fn sum_of_highest(throws: ThrowSet, count: Size) -> Int {
  var left = throws, sum = 0
  for _ in 0..count {
    throw = left.bit_width() - 1
    left ^= u64(1) << throw
    sum += throw
  }

  sum
}
