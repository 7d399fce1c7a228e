// Scores patterns, and says how well one that's only begun might still score.
//
// A good trick has many different heights for its length, keeps the hands busy, and doesn't need
// the ceiling.
part proofs/scoring

import ./pattern { Pattern }
import ./proofs/bits { position_sum }
import ./state { Limits, Throw, ThrowSet, has, second_lowest }

pub const height_reward = 10  // for each different throw that isn't a rest
pub const beat_cost = 4
pub const rest_cost = 6
pub const ceiling_cost = 2  // for each step that the highest throw is above the number of balls

// Every score is a multiple of this.
pub const score_step = 2

// A 0 is an empty hand, and a 2 is just held.
pub const rest_throws: ThrowSet = 0b101

// What the score needs to know about some throws.
pub data Tally { throws: ThrowSet = 0, rests: Size = 0, sum: Size = 0 }

// The score as NOTES.md gives it.
pub spec fn score_of(throws: [Throw], balls: Int) -> Int {
  opaque

  heights = (set_of(throws) & ~0b101).count_ones()
  highest = (set_of(throws) | 1).bit_width() - 1
  10 * heights - 4 * throws.size - 6 * rests_in(throws) - 2 * (highest - balls)
}

pub spec fn scores_at_least(pattern: Pattern, lowest: Int?) -> Bool {
  lowest is none or score_of(pattern.throws, pattern.balls()) >= (lowest else 0)
}

spec fn set_of(throws: [Throw]) -> u64 {
  last = throws.last() else return 0
  set_of(throws[..throws.size - 1]) | (u64(1) << Int(last))
}

spec fn rests_in(throws: [Throw]) -> Int { throws.count(throw => throw == 0 or throw == 2) }

pub spec fn Tally.is_of(self, throws: [Throw]) -> Bool {
  opaque

  @throws == set_of(throws) and @rests == rests_in(throws) and @sum == throws.sum()
}

pub proof fn tally_of_one_more(tally: Tally, throws: [Throw], throw: Throw) {
  require tally.is_of(throws)
  claim if tally.plus(throw) returns more { more.is_of(throws + [throw]) }
}

pub inline fn Tally.plus(self, throw: Throw) -> Tally {
  Tally {
    throws: @throws | (u64(1) << Int(throw)),
    rests: @rests + Int(has(rest_throws, throw)),
    sum: @sum + throw,
  }
}

// The score of a pattern with just these throws.
pub inline fn Tally.score(self, balls: Int, period: Size) -> Int {
  claim every throws: List<Throw> {
    if @is_of(throws) and throws.size == period { result == score_of(throws, balls) }
  }

  height_reward * (@throws & ~rest_throws).count_ones()
    - beat_cost * period
    - rest_cost * @rests
    - ceiling_cost * (@highest() - balls)
}

pub inline fn Tally.highest(self) -> Int { (@throws | 1).bit_width() - 1 }

pub fn score(pattern: Pattern) -> Int {
  claim result == score_of(pattern.throws, pattern.balls())

  var tally = Tally {}
  for beat, throw in pattern.throws {
    invariant tally.is_of(pattern.throws[..beat])

    proof tally_of_one_more(tally, pattern.throws[..beat], throw)
    tally = tally.plus(throw)
  }

  tally.score(pattern.balls(), pattern.period())
}

// No pattern of this period, or of a longer one, scores more than this.
pub fn perfect_score(limits: Limits, period: Size) -> Int {
  claim every throws: List<Throw> {
    if throws.size >= period and every throw in throws { has(limits.allowed(), throw) } {
      score_of(throws, limits.balls) <= result
    }
  } by {
    sets_of_throws(throws, 0, limits.allowed())
    old_and_new_heights(0, set_of(throws), limits.allowed())
  }

  height_reward * (limits.allowed() & ~rest_throws).count_ones()
    - beat_cost * period
    + ceiling_cost * Int(limits.balls)
}

// The patterns that a search is after.
pub data Target { balls: Throw, period: Size, allowed: ThrowSet, lowest_score: Int }

pub spec fn Target.is_met_by(self, throws: [Throw]) -> Bool {
  throws.size == @period
    and (every throw in throws { has(@allowed, throw) })
    and throws.sum() == @balls * @period
    and score_of(throws, @balls) >= @lowest_score
}

// Returns false only if no pattern that has these throws, and `beats_left` more, meets the target.
//
// A pattern's throws average its number of balls, so the sum of those to come is known. For each
// number of new heights among them, that sum may force some rests, or a higher ceiling. Or it may
// fall in a gap, as when the repeats are all 1s, and the sum needs one of them to be a 2.
pub fn Tally.may_meet(self, target: Target, beats_left: Size) -> Bool {
  claim every throws: List<Throw> {
    if target.is_met_by(throws)
        and beats_left <= throws.size
        and @is_of(throws[..throws.size - beats_left]) {
      result
    }
  }

  claim if beats_left == 0 {
    result == (@score(target.balls, target.period) >= target.lowest_score)
  }

  shortfall = target.lowest_score - @score(target.balls, target.period)
  proof every_pattern_has_a_finish(self, target, beats_left, shortfall)
  if shortfall <= 0 { return true }

  sum_left = Int(target.balls) * target.period - @sum
  lowest_busy = (target.allowed & ~rest_throws).trailing_zeros()
  saved_by_a_rest = lowest_busy - target.allowed.trailing_zeros()
  highest_allowed = target.allowed.bit_width() - 1
  choices = target.allowed & ~rest_throws & ~@throws
  var unused = choices, new_sum = 0
  for new_count in 1..=min(beats_left, choices.count_ones()) {
    invariant unused == without_lowest(choices, new_count - 1)
    invariant new_sum == lowest_sum(choices, new_count - 1)
    invariant every finish: Finish {
      if finish.meets(self, target, beats_left, shortfall) { finish.count() >= new_count }
    }

    proof one_more_of_the_lowest(choices, new_count - 1)
    proof limits_on_every_finish(self, target, beats_left, shortfall, new_count)
    newest = unused.trailing_zeros()
    unused &= unused - 1
    new_sum += newest
    var spare = height_reward * new_count - shortfall
    if spare < 0 { continue }

    // The lowest throws that there are may add up to too much, unless some are rests.
    repeats = beats_left - new_count
    excess = new_sum + repeats * lowest_busy - sum_left
    if excess > repeats * saved_by_a_rest { return false }
    rests = if excess > 0 { excess.ceil_div(saved_by_a_rest) } else { 0 }

    prove every finish: Finish {
      if finish.meets(self, target, beats_left, shortfall) and finish.count() == new_count {
        finish.rests >= rests
      }
    }

    // And the highest that it can afford may add up to too little.
    can_rest = spare - ceiling_cost * max(newest - @highest(), 0) >= rest_cost
    spare -= rest_cost * rests
    if spare < 0 { continue }
    ceiling = min(@highest() + spare / ceiling_cost, highest_allowed)
    affordable = choices & ((u64(2) << ceiling) - 1)
    repeat_sum = target.highest_repeat_sum(repeats, ceiling, -excess, can_rest)
    prove every finish: Finish {
      if finish.meets(self, target, beats_left, shortfall) and finish.count() == new_count {
        newest <= ceiling and highest_sum(affordable, new_count) + repeat_sum >= sum_left
      }
    } by {
      a_finish_is_affordable(self, target, beats_left, shortfall, finish, spare)
      a_finish_fits_under(self, target, beats_left, shortfall, finish, ceiling)
      spec sum = sum_left - position_sum(finish.heights)
      prove finish.repeats_can_add_up_to(sum, target, repeats)
      prove sum - repeats * target.lowest_busy() <= -excess
      prove can_rest or finish.rests == 0
      repeats_fit_under(finish, sum, target, repeats, ceiling, -excess, can_rest)
    }

    if newest <= ceiling and sum_of_highest(affordable, new_count) + repeat_sum >= sum_left {
      return true
    }
  }

  false
}

// Returns the most that `count` repeats can add up to. There's `room` for them to add up to that
// much more than they would if each were the lowest throw that isn't a rest.
inline fn Target.highest_repeat_sum(
  self,
  count: Int,
  ceiling: Int,
  room: Int,
  can_rest: Bool,
) -> Int {
  (busy, rests) = (@allowed & ~rest_throws, @allowed & rest_throws)
  lowest = busy.trailing_zeros()
  with_no_rest = count * if second_lowest(busy) - lowest <= room { ceiling } else { lowest }
  if not can_rest or rests == 0 { return with_no_rest }
  max(with_no_rest, (count - 1) * ceiling + rests.bit_width() - 1)
}

inline fn sum_of_highest(throws: ThrowSet, count: Size) -> Int {
  claim result == highest_sum(throws, count)

  var left = throws, sum = 0
  for done in 0..count {
    invariant sum + highest_sum(left, count - done) == highest_sum(throws, count)

    throw = left.bit_width() - 1
    left ^= u64(1) << throw
    sum += throw
  }

  sum
}
