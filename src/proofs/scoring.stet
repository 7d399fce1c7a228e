part of scoring

// All that matters about the rest of a pattern: its new heights, its rests, and a limit on its
// throws.
data Finish { heights: u64, rests: Size, ceiling: Size }

spec fn Finish.count(self) -> Int { @heights.count_ones() }

spec fn choices_after(tally: Tally, target: Target) -> u64 {
  target.allowed & ~rest_throws & ~tally.throws
}

spec fn sum_after(tally: Tally, target: Target) -> Int { target.balls * target.period - tally.sum }

spec fn Target.lowest_busy(self) -> Int { (@allowed & ~rest_throws).trailing_zeros() }

spec fn Target.second_busy(self) -> Int {
  busy = @allowed & ~rest_throws
  (busy & (busy -% 1)).trailing_zeros()
}

// It's -1 if no rest is allowed.
spec fn Target.highest_rest(self) -> Int { (@allowed & rest_throws).bit_width() - 1 }

// What its throws can add up to, if there are that many.
spec fn Finish.can_add_up_to(self, sum: Int, target: Target, beats: Int) -> Bool {
  repeats = beats - @count()
  @rests <= repeats
    and sum
      >= position_sum(@heights)
        + (repeats - @rests) * target.lowest_busy()
        + @rests * target.allowed.trailing_zeros()
    and @repeats_can_add_up_to(sum - position_sum(@heights), target, repeats)
}

// A repeat is a rest, or the lowest busy throw, or at least the second lowest.
spec fn Finish.repeats_can_add_up_to(self, sum: Int, target: Target, repeats: Int) -> Bool {
  opaque

  rise = sum - repeats * target.lowest_busy()
  @rests <= repeats
    and sum <= repeats * @ceiling
    and if @rests > 0 {
      target.highest_rest() >= 0 and sum <= (repeats - 1) * @ceiling + target.highest_rest()
    } else {
      rise == 0 or rise >= target.second_busy() - target.lowest_busy()
    }
}

spec fn Finish.meets(self, tally: Tally, target: Target, beats: Int, shortfall: Int) -> Bool {
  opaque

  @heights & ~choices_after(tally, target) == 0
    and @heights.bit_width() - 1 <= @ceiling <= target.allowed.bit_width() - 1
    and @can_add_up_to(sum_after(tally, target), target, beats)
    and @gain(tally) >= shortfall
}

spec fn Finish.gain(self, tally: Tally) -> Int {
  height_reward * @count() - rest_cost * @rests - ceiling_cost * max(@ceiling - tally.highest(), 0)
}

// The finish that's made of the throws after the first `done`.
spec fn finish_of(throws: [Throw], done: Int, ceiling: Size) -> Finish {
  require 0 <= done <= throws.size <= 1 << 48

  Finish {
    heights: set_of(throws) & ~rest_throws & ~set_of(throws[..done]),
    rests: rests_in(throws[done..]),
    ceiling,
  }
}

proof fn sets_of_throws(throws: [Throw], done: Int, allowed: ThrowSet) {
  require 0 <= done <= throws.size, every throw in throws { has(allowed, throw) }
  decreases throws.size
  claim set_of(throws) & ~allowed == 0 and set_of(throws[..done]) & ~set_of(throws) == 0
  claim every throw in throws { throw < set_of(throws).bit_width() }

  if throws.last() is some(last) {
    others = throws[..throws.size - 1]
    sets_of_throws(others, min(done, others.size), allowed)
    a_set_grows(set_of(throws[..min(done, others.size)]), set_of(others), last, allowed)
  }
}

proof fn a_set_grows(first: u64, set: u64, throw: Throw, allowed: ThrowSet) {
  require first & ~set == 0, set & ~allowed == 0, has(allowed, throw)

  spec more = set | (u64(1) << Int(throw))
  claim first & ~more == 0 and more & ~allowed == 0 and more & ~more == 0 by bits
  claim throw < more.bit_width() and set.bit_width() <= more.bit_width() by bits
}

proof fn a_throw_misses_the_gaps(allowed: ThrowSet, throw: Throw) {
  require has(allowed, throw)

  spec busy = allowed & ~rest_throws
  claim if throw == 0 or throw == 2 { throw < (allowed & rest_throws).bit_width() } by bits
  claim if throw != 0 and throw != 2 {
    throw == busy.trailing_zeros() or throw >= (busy & (busy -% 1)).trailing_zeros()
  } by bits
}

proof fn a_finish_grows(
  finish: Finish,
  longer: Finish,
  sum: Int,
  target: Target,
  beats: Int,
  throw: Throw,
) {
  require finish.can_add_up_to(sum, target, beats), has(target.allowed, throw)
  require throw <= finish.ceiling, longer.ceiling == finish.ceiling

  spec is_rest = throw == 0 or throw == 2

  require longer.rests == finish.rests + Int(is_rest)
  require longer.heights == finish.heights
    or not is_rest
      and not has(finish.heights, throw)
      and longer.heights == finish.heights | (u64(1) << Int(throw))

  claim longer.can_add_up_to(sum + throw, target, beats + 1)

  prove target.allowed.trailing_zeros() <= throw
    and (is_rest or target.lowest_busy() <= throw) by bits
  a_throw_misses_the_gaps(target.allowed, throw)

  if longer.heights != finish.heights { bits.sums_with_one_more(finish.heights, throw) }
}

proof fn a_finish_adds_up(throws: [Throw], done: Int, ceiling: Size, target: Target) {
  require 0 <= done <= throws.size <= 1 << 48
  require every throw in throws { has(target.allowed, throw) and throw <= ceiling }
  decreases throws.size
  claim finish_of(throws, done, ceiling)
    .can_add_up_to(throws[done..].sum(), target, throws.size - done)

  if done < throws.size {
    (others, last) = (throws[..throws.size - 1], throws[throws.size - 1])
    a_finish_adds_up(others, done, ceiling, target)
    a_height_is_new_or_not(set_of(throws[..done]), set_of(others), last)
    a_finish_grows(
      finish_of(others, done, ceiling),
      finish_of(throws, done, ceiling),
      others[done..].sum(),
      target,
      others.size - done,
      last,
    )
  } else {
    prove throws[..done] == throws
    prove finish_of(throws, done, ceiling).heights == 0 and position_sum(0) == 0
  }
}

proof fn a_height_is_new_or_not(first: u64, set: u64, throw: Throw) {
  spec heights = set & ~rest_throws & ~first
  spec more = (set | (u64(1) << Int(throw))) & ~rest_throws & ~first
  claim more == heights
    or throw != 0
      and throw != 2
      and not has(heights, throw)
      and more == heights | (u64(1) << Int(throw)) by bits
}

proof fn old_and_new_heights(first: u64, set: u64, allowed: ThrowSet) {
  require first & ~set == 0, set & ~allowed == 0

  spec heights = set & ~rest_throws & ~first
  claim (set & ~rest_throws).count_ones()
    == (first & ~rest_throws).count_ones() + heights.count_ones()
  claim heights & ~(allowed & ~rest_throws & ~first) == 0 by bits
  claim heights.bit_width() <= set.bit_width() by bits
  claim set.bit_width() <= allowed.bit_width() by { bits.width_of_part(set, allowed) }
  claim (first | 1).bit_width() <= (set | 1).bit_width()
    and (set | 1).bit_width() == max(set.bit_width(), 1) by bits

  prove set & ~rest_throws & first == first & ~rest_throws by bits
}

proof fn a_pattern_has_a_finish(
  tally: Tally,
  target: Target,
  beats: Size,
  shortfall: Int,
  throws: [Throw],
) {
  require 1 <= throws.size <= 1 << 48, target.is_met_by(throws)
  require beats <= throws.size, tally.is_of(throws[..throws.size - beats])
  require shortfall == target.lowest_score - tally.score(target.balls, target.period)
  claim any finish: Finish { finish.meets(tally, target, beats, shortfall) }

  done = throws.size - beats
  sets_of_throws(throws, done, target.allowed)
  old_and_new_heights(set_of(throws[..done]), set_of(throws), target.allowed)
  prove throws[0] < set_of(throws).bit_width()
  ceiling = set_of(throws).bit_width() - 1
  a_finish_adds_up(throws, done, ceiling, target)
  unfold tally.is_of(throws[..done])
  prove throws[done..].sum() == sum_after(tally, target)
  prove rests_in(throws) == tally.rests + rests_in(throws[done..])
  prove finish_of(throws, done, ceiling).gain(tally) >= shortfall by {
    unfold score_of(throws, target.balls)
  }

  prove finish_of(throws, done, ceiling).meets(tally, target, beats, shortfall)
}

// A pattern that makes up a shortfall has at least one new height.
proof fn every_pattern_has_a_finish(tally: Tally, target: Target, beats: Size, shortfall: Int) {
  require shortfall == target.lowest_score - tally.score(target.balls, target.period)
  claim every throws: List<Throw> {
    if shortfall > 0
        and target.is_met_by(throws)
        and beats <= throws.size
        and tally.is_of(throws[..throws.size - beats]) {
      any finish: Finish { finish.meets(tally, target, beats, shortfall) }
    }
  } by {
    if throws.size > 0 {
      a_pattern_has_a_finish(tally, target, beats, shortfall, throws)
    }
  }

  claim every finish: Finish {
    if shortfall > 0 and finish.meets(tally, target, beats, shortfall) {
      1 <= finish.count() <= min(beats, choices_after(tally, target).count_ones())
    }
  }
}

spec fn without_lowest(set: u64, count: Int) -> u64 {
  if count <= 0 or set == 0 { set } else { without_lowest(set & (set - 1), count - 1) }
}

spec fn lowest_sum(set: u64, count: Int) -> Int {
  if count <= 0 or set == 0 {
    0
  } else {
    set.trailing_zeros() + lowest_sum(set & (set - 1), count - 1)
  }
}

spec fn highest_sum(set: u64, count: Int) -> Int {
  if count <= 0 or set == 0 { return 0 }
  highest = set.bit_width() - 1
  highest + highest_sum(set ^ (u64(1) << highest), count - 1)
}

proof fn one_more_of_the_lowest(set: u64, count: Int) {
  require count >= 0
  decreases count

  spec left = without_lowest(set, count)
  claim if left != 0 {
    without_lowest(set, count + 1) == left & (left - 1)
      and lowest_sum(set, count + 1) == lowest_sum(set, count) + left.trailing_zeros()
  }

  if count > 0 and set != 0 { one_more_of_the_lowest(set & (set - 1), count - 1) }
}

// No part of a set is lower than its lowest members.
proof fn none_is_lower(part: u64, set: u64, count: Int, floor: Int) {
  require part & ~set == 0, 0 <= count <= part.count_ones(), floor <= set.trailing_zeros()
  decreases part
  claim lowest_sum(set, count) + (part.count_ones() - count) * floor <= position_sum(part)
  claim count == 0 or without_lowest(set, count - 1).trailing_zeros() < part.bit_width()

  if part != 0 {
    (part_left, set_left) = (part & (part - 1), set & (set - 1))
    lowest = part.trailing_zeros()
    prove part_left & ~set_left == 0
      and part_left < part
      and set.trailing_zeros() <= set_left.trailing_zeros() by bits
    prove set.trailing_zeros() <= lowest < part.bit_width()
      and part_left.bit_width() <= part.bit_width() by bits
    prove not has(part_left, lowest) and part_left | (u64(1) << lowest) == part by bits
    bits.sums_with_one_more(part_left, lowest)
    none_is_lower(part_left, set_left, max(count - 1, 0), floor)
  }
}

proof fn none_is_higher(part: u64, set: u64) {
  require part & ~set == 0
  decreases part
  claim position_sum(part) <= highest_sum(set, part.count_ones())

  if part != 0 {
    prove set != 0 and part.bit_width() <= set.bit_width() by bits
    highest = part.bit_width() - 1
    (part_left, set_left) = (part ^ (u64(1) << highest), set ^ (u64(1) << (set.bit_width() - 1)))
    prove part_left & ~set_left == 0 and part_left < part by bits
    prove not has(part_left, highest) and part_left | (u64(1) << highest) == part by bits
    bits.sums_with_one_more(part_left, highest)
    none_is_higher(part_left, set_left)
  }
}

// With `count` new heights or more, the excess of the lowest throws has to be saved by rests.
proof fn limits_on_every_finish(
  tally: Tally,
  target: Target,
  beats: Size,
  shortfall: Int,
  count: Size,
) {
  spec saved = target.lowest_busy() - target.allowed.trailing_zeros()
  spec excess = lowest_sum(choices_after(tally, target), count)
    + (beats - count) * target.lowest_busy()
    - sum_after(tally, target)
  claim saved >= 0 by bits
  claim every finish: Finish {
    if finish.meets(tally, target, beats, shortfall) and finish.count() >= count {
      finish.gain(tally) >= shortfall
        and excess <= (beats - count) * saved
        and (finish.count() > count or excess <= finish.rests * saved)
    }
  } by {
    none_is_lower(
      finish.heights,
      choices_after(tally, target),
      count,
      target.allowed.trailing_zeros(),
    )
  }
}

// What's spare after its rests pays for its ceiling.
proof fn a_finish_is_affordable(
  tally: Tally,
  target: Target,
  beats: Size,
  shortfall: Int,
  finish: Finish,
  spare: Int,
) {
  require finish.meets(tally, target, beats, shortfall)
  require spare >= height_reward * finish.count() - shortfall - rest_cost * finish.rests
  claim finish.ceiling <= tally.highest() + spare / ceiling_cost
  claim finish.ceiling < target.allowed.bit_width()
}

proof fn a_finish_fits_under(
  tally: Tally,
  target: Target,
  beats: Size,
  shortfall: Int,
  finish: Finish,
  ceiling: Int,
) {
  require finish.meets(tally, target, beats, shortfall),
    finish.count() >= 1,
    finish.ceiling <= ceiling < 63

  spec choices = choices_after(tally, target)
  spec affordable = choices & ((u64(2) << ceiling) - 1)
  spec repeat_sum = sum_after(tally, target) - position_sum(finish.heights)
  claim without_lowest(choices, finish.count() - 1).trailing_zeros() <= finish.ceiling
  claim lowest_sum(choices, finish.count()) <= position_sum(finish.heights)
  claim position_sum(finish.heights) <= highest_sum(affordable, finish.count())
  claim finish.repeats_can_add_up_to(repeat_sum, target, beats - finish.count())

  none_is_lower(finish.heights, choices, finish.count(), 0)
  prove finish.heights & ~choices == 0 and finish.heights.bit_width() - 1 <= ceiling
  none_is_higher(finish.heights, affordable)
}

proof fn repeats_fit_under(
  finish: Finish,
  sum: Int,
  target: Target,
  count: Int,
  ceiling: Int,
  room: Int,
  can_rest: Bool,
) {
  require finish.repeats_can_add_up_to(sum, target, count), finish.ceiling <= ceiling
  require sum - count * target.lowest_busy() <= room, can_rest or finish.rests == 0
  claim if target.highest_repeat_sum(count, ceiling, room, can_rest) returns most { sum <= most }
}
