// Scores synchronous patterns, and says how well one that's only begun can still score.
import ./pairs { Name, Names, crosses, height_of }
import ./pattern { Pattern }
import ./query { Period }
import ./scoring { beat_cost, ceiling_cost, height_reward, rest_cost, rest_throws }
import ./state { Limits, Throw, max_throw }

// What the score needs to know about some throws. It counts them by their names, as if they were
// usual throws, and so takes a crossing throw for one higher than it is.
pub data Tally { names: scoring.Tally = scoring.Tally {}, crossings: Size = 0 }

pub inline fn Tally.plus(self, name: Name) -> Tally {
  Tally { names: @names.plus(name), crossings: @crossings + Int(crosses(name)) }
}

inline fn Tally.highest_name(self) -> Name { Name(@names.highest()) }

// The score of a pattern with just these throws. The usual score takes the highest name for the
// ceiling, so this gives back what that cost beyond its height.
pub inline fn Tally.score(self, balls: Int, period: Size) -> Int {
  name = @highest_name()
  @names.score(balls, period) + ceiling_cost * Int(name - height_of(name))
}

pub fn score(pattern: Pattern) -> Int {
  var tally = Tally {}
  for name in pairs.names_of(pattern.throws) { tally = tally.plus(name) }
  tally.score(pattern.balls(), pattern.period())
}

// The patterns that a search is after.
pub data Target { balls: Throw, period: Period, allowed: Names }

pub fn Target.new(limits: Limits, period: Period) -> Target {
  Target { balls: limits.balls, period, allowed: pairs.allowed_names(limits) }
}

// No pattern of the target's period, or of a longer one, scores more than this.
pub fn Target.perfect_score(self) -> Int {
  height_reward * (@allowed & ~rest_throws).count_ones() - beat_cost * @period
}

// No pattern of the target's period scores less than this.
pub fn Target.worst_score(self) -> Int {
  -(beat_cost + rest_cost) * @period - ceiling_cost * max_throw
}

// Returns false only if no pattern that has these throws, and `beats_left` more, meets the target
// and has the lowest score or more.
//
// Almost any throws that add up can be juggled in some order, so it asks just whether there are
// such throws. That has to be answered exactly. If a score only looked possible, the search would
// try every order of the throws before it gave up.
pub fn Tally.may_meet(self, target: Target, beats_left: Size, lowest_score: Int? = none) -> Bool {
  finish = Finish {
    choices: target.allowed,
    used: @names.throws,
    count: beats_left,
    sum: Int(target.balls) * target.period - pairs.sum_of_heights(@names.sum, @crossings),
    crossings: @crossings,
  }

  if not finish.is_in_range() or not finish.fits_spacing() { return false }
  wanted = lowest_score else return true
  highest = Int(height_of(@highest_name()))
  for ceiling in highest..target.allowed.bit_width() by 2 {
    lost = ceiling_cost * (ceiling - highest)
    shortfall = wanted - @score(target.balls, target.period) + lost
    choices = pairs.no_higher_than(target.allowed, ceiling)
    if (Finish { ..finish, choices }).can_gain(shortfall) { return true }
  }

  false
}

// The throws that a pattern still lacks, in no order. A pattern's heights average its number of
// balls, so their sum is known. And as many balls cross one way as the other, so with the
// `crossings` so far, an even number of throws cross.
type Finish { choices: Names, used: Names, count: Size, sum: Int, crossings: Size }

// Whether there are such throws whose new heights, less their rests, are worth the shortfall. It
// tries each number of one throw, and then the others in the same way.
fn Finish.can_gain(self, shortfall: Int) -> Bool {
  var finish = self, lacking = shortfall
  while finish.may_gain(lacking) and finish.fits_spacing() {
    if finish.count == 0 { return true }

    // Few rests can be afforded, so settling them first leaves the least in doubt.
    rests = @choices & rest_throws
    name = Name((if rests != 0 { rests } else { @choices }).bit_width() - 1)
    bit = u64(1) << Int(name)
    if (Finish { ..finish, choices: @choices ^ bit }).can_gain(lacking) { return true }

    if rests != 0 {
      lacking += rest_cost
    } else if finish.used & bit == 0 {
      lacking -= height_reward
    }

    finish.used |= bit
    finish.count -= 1
    finish.sum -= height_of(name)
    finish.crossings += Int(crosses(name))
  }

  false
}

// A quick bound. For some number of new throws that's worth the shortfall, the sum has to be
// between the least and the most that they and the other throws could add up to.
fn Finish.may_gain(self, shortfall: Int) -> Bool {
  if not @is_in_range() { return false }
  if @count == 0 { return shortfall <= 0 }
  busy = @choices & ~rest_throws
  lowest_busy = lowest_height(if busy != 0 { busy } else { @choices })
  var lows = busy & ~@used, highs = lows, low_sum = 0, high_sum = 0
  for new_count in 0..=@count {
    spare = height_reward * new_count - shortfall
    if spare >= 0 {
      others = @count - new_count
      rests = min(spare / rest_cost, others)
      least = low_sum + rests * lowest_height(@choices) + (others - rests) * lowest_busy
      if least <= @sum <= high_sum + others * highest_height(@choices) { return true }
    }

    if lows == 0 { break }
    low_sum += lowest_height(lows)
    high_sum += highest_height(highs)
    lows &= lows - 1
    highs ^= u64(1) << (highs.bit_width() - 1)
  }

  false
}

fn Finish.is_in_range(self) -> Bool {
  if @count == 0 { return @sum == 0 and @crossings % 2 == 0 }
  @choices != 0 and @count * lowest_height(@choices) <= @sum <= @count * highest_height(@choices)
}

// Evenly spaced heights, such as 2, 6 and 10, decide their sum's remainder. So they do if the
// crossing throws are all halfway between the others, since an even number of them cross.
fn Finish.fits_spacing(self) -> Bool {
  if @count == 0 { return true }
  lowest = Name(@choices.trailing_zeros())

  // Those that cross as the lowest does are whole steps above it, and the others `offset` more.
  var step = 0, offset: Int? = none, left = @choices
  while left != 0 {
    name = Name(left.trailing_zeros())
    left &= left - 1
    above = Int(height_of(name) - height_of(lowest))
    if crosses(name) == crosses(lowest) {
      step = step.gcd(above)
    } else {
      offset = offset else above
      step = step.gcd(above + (offset else above))
    }

    if step == 2 and offset is not none { return true }
  }

  var excess = @sum - @count * height_of(lowest)
  if (@crossings + @count * Int(crosses(lowest))) % 2 == 1 { excess -= offset else return false }
  if step == 0 { excess == 0 } else { excess % step == 0 }
}

inline fn lowest_height(names: Names) -> Int { height_of(Name(names.trailing_zeros())) }

inline fn highest_height(names: Names) -> Int { height_of(Name(names.bit_width() - 1)) }
