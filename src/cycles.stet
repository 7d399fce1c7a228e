// Finds the patterns of one period, which are the cycles of that length in the state graph.
// Of each it finds one reading, as readings.stet explains.
import ./pattern { Pattern }
import ./readings { is_kept_reading, is_prime }
import ./scoring { Tally, Target }
import ./starts { Starts }
import ./state { Limits, State, Throw, ThrowSet, leads }

pub type Period = Size where it >= 1

// A prime pattern is never in the same state twice in a round.
pub data Query { limits: Limits, only_prime: Bool = false }

// Whether these throws, from this state, belong in the query's list.
pub spec fn Query.lists(self, start: State, throws: [Throw]) -> Bool {
  opaque

  start.balls() == @limits.balls
    and leads(@limits.allowed(), start, throws, start)
    and is_kept_reading(start, throws)
    and (is_prime(start, throws) or not @only_prime)
}

// Calls visit once with each pattern of that period, unless it just repeats a shorter one.
pub fn each_pattern(query: Query, period: Period, visit: fn(Pattern)) {
  var walk = Walk.new(query, period), starts = Starts.new(query.limits, period)
  while starts.next() is some(start) {
    walk.begin(start)
    while walk.next_path(period) { visit(Pattern.of_cycle(start, walk.throws)) }
  }
}

// A beat of the path, with the throws that the search has yet to try there.
//
// A rival is a reading that begins on a later visit to the start, and so far has the same throws as
// the path. It's enough to follow the earliest one, as in Duval's test for Lyndon words.
type Step { state: State, untried: ThrowSet, rival: Size?, tally: Tally }

// A depth-first search for the cycles that have the same lowest state.
pub type Walk {
  pub readonly throws: List<Throw> = [],  // throws[i] leads from steps[i] to steps[i + 1]
  steps: List<Step> = [],
  balls: Throw,
  allowed: ThrowSet,
  only_prime: Bool,
  period: Period,
}

pub fn Walk.new(query: Query, period: Period) -> Walk {
  Query { limits, only_prime } = query
  Walk { balls: limits.balls, allowed: limits.allowed(), only_prime, period }
}

pub fn Walk.begin(edit self, start: State) {
  @throws.clear()
  @steps.clear()
  untried = start.throws_toward(start, @period) & @allowed
  @steps.push(Step { state: start, untried, rival: none, tally: Tally {} })
}

pub fn Walk.state(self) -> State { @steps[@throws.size].state }

pub fn Walk.tally(self) -> Tally { @steps[@throws.size].tally }

// Returns the beat on which the path's rival begins, if it has one.
pub fn Walk.rival(self) -> Size? { @steps[@throws.size].rival }

// Returns false only if no pattern of this period, from any start, has that score or more.
pub fn Walk.may_score(self, lowest_score: Int?) -> Bool {
  @is_promising(Tally {}, @period, lowest_score)
}

inline fn Walk.is_promising(self, tally: Tally, beats_left: Size, wanted: Int?) -> Bool {
  lowest_score = wanted else return true
  target = Target { balls: @balls, period: @period, allowed: @allowed, lowest_score }
  tally.may_meet(target, beats_left)
}

// Moves on to the next path of `length` throws that may begin a pattern, and returns false if there
// are no more. A path as long as the period is a pattern. Higher throws come first, and patterns
// below the lowest score are skipped.
pub fn Walk.next_path(edit self, length: Period, lowest_score: Int? = none) -> Bool {
  require length <= @period

  if @throws.size == length { @step_back() }
  loop {
    edit step = @steps[@throws.size]
    if step.untried == 0 {
      if @throws.is_empty() { return false }
      @step_back()
      continue
    }

    throw = Throw(step.untried.bit_width() - 1)
    step.untried ^= u64(1) << Int(throw)
    if @try_throw(throw, lowest_score) and @throws.size == length { return true }
  }
}

inline fn Walk.step_back(edit self) {
  _ = @steps.pop()
  _ = @throws.pop()
}

// Adds the throw to the path, or returns false if no pattern that's kept begins that way.
inline fn Walk.try_throw(edit self, throw: Throw, lowest_score: Int?) -> Bool {
  beat = @throws.size
  (start, step) = (@steps[0].state, @steps[beat])
  state = step.state.after(throw)
  beats_left = @period - beat - 1
  var rival = if step.rival is some(first) and @throws[beat - first] == throw {
    first
  } else {
    none
  }

  if beats_left == 0 {
    // Either the rival comes later in a dictionary, or the cycle repeats a shorter one.
    if rival is not none { return false }
  } else {
    if state.landings < start.landings { return false }
    if @only_prime and @steps.any(earlier => earlier.state == state) { return false }
    if state == start and rival is none { rival = beat + 1 }
  }

  tally = step.tally.plus(throw)
  if not @is_promising(tally, beats_left, lowest_score) { return false }

  @throws.push(throw)
  var untried = state.throws_toward(start, beats_left) & @allowed

  // A higher throw would put the rival ahead.
  if rival is some(first) { untried &= (u64(2) << Int(@throws[beat + 1 - first])) - 1 }
  @steps.push(Step { state, untried, rival, tally })
  true
}
