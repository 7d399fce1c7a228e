// Finds the usual patterns of one period, which are the cycles of that length in the state graph.
// Of each it finds one reading, as readings.stet explains.
part proofs/cycles

import ./pattern { Pattern }
import ./proofs/bits
import ./proofs/paths { can_begin, is_choice, is_rival }
import ./proofs/ways
import ./query { Period, Query }
import ./scoring { Tally, Target, score_of, scores_at_least }
import ./starts { Starts, is_start }
import ./state {
  Limits, State, Throw, ThrowSet, has, leads, only_hopeless_throws_are_skipped, state_at,
}
import ./window { Window }

// The patterns of a query that have the same period, and the same lowest state.
pub data Course { query: Query, period: Period, start: State } where query.limits.timing is :usual

pub spec fn Course.wants(self, throws: [Throw], lowest_score: Int?) -> Bool {
  throws.size == @period
    and @query.lists(@start, throws)
    and (lowest_score is none or score_of(throws, @query.limits.balls) >= (lowest_score else 0))
}

// Calls visit once with each pattern of that period, unless it just repeats a shorter one.
pub fn each_pattern(query: Query, period: Period, visit: fn(Pattern)) {
  var patterns = Patterns.new(query, period)
  while patterns.next() is some(found) { visit(found) }
}

// Finds the patterns of one period, from each start in turn.
pub type Patterns { starts: Starts, walk: Walk }
  claim @walk.throws.size <= @walk.course.period
  claim every state: State {
    @starts.times_to_come(state)
      <= Int(is_start(state, @walk.course.query.limits, @walk.course.period))
  }
  claim every path: List<Throw> {
    if @walk.has_ahead(path, @walk.course.period) { @starts.times_to_come(@walk.course.start) == 0 }
  }

pub spec fn Patterns.has_to_come(self, pattern: Pattern) -> Bool {
  Course { query, period, start } = @walk.course
  pattern.timing is :usual
    and pattern.period() == period
    and query.lists(pattern.start, pattern.throws)
    and (@starts.times_to_come(pattern.start) > 0
      or pattern.start == start and @walk.has_ahead(pattern.throws, period))
}

pub fn Patterns.new(query: Query, period: Period) -> Patterns {
  claim every pattern: Pattern {
    result.has_to_come(pattern)
      == (pattern.timing is :usual
        and pattern.period() == period
        and query.lists(pattern.start, pattern.throws))
  }

  prove every pattern: Pattern {
    if pattern.period() == period and query.lists(pattern.start, pattern.throws) {
      is_start(pattern.start, query.limits, period)
    }
  } by {
    paths.a_listed_pattern_has_a_start(
      Course { query, period, start: pattern.start },
      pattern.throws,
    )
  }

  Patterns { starts: Starts.new(query.limits, period), walk: Walk.new(query, period) }
}

pub fn Patterns.next(edit self, lowest_score: Int? = none) -> Pattern? {
  // It returns only patterns that belong in the list, and none of them twice.
  claim if result is some(found) {
    (old self).has_to_come(found)
      and not @has_to_come(found)
      and scores_at_least(found, lowest_score)
  }

  claim every pattern: Pattern {
    if @has_to_come(pattern) { (old self).has_to_come(pattern) }
  }

  // It misses none, apart from those below the lowest score.
  claim every pattern: Pattern {
    if (old self).has_to_come(pattern) and scores_at_least(pattern, lowest_score) {
      result is some(found) and (found == pattern or @has_to_come(pattern))
    }
  }

  while not @walk.next_path(@walk.course.period, lowest_score) {
    spec course = @walk.course

    invariant course.query == old @walk.course.query and course.period == old @walk.course.period
    invariant every pattern: Pattern {
      if @has_to_come(pattern) { (old self).has_to_come(pattern) }
    }

    invariant every pattern: Pattern {
      if (old self).has_to_come(pattern) and scores_at_least(pattern, lowest_score) {
        @has_to_come(pattern)
      }
    }

    if not @walk.may_score(lowest_score) { return none }
    @walk.begin(try @starts.next())
  }

  Pattern.of_cycle(@walk.course.start, @walk.throws)
}

// A beat of the path, with the throws that the search has yet to try there.
//
// A rival is a reading that begins on a later visit to the start, and so far has the same throws as
// the path. It's enough to follow the earliest one, as in Duval's test for Lyndon words.
type Step { state: State, untried: ThrowSet, rival: Size?, tally: Tally }

// A depth-first search for the patterns of one course.
pub type Walk {
  pub readonly course: Course,
  pub readonly throws: List<Throw> = [],  // throws[i] leads from steps[i] to steps[i + 1]
  steps: List<Step>,
  allowed: ThrowSet,
  window: Window,
}
  claim @window == Window.of(@course.query.limits)
  claim @steps.size == @throws.size + 1 and @allowed == @course.query.limits.allowed()
  claim every beat, step in @steps { step.follows(@course, @throws[..beat]) }
  claim every beat, throw in @throws { not has(@steps[beat].untried, throw) }

// The walk has nothing to find until it begins.
pub fn Walk.new(query: Query, period: Period) -> Walk {
  require query.limits.timing is :usual
  claim result.course.query == query and result.course.period == period and result.throws.is_empty()
  claim every path: List<Throw> { not result.has_ahead(path, period) }

  course = Course { query, period, start: State.ground(query.limits.balls) }
  step = Step { state: course.start, untried: 0, rival: none, tally: Tally {} }

  Walk { course, steps: [step], allowed: query.limits.allowed(), window: Window.of(query.limits) }
}

pub fn Walk.begin(edit self, start: State) {
  proved require is_start(start, @course.query.limits, @course.period)
  claim @course == Course { ..old @course, start } and @throws.is_empty()
  claim every throws: List<Throw> {
    every length: Period {
      if @course.wants(throws, none) { @has_ahead(throws, length) }
    }
  }

  untried = start.throws_toward(start, @course.period) & @allowed
  step = Step { state: start, untried, rival: none, tally: Tally {} }
  @course.start = start
  proof a_first_step(@course, step)
  @throws.clear()
  @steps.clear()
  @steps.push(step)
}

// Whether the search has yet to try the first `length` throws of this path.
pub spec fn Walk.has_ahead(self, path: [Throw], length: Int) -> Bool {
  is_untried(path, length, @throws, @steps)
}

pub fn Walk.state(self) -> State {
  claim can_begin(@course, @throws) and result == state_at(@course.start, @throws, @throws.size)

  @steps[@throws.size].state
}

pub fn Walk.tally(self) -> Tally { @steps[@throws.size].tally }

// Returns the beat on which the path's rival begins, if it has one.
pub fn Walk.rival(self) -> Size? {
  claim if @throws.size == @course.period {
    result is none
  } else {
    is_rival(@course.start, @throws, result)
  }

  @steps[@throws.size].rival
}

// Returns false only if no pattern of this period, from any start, has that score or more.
pub fn Walk.may_score(self, lowest_score: Int?) -> Bool {
  claim every start: State {
    every throws: List<Throw> {
      result or not Course { ..@course, start }.wants(throws, lowest_score)
    }
  } by {
    meets_its_target(Course { ..@course, start }, throws, lowest_score)
  }

  @course.query.limits.can_average(@course.period)
    and @is_promising(Tally {}, @course.period, lowest_score)
}

inline fn Walk.is_promising(self, tally: Tally, beats_left: Size, wanted: Int?) -> Bool {
  lowest_score = wanted else return true
  Course { query, period, .. } = @course
  tally.may_meet(
    Target { balls: query.limits.balls, period, allowed: @allowed, lowest_score },
    beats_left,
  )
}

// Moves on to the next path of `length` throws that may begin a pattern, and returns false if there
// are no more. A path as long as the period is a pattern. Higher throws come first, and patterns
// below the lowest score are skipped.
pub fn Walk.next_path(edit self, length: Period, lowest_score: Int? = none) -> Bool {
  require length <= @course.period
  proved require @throws.size <= length
  claim @course == old @course and @throws.size == if result { length } else { 0 }
  claim if result and length == @course.period { @course.wants(@throws, lowest_score) }

  // No path comes twice.
  claim every path: List<Throw> {
    if result and @throws.is_prefix_of(path) {
      (old self).has_ahead(path, length) and not @has_ahead(path, length)
    }
  }

  claim every path: List<Throw> {
    if @has_ahead(path, length) { result and (old self).has_ahead(path, length) }
  }

  // No pattern that's wanted is passed over.
  claim every throws: List<Throw> {
    if @course.wants(throws, lowest_score) and (old self).has_ahead(throws, length) {
      result and (@has_ahead(throws, length) or @throws.is_prefix_of(throws))
    }
  }

  if @throws.size == length { @step_back(proof_only(length)) }
  loop {
    invariant every path: List<Throw> {
      if @has_ahead(path, length) { (old self).has_ahead(path, length) }
    }

    invariant every throws: List<Throw> {
      if @course.wants(throws, lowest_score) and (old self).has_ahead(throws, length) {
        @has_ahead(throws, length)
      }
    }

    if @steps[@throws.size].untried == 0 {
      if @throws.is_empty() { return false }
      @step_back(proof_only(length))
      continue
    }

    throw = @take_highest_untried(proof_only(length))
    if @try_throw(throw, lowest_score, proof_only(length)) and @throws.size == length {
      return true
    }
  }
}

inline fn Walk.step_back(edit self, length: ProofOnly<Int>) {
  proved require @throws.size > 0, @throws.size == length or @steps[@throws.size].untried == 0
  claim @course == old @course and @throws.size == old @throws.size - 1
  claim every path: List<Throw> {
    @has_ahead(path, length) == (old self).has_ahead(path, length)
  }

  _ = @steps.pop()
  _ = @throws.pop()
}

inline fn Walk.take_highest_untried(edit self, length: ProofOnly<Int>) -> Throw {
  proved require @throws.size < length <= @course.period, @steps[@throws.size].untried != 0
  claim @course == old @course and @throws == old @throws
  claim is_choice(@course, @throws, @steps[@throws.size].rival, result)
  claim not has(@steps[@throws.size].untried, result)
  claim every path: List<Throw> {
    (old self).has_ahead(path, length)
      == (@has_ahead(path, length) or (@throws + [result]).is_prefix_of(path))
  }

  edit step = @steps[@throws.size]
  proof bits.without_highest(step.untried)
  throw = Throw(step.untried.bit_width() - 1)
  step.untried ^= u64(1) << Int(throw)
  throw
}

// Adds the throw to the path, or returns false if no pattern that's wanted begins that way.
inline fn Walk.try_throw(
  edit self,
  throw: Throw,
  lowest_score: Int?,
  length: ProofOnly<Int>,
) -> Bool {
  spec longer = old @throws + [throw]
  proved require @throws.size < length <= @course.period
  proved require is_choice(@course, @throws, @steps[@throws.size].rival, throw)
  proved require not has(@steps[@throws.size].untried, throw)
  claim @course == old @course and @throws == if result { longer } else { old @throws }
  claim result or @steps == old @steps
  claim if result and @throws.size == @course.period { @course.wants(@throws, lowest_score) }
  claim every path: List<Throw> {
    if (old self).has_ahead(path, length) {
      @has_ahead(path, length)
    } else {
      longer.is_prefix_of(path) or not @has_ahead(path, length)
    }
  }

  claim every throws: List<Throw> {
    if @course.wants(throws, lowest_score) and longer.is_prefix_of(throws) {
      result and (longer.size == length or @has_ahead(throws, length))
    }
  }

  step = @step_after(throw, lowest_score) else return false
  @throws.push(throw)
  @steps.push(step)
  true
}

inline fn Walk.step_after(self, throw: Throw, lowest_score: Int?) -> Step? {
  spec longer = @throws + [throw]
  proved require @throws.size < @course.period,
    is_choice(@course, @throws, @steps[@throws.size].rival, throw)
  claim if result is some(next) { next.follows(@course, longer) }
  claim if result is not none and longer.size == @course.period {
    @course.wants(longer, lowest_score)
  }

  claim every throws: List<Throw> {
    if @course.wants(throws, lowest_score) and longer.is_prefix_of(throws) {
      result is some(next)
        and (throws.size == longer.size or has(next.untried, throws[longer.size]))
    }
  }

  beat = @throws.size
  (start, step) = (@course.start, @steps[beat])
  state = step.state.after(throw)
  beats_left = @course.period - beat - 1
  proof {
    steps_have_the_states(self)
    paths.one_more_throw(@course, @throws, step.rival, throw)
    wanted_patterns_can_begin(@course, longer, lowest_score)
    wanted_patterns_stay_inside(@course, longer)
  }

  if @window.has_early_gap(state) { return none }

  var rival = if step.rival is some(first) and @throws[beat - first] == throw {
    first
  } else {
    none
  }

  if beats_left == 0 {
    // Either the rival comes later in a dictionary, or the cycle repeats a shorter one.
    if rival is not none { return none }
  } else {
    if state.landings < start.landings { return none }
    if @course.query.only_prime and @steps.any(earlier => earlier.state == state) { return none }
    if state == start and rival is none { rival = beat + 1 }
  }

  prove can_begin(@course, longer)
  tally = step.tally.plus(throw)
  prove tally.is_of(longer) by { scoring.tally_of_one_more(step.tally, @throws, throw) }
  if not @is_promising(tally, beats_left, lowest_score) { return none }

  var untried = state.throws_toward(start, beats_left) & @allowed

  // A higher throw would put the rival ahead. If that began on beat 1, the limit is this very
  // throw.
  if rival is some(first) {
    untried &= (u64(2) << Int(@throws.get(beat + 1 - first) else throw)) - 1
  }

  next = Step { state, untried, rival, tally }
  proof if beats_left == 0 {
    paths.a_whole_path_is_listed(@course, longer)
  } else {
    a_new_step(@course, longer, next)
  }

  next
}
