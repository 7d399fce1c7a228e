// Finds the synchronous patterns of one period, from the greatest down.
//
// That order takes no account of where a pattern starts, so this doesn't try each start in turn, as
// cycles.stet does. It chooses the throws, and learns from them what the start has to be.
import ./moves { Moves }
import ./pairs { Name, Names, rank }
import ./pattern { Pattern }
import ./proofs/bits
import ./proofs/ways
import ./query { Period, Query }
import ./state { Hand, Landings, Limits, State, Throw, has, max_throw }
import ./sync_scoring { Tally, Target }

// Calls visit once with each pattern of that period, whichever pair or hand it starts on, unless it
// just repeats a shorter one.
pub fn each_pattern(query: Query, period: Period, visit: fn(Pattern)) {
  var walk = Walk.new(query, period)
  while walk.next() is some(found) { visit(found) }
}

// What's known of the start: it has all of the certain landings, and only possible ones. `lowest`
// is the lowest state that does.
type Start { certain: Landings, possible: Landings, lowest: State }

// Returns none if no state has those landings.
fn Start.new(certain: u64, possible: Landings, balls: Throw) -> Start? {
  claim if result is some(start) { start.lowest.balls() == balls }

  if certain & ~possible != 0 or not (certain.count_ones() <= balls <= possible.count_ones()) {
    return none
  }

  var landings = certain
  for count in certain.count_ones()..Int(balls) {
    invariant landings.count_ones() == count and landings & ~possible == 0

    prove (landings | (u64(1) << (possible & ~landings).trailing_zeros())).count_ones()
      == count + 1 by bits
    landings |= u64(1) << (possible & ~landings).trailing_zeros()
  }

  Start { certain, possible, lowest: State { landings } }
}

fn Start.is_known(self) -> Bool {
  @lowest.landings == @certain or @lowest.landings == @possible
}

// The state before that beat, if the start is the lowest, given the landings of the throws since.
inline fn Start.state_at(self, beat: Size, thrown: Landings) -> State {
  State { landings: thrown | if beat < max_throw { @lowest.landings >> beat } else { 0 } }
}

// A beat of the path. `thrown` has the landings of the balls that the path has thrown so far, and
// `untried` has the names of the throws that the search has yet to try here.
type Step { start: Start, thrown: Landings, tally: Tally, untried: Names, cycles_before: Size = 0 }

// All that decides how a path can be finished, once its start is known and unless it has to be
// prime. The throws and rests so far only count if there's a score to reach.
data Position { start: State, state: State, beat: Size, names: Names = 0, rests: Size = 0 }

// In a long period, a great many paths can lead to one position that has no finish. It's not worth
// remembering those near the end, or more than this many at a time.
const nearest_dead_end = 10
const max_dead_ends = 1 << 15

// A depth-first search.
pub type Walk {
  pub readonly query: Query,
  pub readonly target: Target,
  names: List<Name> = [],  // names[i] leads from steps[i] to steps[i + 1]
  steps: List<Step>,
  cycles: Size = 0,  // how many paths have been finished, whether or not they were kept
  dead_ends: Set<Position> = Set(),
}
  claim @query.limits.timing is :synchronous and @target.balls == @query.limits.balls
  claim @target.allowed == pairs.allowed_names(@query.limits)
  claim every name in @names { has(@target.allowed, name) }
  claim every step in @steps { step.untried & ~@target.allowed == 0 }

pub fn Walk.new(query: Query, period: Period) -> Walk {
  require query.limits.timing is :synchronous
  claim result.query == query and result.target.period == period

  Limits { balls, height, .. } = query.limits
  target = Target.new(query.limits, period)
  start = Start.new(0, (u64(1) << Int(height)) - 1, balls) else panic("the balls fit the height")
  untried = if period % 2 == 0 and Tally {}.may_meet(target, period) { target.allowed } else { 0 }
  Walk { query, target, steps: [Step { start, thrown: 0, tally: Tally {}, untried }] }
}

// Skips the patterns that are below the lowest score, which mustn't fall from one call to the next.
pub fn Walk.next(edit self, lowest_score: Int? = none) -> Pattern? {
  claim @query == old @query and @target == old @target

  // It has the balls and the period that were asked for, and only throws that are allowed.
  claim if result is some(found) {
    found.timing is :synchronous
      and found.balls() == @query.limits.balls
      and found.period() == @target.period
      and Moves.of(@query.limits).have(found.throws)
  }

  loop {
    edit step = @steps[@names.size]
    if step.untried == 0 {
      if @names.is_empty() { return none }
      if step.cycles_before == @cycles and @position(lowest_score) is some(position) {
        if @dead_ends.size == max_dead_ends { @dead_ends.clear() }
        @dead_ends.add(position)
      }

      @step_back()
      continue
    }

    name = Name(step.untried.bit_width() - 1)
    step.untried ^= u64(1) << Int(name)
    next = @step_after(name, lowest_score) else continue
    @names.push(name)
    @steps.push(next)
    if not @has_fitting_states()
        or @position(lowest_score) is some(position) and @dead_ends.has(position) {
      @step_back()
    } else if @names.size == @target.period {
      @cycles += 1
      if is_kept_reading(@names, beat => @state_at(beat)) {
        return Pattern.of_cycle(next.start.lowest, pairs.throws_of(@names), :synchronous)
      }
    }
  }
}

// Returns none if it's not one to remember.
inline fn Walk.position(self, lowest_score: Int?) -> Position? {
  beat = @names.size
  if @query.only_prime or beat % 2 == 1 or @target.period - beat < nearest_dead_end { return none }
  Step { start, tally, .. } = @steps[beat]
  if not start.is_known() { return none }
  position = Position { start: start.lowest, state: @state_at(beat), beat }
  if lowest_score is none { return position }
  Position { ..position, names: tally.names.throws, rests: tally.names.rests }
}

inline fn Walk.step_back(edit self) {
  _ = @steps.pop()
  _ = @names.pop()
}

// Returns none if no pattern that's wanted goes on with this throw.
inline fn Walk.step_after(self, name: Name, lowest_score: Int?) -> Step? {
  claim if result is some(next) {
    next.start.lowest.balls() == @target.balls and next.untried & ~@target.allowed == 0
  }

  (beat, period) = (@names.size, @target.period)
  step = @steps[beat]
  throw = pairs.throw_of(name, Hand.on(beat))
  if has(step.thrown, throw) { return none }
  Start { certain, possible, .. } = step.start
  var (needed, free) = (certain, possible)

  // A ball that the path didn't throw was in the air at the start.
  if throw > 0 and not has(step.thrown, 0) {
    if beat >= max_throw { return none }
    needed |= u64(1) << beat
  }

  // This throw is made in every round. Those of earlier rounds that land after the start are in it,
  // and no other ball can land where those of this round and later ones do.
  lands = beat + throw
  for other in lands % period..max_throw by period {
    if other < lands { needed |= u64(1) << other } else { free &= ~(u64(1) << other) }
  }

  start = try Start.new(needed, free, @target.balls)
  tally = step.tally.plus(name)
  beats_left = period - beat - 1
  if not tally.may_meet(@target, beats_left, lowest_score) { return none }
  thrown = (step.thrown | (u64(1) << Int(throw))) >> 1
  var untried = if beats_left > 0 { @target.allowed } else { 0 }

  // If the first pair's right throw were the greater, so would the mirror image be.
  if beat == 0 { untried &= (u64(2) << Int(name)) - 1 }
  if start.is_known() {
    useful = start.state_at(beat + 1, thrown).throws_toward(start.lowest, beats_left)
    untried &= pairs.names_in(useful, Hand.on(beat + 1))
  }

  Step { start, thrown, tally, untried, cycles_before: @cycles }
}

inline fn Walk.state_at(self, beat: Size) -> State {
  @steps[@names.size].start.state_at(beat, @steps[beat].thrown)
}

// Returns false if the path has a state below its start, or repeats one when it should be prime. If
// a state is below the lowest start, then with any higher start it would be below that.
inline fn Walk.has_fitting_states(self) -> Bool {
  end = @names.size
  (start, earlier_start) = (@steps[end].start, @steps[end - 1].start)

  // The earlier states have been checked, unless the last throw said more about the start.
  first = if start == earlier_start { end.round_up(2) } else { 2 }
  for beat in first..=min(end, @target.period - 1) by 2 {
    state = @state_at(beat)
    if rank(state) < rank(start.lowest) { return false }
    if @query.only_prime and start.is_known() {
      for earlier in 0..beat by 2 {
        if @state_at(earlier) == state { return false }
      }
    }
  }

  true
}

// Whether the whole path is the greatest of its readings from a state as low, in either mirror
// image. A tie with a later pair, in the same hands, means that it repeats a shorter pattern.
fn is_kept_reading(names: [Name], state_at: fn(Size) -> State) -> Bool {
  for beat in 0..names.size by 2 {
    if rank(state_at(beat)) != rank(state_at(0)) { continue }
    if beat > 0 and lead_over(names, beat, is_mirrored: false) <= 0 { return false }
    if lead_over(names, beat, is_mirrored: true) < 0 { return false }
  }

  true
}

// Returns the cycle from the pair that it's listed from, or none if its mirror image is listed.
pub fn listed_reading(cycle: Pattern) -> Pattern? {
  require cycle.timing is :synchronous
  claim if result is some(found) {
    found.timing is :synchronous
      and found.balls() == cycle.balls()
      and found.period() == cycle.period()
      and every moves: Moves { moves.have(found.throws) or not moves.have(cycle.throws) }
  }

  states = cycle.states_before_moves()
  lowest = states.map(state => rank(state)).min()
  for first, start in states {
    if rank(start) != lowest { continue }
    throws = cycle.round_from(2 * first)
    proof ways.balls_are_kept(cycle.start, cycle.throws, 2 * first)
    if is_kept_reading(pairs.names_of(throws), beat => states[(first + beat / 2) % states.size]) {
      return Pattern.of_cycle(start, throws, :synchronous)
    }
  }

  none
}

// Whether a search of each period finds this pattern before the other.
pub fn is_found_sooner(this: Pattern, other: Pattern) -> Bool {
  if this.period() != other.period() { return this.period() < other.period() }
  for beat, throw in this.throws {
    hand = Hand.on(beat)
    if throw != other.throws[beat] {
      return pairs.name_of(throw, hand) > pairs.name_of(other.throws[beat], hand)
    }
  }

  false
}

// Compares the throws with their reading from another beat. It's positive if they're the greater.
fn lead_over(names: [Name], first: Size, is_mirrored: Bool) -> Int {
  for beat, name in names {
    other = names[((first + beat) % names.size) ^ Int(is_mirrored)]
    if name != other { return Int(name) - Int(other) }
  }

  0
}
