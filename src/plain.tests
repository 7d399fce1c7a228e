// The first, plain version of `find`, which the fast one is tested against. It tries every path,
// compares each cycle's readings at the end, and scores and sorts whole patterns.
import sim
import ./avoiding
import ./pattern { Pattern }
import ./query { Period, Query }
import ./state { Limits, State, Throw, ThrowSet }

// Calls visit once with each pattern of that period, unless it just repeats a shorter one.
fn each_pattern(query: Query, period: Period, visit: fn(Pattern)) {
  var path = Path {}
  Limits { balls, height, .. } = query.limits
  each_start(height, period, 0, balls, 0, start => path.search(query, period, start, visit))
}

// Calls visit with each state that can come back after `period` beats, without looking at the
// others, of which there may be billions. A ball that lands `period` or more beats from now was
// also in the air a round ago. So in each lane of beats (lane, lane + period, and so on), the balls
// take the earliest ones, and all that's left to choose is how many balls each lane has.
fn each_start(
  height: Throw,
  period: Period,
  lane: Size,
  balls_left: Int,
  landings: u64,
  visit: fn(State),
) {
  if balls_left == 0 { return visit(State { landings }) }
  if balls_left > room_from(lane, period, height) { return }

  var filled = landings, beat = lane
  for used in 1..=balls_left {
    if beat >= height { break }
    filled |= u64(1) << beat
    beat += period
    each_start(height, period, lane + 1, balls_left - used, filled, visit)
  }

  // A cycle's lowest state has a ball on beat 0, or else the state after it would be lower.
  if lane > 0 {
    each_start(height, period, lane + 1, balls_left, landings, visit)
  }
}

// Returns how many of the beats below `height` are in this lane or a later one.
fn room_from(lane: Size, period: Period, height: Int) -> Int {
  height / period * (period - lane) + max(height % period - lane, 0)
}

// A beat of the path, with the throws that the search has yet to try there.
type Step { state: State, untried: ThrowSet }

// throws[i] is the throw that's being tried in steps[i].
type Path { steps: List<Step> = [], throws: List<Throw> = [] }

// A depth-first search for the cycles whose lowest state is `start`.
fn Path.search(edit self, query: Query, period: Period, start: State, visit: fn(Pattern)) {
  allowed = query.limits.allowed()
  @steps.push(Step { state: start, untried: start.throws_toward(start, period) & allowed })
  while not @steps.is_empty() {
    beat = @steps.size - 1
    Step { state, untried } = @steps[beat]
    if untried == 0 {
      _ = @steps.pop()
      continue
    }

    // The highest throw goes first, so the readings that are kept come before those that aren't.
    throw = Throw(untried.bit_width() - 1)
    @steps[beat].untried = untried ^ (u64(1) << Int(throw))
    @throws.truncate(beat)
    @throws.push(throw)

    next = state.after(throw)
    beats_left = period - @throws.size
    if beats_left == 0 {
      if @is_first_reading() { visit(Pattern.of_cycle(start, @throws)) }
    } else if next.landings >= start.landings and not (query.only_prime and @has_visited(next)) {
      @steps.push(Step { state: next, untried: next.throws_toward(start, beats_left) & allowed })
    }
  }
}

fn Path.has_visited(self, state: State) -> Bool { @steps.any(step => step.state == state) }

// Whether this reading beats every other that starts in the same state. A tie means that the cycle
// repeats a shorter one.
fn Path.is_first_reading(self) -> Bool {
  for beat in 1..@steps.size {
    if @steps[beat].state == @steps[0].state and not @comes_after_reading_from(beat) {
      return false
    }
  }

  true
}

fn Path.comes_after_reading_from(self, first: Size) -> Bool {
  for beat, throw in @throws {
    other = @throws[(first + beat) % @throws.size]
    if throw != other { return throw > other }
  }

  false
}

pub fn patterns(query: Query, shortest: Period, longest: Period) -> List<Pattern> {
  var all = List<Pattern>()
  for period in shortest..=longest { each_pattern(query, period, found => all.push(found)) }
  all
}

pub fn score(pattern: Pattern) -> Int {
  var heights: u64 = 0, rests = 0
  for throw in pattern.throws {
    if throw is 0 | 2 { rests += 1 } else { heights |= u64(1) << Int(throw) }
  }

  extra_height = Int(pattern.height()) - pattern.balls()
  10 * heights.count_ones() - 4 * pattern.period() - 6 * rests - 2 * extra_height
}

pub fn ranked(query: Query, shortest: Period, longest: Period) -> List<Pattern> {
  var all = patterns(query, shortest, longest)
  all.sort_by_int(pattern => -score(pattern))
  all
}

pub fn line(found: Pattern) -> Text {
  kind = if found.is_ground() { "ground" } else { "excited" }
  "{found.text().pad_end(12)} {kind.pad_end(7)} {"{score(found)}".pad_start(4)}"
}

// Returns a search that's small enough to make plainly, and the longest period for it. A search
// with few throws to choose from gets longer periods.
pub fn any_search() -> (Query, Period) {
  height = sim.one_of([Sim.below(5), 5 + Sim.below(5), 5 + Sim.below(5), 10 + Sim.below(26)])
  balls = sim.one_of([Sim.below(height + 1), min(height, 1 + Sim.below(4))])
  avoided = sim.one_of([
    0,
    0,
    avoiding.these("0 2"),
    u64(1) << Sim.below(height + 1),
    avoiding.any_set(height, :usual),
  ])
  limits = Limits { balls: Throw(balls), height: Throw(height), avoided }
  choices = max(min(balls, height - balls), 1) + 1
  var longest = 1
  while choices.pow(longest + 1) <= 20_000 { longest += 1 }
  (Query { limits, only_prime: Sim.below(3) == 0 }, longest)
}
