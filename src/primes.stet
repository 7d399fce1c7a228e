// Finds the prime patterns of every period in one search, if there aren't too many.
//
// cycles.stet and sync_cycles.stet search each period afresh, and follow every path to its end even
// if it has cut off its own way back. That suits a long list, but can take minutes for a short one.
// This is Tarjan's search for a graph's cycles, which remembers the states that have no way back.
part proofs/primes

import ./budget { work_beyond_the_period, work_per_state }
import ./inside { Inside, each_has_its_own_number }
import ./moves { Moves }
import ./pattern { Pattern }
import ./proofs/bits
import ./proofs/paths
import ./proofs/ways
import ./query { Period, Query }
import ./ranking { is_listed }
import ./readings { is_kept_reading, is_prime }
import ./starts
import ./state { Hand, State, Throw, ThrowSet, has, leads, state_at }
import ./sync_cycles
import ./window { Window, a_cycle_stays_inside }

// This is room for 100,000 patterns of 250 throws, or more that are shorter.
const most_bytes = 1 << 25
const bytes_besides_throws = 64
const bytes_per_state = 4  // for its place in Blocked

// The stack has room for this many throws. A graph with so long a path has far too many cycles.
const longest_path = 4096

type TooMany {}

// Returns the patterns in the order that a search of each period would find them in, or none if
// that would take more than this much work, as budget.stet counts it, or too much memory.
pub fn all(query: Query, shortest: Period, longest: Period, work: Int) -> List<Pattern>? {
  require query.only_prime

  // It has each of the query's usual patterns once, and nothing else.
  claim if result is some(found) and query.limits.timing is :usual {
    every pattern: Pattern {
      found.count_of(pattern) == Int(is_listed(pattern, query, shortest, longest))
    }
  }

  // A pattern of either timing has what was asked for.
  claim if result is some(found) {
    every pattern in found { is_as_asked(pattern, query, shortest, longest) }
  }

  is_sync = query.limits.timing is :synchronous
  window = Window.of(query.limits)
  state_count = window.state_count()
  if work_per_state * state_count > work or bytes_per_state * state_count > most_bytes {
    return none
  }

  var search = Search {
    query,
    shortest,
    longest,
    moves: Moves.of(query.limits),
    blocked: Blocked.new(Inside.new(window)),
    work_left: work,
  }

  spec inside = search.blocked.inside
  prove every pattern: Pattern {
    if not is_sync and query.lists(pattern.start, pattern.throws) {
      window.has(pattern.start) and 0 <= inside.number(pattern.start) < inside.size()
    }
  } by {
    a_listed_pattern_starts_inside(query, inside, pattern)
  }

  for number in 0..search.blocked.inside.size() {
    invariant search.query == query and search.shortest == shortest and search.longest == longest
    invariant identical(search.blocked.inside, inside) and search.throws.is_empty()
    invariant every pattern: Pattern {
      is_sync
        or search.found.count_of(pattern) == Int(
          is_listed(pattern, query, shortest, longest) and inside.number(pattern.start) < number
        )
    }

    start = search.blocked.inside.state_at(number)
    search.blocked.keep_first(0)
    prove every other: State {
      if window.has(other) { (inside.number(other) == number) == (other == start) }
    } by {
      each_has_its_own_number(inside, other, start)
    }

    proof if not is_sync { the_search_begins(search.quest(start)) }
    _ = search.go_on(start, start) catch _ { return none }
  }

  var found = take search.found
  if is_sync {
    found.sort_with((a, b) => sync_cycles.is_found_sooner(a, b))
  } else {
    found.sort_by(pattern => (pattern.period(), starts.place_of(pattern.start, pattern.period())))
  }

  found
}

spec fn is_as_asked(pattern: Pattern, query: Query, shortest: Int, longest: Int) -> Bool {
  pattern.timing == query.limits.timing
    and pattern.balls() == query.limits.balls
    and shortest <= pattern.period() <= longest
    and Moves.of(query.limits).have(pattern.throws)
}

// A stack of states, which can tell at once whether it has one.
type Blocked { inside: Inside, states: List<State> = [], places: List<u32> }
  claim every place, state in @states {
    @inside.window.has(state) and @places.get(@inside.number(state)) == place
  }

fn Blocked.new(take inside: Inside) -> Blocked {
  Blocked { places: List.filled(inside.size(), 0), inside }
}

inline fn Blocked.has(self, state: State) -> Bool {
  claim result == @states.has(state)

  @states.get(@places[@inside.number_of(state)]) == state
}

inline fn Blocked.push(edit self, state: State) {
  proved require @inside.window.has(state), not @states.has(state)

  prove every other in @states { @inside.number(other) != @inside.number(state) } by {
    each_has_its_own_number(@inside, other, state)
  }

  @places[@inside.number_of(state)] = u32(@states.size)
  @states.push(state)
}

inline fn Blocked.keep_first(edit self, count: Size) { @states.truncate(count) }

type Search {
  query: Query,
  shortest: Period,
  longest: Period,
  moves: Moves,
  throws: List<Throw> = [],  // the path so far
  blocked: Blocked,  // the path's states, and those that have no way back but through the path
  found: List<Pattern> = [],
  work_left: Int,
  bytes_left: Int = most_bytes,
}
  claim @moves == Moves.of(@query.limits)
  claim every beat, throw in @throws { has(@moves.by(Hand.on(beat)), throw) }
  claim every pattern in @found { is_as_asked(pattern, @query, @shortest, @longest) }
  claim every method {
    @query == old @query
      and @shortest == old @shortest
      and @longest == old @longest
      and identical(@blocked.inside, old @blocked.inside)
  }

// Finds the patterns that begin with the path, which has led from the start to this state. Returns
// whether there's any way back to the start.
fn Search.go_on(edit self, start: State, state: State) -> Bool {
  spec quest = (old self).quest(start)
  spec path = old @throws
  spec before = old @blocked.states
  proved require start.balls() == @query.limits.balls
  proved require not @is_usual() or quest.has_reached(path, state, before)
  claim if succeeds { @throws == path and before.is_prefix_of(@blocked.states) }

  // Only dead ends are left blocked.
  claim if succeeds and @is_usual() {
    quest.has_dead_ends_from(@blocked.states, before.size)
      and (result or path.is_empty() or quest.is_shut(@blocked.states, state))
  }

  claim if succeeds and @is_usual() {
    every pattern: Pattern {
      @found.count_of(pattern) == (old @found).count_of(pattern) + Int(@wants(start, path, pattern))
    }
  }

  proof if @is_usual() { where_patterns_go(quest, path, state, before) }
  @work_left -= if @throws.size <= @longest { 1 } else { work_beyond_the_period }
  if @work_left < 0 or @bytes_left < 0 or @throws.size > longest_path { fail TooMany {} }

  blocked_before = @blocked.states.size
  if @query.limits.timing.has_whole_moves(@throws.size) {
    if state == start and not @throws.is_empty() {
      @keep(start)
      return true
    }

    if not @blocked.inside.window.has(state)
        or state.landings < start.landings
        or @blocked.has(state) {
      return false
    }

    @blocked.push(state)
  }

  var untried = state.throws() & @moves.by(Hand.on(@throws.size)), has_way_back = false
  spec choices = untried
  proof bits.in_both(state.throws(), @moves.by(Hand.on(@throws.size)))
  while untried != 0 {
    invariant @query == old @query and @shortest == old @shortest and @longest == old @longest
    invariant identical(@blocked.inside, old @blocked.inside)
    invariant @throws == path and before.is_prefix_of(@blocked.states)
    invariant every throw in 0..64 { has(choices, throw) or not has(untried, throw) }
    invariant if @is_usual() {
      (before + [state]).is_prefix_of(@blocked.states)
        and quest.has_dead_ends_from(@blocked.states, before.size + 1)
    }

    invariant if @is_usual() and not has_way_back {
      every throw: Throw {
        if has(choices, throw) and not has(untried, throw) and state.can_throw(throw) {
          quest.is_shut(@blocked.states, state.after(throw))
        }
      }
    }

    invariant if @is_usual() {
      every pattern: Pattern {
        is_found =
          @wants(start, path, pattern) and not has(untried, pattern.throws.get(path.size) else 0)
        @found.count_of(pattern) == (old @found).count_of(pattern) + Int(is_found)
      }
    }

    proof bits.without_highest(untried)
    throw = Throw(untried.bit_width() - 1)
    untried ^= u64(1) << Int(throw)
    @throws.push(throw)
    spec so_far = @blocked.states
    proof if @is_usual() { a_longer_path(quest, path, state, before, throw, so_far) }
    if @go_on(start, state.after(throw)) { has_way_back = true }
    proof dead_ends_stay_dead(quest, so_far, @blocked.states)
    _ = @throws.pop()
  }

  // Once this state is off the path, the dead ends after it may lead back through it.
  if has_way_back { @blocked.keep_first(blocked_before) }
  has_way_back
}

// Keeps the path, which has come back to the start, if it's one of the patterns to list.
fn Search.keep(edit self, start: State) {
  proved require start.balls() == @query.limits.balls,
    @query.limits.timing.has_whole_moves(@throws.size)
  claim @throws == old @throws and @blocked.states == old @blocked.states
  claim if @is_usual() {
    every pattern: Pattern {
      is_kept = pattern.timing is :usual
        and pattern.start == start
        and pattern.throws == @throws
        and @shortest <= @throws.size <= @longest
      @found.count_of(pattern) == (old @found).count_of(pattern) + Int(is_kept)
    }
  }

  if not (@shortest <= @throws.size <= @longest) { return }
  @work_left -= @throws.size
  var found = Pattern.of_cycle(start, @throws, @query.limits.timing)
  if found.timing is :synchronous { found = sync_cycles.listed_reading(found) else return }
  @bytes_left -= found.period() + bytes_besides_throws
  @found.push(found)
}
