// Finds the prime patterns of every period in one search, if there aren't too many.
//
// cycles.stet and sync_cycles.stet search each period afresh, and follow every path to its end even
// if it has cut off its own way back. That suits a long list, but can take minutes for a short one.
// This is Tarjan's search for a graph's cycles, which remembers the states that have no way back.
import ./cycles { Period, Query }
import ./inside { Inside }
import ./moves { Moves }
import ./pattern { Pattern }
import ./starts
import ./state { Hand, State, Throw, has }
import ./sync_cycles
import ./window { Window }

// The work is counted in throws that are tried or copied. This much takes a second or so.
const most_work = 1 << 27

// A throw beyond the longest period counts this many times, since a search of each period has no
// need of it. So if the periods leave out much of the graph, that search soon takes over.
const cost_beyond_the_period = 16

// This is room for 100,000 patterns of 250 throws, or more that are shorter.
const most_bytes = 1 << 25
const bytes_besides_throws = 64
const bytes_per_state = 4

// The stack has room for this many throws. A graph with so long a path has far too many cycles.
const longest_path = 4096

type TooMany {}

// Returns how much work is worth trying. It's wasted if the search gives up, so it should be small
// beside that of searching each period, which is quick if they're short. To find the best few, that
// seldom has to go far beyond the shortest.
pub fn work_for(shortest: Period, longest: Period, limit: Int?) -> Int {
  count = limit else return work_up_to(longest)
  min(work_up_to(longest), work_up_to(min(shortest + 12, 26)) + 5000 * min(count, most_work))
}

fn work_up_to(period: Int) -> Int { min(8 * min(period, 1000).pow(4), most_work) }

// Returns the patterns in the order that a search of each period would find them in, or none if
// that would take more than this much work.
pub fn all(query: Query, shortest: Period, longest: Period, work: Int) -> List<Pattern>? {
  require query.only_prime

  is_sync = query.limits.timing is :synchronous
  window = if is_sync { Window.of_pairs(query.limits) } else { Window.of(query.limits) }
  if bytes_per_state * window.state_count() > min(work, most_bytes) { return none }

  var search = Search {
    query,
    shortest,
    longest,
    moves: Moves.of(query.limits),
    blocked: Blocked.new(Inside.new(window)),
    work_left: work,
  }

  for number in 0..search.blocked.inside.size() {
    start = search.blocked.inside.state_at(number)
    search.blocked.keep_first(0)
    _ = search.go_on(start, start) catch _ { return none }
  }

  var found = take search.found
  if is_sync {
    found.sort_with((a, b) => sync_cycles.is_found_sooner(a, b))
  } else {
    found.sort_by(pattern => (pattern.period(), starts.place_of(pattern.start, pattern.period())))
  }

  found
}

// A stack of states, which can tell at once whether it has one.
type Blocked { inside: Inside, states: List<State> = [], places: List<u32> }

fn Blocked.new(take inside: Inside) -> Blocked {
  Blocked { places: List.filled(inside.size(), 0), inside }
}

inline fn Blocked.has(self, state: State) -> Bool {
  @states.get(@places[@inside.number_of(state)]) == state
}

inline fn Blocked.push(edit self, state: State) {
  @places[@inside.number_of(state)] = u32(@states.size)
  @states.push(state)
}

inline fn Blocked.keep_first(edit self, count: Size) { @states.truncate(count) }

type Search {
  query: Query,
  shortest: Period,
  longest: Period,
  moves: Moves,
  throws: List<Throw> = [],  // the path so far
  blocked: Blocked,  // the path's states, and those that have no way back but through the path
  found: List<Pattern> = [],
  work_left: Int,
  bytes_left: Int = most_bytes,
}

// Finds the patterns that begin with the path, which has led from the start to this state. Returns
// whether there's any way back to the start.
fn Search.go_on(edit self, start: State, state: State) -> Bool {
  @work_left -= if @throws.size <= @longest { 1 } else { cost_beyond_the_period }
  if @work_left < 0 or @bytes_left < 0 or @throws.size > longest_path { fail TooMany {} }

  blocked_before = @blocked.states.size
  if @query.limits.timing.has_whole_moves(@throws.size) {
    if state == start and not @throws.is_empty() {
      @keep(start)
      return true
    }

    if not @blocked.inside.window.has(state)
        or state.landings < start.landings
        or @blocked.has(state) {
      return false
    }

    @blocked.push(state)
  }

  var untried = state.throws() & @moves.by(Hand.on(@throws.size)), has_way_back = false
  while untried != 0 {
    throw = Throw(untried.bit_width() - 1)
    untried ^= u64(1) << Int(throw)
    @throws.push(throw)
    if @go_on(start, state.after(throw)) { has_way_back = true }
    _ = @throws.pop()
  }

  // Once this state is off the path, the dead ends after it may lead back through it.
  if has_way_back { @blocked.keep_first(blocked_before) }
  has_way_back
}

// Keeps the path, which has come back to the start, if it's one of the patterns to list.
fn Search.keep(edit self, start: State) {
  if not (@shortest <= @throws.size <= @longest) { return }
  @work_left -= @throws.size
  var found = Pattern.of_cycle(start, @throws, @query.limits.timing)
  if found.timing is :synchronous { found = sync_cycles.listed_reading(found) else return }
  @bytes_left -= found.period() + bytes_besides_throws
  @found.push(found)
}
