// Finds how many throws it takes to reach states, by a breadth-first search.
//
// The search goes a whole set of states at a time. If only a few scattered throws are allowed, the
// sets can grow too irregular for that to pay, and it starts again a state at a time.
import ./search { Search }
import ./state { Limits, State, Throw, has }
import ./state_sets { SetId, Sets }

// The states that take the same number of throws to reach.
pub data Layer { depth: Size, count: Size, lowest: State }

// Returns how many answers the sets may keep, so that they never take much more time or memory
// than the search that replaces them.
pub fn room_for(limits: Limits) -> Size { 4096 + limits.state_count() / 128 }

// Calls visit with each layer, from the origin outward.
pub fn each_layer(limits: Limits, origin: State, room: Size, visit: fn(Layer)) {
  var visited = 0
  each_layer_by_sets(limits, origin, room, layer => {
    visit(layer)
    visited += 1
  }) catch _ {
    var search = Search.new(limits, [origin])
    while search.lowest_newest() is some(lowest) {
      if search.depth >= visited {
        visit(Layer { depth: search.depth, count: search.newest_count(), lowest })
      }

      search.advance()
    }
  }
}

fn each_layer_by_sets(limits: Limits, origin: State, room: Size, visit: fn(Layer)) {
  var sets = Sets.new(limits.allowed(), room)
  origins = sets.of([origin])
  var reached = origins, newest = origins, depth = 0
  while sets.lowest(newest) is some(lowest) {
    visit(Layer { depth, count: sets.count(newest), lowest })

    // Throwing from all that's been reached is quicker than from the newest, which is less regular.
    thrown = sets.after_a_throw(reached)
    newest = sets.difference(thrown, reached)
    reached = sets.union(origins, thrown)
    depth += 1
  }
}

// Returns one of the starts, and the fewest throws from there to one of the goals. If there's a
// tie, it takes the first goal, and the lowest state on each beat, counting back from the goal.
pub fn shortest_way(
  limits: Limits,
  starts: [State],
  goals: [State],
  room: Size,
) -> (State, List<Throw>)? {
  way_by_sets(limits, starts, goals, room) catch _ { way_by_states(limits, starts, goals) }
}

fn way_by_states(limits: Limits, starts: [State], goals: [State]) -> (State, List<Throw>)? {
  var search = Search.new(limits, starts)
  while search.lowest_newest() is not none {
    if goals.first_where(goal => search.has_reached(goal)) is some(goal) {
      return search.way_to(goal)
    }

    search.advance()
  }

  none
}

fn way_by_sets(
  limits: Limits,
  starts: [State],
  goals: [State],
  room: Size,
) -> (State, List<Throw>)? {
  var sets = Sets.new(limits.allowed(), room)
  origins = sets.of(starts)
  var reached = origins, earlier = List<SetId>()
  loop {
    if goals.first_where(goal => sets.contains(reached, goal)) is some(goal) {
      return way_back(sets, earlier, goal, limits)
    }

    earlier.push(reached)
    thrown = sets.after_a_throw(reached)
    reached = sets.union(origins, thrown)
    if earlier.last() == reached { return none }
  }
}

// earlier[n] has the states that take at most n throws, and the goal takes one more than the last.
fn way_back(sets: Sets, earlier: [SetId], goal: State, limits: Limits) -> (State, List<Throw>) {
  var state = goal, throws = List<Throw>()
  for reached in reverse earlier {
    throw = highest_throw_into(state, sets, reached, limits)
    throws.push(throw)
    state = state.before(throw)
  }

  throws.reverse()
  (state, throws)
}

// The highest throw is the one from the lowest state.
fn highest_throw_into(state: State, sets: Sets, from: SetId, limits: Limits) -> Throw {
  // A ball that lands on the last beat of all has only just been thrown.
  if state.lands_on(Int(limits.height) - 1) { return limits.height }

  for number in reverse 0..Int(limits.height) {
    throw = Throw(number)
    is_possible = has(limits.allowed(), throw) and (throw == 0 or state.lands_on(throw - 1))
    if is_possible and sets.contains(from, state.before(throw)) { return throw }
  }

  panic("no throw leads to a state that was reached")
}
