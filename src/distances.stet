// Finds how many throws it takes to reach states, by a breadth-first search.
//
// The search goes a whole set of states at a time. If only a few scattered throws are allowed, the
// sets can grow too irregular for that to pay, and it starts again a state at a time.
part proofs/distances

import ./proofs/ways { is_nearer, is_step }
import ./search { Search, no_state_is_dropped }
import ./state { Limits, State, Throw, has, is_shortest_way, leads }
import ./state_sets { SetId, Sets }

// The states that take the same number of throws to reach.
pub data Layer { depth: Size, count: Size, lowest: State }

// Returns how many answers the sets may keep, so that they never take much more time or memory
// than the search that replaces them.
pub fn room_for(limits: Limits) -> Size { 4096 + limits.state_count() / 128 }

// Calls visit with each layer, from the origin outward.
pub fn each_layer(limits: Limits, origin: State, room: Size, visit: fn(Layer)) {
  var visited = 0
  each_layer_by_sets(limits, origin, room, layer => {
    visit(layer)
    visited += 1
  }) catch _ {
    var search = Search.new(limits, [origin])
    while search.lowest_newest() is some(lowest) {
      if search.depth >= visited {
        visit(Layer { depth: search.depth, count: search.newest_count(), lowest })
      }

      search.advance()
    }
  }
}

fn each_layer_by_sets(limits: Limits, origin: State, room: Size, visit: fn(Layer)) {
  var sets = Sets.new(limits.allowed(), room)
  origins = sets.of([origin])
  var reached = origins, newest = origins, depth = 0
  while sets.lowest(newest) is some(lowest) {
    visit(Layer { depth, count: sets.count(newest), lowest })

    // Throwing from all that's been reached is quicker than from the newest, which is less regular.
    thrown = sets.after_a_throw(reached)
    newest = sets.difference(thrown, reached)
    reached = sets.union(origins, thrown)
    depth += 1
  }
}

// Returns one of the starts, and the fewest throws from there to one of the goals. If there's a
// tie, it takes the first goal, and the lowest state on each beat, counting back from the goal.
pub fn shortest_way(
  limits: Limits,
  starts: [State],
  goals: [State],
  room: Size,
) -> (State, List<Throw>)? {
  proved require every goal in goals { limits.has_state(goal) }
  claim is_shortest_way(limits.allowed(), starts, goals, result)

  way_by_sets(limits, starts, goals, room) catch _ { way_by_states(limits, starts, goals) }
}

fn way_by_states(limits: Limits, starts: [State], goals: [State]) -> (State, List<Throw>)? {
  proved require every goal in goals { limits.has_state(goal) }
  claim is_shortest_way(limits.allowed(), starts, goals, result)

  spec allowed = limits.allowed()
  var search = Search.new(limits, starts)
  while search.lowest_newest() is not none {
    invariant every goal in goals {
      search.numbering.covers(goal) and not is_nearer(allowed, starts, goal, search.depth)
    }

    invariant every goal in goals {
      if search.is_marked(goal) { search.depth_of(goal) == search.depth }
    }

    if goals.first_where(goal => search.has_reached(goal)) is some(goal) {
      way = search.way_to(goal)
      proof ways.no_goal_is_nearer(allowed, starts, goals, way)
      return way
    }

    proof no_state_is_dropped(search, search.depth + 1)
    search.advance()
  }

  prove every goal in goals {
    every beats: Int { not is_nearer(allowed, starts, goal, beats) }
  } by {
    no_state_is_dropped(search, beats)
  }

  none
}

fn way_by_sets(
  limits: Limits,
  starts: [State],
  goals: [State],
  room: Size,
) -> (State, List<Throw>)? {
  claim if succeeds { is_shortest_way(limits.allowed(), starts, goals, result) }

  allowed = limits.allowed()
  var sets = Sets.new(allowed, room)
  origins = sets.of(starts)
  var reached = origins, earlier = List<SetId>()
  loop {
    invariant sets.allowed == allowed and sets.has_set(reached) and is_set_of(sets, origins, starts)
    invariant (earlier.first() else reached) == origins
      and every set in earlier { sets.has_set(set) }
    invariant every goal in goals { not is_nearer(allowed, starts, goal, earlier.size) }

    // The sets have dropped no state, so a goal that isn't in them is really further away.
    invariant has_all_nearer(sets, reached, starts, earlier.size + 1)

    if goals.first_where(goal => sets.contains(reached, goal)) is some(goal) {
      way = way_back(sets, earlier, goal, limits)
      proof ways.no_goal_is_nearer(allowed, starts, goals, way)
      return way
    }

    spec (sets_before, reached_before) = (sets, reached)
    earlier.push(reached)
    thrown = sets.after_a_throw(reached)
    reached = sets.union(origins, thrown)
    proof one_throw_further(sets_before, reached_before, sets, reached, starts, earlier.size)
    if earlier.last() == reached {
      prove every beats: Int { has_all_nearer(sets_before, reached, starts, beats) } by {
        nothing_is_further(sets_before, reached, starts, beats)
      }

      proof ways.no_goal_is_nearer(allowed, starts, goals, none)
      return none
    }
  }
}

// earlier[n] has the states that take at most n throws, and the goal takes one more than the last.
fn way_back(sets: Sets, earlier: [SetId], goal: State, limits: Limits) -> (State, List<Throw>) {
  proved require every set in earlier { sets.has_set(set) }
  claim result.1.size == earlier.size and leads(limits.allowed(), result.0, result.1, goal)
  claim if earlier.is_empty() {
    result.0 == goal
  } else {
    sets.holds(earlier[0], result.0.landings)
  }

  var state = goal, throws = List<Throw>()
  for depth, reached in reverse earlier {
    invariant throws.size == earlier.size - depth
      and leads(limits.allowed(), state, throws.reversed(), goal)

    throw = highest_throw_into(state, sets, reached, limits)
    state = state.before(throw)
    proof ways.add_first(limits.allowed(), state, throw, throws.reversed(), goal)
    throws.push(throw)
  }

  throws.reverse()
  (state, throws)
}

// The highest throw is the one from the lowest state.
fn highest_throw_into(state: State, sets: Sets, from: SetId, limits: Limits) -> Throw {
  proved require sets.has_set(from)
  claim has(limits.allowed(), result) and (result == 0 or state.lands_on(result - 1))
  claim sets.holds(from, state.before(result).landings)

  // A ball that lands on the last beat of all has only just been thrown.
  height = Int(limits.height)
  lowest = if state.lands_on(height - 1) { height } else { 0 }
  for number in reverse lowest..height + 1 {
    throw = Throw(number)
    is_possible = has(limits.allowed(), throw) and (throw == 0 or state.lands_on(throw - 1))
    if is_possible and sets.contains(from, state.before(throw)) { return throw }
  }

  panic("no throw leads to a state that was reached")
}
