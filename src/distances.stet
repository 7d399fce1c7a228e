// Finds how many moves it takes to reach states, by a breadth-first search.
//
// The search goes a whole set of states at a time. If only a few scattered throws are allowed, the
// sets can grow too irregular for that to pay, and it starts again a state at a time.
part proofs/distances

import ./moves { Move, Moves, is_shortest_way }
import ./proofs/steps { is_nearer, is_step }
import ./search { Search, no_state_is_dropped }
import ./state { Hand, Limits, State, Throw, has }
import ./state_sets { SetId, Sets }

// The states that take the same number of moves to reach.
pub data Layer { depth: Size, count: Size, lowest: State }

// Returns how many answers the sets may keep, so that they never take much more time or memory
// than the search that replaces them.
pub fn room_for(limits: Limits) -> Size { 4096 + limits.state_count() / 128 }

// Calls visit with each layer, from the origin outward.
pub fn each_layer(limits: Limits, origin: State, room: Size, visit: fn(Layer)) {
  var visited = 0
  each_layer_by_sets(limits, origin, room, layer => {
    visit(layer)
    visited += 1
  }) catch _ {
    var search = Search.new(limits, [origin])
    while search.lowest_newest() is some(lowest) {
      if search.depth >= visited {
        visit(Layer { depth: search.depth, count: search.newest_count(), lowest })
      }

      search.advance()
    }
  }
}

fn each_layer_by_sets(limits: Limits, origin: State, room: Size, visit: fn(Layer)) {
  var sets = Sets.new(Moves.of(limits), room)
  origins = sets.of([origin])
  var reached = origins, newest = origins, depth = 0
  while sets.lowest(newest) is some(lowest) {
    visit(Layer { depth, count: sets.count(newest), lowest })

    // Throwing from all that's been reached is quicker than from the newest, which is less regular.
    thrown = after_a_move(edit sets, reached)
    newest = sets.difference(thrown, reached)
    reached = sets.union(origins, thrown)
    depth += 1
  }
}

// Returns one of the starts, and the fewest throws from there to one of the goals. If there's a
// tie, it takes the first goal, and the lowest state before each move, counting back from the goal.
pub fn shortest_way(
  limits: Limits,
  starts: [State],
  goals: [State],
  room: Size,
) -> (State, List<Throw>)? {
  proved require every goal in goals { limits.has_state(goal) }
  claim is_shortest_way(Moves.of(limits), starts, goals, result)

  way_by_sets(limits, starts, goals, room) catch _ { way_by_states(limits, starts, goals) }
}

fn way_by_states(limits: Limits, starts: [State], goals: [State]) -> (State, List<Throw>)? {
  proved require every goal in goals { limits.has_state(goal) }
  claim is_shortest_way(Moves.of(limits), starts, goals, result)

  spec moves = Moves.of(limits)
  var search = Search.new(limits, starts)
  while search.lowest_newest() is not none {
    invariant every goal in goals {
      search.numbering.covers(goal) and not is_nearer(moves, starts, goal, search.depth)
    }

    invariant every goal in goals {
      if search.is_marked(goal) { search.depth_of(goal) == search.depth }
    }

    if goals.first_where(goal => search.has_reached(goal)) is some(goal) {
      way = search.way_to(goal)
      proof steps.no_goal_is_nearer(moves, starts, goals, way, search.depth)
      return way
    }

    proof no_state_is_dropped(search, search.depth + 1)
    search.advance()
  }

  prove every goal in goals {
    every count: Int { not is_nearer(moves, starts, goal, count) }
  } by {
    no_state_is_dropped(search, count)
  }

  proof steps.no_goal_is_nearer(moves, starts, goals, none, 0)
  none
}

fn way_by_sets(
  limits: Limits,
  starts: [State],
  goals: [State],
  room: Size,
) -> (State, List<Throw>)? {
  claim if succeeds { is_shortest_way(Moves.of(limits), starts, goals, result) }

  moves = Moves.of(limits)
  var sets = Sets.new(moves, room)
  origins = sets.of(starts)
  var reached = origins, earlier = List<SetId>()
  loop {
    invariant sets.moves == moves and sets.has_set(reached) and is_set_of(sets, origins, starts)
    invariant (earlier.first() else reached) == origins
      and every set in earlier { sets.has_set(set) }

    // The sets have dropped no state, so a goal that isn't in them is really further away.
    invariant has_all_nearer(sets, reached, starts, earlier.size + 1)

    if goals.first_where(goal => sets.contains(reached, goal)) is some(goal) {
      way = way_back(sets, earlier, goal)
      proof steps.no_goal_is_nearer(moves, starts, goals, way, earlier.size)
      return way
    }

    spec (sets_before, reached_before) = (sets, reached)
    earlier.push(reached)
    thrown = after_a_move(edit sets, reached)
    reached = sets.union(origins, thrown)
    proof one_move_further(sets_before, reached_before, sets, reached, starts, earlier.size)
    if earlier.last() == reached {
      prove every count: Int { has_all_nearer(sets_before, reached, starts, count) } by {
        nothing_is_further(sets_before, reached, starts, count)
      }

      proof steps.no_goal_is_nearer(moves, starts, goals, none, 0)
      return none
    }
  }
}

// Returns every state that an allowed move leads to from one in the set.
fn after_a_move(edit sets: Sets, set: SetId) -> SetId {
  proved require sets.has_set(set)
  claim sets.moves == old sets.moves and sets.keeps_all_of(old sets)
  claim if succeeds {
    sets.has_set(result) and has_every_step(old sets, set, sets, result)
  }

  spec before = sets
  thrown = sets.after_a_throw(set, :left)
  proof each_throw_is_made(before, set, :left)
  if sets.moves.second is none { return thrown }
  proof each_throw_is_made(sets, thrown, :right)
  sets.after_a_throw(thrown, :right)
}

// earlier[n] has the states that take at most n moves, and the goal takes one more than the last.
fn way_back(sets: Sets, earlier: [SetId], goal: State) -> (State, List<Throw>) {
  proved require every set in earlier { sets.has_set(set) }
  claim result.1.size == sets.moves.throws_in(earlier.size)
    and sets.moves.lead(result.0, result.1, goal)
  claim if earlier.is_empty() {
    result.0 == goal
  } else {
    sets.holds(earlier[0], result.0.landings)
  }

  var state = goal, throws = List<Throw>()
  for depth, reached in reverse earlier {
    // The throws so far lead from the state to the goal, with a move for each set that's done.
    invariant throws.size == sets.moves.throws_in(earlier.size - depth)
      and sets.moves.lead(state, throws, goal)

    (before, move) = step_into(state, sets, reached)
    proof steps.add_first(sets.moves, before, move, state, throws, goal)
    (state, throws) = (before, move.throws() + throws)
  }

  (state, throws)
}

// Returns the lowest state in the set that has a move to this one, and that move.
fn step_into(state: State, sets: Sets, from: SetId) -> (State, Move) {
  proved require sets.has_set(from)
  claim is_step(sets.moves, result.0, result.1, state) and sets.holds(from, result.0.landings)

  var lowest: (State, Move)? = none
  for move in sets.moves.all() {
    invariant if lowest is some(step) {
      is_step(sets.moves, step.0, step.1, state) and sets.holds(from, step.0.landings)
    }

    if not move.can_lead_to(state) { continue }
    earlier = move.undo(state)
    is_lower = lowest is not some(step) or earlier.landings < step.0.landings
    if is_lower and sets.contains(from, earlier) { lowest = (earlier, move) }
  }

  lowest else panic("no move leads to a state that was reached")
}
