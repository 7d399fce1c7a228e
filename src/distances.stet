// Finds how many throws it takes to reach states, by a breadth-first search.
//
// The search goes a whole set of states at a time. If only a few scattered throws are allowed, the
// sets can grow too irregular for that to pay, and it starts again a state at a time.
import ./search { Search }
import ./state { Limits, State }
import ./state_sets { Sets }

// The states that take the same number of throws to reach.
pub data Layer { depth: Size, count: Size, lowest: State }

// Returns how many answers the sets may keep, so that they never take much more time or memory
// than the search that replaces them.
pub fn room_for(limits: Limits) -> Size { 4096 + limits.state_count() / 128 }

// Calls visit with each layer, from the origin outward.
pub fn each_layer(limits: Limits, origin: State, room: Size, visit: fn(Layer)) {
  var visited = 0
  each_layer_by_sets(limits, origin, room, layer => {
    visit(layer)
    visited += 1
  }) catch _ {
    var search = Search.new(limits, [origin])
    while search.lowest_newest() is some(lowest) {
      if search.depth >= visited {
        visit(Layer { depth: search.depth, count: search.newest_count(), lowest })
      }

      search.advance()
    }
  }
}

fn each_layer_by_sets(limits: Limits, origin: State, room: Size, visit: fn(Layer)) {
  var sets = Sets.new(limits.allowed(), room)
  origins = sets.of([origin])
  var reached = origins, newest = origins, depth = 0
  while sets.lowest(newest) is some(lowest) {
    visit(Layer { depth, count: sets.count(newest), lowest })

    // Throwing from all that's been reached is quicker than from the newest, which is less regular.
    thrown = sets.after_a_throw(reached)
    newest = sets.difference(thrown, reached)
    reached = sets.union(origins, thrown)
    depth += 1
  }
}
