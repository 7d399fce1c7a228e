// The moves that a transition is made of: single throws, or else whole pairs.
import ./pairs
import ./state { Hand, Limits, State, Throw, ThrowSet, each_throw, has, max_throw, played }

// In a pair, the left hand's throw is the first.
pub data Move { first: Throw, second: Throw? = none }

pub fn Move.throws(self) -> List<Throw> {
  if @second is some(second) { [@first, second] } else { [@first] }
}

// Whether the move leads to this state from some other.
pub fn Move.can_lead_to(self, state: State) -> Bool {
  second = @second else return can_follow(state, @first)
  can_follow(state, second) and can_follow(state.before(second), @first)
}

fn can_follow(state: State, throw: Throw) -> Bool {
  // A ball that lands on the last beat of all has only just been thrown.
  if state.lands_on(max_throw - 1) { return throw == max_throw }
  throw == 0 or state.lands_on(throw - 1)
}

// Returns the state before the move, given the one after it.
pub fn Move.undo(self, state: State) -> State {
  between = if @second is some(second) { state.before(second) } else { state }
  between.before(@first)
}

// The moves that are allowed. They're pairs if there's a set for the second throw.
pub data Moves { first: ThrowSet, second: ThrowSet? = none }

pub fn Moves.of(limits: Limits) -> Moves {
  // They have just the throws that are within the height and aren't avoided, as they're written.
  claim (result.second is none) == (limits.timing is :usual)
  claim if limits.timing is :usual { result.first == limits.allowed() }
  claim every name: Throw {
    if limits.timing is :synchronous and name != 1 {
      is_allowed = pairs.height_of(name) <= limits.height and not has(limits.avoided, name)
      has(result.by(:left), pairs.throw_of(name, :left)) == is_allowed
        and has(result.by(:right), pairs.throw_of(name, :right)) == is_allowed
    }
  }

  // Neither hand has a throw that can't be written.
  claim if limits.timing is :synchronous {
    not has(result.by(:left), 1) and not has(result.by(:right), 35)
  }

  match limits.timing {
    :usual => Moves { first: limits.allowed() }
    :synchronous => {
      names = pairs.allowed_names(limits)
      Moves { first: pairs.throws_in(names, :left), second: pairs.throws_in(names, :right) }
    }
  }
}

// The usual throws are the same for either hand.
pub inline fn Moves.by(self, hand: Hand) -> ThrowSet {
  if hand is :left { @first } else { @second else @first }
}

// Returns them in order, with the lowest first throw first.
pub fn Moves.all(self) -> List<Move> {
  claim every move in result { @has(move) }

  var all = List<Move>()
  each_throw(@first, first => {
    if @second is some(seconds) {
      each_throw(seconds, second => all.push(Move { first, second }))
    } else {
      all.push(Move { first })
    }
  })

  all
}

pub spec fn Moves.has(self, move: Move) -> Bool {
  has(@first, move.first)
    and if move.second is some(second) { has(@second else 0, second) } else { @second is none }
}

// Whether the throws make whole moves that are allowed.
pub spec fn Moves.have(self, throws: [Throw]) -> Bool {
  (@second is none or throws.size % 2 == 0) and every beat, throw in throws {
    has(if beat % 2 == 0 { @first } else { @by(:right) }, throw)
  }
}

pub fn Moves.allow_all(self, throws: [Throw]) -> Bool {
  claim result == @have(throws)

  for beat, throw in throws {
    if not has(@by(Hand.on(beat)), throw) { return false }
  }

  @second is none or throws.size % 2 == 0
}

// How many throws there are in that many moves.
pub spec fn Moves.throws_in(self, count: Int) -> Int {
  if @second is none { count } else { 2 * count }
}

// The throws are allowed moves, and can be juggled from the start, and finish in that state.
pub spec fn Moves.lead(self, start: State, throws: [Throw], end: State) -> Bool {
  opaque

  played(start, throws, throws.size) == end and @have(throws)
}

// What a search for a transition has to return: a start, and allowed moves from there to a goal.
// Any other way from a start to a goal is at least as long, and it's none only if there's no way.
pub spec fn is_shortest_way(
  moves: Moves,
  starts: [State],
  goals: [State],
  found: (State, List<Throw>)?,
) -> Bool {
  opaque

  (found is none
      or found is some(way)
        and starts.has(way.0)
        and any goal in goals { moves.lead(way.0, way.1, goal) })
    and every start in starts {
      every goal in goals {
        every other: List<Throw> {
          if moves.lead(start, other, goal) { found is some(best) and best.1.size <= other.size }
        }
      }
    }
}
