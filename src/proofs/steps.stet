// Lemmas about sequences of moves, and how near they bring a state.
import ./ways
import ../moves { Move, Moves, is_shortest_way }
import ../state { Limits, State, Throw, any_throw, before_undoes_after, has, leads, state_at }

pub spec fn is_step(moves: Moves, from: State, move: Move, to: State) -> Bool {
  opaque

  if not moves.has(move) or not from.can_throw(move.first) { return false }
  between = from.after(move.first)
  second = move.second else return between == to
  between.can_throw(second) and between.after(second) == to
}

// Whether it takes fewer than `count` moves to get to the state from one of the starts.
pub spec fn is_nearer(moves: Moves, starts: [State], state: State, count: Int) -> Bool {
  opaque

  decreases max(count, 0)

  count > 0
    and (starts.has(state) or any earlier: State {
      any move: Move {
        is_step(moves, earlier, move, state) and is_nearer(moves, starts, earlier, count - 1)
      }
    })
}

pub proof fn undo_goes_back(moves: Moves, from: State, move: Move, to: State) {
  require is_step(moves, from, move, to)
  claim if move.undo(to) returns earlier { earlier == from }

  before_undoes_after(from, move.first)
  if move.second is some(second) { before_undoes_after(from.after(move.first), second) }
}

pub proof fn add_first(
  moves: Moves,
  start: State,
  move: Move,
  next: State,
  throws: [Throw],
  end: State,
) {
  require is_step(moves, start, move, next), moves.lead(next, throws, end)
  claim moves.lead(start, move.throws() + throws, end)

  ways.add_last(any_throw, start, [], start, move.first)

  ways.join(any_throw, start, move.throws(), next, throws, end)
}

proof fn a_way_is_near(
  moves: Moves,
  starts: [State],
  start: State,
  throws: [Throw],
  end: State,
  made: Int,
  count: Int,
) {
  require starts.has(start), moves.lead(start, throws, end)
  require 0 <= made < count, moves.throws_in(made) <= throws.size
  decreases made
  claim is_nearer(moves, starts, state_at(start, throws, moves.throws_in(made)), count)

  if made > 0 {
    a_way_is_near(moves, starts, start, throws, end, made - 1, count - 1)
    beat = moves.throws_in(made - 1)
    ways.each_beat(any_throw, start, throws, end, beat)
    if moves.second is not none { ways.each_beat(any_throw, start, throws, end, beat + 1) }
    second: Throw? = if moves.second is none { none } else { throws[beat + 1] }
    prove is_step(
      moves,
      state_at(start, throws, beat),
      Move { first: throws[beat], second },
      state_at(start, throws, moves.throws_in(made)),
    )
  }
}

// A way of `count` moves is the shortest if no goal is nearer, and there's none if no goal is ever
// reached.
pub proof fn no_goal_is_nearer(
  moves: Moves,
  starts: [State],
  goals: [State],
  found: (State, List<Throw>)?,
  count: Int,
) {
  require if found is some(way) {
    starts.has(way.0)
      and way.1.size == moves.throws_in(count)
      and (any goal in goals { moves.lead(way.0, way.1, goal) })
      and every goal in goals { not is_nearer(moves, starts, goal, count) }
  } else {
    every goal in goals {
      every more: Int { not is_nearer(moves, starts, goal, more) }
    }
  }

  claim is_shortest_way(moves, starts, goals, found)

  prove every start in starts {
    every goal in goals {
      every other: List<Throw> {
        if moves.lead(start, other, goal) { found is some(best) and best.1.size <= other.size }
      }
    }
  } by {
    spec made = if moves.second is none { other.size } else { other.size / 2 }
    if found is none or made < count {
      a_way_is_near(
        moves,
        starts,
        start,
        other,
        goal,
        made,
        if found is none { made + 1 } else { count },
      )
    }
  }
}

// No move lands a ball at the height or above. The first throw of a pair has a beat more to spare.
pub spec fn stay_under(moves: Moves, height: Throw) -> Bool {
  moves.first >> (Int(height) + moves.throws_in(1)) == 0
    and (moves.second else 0) >> (Int(height) + 1) == 0
}

pub proof fn allowed_moves_stay_under(limits: Limits) {
  claim stay_under(Moves.of(limits), limits.height) by bits
}

pub proof fn a_step_stays_under(moves: Moves, height: Throw, from: State, move: Move, to: State) {
  require stay_under(moves, height), from.landings >> Int(height) == 0
  require is_step(moves, from, move, to)
  claim to.landings >> Int(height) == 0 and to.balls() == from.balls()

  between = from.after(move.first)
  prove between.landings >> (Int(height) + Int(move.second is not none)) == 0 by bits
  if move.second is some(second) {
    prove between.after(second).landings >> Int(height) == 0 by bits
  }
}
