part of distances

spec fn is_set_of(sets: Sets, set: SetId, states: [State]) -> Bool {
  sets.has_set(set) and every state: State { sets.holds(set, state.landings) == states.has(state) }
}

spec fn has_all_nearer(sets: Sets, set: SetId, starts: [State], count: Int) -> Bool {
  every state: State {
    if is_nearer(sets.moves, starts, state, count) { sets.holds(set, state.landings) }
  }
}

// The later set has every state that a move leads to from the first.
spec fn has_every_step(sets: Sets, set: SetId, later_sets: Sets, later_set: SetId) -> Bool {
  every earlier: State {
    every move: Move {
      every state: State {
        if is_step(sets.moves, earlier, move, state) and sets.holds(set, earlier.landings) {
          later_sets.holds(later_set, state.landings)
        }
      }
    }
  }
}

proof fn each_throw_is_made(sets: Sets, set: SetId, hand: Hand) {
  claim every state: State {
    every throw: Throw {
      if sets.holds(set, state.landings)
          and has(sets.moves.by(hand), throw)
          and state.can_throw(throw) {
        sets.reaches(set, hand, state.after(throw))
      }
    }
  } by {
    state_sets.every_throw_is_made(sets, set, hand, state, throw)
  }
}

proof fn one_move_further(
  sets: Sets,
  set: SetId,
  later_sets: Sets,
  later_set: SetId,
  starts: [State],
  count: Int,
) {
  require later_sets.moves == sets.moves, has_all_nearer(sets, set, starts, count)
  require every state in starts { later_sets.holds(later_set, state.landings) }
  require has_every_step(sets, set, later_sets, later_set)

  claim has_all_nearer(later_sets, later_set, starts, count + 1)
}

proof fn nothing_is_further(sets: Sets, set: SetId, starts: [State], count: Int) {
  require every state in starts { sets.holds(set, state.landings) }
  require has_every_step(sets, set, sets, set)

  decreases max(count, 0)
  claim has_all_nearer(sets, set, starts, count)

  if count > 0 { nothing_is_further(sets, set, starts, count - 1) }
}
