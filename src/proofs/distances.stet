part of distances

spec fn is_set_of(sets: Sets, set: SetId, states: [State]) -> Bool {
  sets.has_set(set) and every state: State { sets.holds(set, state.landings) == states.has(state) }
}

spec fn has_all_nearer(sets: Sets, set: SetId, starts: [State], beats: Int) -> Bool {
  every state: State {
    if is_nearer(sets.allowed, starts, state, beats) { sets.holds(set, state.landings) }
  }
}

proof fn one_throw_further(
  sets: Sets,
  set: SetId,
  later_sets: Sets,
  later_set: SetId,
  starts: [State],
  beats: Int,
) {
  require later_sets.allowed == sets.allowed, has_all_nearer(sets, set, starts, beats)
  require every state: State {
    if starts.has(state) or sets.reaches(set, state) { later_sets.holds(later_set, state.landings) }
  }

  claim has_all_nearer(later_sets, later_set, starts, beats + 1)

  prove every earlier: State {
    every throw: Throw {
      every state: State {
        if is_step(sets.allowed, earlier, throw, state) and sets.holds(set, earlier.landings) {
          sets.reaches(set, state)
        }
      }
    }
  } by {
    state_sets.every_throw_is_made(sets, set, earlier, throw)
  }
}

proof fn nothing_is_further(sets: Sets, set: SetId, starts: [State], beats: Int) {
  require every state: State {
    if starts.has(state) or sets.reaches(set, state) { sets.holds(set, state.landings) }
  }

  decreases max(beats, 0)
  claim has_all_nearer(sets, set, starts, beats)

  if beats > 0 {
    nothing_is_further(sets, set, starts, beats - 1)
    one_throw_further(sets, set, sets, set, starts, beats - 1)
  }
}
