part of transition

// If a ball lands on each of the k beats that are left, the goal lacks k landings. They're all
// below the height, so the earliest of them is at least k below it.
proof fn a_full_gap_has_a_landing_in_reach(state: State, goal: State, beats: Size, height: Throw) {
  require beats >= 1, can_be_bridged(state, goal, beats, height)
  require ~state.landings & ((u64(1) << beats) - 1) == 0
  claim beats + (goal.landings & ~(state.landings >> beats)).trailing_zeros() <= height

  staying = state.landings >> beats
  lacking = goal.landings & ~staying
  bits.count_past_low_ones(state.landings, beats)
  bits.count_fits_span(lacking)
  prove lacking.bit_width() <= height by bits
}
