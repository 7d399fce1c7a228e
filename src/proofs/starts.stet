part of starts

// In each lane, these are the earliest beats.
spec fn are_earliest(beats: u64, stride: Stride) -> Bool { (beats >> stride) & ~beats == 0 }

spec fn Partial.is_in_lanes(self, lanes: Lanes) -> Bool {
  @has_lane_shape(lanes.stride) and @landings.count_ones() <= lanes.balls
}

spec fn Partial.has_lane_shape(self, stride: Stride) -> Bool {
  @landings & @open == 0
    and are_earliest(@landings, stride)
    and are_earliest(@landings | @open, stride)
    and (@open == 0 or has(@open, @beat) and (@beat < stride or has(@landings, @beat - stride)))
}

// Whether deciding the open beats can give this state.
spec fn Partial.covers(self, state: State, lanes: Lanes) -> Bool {
  opaque

  state.balls() == lanes.balls
    and are_earliest(state.landings, lanes.stride)
    and state.landings & ~@open == @landings
}

spec fn is_the_first(partial: Partial, lanes: Lanes, window: Window) -> Bool {
  lanes.balls == window.balls
    and if window.balls == 0 {
      partial.landings == 0 and partial.open == 0
    } else {
      partial.landings == 1
        and partial.open == ((u64(1) << Int(window.high)) - 1) & ~1
        and partial.beat
          == if has(partial.open, lanes.stride) {
            lanes.stride
          } else {
            partial.open.trailing_zeros()
          }
    }
}

proof fn the_first_is_in_lanes(partial: Partial, lanes: Lanes, window: Window) {
  require is_the_first(partial, lanes, window)
  claim partial.is_in_lanes(lanes)

  prove partial.has_lane_shape(lanes.stride) by bits
}

proof fn the_first_covers_every_start(
  partial: Partial,
  lanes: Lanes,
  limits: Limits,
  period: Size,
  state: State,
) {
  spec window = Window.of(limits)

  require is_the_first(partial, lanes, window), lanes.stride == min(period, max_throw)

  spec is_filled = State.ground(window.low).landings & ~state.landings == 0
  claim (partial.covers(state, lanes) and is_filled) == is_start(state, limits, period)

  prove is_filled == not window.has_early_gap(state) by bits
  bits.count_by_halving(state.landings)
  if limits.balls > 0 {
    prove (state.landings & ~partial.open == 1)
      == (state.lands_on(0) and state.landings >> Int(window.high) == 0) by bits
  }
}

proof fn earliest_by_beats(beats: u64, stride: Stride) {
  claim are_earliest(beats, stride)
    == every beat in 0..64 { has(beats, beat) or not has(beats, beat + stride) }
}

proof fn a_lane_by_beats(lanes: Lanes, beat: Size, later: Int) {
  require beat < max_throw, 0 <= later < 64

  spec lane = lanes.first <<% beat
  claim has(lane, later) == (later == beat or has(lane, later - lanes.stride))

  bits.shifted(lanes.first, beat)
}

proof fn a_later_beat_is_free(beats: Landings, lanes: Lanes, beat: Size, later: Int) {
  require are_earliest(beats, lanes.stride), beat < max_throw, not has(beats, beat), 0 <= later < 64
  decreases later
  claim not (has(beats, later) and has(lanes.first <<% beat, later))

  a_lane_by_beats(lanes, beat, later)
  if later >= lanes.stride {
    a_later_beat_is_free(beats, lanes, beat, later - lanes.stride)
    earliest_by_beats(beats, lanes.stride)
  }
}

proof fn a_lane_ends_at_a_free_beat(beats: Landings, lanes: Lanes, beat: Size) {
  require are_earliest(beats, lanes.stride), beat < max_throw, not has(beats, beat)
  claim beats & (lanes.first <<% beat) == 0

  shared = beats & (lanes.first <<% beat)
  if shared != 0 {
    bits.without_lowest(shared)
    bits.in_both(beats, lanes.first <<% beat)
    a_later_beat_is_free(beats, lanes, beat, shared.trailing_zeros())
  }
}

proof fn both_choices_are_in_lanes(partial: Partial, lanes: Lanes) {
  require partial.is_in_lanes(lanes),
    partial.open != 0,
    partial.beat < max_throw,
    partial.landings.count_ones() < lanes.balls
  claim partial.with_ball(lanes).is_in_lanes(lanes)
    and partial.with_lane_closed(lanes).is_in_lanes(lanes)

  Partial { landings, open, beat } = partial
  (fuller, closed) = (partial.with_ball(lanes), partial.with_lane_closed(lanes))
  prove not has(landings, beat) and fuller.landings & fuller.open == 0 by bits
  prove fuller.landings | fuller.open == landings | open and has(fuller.landings, beat) by bits
  bits.sums_with_one_more(landings, beat)
  prove are_earliest(fuller.landings, lanes.stride) by {
    earliest_by_beats(landings, lanes.stride)
    earliest_by_beats(fuller.landings, lanes.stride)
    bits.with_one_more(landings, beat)
  }

  the_first_open_beat_is_next(fuller.landings, fuller.open, lanes.stride)

  a_lane_ends_at_a_free_beat(landings, lanes, beat)
  prove landings & closed.open == 0
    and landings | closed.open == (landings | open) & ~(lanes.first <<% beat) by bits
  closing_leaves_the_earliest(landings | open, lanes, beat)
  the_first_open_beat_is_next(landings, closed.open, lanes.stride)
}

proof fn closing_leaves_the_earliest(beats: u64, lanes: Lanes, beat: Size) {
  require are_earliest(beats, lanes.stride), beat < max_throw

  spec lane = lanes.first <<% beat
  claim are_earliest(beats & ~lane, lanes.stride)

  earliest_by_beats(beats, lanes.stride)
}

proof fn the_first_open_beat_is_next(landings: u64, open: u64, stride: Stride) {
  require are_earliest(landings | open, stride)

  spec beat = open.trailing_zeros()
  claim open == 0 or has(open, beat) and (beat < stride or has(landings, beat - stride))
}

proof fn one_choice_covers_it(partial: Partial, lanes: Lanes, state: State) {
  require partial.is_in_lanes(lanes), partial.open != 0, partial.beat < max_throw
  claim Int(partial.covers(state, lanes))
    == Int(partial.with_ball(lanes).covers(state, lanes))
      + Int(partial.with_lane_closed(lanes).covers(state, lanes))

  (fuller, closed) = (partial.with_ball(lanes), partial.with_lane_closed(lanes))
  agrees = state.landings & ~partial.open == partial.landings
  prove not has(partial.landings, partial.beat) by bits
  prove lanes.first & 1 == 1
  prove has(lanes.first <<% partial.beat, partial.beat) by bits
  prove (state.landings & ~fuller.open == fuller.landings)
    == (agrees and state.lands_on(partial.beat)) by bits
  if state.lands_on(partial.beat) {} else if are_earliest(state.landings, lanes.stride) {
    a_lane_ends_at_a_free_beat(state.landings, lanes, partial.beat)
    prove (state.landings & ~closed.open == closed.landings) == agrees by bits
  }
}

proof fn what_a_partial_covers(partial: Partial, lanes: Lanes) {
  require partial.is_in_lanes(lanes)

  spec balls_left = lanes.balls - partial.landings.count_ones()
  spec has_choice = 0 < balls_left <= partial.open.count_ones()
  claim if has_choice {
    partial.with_ball(lanes).is_in_lanes(lanes)
      and partial.with_lane_closed(lanes).is_in_lanes(lanes)
  } by {
    both_choices_are_in_lanes(partial, lanes)
  }

  claim every state: State {
    if has_choice {
      Int(partial.covers(state, lanes))
        == Int(partial.with_ball(lanes).covers(state, lanes))
          + Int(partial.with_lane_closed(lanes).covers(state, lanes))
    }
  } by {
    one_choice_covers_it(partial, lanes, state)
  }

  claim every state: State {
    if not has_choice {
      partial.covers(state, lanes) == (balls_left == 0 and state.landings == partial.landings)
    }
  }

  prove partial.landings & ~partial.open == partial.landings by bits
}
