part of state_sets

// The first two sets are the ones that have names, and the halves of any other come before it.
spec fn is_diagram(splits: [Split]) -> Bool {
  splits.size >= 2
    and splits[0].if_free == no_states
    and splits[0].if_landing == no_states
    and splits[1].if_free == empty_schedule
    and splits[1].if_landing == no_states
    and every set in 2..splits.size { splits[set].if_free < set and splits[set].if_landing < set }
}

spec fn knows_lowest(splits: [Split], set: Int) -> Bool {
  opaque

  require 0 <= set < splits.size

  if set == no_states { return splits[set].count == 0 }
  splits[set].count > 0 and is_in(splits, set, splits[set].lowest) and every landings: u64 {
    if is_in(splits, set, landings) { splits[set].lowest <= landings }
  }
}

spec fn is_answer(splits: [Split], moves: Moves, question: Question, answer: SetId) -> Bool {
  opaque

  answer < splits.size
    and question.first < splits.size
    and (question.operation is :place_ball or question.second < splits.size)
    and every landings: u64 {
      is_in(splits, answer, landings) == belongs(splits, moves, question, landings)
    }
}

// Whether the schedule belongs in the answer.
spec fn belongs(splits: [Split], moves: Moves, question: Question, landings: u64) -> Bool {
  Question { operation, hand, first, second } = question
  match operation {
    :split => is_in(splits, if landings & 1 == 1 { second } else { first }, landings >> 1)
    :union => is_in(splits, first, landings) or is_in(splits, second, landings)
    :difference => is_in(splits, first, landings) and not is_in(splits, second, landings)
    :place_ball => has_ball_placed(splits, moves.by(hand), first, second, landings)
  }
}

// Whether the schedule is one of the set's with a ball added. Its first beat is where `throw`
// lands.
spec fn has_ball_placed(
  splits: [Split],
  allowed: ThrowSet,
  set: SetId,
  throw: Size,
  landings: u64,
) -> Bool {
  opaque

  any beat in 0..64 { is_placed_on(splits, allowed, set, throw, landings, beat) }
}

spec fn is_placed_on(
  splits: [Split],
  allowed: ThrowSet,
  set: SetId,
  throw: Size,
  landings: u64,
  beat: Int,
) -> Bool {
  opaque

  0 <= beat < 64
    and has(landings, beat)
    and has(allowed, throw + beat)
    and is_in(splits, set, landings ^ (u64(1) << beat))
}

// Even the two named sets are made of their halves.
proof fn is_its_halves(splits: [Split], set: SetId) {
  require is_diagram(splits), set < splits.size
  claim splits[set].if_free < splits.size and splits[set].if_landing < splits.size
  claim every landings: u64 {
    is_in(splits, set, landings) == is_in(splits, splits[set].half_for(landings), landings >> 1)
  }
}

proof fn sets_are_kept(splits: [Split], more: [Split]) {
  require splits.is_prefix_of(more)
  claim extends(more, splits)
}

proof fn placing_is_kept(
  splits: [Split],
  more: [Split],
  allowed: ThrowSet,
  set: SetId,
  throw: Size,
) {
  require extends(more, splits), set < splits.size
  claim every landings: u64 {
    has_ball_placed(more, allowed, set, throw, landings)
      == has_ball_placed(splits, allowed, set, throw, landings)
  } by {
    prove every beat in 0..64 {
      is_placed_on(more, allowed, set, throw, landings, beat)
        == is_placed_on(splits, allowed, set, throw, landings, beat)
    }
  }
}

proof fn answer_is_kept(
  splits: [Split],
  more: [Split],
  moves: Moves,
  question: Question,
  answer: SetId,
) {
  require extends(more, splits), is_answer(splits, moves, question, answer)
  claim is_answer(more, moves, question, answer)

  placing_is_kept(splits, more, moves.by(question.hand), question.first, question.second)
}

// A ball is placed on the first beat, or else somewhere in the half that the schedule is in.
proof fn placed_here_or_later(
  splits: [Split],
  allowed: ThrowSet,
  set: SetId,
  throw: Size,
  landings: u64,
) {
  require is_diagram(splits), set < splits.size, throw < 64

  spec half = splits[set].half_for(landings)
  spec is_here =
    landings & 1 == 1 and has(allowed, throw) and is_in(splits, splits[set].if_free, landings >> 1)
  claim has_ball_placed(splits, allowed, set, throw, landings)
    == (is_here or has_ball_placed(splits, allowed, half, throw + 1, landings >> 1))

  prove is_placed_on(splits, allowed, set, throw, landings, 0) == is_here
  prove every beat in 0..64 {
    is_placed_on(splits, allowed, half, throw + 1, landings >> 1, beat)
      == is_placed_on(splits, allowed, set, throw, landings, beat + 1)
  } by {
    placed_on_a_later_beat(splits, allowed, set, throw, landings, beat)
  }
}

proof fn placed_on_a_later_beat(
  splits: [Split],
  allowed: ThrowSet,
  set: SetId,
  throw: Size,
  landings: u64,
  beat: Int,
) {
  require is_diagram(splits), set < splits.size, throw < 64, 0 <= beat < 64
  claim is_placed_on(
    splits,
    allowed,
    splits[set].half_for(landings),
    throw + 1,
    landings >> 1,
    beat,
  ) == is_placed_on(splits, allowed, set, throw, landings, beat + 1)

  if beat < 63 {
    without = landings ^ (u64(1) << (beat + 1))
    prove without >> 1 == (landings >> 1) ^ (u64(1) << beat) and without & 1 == landings & 1 by bits
  }
}

proof fn nothing_is_placed(splits: [Split], allowed: ThrowSet, set: SetId, throw: Size) {
  require set == no_states or throw >= allowed.bit_width()
  claim every landings: u64 { not has_ball_placed(splits, allowed, set, throw, landings) }

  bits.none_past_width(allowed)
}

// A throw leads to a state from the set just if the state is in the free half, after a 0, or is in
// the other half with that ball placed.
proof fn throw_from_a_half(sets: Sets, set: SetId, hand: Hand, state: State, throw: Throw) {
  require sets.has_set(set)
  claim sets.reaches_by(set, hand, state, throw)
    == if throw == 0 {
      has(sets.moves.by(hand), 0) and is_in(sets.splits, sets.splits[set].if_free, state.landings)
    } else {
      is_placed_on(
        sets.splits,
        sets.moves.by(hand),
        sets.splits[set].if_landing,
        1,
        state.landings,
        throw - 1,
      )
    }

  is_its_halves(sets.splits, set)
  earlier = landings_before(state, throw)
  if throw == 0 {} else {
    prove earlier & 1 == 1 and earlier >> 1 == state.landings ^ (u64(1) << (Int(throw) - 1)) by bits
  }
}

proof fn throws_from_the_halves(sets: Sets, set: SetId, hand: Hand, state: State) {
  require sets.has_set(set)

  spec split = sets.splits[set]
  claim sets.reaches(set, hand, state)
    == (has(sets.moves.by(hand), 0) and is_in(sets.splits, split.if_free, state.landings)
      or has_ball_placed(sets.splits, sets.moves.by(hand), split.if_landing, 1, state.landings))

  throw_from_a_half(sets, set, hand, state, 0)
  prove every throw: Throw {
    if throw > 0 and sets.reaches_by(set, hand, state, throw) {
      has_ball_placed(sets.splits, sets.moves.by(hand), split.if_landing, 1, state.landings)
    }
  }
}

proof fn the_lower_half_has_the_lowest(splits: [Split], more: [Split], is_free_lower: Bool) {
  require extends(more, splits), more.size == splits.size + 1, splits.size >= 2
  require every set in 0..splits.size { knows_lowest(splits, set) }

  spec newest = more[splits.size]

  require newest.if_free < splits.size, newest.if_landing < splits.size

  spec free = splits[newest.if_free]
  spec landing = splits[newest.if_landing]

  require newest.count == free.count + landing.count,
    newest.if_free != no_states or newest.if_landing != no_states
  require is_free_lower
    == (landing.count == 0 or (free.count > 0 and free.lowest <= landing.lowest))
  require newest.lowest == if is_free_lower { 2 * free.lowest } else { 2 * landing.lowest + 1 }

  claim every set in 0..more.size { knows_lowest(more, set) }
}
