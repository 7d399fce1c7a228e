// Sets of states, held so that a search can throw from millions of them at once.
//
// A set is a decision diagram. It's split by whether a ball lands on the next beat, into two sets
// of schedules for the beats after that, and equal sets are stored once. The states that a juggler
// can reach are so alike that a few hundred splits usually describe them all.
part proofs/state_sets

import ./moves { Moves }
import ./proofs/bits
import ./state { Hand, State, Throw, ThrowSet, has }

// Two sets are equal just if their ids are.
pub type SetId = u32

pub const no_states: SetId = 0
const empty_schedule: SetId = 1  // Its one member has no landings.

type Split { if_free: SetId, if_landing: SetId, count: Size, lowest: u64 }

type Operation = split | union | difference | place_ball
data Question { operation: Operation, hand: Hand = :left, first: u32, second: u32 }

// The sets have outgrown the room that they were given.
pub data OutOfRoom {}

pub type Sets {
  pub readonly moves: Moves,
  room: Size,  // how many answers may be kept
  splits: List<Split>,
  answers: Map<Question, SetId> = Map(),
}
  claim is_diagram(@splits)
  claim every set in 0..@splits.size { knows_lowest(@splits, set) }
  // No answer that's kept is wrong, or goes out of date.
  claim every question, answer in @answers { is_answer(@splits, @moves, question, answer) }
  claim every method { @moves == old @moves and extends(@splits, old @splits) }

// What an id means: whether its set has this schedule.
spec fn is_in(splits: [Split], set: Int, landings: u64) -> Bool {
  decreases max(set, 0)

  if set <= empty_schedule or set >= splits.size { return set == empty_schedule and landings == 0 }
  half = splits[set].half_for(landings)
  half < set and is_in(splits, half, landings >> 1)
}

spec fn Split.half_for(self, landings: u64) -> SetId {
  if landings & 1 == 1 { @if_landing } else { @if_free }
}

// Making more sets never changes an earlier one.
spec fn extends(more: [Split], splits: [Split]) -> Bool {
  splits.is_prefix_of(more) and every set in 0..splits.size {
    every landings: u64 { is_in(more, set, landings) == is_in(splits, set, landings) }
  }
}

pub spec fn Sets.keeps_all_of(self, earlier: Sets) -> Bool { extends(@splits, earlier.splits) }

pub spec fn Sets.has_set(self, set: SetId) -> Bool { set < @splits.size }

pub spec fn Sets.holds(self, set: SetId, landings: u64) -> Bool { is_in(@splits, set, landings) }

// Whether an allowed throw by that hand leads to the state from one in the set.
pub spec fn Sets.reaches(self, set: SetId, hand: Hand, state: State) -> Bool {
  opaque

  any throw: Throw { @reaches_by(set, hand, state, throw) }
}

pub spec fn Sets.reaches_by(self, set: SetId, hand: Hand, state: State, throw: Throw) -> Bool {
  opaque

  has(@moves.by(hand), throw)
    and (throw == 0 or state.lands_on(throw - 1))
    and @holds(set, landings_before(state, throw))
}

pub spec fn landings_before(state: State, throw: Throw) -> u64 {
  if throw == 0 {
    state.landings <<% 1
  } else {
    ((state.landings <<% 1) ^ (u64(1) << Int(throw))) | 1
  }
}

pub fn Sets.new(moves: Moves, room: Size) -> Sets {
  claim result.moves == moves

  splits: List<Split> = [
    Split { if_free: no_states, if_landing: no_states, count: 0, lowest: 0 },
    Split { if_free: empty_schedule, if_landing: no_states, count: 1, lowest: 0 },
  ]

  Sets { moves, room, splits }
}

pub fn Sets.count(self, set: SetId) -> Size { @splits[set].count }

pub fn Sets.lowest(self, set: SetId) -> State? {
  proved require @has_set(set)
  claim if result is some(state) { @holds(set, state.landings) }
  claim every landings: u64 {
    if @holds(set, landings) { result is some(state) and state.landings <= landings }
  }

  if set == no_states { none } else { State { landings: @splits[set].lowest } }
}

pub fn Sets.contains(self, set: SetId, state: State) -> Bool {
  proved require @has_set(set)
  claim never panics
  claim result == @holds(set, state.landings)

  var rest = set
  for beat in 0..state.landings.bit_width() {
    invariant @has_set(rest) and @holds(rest, state.landings >> beat) == @holds(set, state.landings)

    rest = if state.lands_on(beat) { @splits[rest].if_landing } else { @splits[rest].if_free }
  }

  rest != no_states and @splits[rest].lowest == 0
}

pub fn Sets.of(edit self, states: [State]) -> SetId {
  claim if succeeds {
    @has_set(result) and every landings: u64 {
      @holds(result, landings) == any state in states { state.landings == landings }
    }
  }

  var all = no_states
  for done, state in states {
    invariant @moves == old @moves and extends(@splits, old @splits) and @has_set(all)
    invariant every landings: u64 {
      @holds(all, landings) == any index in 0..done { states[index].landings == landings }
    }

    set = @only(state)
    all = @union(all, set)
  }

  all
}

fn Sets.only(edit self, state: State) -> SetId {
  claim if succeeds {
    @has_set(result)
      and every landings: u64 { @holds(result, landings) == (landings == state.landings) }
  }

  var set = empty_schedule
  for beat in reverse 0..state.landings.bit_width() {
    invariant @moves == old @moves and extends(@splits, old @splits) and @has_set(set)
    invariant every landings: u64 {
      @holds(set, landings) == (landings == state.landings >> beat)
    }

    prove every landings: u64 {
      (landings == state.landings >> beat)
        == (landings >> 1 == state.landings >> (beat + 1)
          and (landings & 1 == 1) == state.lands_on(beat))
    } by {
      bits.equal_by_halving(landings, state.landings, beat)
    }

    set = if state.lands_on(beat) { @join(no_states, set) } else { @join(set, no_states) }
  }

  set
}

pub fn Sets.union(edit self, first: SetId, second: SetId) -> SetId {
  proved require @has_set(first), @has_set(second)
  claim if succeeds {
    @has_set(result) and every landings: u64 {
      @holds(result, landings) == (@holds(first, landings) or @holds(second, landings))
    }
  }

  if first == no_states or first == second { return second }
  if second == no_states { return first }
  question = Question { operation: :union, first: min(first, second), second: max(first, second) }
  if @recall(question) is some(known) { return known }

  proof {
    is_its_halves(@splits, first)
    is_its_halves(@splits, second)
  }

  if_free = @union(@splits[first].if_free, @splits[second].if_free)
  if_landing = @union(@splits[first].if_landing, @splits[second].if_landing)
  @remember(question, @join(if_free, if_landing))
}

// Returns the states that are in the first set but not in the second.
pub fn Sets.difference(edit self, first: SetId, second: SetId) -> SetId {
  proved require @has_set(first), @has_set(second)
  claim if succeeds {
    @has_set(result) and every landings: u64 {
      @holds(result, landings) == (@holds(first, landings) and not @holds(second, landings))
    }
  }

  if first == no_states or first == second { return no_states }
  if second == no_states { return first }
  question = Question { operation: :difference, first, second }
  if @recall(question) is some(known) { return known }

  proof {
    is_its_halves(@splits, first)
    is_its_halves(@splits, second)
  }

  if_free = @difference(@splits[first].if_free, @splits[second].if_free)
  if_landing = @difference(@splits[first].if_landing, @splits[second].if_landing)
  @remember(question, @join(if_free, if_landing))
}

// Returns every state that the hand's allowed throws lead to from one in the set. Each half of a
// split begins a beat later, so the schedules need no shifting.
pub fn Sets.after_a_throw(edit self, set: SetId, hand: Hand) -> SetId {
  proved require @has_set(set)
  claim if succeeds {
    @has_set(result) and every state: State {
      @holds(result, state.landings) == (old self).reaches(set, hand, state)
    }
  }

  prove every state: State {
    @reaches(set, hand, state)
      == (has(@moves.by(hand), 0) and @holds(@splits[set].if_free, state.landings)
        or has_ball_placed(@splits, @moves.by(hand), @splits[set].if_landing, 1, state.landings))
  } by {
    throws_from_the_halves(self, set, hand, state)
  }

  after_waiting = if has(@moves.by(hand), 0) { @splits[set].if_free } else { no_states }
  after_throwing = @place_ball(@splits[set].if_landing, hand, 1)
  @union(after_waiting, after_throwing)
}

// Adds one landing to each schedule, in every way that's allowed. The schedules begin with the beat
// that `throw` would land on.
fn Sets.place_ball(edit self, set: SetId, hand: Hand, throw: Size) -> SetId {
  proved require @has_set(set)
  claim if succeeds {
    @has_set(result) and every landings: u64 {
      @holds(result, landings)
        == has_ball_placed(old @splits, @moves.by(hand), set, throw, landings)
    }
  }

  if set == no_states or throw >= @moves.by(hand).bit_width() {
    proof nothing_is_placed(@splits, @moves.by(hand), set, throw)
    return no_states
  }

  question = Question { operation: :place_ball, hand, first: set, second: u32(throw) }
  if @recall(question) is some(known) { return known }

  placed_here = if has(@moves.by(hand), throw) { @splits[set].if_free } else { no_states }
  placed_later = @place_ball(@splits[set].if_landing, hand, throw + 1)
  if_landing = @union(placed_here, placed_later)
  proof placing_is_kept(old @splits, @splits, @moves.by(hand), @splits[set].if_free, throw + 1)
  if_free = @place_ball(@splits[set].if_free, hand, throw + 1)
  answer = @join(if_free, if_landing)
  prove every landings: u64 {
    @holds(answer, landings) == has_ball_placed(old @splits, @moves.by(hand), set, throw, landings)
  } by {
    placed_here_or_later(old @splits, @moves.by(hand), set, throw, landings)
    prove @holds(if_landing, landings >> 1)
      == ((old self).holds(placed_here, landings >> 1)
        or has_ball_placed(
          old @splits,
          @moves.by(hand),
          (old @splits)[set].if_landing,
          throw + 1,
          landings >> 1,
        ))
  }

  proof placing_is_kept(old @splits, @splits, @moves.by(hand), set, throw)
  @remember(question, answer)
}

// Returns the set that has these two halves.
fn Sets.join(edit self, if_free: SetId, if_landing: SetId) -> SetId {
  proved require @has_set(if_free), @has_set(if_landing)
  claim if succeeds {
    @has_set(result) and every landings: u64 {
      @holds(result, landings)
        == @holds(if landings & 1 == 1 { if_landing } else { if_free }, landings >> 1)
    }
  }

  if if_landing == no_states and if_free <= empty_schedule { return if_free }
  question = Question { operation: :split, first: if_free, second: if_landing }
  if @recall(question) is some(known) { return known }

  (free, landing) = (@splits[if_free], @splits[if_landing])
  is_free_lower = landing.count == 0 or (free.count > 0 and free.lowest <= landing.lowest)
  lowest = if is_free_lower { 2 * free.lowest } else { 2 * landing.lowest + 1 }
  @splits.push(Split { if_free, if_landing, count: free.count + landing.count, lowest })
  proof {
    sets_are_kept(old @splits, @splits)
    the_lower_half_has_the_lowest(old @splits, @splits, is_free_lower)
    prove every asked, answer in @answers { is_answer(@splits, @moves, asked, answer) } by {
      answer_is_kept(old @splits, @splits, @moves, asked, answer)
    }
  }

  @remember(question, u32(@splits.size - 1))
}

inline fn Sets.recall(self, question: Question) -> SetId? {
  claim if result is some(answer) { is_answer(@splits, @moves, question, answer) }

  @answers.get(question)
}

fn Sets.remember(edit self, question: Question, answer: SetId) -> SetId {
  proved require is_answer(@splits, @moves, question, answer)
  claim @splits == old @splits
  claim if succeeds { result == answer }

  if @answers.size >= @room { fail OutOfRoom {} }
  @answers[question] = answer
  answer
}

// So `after_a_throw` drops no state.
pub proof fn every_throw_is_made(sets: Sets, set: SetId, hand: Hand, state: State, throw: Throw) {
  require sets.holds(set, state.landings), has(sets.moves.by(hand), throw), state.can_throw(throw)
  claim sets.reaches(set, hand, state.after(throw))

  prove landings_before(state.after(throw), throw) == state.landings by bits
}
