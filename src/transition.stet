// Finds the shortest way from one pattern into another.
part proofs/transition

import ./distances
import ./moves { Moves, is_shortest_way }
import ./pattern { Pattern, notation_for }
import ./proofs/bits
import ./proofs/ways
import ./state {
  Limits, State, Throw, Timing, any_throw, has, leads, max_throw, only_hopeless_throws_are_skipped,
}

// The throws take the place of the first pattern's beat `leaves_at`, and are followed by the second
// pattern's beat `joins_at`.
pub data Transition { leaves_at: Size, throws: List<Throw>, joins_at: Size }

// Returns none if there's no way without the avoided throws.
pub fn shortest(from: Pattern, to: Pattern, limits: Limits) -> Transition? {
  require from.fits(limits), to.fits(limits)

  // It really leads from the one pattern into the other, by whole moves that are allowed.
  claim if result is some(found) {
    from.has_move_on(found.leaves_at)
      and to.has_move_on(found.joins_at)
      and Moves.of(limits)
        .lead(from.state_at(found.leaves_at), found.throws, to.state_at(found.joins_at))
  }

  // If any allowed moves lead from any move to any move, it finds a way that's no longer.
  claim every leaves_at in 0..from.period() {
    every joins_at in 0..to.period() {
      every other: List<Throw> {
        if from.has_move_on(leaves_at)
            and to.has_move_on(joins_at)
            and Moves.of(limits).lead(from.state_at(leaves_at), other, to.state_at(joins_at)) {
          result is some(found) and found.throws.size <= other.size
        }
      }
    }
  }

  starts = from.states_before_moves()
  goals = to.states_before_moves()
  (distinct_starts, distinct_goals) = (Set.of(starts).keys(), Set.of(goals).keys())
  prove every beat in 0..from.period() {
    if from.has_move_on(beat) { distinct_starts.has(from.state_at(beat)) }
  }

  prove every beat in 0..to.period() {
    if to.has_move_on(beat) { distinct_goals.has(to.state_at(beat)) }
  }

  (start, throws) = try shortest_way(distinct_starts, distinct_goals, limits)
  end = start.after_all(throws) else panic("the transition can't be juggled")
  prove Moves.of(limits).lead(start, throws, end)
  leaves = starts.find(start) else panic("the transition starts outside the pattern")
  joins = goals.find(end) else panic("the transition ends outside the pattern")
  move_size = limits.timing.move_size
  Transition { leaves_at: leaves * move_size, throws, joins_at: joins * move_size }
}

// Writes each pattern from the beat where the transition meets it, as in 3 [4] 51.
pub fn Transition.text(self, from: Pattern, to: Pattern) -> Text {
  before = notation_for(from.round_from(@leaves_at), from.timing)
  after = notation_for(to.round_from(@joins_at), to.timing)
  "{before} [{notation_for(@throws, from.timing)}] {after}"
}

// The shortest way of all can be worked out directly, however large the graph is. It takes a search
// only if that way has a throw that's to be avoided, or a 0x.
fn shortest_way(starts: [State], goals: [State], limits: Limits) -> (State, List<Throw>)? {
  proved require every state in starts + goals { limits.has_state(state) }
  claim is_shortest_way(Moves.of(limits), starts, goals, result)

  direct = direct_way(starts, goals, limits)
  if Moves.of(limits).allow_all(direct.1) { return direct }
  distances.shortest_way(limits, starts, goals, distances.room_for(limits))
}

// Returns one of the starts, and the throws from there to one of the goals.
fn direct_way(starts: [State], goals: [State], limits: Limits) -> (State, List<Throw>) {
  proved require every state in starts + goals { limits.has_state(state) }
  require starts.size > 0, goals.size > 0
  claim never panics
  claim starts.has(result.0)
  claim any goal in goals { leads(any_throw, result.0, result.1, goal) }
  claim every throw in result.1 { throw <= limits.height }

  // No moves at all lead from one of the starts to one of the goals in fewer beats.
  claim every start in starts {
    every other: List<Throw> {
      if limits.timing.has_whole_moves(other.size)
          and start.after_all(other) is some(end)
          and goals.has(end) {
        other.size >= result.1.size
      }
    }
  }

  gap = smallest_gap(starts, goals, limits.timing)
  prove gap.start.can_become(gap.goal, limits.height)
  (gap.start, bridge(gap, limits.height))
}

type Gap { start: State, goal: State, beats: Size }

// Finds the start and the goal that are the fewest moves apart.
fn smallest_gap(starts: [State], goals: [State], timing: Timing) -> Gap {
  require starts.size > 0, goals.size > 0
  claim starts.has(result.start) and goals.has(result.goal)
  claim timing.has_whole_moves(result.beats) and result.start.can_become(result.goal, result.beats)
  claim every beats in 0..result.beats {
    every start in starts {
      every goal in goals {
        not (timing.has_whole_moves(beats) and start.can_become(goal, beats))
      }
    }
  }

  for beats in 0..max_throw {
    if not timing.has_whole_moves(beats) { continue }
    for start in starts {
      for goal in goals {
        if start.can_become(goal, beats) { return Gap { start, goal, beats } }
      }
    }
  }

  // By now every ball has been caught.
  Gap { start: starts[0], goal: goals[0], beats: max_throw.round_up(timing.move_size) }
}

// Fills the gap with no search.
fn bridge(gap: Gap, height: Throw) -> List<Throw> {
  proved require can_be_bridged(gap.start, gap.goal, gap.beats, height)
  claim never panics
  claim result.size == gap.beats
  claim leads(any_throw, gap.start, result, gap.goal)
  claim every throw in result { throw <= height }

  var state = gap.start, throws = List<Throw>()
  for beat in 0..gap.beats {
    // What's left of the gap can always be bridged too.
    invariant can_be_bridged(state, gap.goal, gap.beats - beat, height)

    throw = bridging_throw(state, gap.goal, gap.beats - beat, height)
    proof ways.add_last(any_throw, gap.start, throws, state, throw)
    throws.push(throw)
    state = state.after(throw)
  }

  proof ways.no_gap_is_no_difference(state, gap.goal)
  throws
}

spec fn can_be_bridged(state: State, goal: State, beats: Size, height: Throw) -> Bool {
  state.balls() == goal.balls()
    and state.landings >> Int(height) == 0
    and goal.landings >> Int(height) == 0
    and beats <= height
    and state.can_become(goal, beats)
}

// A ball that's caught goes to the earliest landing that the goal still lacks. If that's too high,
// it goes to the gap's last free beat, and is thrown on from there.
fn bridging_throw(state: State, goal: State, beats_left: Size, height: Throw) -> Throw {
  proved require beats_left >= 1, can_be_bridged(state, goal, beats_left, height)
  claim never panics
  claim result <= height and state.can_throw(result)
  claim can_be_bridged(state.after(result), goal, beats_left - 1, height)

  useful = state.throws_toward(goal, beats_left)
  to_goal = beats_left + (useful >> beats_left).trailing_zeros()
  within_gap = (useful & ((u64(1) << beats_left) - 1)).bit_width() - 1
  proof if within_gap < 0 {
    prove ~state.landings & ((u64(1) << beats_left) - 1) == 0 by bits
    a_full_gap_has_a_landing_in_reach(state, goal, beats_left, height)
    prove to_goal <= height by bits
  }

  prove if to_goal > height { 0 <= within_gap <= height } by bits
  throw = Throw(if to_goal <= height { to_goal } else { within_gap })
  proof bits.highest_in_mask(useful, (u64(1) << beats_left) - 1)
  proof only_hopeless_throws_are_skipped(state, goal, beats_left, throw)
  prove state.after(throw).landings >> Int(height) == 0 by bits
  throw
}
