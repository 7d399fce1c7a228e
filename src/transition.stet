// Finds the shortest way from one pattern into another.
import ./distances
import ./pattern { Pattern, notation }
import ./state { Limits, State, Throw, max_throw }

// The throws take the place of the first pattern's beat `leaves_at`, and are followed by the second
// pattern's beat `joins_at`.
pub data Transition { leaves_at: Size, throws: List<Throw>, joins_at: Size }

// Returns none if there's no way without the avoided throws. The patterns have to have the limits'
// ball count, and fit under their height.
pub fn shortest(from: Pattern, to: Pattern, limits: Limits) -> Transition? {
  starts = from.states()
  goals = to.states()
  (start, throws) = try shortest_way(Set.of(starts).keys(), Set.of(goals).keys(), limits)

  // Playing the throws out checks them, however they were found.
  end = start.after_all(throws) else panic("the transition can't be juggled")
  if not limits.allows_all(throws) { panic("the transition has a throw that isn't allowed") }
  Transition {
    leaves_at: starts.find(start) else panic("the transition starts outside the pattern"),
    throws,
    joins_at: goals.find(end) else panic("the transition ends outside the pattern"),
  }
}

// Writes each pattern from the beat where the transition meets it, as in 3 [4] 51.
pub fn Transition.text(self, from: Pattern, to: Pattern) -> Text {
  before = notation(from.round_from(@leaves_at))
  "{before} [{notation(@throws)}] {notation(to.round_from(@joins_at))}"
}

// The shortest way of all can be worked out directly, however large the graph is. It takes a search
// only if that way has a throw that's to be avoided.
fn shortest_way(starts: [State], goals: [State], limits: Limits) -> (State, List<Throw>)? {
  direct = direct_way(starts, goals, limits.height)
  if limits.allows_all(direct.1) { return direct }
  distances.shortest_way(limits, starts, goals, distances.room_for(limits))
}

// Returns one of the starts, and the throws from there to one of the goals.
fn direct_way(starts: [State], goals: [State], height: Throw) -> (State, List<Throw>) {
  // No throws at all lead from one of the starts to one of the goals in fewer beats.
  claim every start in starts {
    every other: List<Throw> {
      if start.after_all(other) is some(end) and goals.has(end) { other.size >= result.1.size }
    }
  }

  gap = smallest_gap(starts, goals)
  (gap.start, bridge(gap, height))
}

type Gap { start: State, goal: State, beats: Size }

// Finds the start and the goal that are the fewest beats apart.
fn smallest_gap(starts: [State], goals: [State]) -> Gap {
  require starts.size > 0, goals.size > 0
  claim starts.has(result.start) and goals.has(result.goal)
  claim result.start.can_become(result.goal, result.beats)
  claim every beats in 0..result.beats {
    every start in starts {
      every goal in goals { not start.can_become(goal, beats) }
    }
  }

  for beats in 0..max_throw {
    for start in starts {
      for goal in goals {
        if start.can_become(goal, beats) { return Gap { start, goal, beats } }
      }
    }
  }

  Gap { start: starts[0], goal: goals[0], beats: max_throw }  // By now every ball has been caught.
}

// Fills the gap with no search. Each ball that's caught goes to the earliest landing that the goal
// still lacks. If that's too high, it goes to the gap's last free beat, and is thrown on from
// there.
//
// There's always such a beat. If there weren't, a ball would land on each of the k beats that are
// left, and the earliest of the k landings that they have to fill would be within reach.
fn bridge(gap: Gap, height: Throw) -> List<Throw> {
  claim result.size == gap.beats

  var state = gap.start, throws = List<Throw>()
  for beat in 0..gap.beats {
    beats_left = gap.beats - beat
    useful = state.throws_toward(gap.goal, beats_left)
    to_goal = beats_left + (useful >> beats_left).trailing_zeros()
    within_gap = (useful & ((u64(1) << beats_left) - 1)).bit_width() - 1
    throw = Throw(if to_goal <= height { to_goal } else { within_gap })
    throws.push(throw)
    state = state.after(throw)
  }

  throws
}
