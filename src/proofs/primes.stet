part of primes

spec fn Search.is_usual(self) -> Bool { @query.limits.timing is :usual }

// All that stays the same while the patterns from one start are found.
spec data Quest { query: Query, window: Window, start: State }

spec fn Search.quest(self, start: State) -> Quest {
  Quest { query: @query, window: @blocked.inside.window, start }
}

spec fn Quest.allowed(self) -> ThrowSet { @query.limits.allowed() }

spec fn Quest.is_sound(self) -> Bool {
  @query.limits.timing is :usual
    and @query.only_prime
    and @window == Window.of(@query.limits)
    and @window.has(@start)
}

// The search wouldn't go on from this state.
spec fn Quest.is_shut(self, blocked: [State], state: State) -> Bool {
  state != @start
    and (not @window.has(state) or state.landings < @start.landings or blocked.has(state))
}

spec fn Quest.is_dead_end(self, blocked: [State], state: State) -> Bool {
  opaque

  every throw: Throw {
    if has(@allowed(), throw) and state.can_throw(throw) { @is_shut(blocked, state.after(throw)) }
  }
}

spec fn Quest.has_dead_ends_from(self, blocked: [State], first: Int) -> Bool {
  every place, state in blocked { place < first or @is_dead_end(blocked, state) }
}

spec fn is_on_path(start: State, path: [Throw], state: State) -> Bool {
  any beat in 0..path.size { state_at(start, path, beat) == state }
}

// The path leads to the state by others that are all different, blocked and no lower than the
// start. Every other blocked state is a dead end.
spec fn Quest.has_reached(self, path: [Throw], state: State, blocked: [State]) -> Bool {
  opaque

  @is_sound()
    and leads(@allowed(), @start, path, state)
    and is_prime(@start, path)
    and (path.size > 0 or blocked.size == 0)
    and (every beat in 0..path.size {
      blocked.has(state_at(@start, path, beat))
        and state_at(@start, path, beat).landings >= @start.landings
    })
    and every other in blocked {
      is_on_path(@start, path, other) or @is_dead_end(blocked, other)
    }
}

// The throws are a pattern from the start that begins with the path.
spec fn Quest.goes_by(self, path: [Throw], throws: [Throw]) -> Bool {
  throws.size > 0 and @query.lists(@start, throws) and path.is_prefix_of(throws)
}

spec fn Search.wants(self, start: State, path: [Throw], pattern: Pattern) -> Bool {
  is_listed(pattern, @query, @shortest, @longest)
    and pattern.start == start
    and path.is_prefix_of(pattern.throws)
}

proof fn dead_ends_stay_dead(quest: Quest, blocked: [State], more: [State]) {
  require blocked.is_prefix_of(more)
  claim every state: State {
    if quest.is_shut(blocked, state) { quest.is_shut(more, state) }
  }

  claim every state: State {
    if quest.is_dead_end(blocked, state) { quest.is_dead_end(more, state) }
  }
}

proof fn the_search_begins(quest: Quest) {
  require quest.is_sound()
  claim quest.has_reached([], quest.start, [])
}

proof fn a_longer_path(
  quest: Quest,
  path: [Throw],
  state: State,
  blocked: [State],
  throw: Throw,
  more: [State],
) {
  require quest.has_reached(path, state, blocked)
  require state.landings >= quest.start.landings, not blocked.has(state)
  require has(quest.allowed(), throw), state.can_throw(throw)
  require (blocked + [state]).is_prefix_of(more), quest.has_dead_ends_from(more, blocked.size + 1)

  spec longer = path + [throw]
  claim quest.has_reached(longer, state.after(throw), more)

  ways.add_last(quest.allowed(), quest.start, path, state, throw)
  paths.same_so_far(quest.start, path, longer)
  dead_ends_stay_dead(quest, blocked, more)
  prove state_at(quest.start, longer, path.size) == state and more[blocked.size] == state
  prove is_prime(quest.start, longer)
}

// What's known of a listed pattern on one of its beats.
proof fn on_each_beat(quest: Quest, throws: [Throw], beat: Int) {
  require quest.is_sound(), quest.query.lists(quest.start, throws), 0 <= beat < throws.size

  spec state = state_at(quest.start, throws, beat)
  claim quest.window.has(state) and (beat == 0 or state.landings > quest.start.landings)
  claim has(quest.allowed(), throws[beat]) and state.can_throw(throws[beat])
  claim state.after(throws[beat]) == state_at(quest.start, throws, beat + 1)
  claim every earlier in 0..beat { state_at(quest.start, throws, earlier) != state }
  claim state_at(quest.start, throws, throws.size) == quest.start

  ways.each_beat(quest.allowed(), quest.start, throws, quest.start, beat)
  a_cycle_stays_inside(quest.window, quest.allowed(), quest.start, throws)
  prove state_at(quest.start, throws, 0) == quest.start
}

// Past the path, a pattern could only go from one dead end to another, and never get back.
proof fn no_pattern_is_shut_out(
  quest: Quest,
  path: [Throw],
  state: State,
  blocked: [State],
  throws: [Throw],
  beat: Int,
) {
  require quest.has_reached(path, state, blocked), quest.goes_by(path, throws)
  require path.size <= beat <= throws.size
  decreases throws.size - beat
  claim not quest.is_shut(blocked, state_at(quest.start, throws, beat))

  paths.same_so_far(quest.start, path, throws)
  on_each_beat(quest, throws, min(beat, throws.size - 1))
  if beat < throws.size {
    here = state_at(quest.start, throws, beat)
    no_pattern_is_shut_out(quest, path, state, blocked, throws, beat + 1)
    prove not is_on_path(quest.start, path, here) and not quest.is_dead_end(blocked, here)
  }
}

// A pattern that begins with the path ends there if that's the start, and otherwise goes on.
proof fn where_patterns_go(quest: Quest, path: [Throw], state: State, blocked: [State]) {
  require quest.has_reached(path, state, blocked)

  spec is_back = state == quest.start and path.size > 0
  claim if path.size == 0 {
    state == quest.start and quest.window.has(state) and blocked.size == 0
  }

  claim if is_back { quest.query.lists(quest.start, path) }
  claim every throws: List<Throw> {
    if quest.goes_by(path, throws) {
      if is_back {
        throws == path
      } else {
        not quest.is_shut(blocked, state)
          and throws.size > path.size
          and has(quest.allowed(), throws[path.size])
          and state.can_throw(throws[path.size])
      }
    }
  } by {
    paths.same_so_far(quest.start, path, throws)
    no_pattern_is_shut_out(quest, path, state, blocked, throws, path.size)
    on_each_beat(quest, throws, min(path.size, throws.size - 1))
  }

  unfold quest.has_reached(path, state, blocked)
  prove state_at(quest.start, path, path.size) == state
    and state_at(quest.start, path, 0) == quest.start
}

proof fn a_listed_pattern_starts_inside(query: Query, inside: Inside, pattern: Pattern) {
  require inside.window == Window.of(query.limits)
  require query.lists(pattern.start, pattern.throws)
  claim 0 <= inside.number(pattern.start) < inside.size()
  claim inside.window.has(pattern.start)

  a_cycle_stays_inside(inside.window, query.limits.allowed(), pattern.start, pattern.throws)
  each_has_its_own_number(inside, pattern.start, pattern.start)
}
