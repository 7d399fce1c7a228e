// Why a search can tell from a path's first throws whether it may be the reading that's kept.
import ../cycles { Course }
import ../readings { comes_after, is_kept_reading, is_prime, reading_from }
import ../starts { is_start }
import ../state { State, Throw, ThrowSet, has, leads, played, state_at }
import ../window { Window }
import ./bits
import ./ways

// The reading from beat `first` begins at the start, and has the path's own throws until `end`.
pub spec fn is_tied(start: State, path: [Throw], first: Int, end: Int) -> Bool {
  opaque

  1 <= first <= end <= path.size
    and state_at(start, path, first) == start
    and every beat in first..end { path[beat] == path[beat - first] }
}

pub spec fn is_never_beaten(start: State, path: [Throw]) -> Bool {
  opaque

  every end in 0..path.size {
    every first in 1..end + 1 {
      if is_tied(start, path, first, end) { path[end] <= path[end - first] }
    }
  }
}

pub spec fn stays_above(start: State, path: [Throw]) -> Bool {
  every beat in 0..path.size + 1 { state_at(start, path, beat).landings >= start.landings }
}

pub spec fn ends_untied(start: State, path: [Throw]) -> Bool {
  every first in 1..path.size { not is_tied(start, path, first, path.size) }
}

// The rival is the earliest reading that's still tied.
pub spec fn is_rival(start: State, path: [Throw], rival: Size?) -> Bool {
  opaque

  (rival is none or is_tied(start, path, rival else 0, path.size))
    and every first in 1..(rival else path.size + 1) { not is_tied(start, path, first, path.size) }
}

// Nothing so far rules the path out.
pub spec fn can_begin(course: Course, path: [Throw]) -> Bool {
  opaque

  Course { query, period, start } = course
  end = state_at(start, path, path.size)
  path.size <= period
    and start.balls() == query.limits.balls
    and leads(query.limits.allowed(), start, path, end)
    and end.can_become(start, period - path.size)
    and stays_above(start, path)
    and is_never_beaten(start, path)
    and (path.size < period or ends_untied(start, path))
    and (not query.only_prime or has_new_states(start, path, min(path.size + 1, period)))
}

spec fn has_new_states(start: State, path: [Throw], count: Int) -> Bool {
  every beat in 0..count {
    every earlier in 0..beat {
      state_at(start, path, earlier) != state_at(start, path, beat)
    }
  }
}

// The throws that the search tries after a path.
pub spec fn is_choice(course: Course, path: [Throw], rival: Size?, throw: Throw) -> Bool {
  opaque

  end = state_at(course.start, path, path.size)
  path.size < course.period
    and has(course.query.limits.allowed(), throw)
    and end.can_throw(throw)
    and end.after(throw).can_become(course.start, course.period - path.size - 1)
    and (rival is none or throw <= (path.get(path.size - (rival else 0)) else 0))
}

pub proof fn same_so_far(start: State, path: [Throw], longer: [Throw]) {
  require path.is_prefix_of(longer)
  claim every beat in 0..path.size + 1 {
    played(start, longer, beat) == played(start, path, beat)
      and state_at(start, longer, beat) == state_at(start, path, beat)
  }

  claim every end in 0..path.size + 1 {
    every first in 1..end + 1 {
      is_tied(start, longer, first, end) == is_tied(start, path, first, end)
    }
  }
}

pub proof fn tied_states(start: State, path: [Throw], first: Int, end: Int, beat: Int) {
  require is_tied(start, path, first, end),
    first <= beat <= end,
    played(start, path, beat) is not none
  decreases beat
  claim played(start, path, beat - first) == played(start, path, beat)

  if beat > first { tied_states(start, path, first, end, beat - 1) }
}

// A later reading that's tied is also a reading of the rival's, so it can't be ahead of the rival.
proof fn the_rival_is_the_strictest(start: State, path: [Throw], rival: Int, later: Int) {
  require is_never_beaten(start, path), rival < later, played(start, path, later) is not none
  require is_tied(start, path, rival, path.size), is_tied(start, path, later, path.size)
  claim path[path.size - rival] <= path[path.size - later]

  tied_states(start, path, rival, path.size, later)

  prove is_tied(start, path, later - rival, path.size - rival)
}

pub proof fn ties_after_a_throw(start: State, path: [Throw], throw: Throw) {
  spec longer = path + [throw]
  claim every first in 1..longer.size {
    is_tied(start, longer, first, longer.size)
      == (is_tied(start, path, first, path.size) and throw == path[path.size - first])
  }

  claim is_tied(start, longer, longer.size, longer.size)
    == (state_at(start, longer, longer.size) == start)
}

// It's enough to follow the rival.
pub proof fn rival_after_a_throw(
  allowed: ThrowSet,
  start: State,
  path: [Throw],
  rival: Size?,
  throw: Throw,
) {
  require leads(allowed, start, path, state_at(start, path, path.size)), path.size < 1 << 56
  require is_never_beaten(start, path), is_rival(start, path, rival)

  spec longer = path + [throw]
  spec limit = path.get(path.size - (rival else 0))
  spec is_back = state_at(start, longer, longer.size) == start
  claim (limit is none) == (rival is none)
  claim is_never_beaten(start, longer) == (throw <= (limit else throw))
  claim if is_never_beaten(start, longer) {
    ends_untied(start, longer) == (limit != throw)
      and is_rival(
        start,
        longer,
        if limit == throw { rival } else if is_back { longer.size } else { none },
      )
  }

  same_so_far(start, path, longer)
  ties_after_a_throw(start, path, throw)
  prove every first in 1..longer.size {
    if is_tied(start, path, first, path.size) {
      limit is some(most) and most <= path[path.size - first]
    }
  } by {
    if first < path.size {
      ways.each_beat(allowed, start, path, state_at(start, path, path.size), first)
    }

    if rival is some(earliest) and earliest < first {
      the_rival_is_the_strictest(start, path, earliest, first)
    }
  }
}

// The tests that the search makes of one more throw are exactly the right ones.
pub proof fn one_more_throw(course: Course, path: [Throw], rival: Size?, throw: Throw) {
  spec start = course.start

  require can_begin(course, path), path.size < course.period, is_rival(start, path, rival)

  spec longer = path + [throw]
  spec state = state_at(start, longer, longer.size)
  spec is_still_tied = path.get(path.size - (rival else 0)) == throw
  spec is_new = every beat in 0..longer.size { state_at(start, path, beat) != state }
  spec passes = if longer.size == course.period {
    not is_still_tied
  } else {
    state.landings >= start.landings and (is_new or not course.query.only_prime)
  }

  claim if is_choice(course, path, rival, throw) {
    state == state_at(start, path, path.size).after(throw)
  }

  claim can_begin(course, longer) == (is_choice(course, path, rival, throw) and passes)
  claim if can_begin(course, longer) {
    is_rival(
      start,
      longer,
      if is_still_tied { rival } else if state == start { longer.size } else { none },
    )
  }

  (allowed, end) = (course.query.limits.allowed(), state_at(start, path, path.size))
  unfold can_begin(course, longer)
  same_so_far(start, path, longer)
  rival_after_a_throw(allowed, start, path, rival, throw)
  if is_choice(course, path, rival, throw) {
    ways.add_last(allowed, start, path, end, throw)
    prove state == end.after(throw)
    ways.balls_are_kept(start, longer, longer.size)
    if longer.size == course.period { ways.no_gap_is_no_difference(state, start) }
    prove can_begin(course, longer) == passes
  } else if can_begin(course, longer) {}
}

pub proof fn a_prefix_can_begin(course: Course, path: [Throw], longer: [Throw]) {
  require can_begin(course, longer), path.is_prefix_of(longer)
  claim can_begin(course, path)

  (allowed, start) = (course.query.limits.allowed(), course.start)
  same_so_far(start, path, longer)
  if path.size < longer.size {
    end = state_at(start, longer, longer.size)
    ways.each_beat(allowed, start, longer, end, path.size)
    ways.the_goal_was_in_reach(
      allowed,
      start,
      longer,
      end,
      start,
      course.period - longer.size,
      path.size,
    )
    prove leads(allowed, start, path, state_at(start, path, path.size))
    prove is_never_beaten(start, path)
  }
}

// A reading that's never ahead, and isn't tied at the end, has fallen behind somewhere.
proof fn falls_behind(start: State, throws: [Throw], first: Int, end: Int) {
  require is_never_beaten(start, throws),
    is_tied(start, throws, first, end),
    1 <= first <= end <= throws.size
  require not is_tied(start, throws, first, throws.size)
  decreases throws.size - end
  claim comes_after(throws, reading_from(throws, first))

  if throws[end] == throws[end - first] { falls_behind(start, throws, first, end + 1) }
}

// If the cycle is both UW and WX, then it can't come after both WU and XW.
proof fn a_kept_reading_ends_untied(start: State, throws: [Throw], first: Int) {
  require is_kept_reading(start, throws),
    played(start, throws, throws.size) == start,
    1 <= first < throws.size
  claim not is_tied(start, throws, first, throws.size)

  if is_tied(start, throws, first, throws.size) {
    tied_states(start, throws, first, throws.size, throws.size)
  }
}

// A whole cycle is the reading that's kept just if the search never has a reason to drop it.
pub proof fn kept_by_ties(start: State, throws: [Throw]) {
  require played(start, throws, throws.size) == start
  claim is_kept_reading(start, throws)
    == (stays_above(start, throws)
      and is_never_beaten(start, throws)
      and ends_untied(start, throws))

  if is_kept_reading(start, throws) {
    prove every first in 1..throws.size { not is_tied(start, throws, first, throws.size) } by {
      a_kept_reading_ends_untied(start, throws, first)
    }
  } else if is_never_beaten(start, throws) and ends_untied(start, throws) {
    prove every first in 1..throws.size {
      if state_at(start, throws, first) == start {
        comes_after(throws, reading_from(throws, first))
      }
    } by {
      falls_behind(start, throws, first, first)
    }
  }
}

pub proof fn a_whole_path_is_listed(course: Course, throws: [Throw]) {
  require throws.size == course.period
  claim can_begin(course, throws) == course.query.lists(course.start, throws)

  (start, end) = (course.start, state_at(course.start, throws, throws.size))
  unfold can_begin(course, throws)
  unfold course.query.lists(start, throws)
  ways.balls_are_kept(start, throws, throws.size)
  if end.can_become(start, 0) { ways.no_gap_is_no_difference(end, start) }
  if leads(course.query.limits.allowed(), start, throws, start) {
    kept_by_ties(start, throws)
    prove end == start and is_prime(start, throws) == has_new_states(start, throws, throws.size)
  }
}

pub proof fn a_listed_pattern_has_a_start(course: Course, throws: [Throw]) {
  require throws.size == course.period, course.query.lists(course.start, throws)
  claim is_start(course.start, course.query.limits, course.period)

  (limits, start) = (course.query.limits, course.start)
  unfold course.query.lists(start, throws)
  window.a_cycle_stays_inside(Window.of(limits), limits.allowed(), start, throws)
  ways.the_goal_was_in_reach(limits.allowed(), start, throws, start, start, 0, 0)
  ways.each_beat(limits.allowed(), start, throws, start, 0)
  kept_by_ties(start, throws)
  bits.count_by_halving(start.landings)
  prove state_at(start, throws, 0) == start and start.after(throws[0]).landings >= start.landings
}
