part of cycles

// The step has the right facts about the path that leads to it.
spec fn Step.follows(self, course: Course, path: [Throw]) -> Bool {
  opaque

  can_begin(course, path)
    and @state == state_at(course.start, path, path.size)
    and @tally.is_of(path)
    and (path.size < course.period or @rival is none)
    and (path.size == course.period
      or is_rival(course.start, path, @rival) and every throw: Throw {
        if has(@untried, throw) { is_choice(course, path, @rival, throw) }
      })
}

spec fn is_untried(path: [Throw], length: Int, throws: [Throw], steps: [Step]) -> Bool {
  opaque

  any beat in 0..min(min(path.size, length), min(steps.size, throws.size + 1)) {
    has(steps[beat].untried, path[beat])
      and every earlier in 0..beat { path[earlier] == throws[earlier] }
  }
}

spec fn Course.target(self, lowest_score: Int?) -> Target {
  Target {
    balls: @query.limits.balls,
    period: @period,
    allowed: @query.limits.allowed(),
    lowest_score: lowest_score else 0,
  }
}

proof fn meets_its_target(course: Course, throws: [Throw], lowest_score: Int?) {
  claim if lowest_score is not none and course.wants(throws, lowest_score) {
    course.target(lowest_score).is_met_by(throws)
  }

  claim if course.wants(throws, lowest_score) {
    throws.sum() == course.query.limits.balls * course.period
      and every throw in throws { has(course.query.limits.allowed(), throw) }
  }

  if course.wants(throws, lowest_score) {
    ways.throws_average_the_balls(course.query.limits.allowed(), course.start, throws)
  }
}

proof fn wanted_patterns_can_begin(course: Course, path: [Throw], lowest_score: Int?) {
  claim every throws: List<Throw> {
    if course.wants(throws, lowest_score) and path.is_prefix_of(throws) {
      can_begin(course, path)
        and throws[..path.size] == path
        and (lowest_score is none or course.target(lowest_score).is_met_by(throws))
    }
  } by {
    paths.a_whole_path_is_listed(course, throws)
    paths.a_prefix_can_begin(course, path, throws)
    meets_its_target(course, throws, lowest_score)
  }
}

proof fn wanted_patterns_stay_inside(course: Course, path: [Throw]) {
  spec limits = course.query.limits
  claim every throws: List<Throw> {
    if course.wants(throws, none) and path.is_prefix_of(throws) {
      Window.of(limits).has(state_at(course.start, path, path.size))
    }
  } by {
    window.a_cycle_stays_inside(Window.of(limits), limits.allowed(), course.start, throws)
  }
}

proof fn steps_have_the_states(walk: Walk) {
  claim every beat, step in walk.steps {
    step.state == state_at(walk.course.start, walk.throws, beat)
  }
}

proof fn a_first_step(course: Course, step: Step) {
  spec start = course.start
  spec all = start.throws_toward(start, course.period) & course.query.limits.allowed()

  require start.balls() == course.query.limits.balls, start.can_become(start, course.period)
  require step.state == start,
    step.rival is none,
    step.tally == Tally {},
    step.untried == 0 or step.untried == all

  claim step.follows(course, [])
  claim every throws: List<Throw> {
    if step.untried == all and course.wants(throws, none) { has(all, throws[0]) }
  }

  ways.no_throws(course.query.limits.allowed(), start, start)
  if step.untried == all { a_new_step(course, [], step) }
}

// A new step has yet to try the next throw of every pattern that begins with its path.
proof fn a_new_step(course: Course, path: [Throw], step: Step) {
  require can_begin(course, path),
    path.size < course.period,
    is_rival(course.start, path, step.rival)
  require step.state == state_at(course.start, path, path.size), step.tally.is_of(path)

  spec hopeful = step.state.throws_toward(course.start, course.period - path.size)
  spec all = hopeful & course.query.limits.allowed()
  spec limit = path.get(path.size - (step.rival else 0)) else 0

  require step.untried == if step.rival is none { all } else { all & ((u64(2) << Int(limit)) - 1) }

  claim step.follows(course, path)
  claim every throws: List<Throw> {
    if course.wants(throws, none) and path.is_prefix_of(throws) {
      has(step.untried, throws[path.size])
    }
  } by {
    paths.a_whole_path_is_listed(course, throws)
    paths.a_prefix_can_begin(course, path + [throws[path.size]], throws)
    paths.one_more_throw(course, path, step.rival, throws[path.size])
  }

  prove every throw: Throw {
    has(step.untried, throw) == is_choice(course, path, step.rival, throw)
  } by {
    prove has((u64(2) << Int(limit)) - 1, throw) == (throw <= limit) by bits
    if step.state.can_throw(throw) {
      only_hopeless_throws_are_skipped(step.state, course.start, course.period - path.size, throw)
    }
  }
}
