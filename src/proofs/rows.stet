// What a row of tails has in it, and in what order.
import ../cycles { Course }
import ../readings { comes_after }
import ../state { State, Throw, has, leads, max_throw, only_hopeless_throws_are_skipped, state_at }
import ./bits
import ./ways

// It leads from the state to the start by allowed throws, and by no state below the start.
pub spec fn is_tail(course: Course, state: State, tail: [Throw]) -> Bool {
  opaque

  leads(course.query.limits.allowed(), state, tail, course.start)
    and every beat in 0..tail.size + 1 {
      state_at(state, tail, beat).landings >= course.start.landings
    }
}

pub spec fn is_choice(course: Course, state: State, size: Size, throw: Int) -> Bool {
  claim if result { 0 <= throw <= max_throw and state.can_throw(Throw(throw)) } by {
    bits.in_both(state.throws_toward(course.start, size), course.query.limits.allowed())
  }

  has(state.throws_toward(course.start, size) & course.query.limits.allowed(), throw)
}

pub spec fn row_of(course: Course, state: State, size: Size) -> [List<Throw>] {
  decreases (size, max_throw + 2)

  if size == 0 {
    return if state == course.start { [[]] } else { [] }
  }

  if state.landings < course.start.landings { [] } else { row_down_to(course, state, size, 0) }
}

// The row's tails whose first throw is `lowest` or higher.
pub spec fn row_down_to(course: Course, state: State, size: Size, lowest: Int) -> [List<Throw>] {
  require lowest >= 0
  decreases (size, max(max_throw + 1 - lowest, 0))

  if size == 0 or lowest > max_throw { return [] }
  higher = row_down_to(course, state, size, lowest + 1)
  if not is_choice(course, state, size, lowest) { return higher }
  higher + each_after(Throw(lowest), row_of(course, state.after(Throw(lowest)), size - 1))
}

pub spec fn each_after(throw: Throw, tails: [List<Throw>]) -> [List<Throw>] {
  claim result.size == tails.size and every index, tail in result { tail == [throw] + tails[index] }

  tails.map(tail => [throw] + tail)
}

// How many of the row's tails don't come before the bound.
pub spec fn count_down_to(course: Course, state: State, bound: [Throw]) -> Int {
  require bound.size <= 64

  first = bound.first() else return Int(state == course.start)
  if state.landings < course.start.landings { return 0 }
  higher = row_down_to(course, state, bound.size, first + 1).size
  higher
    + if is_choice(course, state, bound.size, first) {
      count_down_to(course, state.after(first), bound[1..])
    } else {
      0
    }
}

pub proof fn no_choice_between(course: Course, state: State, size: Size, low: Int, high: Int) {
  require 0 <= low <= high, every throw in low..high { not is_choice(course, state, size, throw) }
  decreases high - low
  claim row_down_to(course, state, size, low) == row_down_to(course, state, size, high)

  if low < high { no_choice_between(course, state, size, low + 1, high) }
}

proof fn a_tail_by_its_first_throw(course: Course, state: State, first: Throw, rest: [Throw]) {
  require rest.size < 64
  claim is_tail(course, state, [first] + rest)
    == (state.landings >= course.start.landings
      and is_choice(course, state, rest.size + 1, first)
      and is_tail(course, state.after(first), rest))

  (allowed, start, tail) = (course.query.limits.allowed(), course.start, [first] + rest)
  unfold is_tail(course, state, tail)
  prove state_at(state, tail, 0) == state
  if is_tail(course, state, tail) {
    ways.each_beat(allowed, state, tail, start, 0)
    ways.the_goal_was_in_reach(allowed, state, tail, start, start, 0, 1)
  }

  if is_choice(course, state, tail.size, first) {
    ways.the_second_part(allowed, state, [first], state.after(first), rest, start)
    unfold is_tail(course, state.after(first), rest)
  }
}

proof fn count_after(throw: Throw, tails: [List<Throw>], tail: [Throw]) {
  claim each_after(throw, tails).count_of(tail)
    == if tail.first() == throw { tails.count_of(tail[1..]) } else { 0 }

  if tails.last() is some(last) {
    others = tails[..tails.size - 1]
    count_after(throw, others, tail)
  }
}

// A row has each of its state's tails once, and nothing else.
pub proof fn each_tail_once(course: Course, state: State, size: Size, tail: [Throw]) {
  require size <= 64
  decreases (size, max_throw + 2)
  claim row_of(course, state, size).count_of(tail)
    == Int(tail.size == size and is_tail(course, state, tail))

  if size == 0 {} else if state.landings >= course.start.landings {
    each_tail_once_down_to(course, state, size, 0, tail)
  } else {
    prove state_at(state, tail, 0) == state
  }
}

proof fn each_tail_once_down_to(
  course: Course,
  state: State,
  size: Size,
  lowest: Int,
  tail: [Throw],
) {
  require 1 <= size <= 64, lowest >= 0, state.landings >= course.start.landings
  decreases (size, max(max_throw + 1 - lowest, 0))
  claim row_down_to(course, state, size, lowest).count_of(tail)
    == Int(tail.size == size and tail[0] >= lowest and is_tail(course, state, tail))

  if lowest <= max_throw {
    throw = Throw(lowest)
    each_tail_once_down_to(course, state, size, lowest + 1, tail)
    if tail.size == size { a_tail_by_its_first_throw(course, state, tail[0], tail[1..]) }

    if is_choice(course, state, size, lowest) {
      count_after(throw, row_of(course, state.after(throw), size - 1), tail)
      if tail.size > 0 {
        each_tail_once(course, state.after(throw), size - 1, tail[1..])
      }
    }
  }
}

spec fn is_cut_at(row: [List<Throw>], cut: Int, bound: [Throw]) -> Bool {
  0 <= cut <= row.size and every index, tail in row { comes_after(bound, tail) == (index >= cut) }
}

proof fn a_row_is_in_order(course: Course, state: State, bound: [Throw]) {
  require bound.size <= 64
  decreases (bound.size, max_throw + 2)
  claim is_cut_at(row_of(course, state, bound.size), count_down_to(course, state, bound), bound)

  if bound.size > 0 and state.landings >= course.start.landings {
    in_order_down_to(course, state, bound, 0)
  }
}

proof fn in_order_down_to(course: Course, state: State, bound: [Throw], lowest: Int) {
  require 1 <= bound.size <= 64, lowest >= 0, state.landings >= course.start.landings
  decreases (bound.size, max(max_throw + 1 - lowest, 0))

  spec row = row_down_to(course, state, bound.size, lowest)
  claim is_cut_at(
    row,
    if lowest > bound[0] { row.size } else { count_down_to(course, state, bound) },
    bound,
  )

  if lowest <= max_throw {
    throw = Throw(lowest)
    in_order_down_to(course, state, bound, lowest + 1)
    if is_choice(course, state, bound.size, lowest) {
      a_row_is_in_order(course, state.after(throw), bound[1..])
      prove [bound[0]] + bound[1..] == bound
      prove every rest in row_of(course, state.after(throw), bound.size - 1) {
        comes_after(bound, [throw] + rest)
          == (bound[0] > throw or bound[0] == throw and comes_after(bound[1..], rest))
      } by {
        readings.order_of_parts([bound[0]], bound[1..], [throw], rest)
      }
    }
  }
}

pub proof fn the_lower_tails_come_last(course: Course, state: State, bound: [Throw]) {
  require bound.size <= 64

  spec row = row_of(course, state, bound.size)
  spec cut = count_down_to(course, state, bound)
  claim 0 <= cut <= row.size and row.filter(tail => comes_after(bound, tail)) == row[cut..]

  a_row_is_in_order(course, state, bound)
  prove row == row[..cut] + row[cut..]
}
