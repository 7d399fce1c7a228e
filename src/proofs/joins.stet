// Why the whole list can tell from a head and a tail, each by itself, whether the two are listed.
import ../cycles { Course }
import ../readings { comes_after, is_kept_reading, reading_from }
import ../state { State, Throw, ThrowSet, leads, played, state_at }
import ../tails { highest_rival, is_a_round, opening_number }
import ./bits
import ./paths { can_begin, ends_untied, is_never_beaten, is_rival, is_tied, stays_above }
import ./rows { is_tail }
import ./ways

// The throws after the head that would keep its rival tied.
pub spec fn repeat_of(head: [Throw], rival: Int, size: Size) -> [Throw] {
  claim result.size == size

  range_list(0, size).map(beat => head.get((head.size + beat) % max(rival, 1)) else 0)
}

spec fn falls_behind_at(start: State, throws: [Throw], first: Int, end: Int) -> Bool {
  1 <= first <= end < throws.size
    and is_tied(start, throws, first, end)
    and throws[end] < throws[end - first]
}

// The reading from that beat doesn't begin at the start, or else falls behind before the round
// ends.
spec fn is_out(start: State, throws: [Throw], first: Int) -> Bool {
  opaque

  state_at(start, throws, first) != start
    or any end in first..throws.size { falls_behind_at(start, throws, first, end) }
}

proof fn out_or_tied(start: State, throws: [Throw], first: Int, end: Int) {
  require 1 <= first <= end <= throws.size
  require every beat in first..end {
    if is_tied(start, throws, first, beat) { throws[beat] <= throws[beat - first] }
  }

  decreases end
  claim is_out(start, throws, first) or is_tied(start, throws, first, end)

  if end > first { out_or_tied(start, throws, first, end - 1) }
}

proof fn kept_if_the_others_are_out(start: State, throws: [Throw]) {
  require played(start, throws, throws.size) == start
  claim is_kept_reading(start, throws)
    == (stays_above(start, throws)
      and every first in 1..throws.size { is_out(start, throws, first) })

  paths.kept_by_ties(start, throws)
  if every first in 1..throws.size { is_out(start, throws, first) } {
    prove is_never_beaten(start, throws)
    prove ends_untied(start, throws)
  } else if is_never_beaten(start, throws) and ends_untied(start, throws) {
    prove every first in 1..throws.size { is_out(start, throws, first) } by {
      out_or_tied(start, throws, first, throws.size)
    }
  }
}

proof fn a_tied_path_repeats(start: State, throws: [Throw], rival: Int, end: Int, beat: Int) {
  require is_tied(start, throws, rival, end), 1 <= rival <= end <= throws.size, 0 <= beat < end
  decreases beat
  claim throws[beat] == throws[beat % rival]

  if beat >= rival { a_tied_path_repeats(start, throws, rival, end, beat - rival) }
}

proof fn tied_while_it_repeats(start: State, head: [Throw], tail: [Throw], rival: Int, beats: Int) {
  spec throws = head + tail

  require is_tied(start, throws, rival, head.size),
    1 <= rival <= head.size,
    0 <= beats < tail.size <= 64
  decreases beats

  spec repeat = repeat_of(head, rival, tail.size)
  claim is_tied(start, throws, rival, head.size + beats)
    == every beat in 0..beats { tail[beat] == repeat[beat] }
  claim if is_tied(start, throws, rival, head.size + beats) {
    throws[head.size + beats - rival] == repeat[beats]
  }

  end = head.size + beats
  if beats > 0 { tied_while_it_repeats(start, head, tail, rival, beats - 1) }
  if is_tied(start, throws, rival, end) {
    a_tied_path_repeats(start, throws, rival, end, end - rival)
  }
}

proof fn the_rival_is_out_below_its_repeat(start: State, head: [Throw], tail: [Throw], rival: Int) {
  spec throws = head + tail

  require is_tied(start, throws, rival, head.size), 1 <= rival <= head.size, tail.size <= 64

  spec repeat = repeat_of(head, rival, tail.size)
  claim is_out(start, throws, rival) == comes_after(repeat, tail)

  prove every beats in 0..tail.size {
    falls_behind_at(start, throws, rival, head.size + beats)
      == (repeat[beats] > tail[beats] and every beat in 0..beats { repeat[beat] == tail[beat] })
  } by {
    tied_while_it_repeats(start, head, tail, rival, beats)
  }
}

// A later reading goes the way of the one that began a rival's length sooner.
proof fn out_with_the_rival(
  start: State,
  throws: [Throw],
  rival: Int,
  end: Int,
  later: Int,
  other_end: Int,
) {
  require falls_behind_at(start, throws, rival, end), rival < later <= end
  require falls_behind_at(start, throws, later - rival, other_end)
  claim is_out(start, throws, later)

  // Until either of those two falls behind, the later reading repeats the first throws.
  last = min(end, other_end + rival)
  prove every beat in later..last { throws[beat] == throws[beat - later] }
}

proof fn the_head_is_out_with_its_rival(
  allowed: ThrowSet,
  start: State,
  throws: [Throw],
  head_size: Int,
  rival: Int,
  first: Int,
) {
  require leads(allowed, start, throws, start), 1 <= first <= head_size < throws.size, rival >= 1
  require is_tied(start, throws, rival, head_size), is_out(start, throws, rival)
  require every other in 1..head_size + 1 { is_out(start, throws, other) or other >= rival }
  decreases first
  claim is_out(start, throws, first)

  if first > rival and state_at(start, throws, first) == start {
    the_head_is_out_with_its_rival(allowed, start, throws, head_size, rival, first - rival)
    paths.tied_states(start, throws, rival, head_size, first)
    prove every end in rival..throws.size {
      every other_end in first - rival..throws.size {
        if falls_behind_at(start, throws, rival, end)
            and falls_behind_at(start, throws, first - rival, other_end) {
          is_out(start, throws, first)
        }
      }
    } by {
      out_with_the_rival(start, throws, rival, end, first, other_end)
    }
  }
}

proof fn openings_compare_as_readings(rest: [Throw], head: [Throw]) {
  require rest.size <= min(head.size, 5)
  claim (opening_number(rest) < opening_number(head)) == comes_after(head, rest)
}

proof fn every_rival_is_below(course: Course, tail: [Throw], opening: Int) {
  claim (highest_rival(course, tail) < opening)
    == (opening > 0 and every beat in 1..tail.size {
      if is_a_round(course, tail[beat..]) { opening_number(tail[beat..]) < opening }
    })

  if tail.size > 0 { every_rival_is_below(course, tail[1..], opening) }
}

proof fn a_reading_from_the_tail(course: Course, head: [Throw], tail: [Throw], beat: Int) {
  spec throws = head + tail
  spec allowed = course.query.limits.allowed()

  require leads(allowed, course.start, throws, course.start),
    1 <= beat < tail.size <= min(head.size, 5) + 1

  spec rest = tail[beat..]
  claim is_out(course.start, throws, head.size + beat)
    == (not is_a_round(course, rest) or opening_number(rest) < opening_number(head))

  (start, first) = (course.start, head.size + beat)
  state = state_at(start, throws, first)
  ways.cut_in_two(allowed, start, throws, start, first)
  if is_a_round(course, rest) { ways.only_one_start(allowed, state, start, rest, start, 0) }
  prove is_a_round(course, rest) == (state == start)
  openings_compare_as_readings(rest, head)
  if state == start {
    prove every done in 0..rest.size {
      if head[done] > rest[done] and every earlier in 0..done { head[earlier] == rest[earlier] } {
        falls_behind_at(start, throws, first, first + done)
      }
    }

    prove every end in first..throws.size {
      if falls_behind_at(start, throws, first, end) { comes_after(head, rest) }
    }
  }
}

// With no balls, the only pattern is one 0. With any, the first throw isn't a 0.
proof fn an_opening_is_above_zero(course: Course, head: [Throw], tail: [Throw]) {
  spec throws = head + tail

  require course.query.lists(course.start, throws), throws.size == course.period, head.size > 0

  claim opening_number(head) > 0

  (allowed, start) = (course.query.limits.allowed(), course.start)
  paths.a_listed_pattern_has_a_start(course, throws)
  ways.each_beat(allowed, start, throws, start, 0)
  if start.balls() == 0 and throws.size > 1 {
    ways.throws_average_the_balls(allowed, start, throws)
    bits.count_by_halving(start.landings)
    prove every throw in throws { throw == 0 }
    prove state_at(start, throws, 1) == start and comes_after(throws, reading_from(throws, 1))
  }
}

proof fn readings_from_the_head(course: Course, head: [Throw], rival: Size?, tail: [Throw]) {
  spec start = course.start
  spec throws = head + tail
  spec allowed = course.query.limits.allowed()

  require leads(allowed, start, throws, start), 1 <= tail.size <= 64
  require is_never_beaten(start, head), is_rival(start, head, rival)

  claim (every first in 1..head.size + 1 { is_out(start, throws, first) })
    == beats_the_rival(head, rival, tail)

  paths.same_so_far(start, head, throws)
  prove every first in 1..head.size + 1 {
    is_out(start, throws, first) or is_tied(start, head, first, head.size)
  } by {
    out_or_tied(start, throws, first, head.size)
  }

  if rival is some(earliest) {
    the_rival_is_out_below_its_repeat(start, head, tail, earliest)
    prove every first in 1..head.size + 1 {
      if is_out(start, throws, earliest) { is_out(start, throws, first) }
    } by {
      the_head_is_out_with_its_rival(allowed, start, throws, head.size, earliest, first)
    }
  }
}

pub spec fn beats_the_rival(head: [Throw], rival: Size?, tail: [Throw]) -> Bool {
  rival is none or tail.size <= 64 and comes_after(repeat_of(head, rival else 0, tail.size), tail)
}

pub spec fn beats_the_tail(course: Course, head: [Throw], tail: [Throw]) -> Bool {
  highest_rival(course, tail) < opening_number(head)
}

pub proof fn a_head_and_a_tail(course: Course, head: [Throw], rival: Size?, tail: [Throw]) {
  spec start = course.start
  spec throws = head + tail
  spec middle = state_at(start, head, head.size)

  require can_begin(course, head),
    throws.size == course.period,
    head.size > 0,
    tail.size <= min(head.size, 5) + 1
  require if tail.is_empty() {
    rival is none
  } else {
    is_rival(start, head, rival) and not course.query.only_prime
  }

  claim course.query.lists(start, throws)
    == (is_tail(course, middle, tail)
      and beats_the_rival(head, rival, tail)
      and beats_the_tail(course, head, tail))

  allowed = course.query.limits.allowed()
  unfold can_begin(course, head)
  unfold course.query.lists(start, throws)
  ways.the_second_part(allowed, start, head, middle, tail, start)
  every_rival_is_below(course, tail, opening_number(head))
  if course.query.lists(start, throws) { an_opening_is_above_zero(course, head, tail) }
  if tail.is_empty() {} else if leads(allowed, start, throws, start) {
    paths.same_so_far(start, head, throws)
    kept_if_the_others_are_out(start, throws)
    readings_from_the_head(course, head, rival, tail)
    prove every beat in 1..tail.size {
      if is_a_round(course, tail[beat..]) and is_kept_reading(start, throws) {
        opening_number(tail[beat..]) < opening_number(head)
      }
    } by {
      a_reading_from_the_tail(course, head, tail, beat)
    }

    prove every first in head.size + 1..throws.size {
      if beats_the_tail(course, head, tail) { is_out(start, throws, first) }
    } by {
      a_reading_from_the_tail(course, head, tail, first - head.size)
    }
  }
}
