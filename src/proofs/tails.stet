part of tails

spec fn Part.end(self) -> Int { @first + @shorter.size() }

spec fn Part.makes(self, tails: [List<Throw>], shorter: [List<Throw>], course: Course) -> Bool {
  opaque

  @shorter.first < @shorter.end <= shorter.size
    and 0 <= @first
    and @end() <= tails.size
    and every index in @first..@end() {
      rest = shorter[@shorter.first + index - @first]
      tails[index] == [@throw] + rest and @passes_start == is_a_round(course, rest)
    }
}

// The parts lie end to end, and make up all of the tails.
spec fn make_up(
  parts: [Part],
  tails: [List<Throw>],
  shorter: [List<Throw>],
  course: Course,
) -> Bool {
  opaque

  tails.size == (parts.last()?.end() else 0) and every index, part in parts {
    part.first == (parts.get(index - 1)?.end() else 0) and part.makes(tails, shorter, course)
  }
}

// Planning a row only adds tails, and none that are longer than its own.
pub spec fn Plan.extends(self, before: Plan, size: Int) -> Bool {
  @course == before.course and every other in 0..max_tail_size + 1 {
    before.tails[other].is_prefix_of(@tails[other])
      and (other <= size or @tails[other] == before.tails[other])
  }
}

proof fn one_more_part(
  parts: [Part],
  tails: [List<Throw>],
  shorter: [List<Throw>],
  course: Course,
  part: Part,
) {
  require make_up(parts, tails, shorter, course), part.first == tails.size
  require part.shorter.first < part.shorter.end <= shorter.size
  require every rest in part.shorter.of(shorter) { part.passes_start == is_a_round(course, rest) }

  spec more = tails + each_after(part.throw, part.shorter.of(shorter))
  claim make_up(parts + [part], more, shorter, course)
}

proof fn more_shorter_tails(
  parts: [Part],
  tails: [List<Throw>],
  shorter: [List<Throw>],
  more: [List<Throw>],
  course: Course,
) {
  require make_up(parts, tails, shorter, course), shorter.is_prefix_of(more)
  claim make_up(parts, tails, more, course)
}

proof fn only_the_start_has_rounds(course: Course, state: State, size: TailSize) {
  claim every tail in row_of(course, state, size) {
    tail.size == size and is_a_round(course, tail) == (size > 0 and state == course.start)
  } by {
    rows.each_tail_once(course, state, size, tail)
    if is_a_round(course, tail) {
      ways.only_one_start(course.query.limits.allowed(), state, course.start, tail, course.start, 0)
    }
  }
}

spec fn is_put(before: [u8], words: [u8], at: Int, symbol: u8, others: [u8], from: Int) -> Bool {
  words.size == before.size
    and 0 <= at <= words.size - 8
    and 0 <= from <= others.size - 8
    and words[..at] == before[..at]
    and words[at] == symbol
    and every offset in 0..7 { words[at + 1 + offset] == others[from + offset] }
}

proof fn a_word_is_put(
  before: [u8],
  words: [u8],
  index: Int,
  throw: Throw,
  others: [u8],
  other: Int,
  rest: [Throw],
) {
  require index >= 0, rest.size < max_tail_size, has_word(others, other, rest)
  require is_put(
    before,
    words,
    index * (rest.size + 1),
    pattern.digit(throw),
    others,
    other * rest.size,
  )
  claim has_word(words, index, [throw] + rest)
  claim every earlier in 0..index {
    every tail: List<Throw> {
      if tail.size == rest.size + 1 and has_word(before, earlier, tail) {
        has_word(words, earlier, tail)
      }
    }
  }
}
