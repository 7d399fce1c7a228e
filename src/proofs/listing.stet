part of listing

spec fn are_drafts_for(drafts: [Draft], plan: Plan, tail_size: TailSize) -> Bool {
  every draft in drafts {
    draft.head_size + tail_size == plan.course.period
      and draft.refers_to(plan.tails[tail_size], tail_size)
  }
}

spec fn times_drafted(drafts: [Draft], course: Course, throws: [Throw]) -> Int {
  drafts.sum(draft => times_kept(draft.pairs, course, throws))
}

proof fn a_row_finishes_each_pattern_once(
  course: Course,
  head: [Throw],
  rival: Size?,
  size: TailSize,
  tails: [List<Throw>],
) {
  spec middle = state_at(course.start, head, head.size)

  require paths.can_begin(course, head),
    head.size + size == course.period,
    head.size > 0,
    size <= head.size + 1
  require if size == 0 {
    rival is none
  } else {
    paths.is_rival(course.start, head, rival) and not course.query.only_prime
  }

  spec row = rows.row_of(course, middle, size)
  spec repeat = repeat_of(head, rival else 0, size)

  require tails == if rival is none { row } else { row.filter(tail => comes_after(repeat, tail)) }

  claim every tail in tails { tail.size == size } by {
    rows.each_tail_once(course, middle, size, tail)
  }

  claim every throws: List<Throw> {
    times_made(head, tails, course, throws)
      == Int(head.is_prefix_of(throws) and course.wants(throws, none))
  } by {
    if head.is_prefix_of(throws) {
      tail = throws[head.size..]
      prove head + tail == throws
      rows.each_tail_once(course, middle, size, tail)
      if tail.size == size { joins.a_head_and_a_tail(course, head, rival, tail) }
    }
  }
}

proof fn pages_list_their_drafts(made: [Page], drafts: [Draft], course: Course, throws: [Throw]) {
  require made.size == drafts.size
  require every index, page in made {
    page.times_listed(throws) == times_kept(drafts[index].pairs, course, throws)
  }

  claim made.sum(page => page.times_listed(throws)) == times_drafted(drafts, course, throws)

  if made.size > 0 {
    pages_list_their_drafts(made[1..], drafts[1..], course, throws)
  }
}
