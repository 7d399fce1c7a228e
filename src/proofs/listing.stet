part of listing

spec fn are_drafts_for(drafts: [Draft], plan: Plan, tail_size: TailSize) -> Bool {
  every draft in drafts {
    draft.head_size + tail_size == plan.course.period
      and draft.refers_to(plan.tails[tail_size], tail_size)
  }
}

spec fn times_drafted(drafts: [Draft], course: Course, throws: [Throw]) -> Int {
  drafts.sum(draft => times_kept(draft.pairs, course, throws))
}

proof fn a_row_finishes_each_pattern_once(
  course: Course,
  head: [Throw],
  rival: Size?,
  size: TailSize,
  tails: [List<Throw>],
) {
  spec middle = state_at(course.start, head, head.size)

  require paths.can_begin(course, head),
    head.size + size == course.period,
    head.size > 0,
    size <= head.size + 1
  require if size == 0 {
    rival is none
  } else {
    paths.is_rival(course.start, head, rival) and not course.query.only_prime
  }

  spec row = rows.row_of(course, middle, size)
  spec repeat = repeat_of(head, rival else 0, size)

  require tails == if rival is none { row } else { row.filter(tail => comes_after(repeat, tail)) }

  claim every tail in tails { tail.size == size } by {
    rows.each_tail_once(course, middle, size, tail)
  }

  claim every throws: List<Throw> {
    times_made(head, tails, course, throws)
      == Int(head.is_prefix_of(throws) and course.wants(throws, none))
  } by {
    if head.is_prefix_of(throws) {
      tail = throws[head.size..]
      rows.each_tail_once(course, middle, size, tail)
      if tail.size == size { joins.a_head_and_a_tail(course, head, rival, tail) }
    }
  }
}

proof fn pages_list_their_drafts(made: [Page], drafts: [Draft], course: Course, throws: [Throw]) {
  require made.size == drafts.size
  require every index, page in made {
    page.times_listed(throws) == times_kept(drafts[index].pairs, course, throws)
  }

  claim made.sum(page => page.times_listed(throws)) == times_drafted(drafts, course, throws)

  if made.size > 0 {
    pages_list_their_drafts(made[1..], drafts[1..], course, throws)
  }
}

spec fn are_starts(jobs: [(Period, State)], limits: Limits) -> Bool {
  every job in jobs { is_start(job.1, limits, job.0) }
}

spec fn times_in_sheets(sheets: [Sheet], start: State, throws: [Throw]) -> Int {
  sheets.sum(sheet => if sheet.start == start { sheet.times_listed(throws) } else { 0 })
}

// How often the pattern will be in the sheets, once the jobs are done.
spec fn times_in_hand(
  sheets: [Sheet],
  jobs: [(Period, State)],
  query: Query,
  start: State,
  throws: [Throw],
) -> Int {
  times_in_sheets(sheets, start, throws)
    + if query.lists(start, throws) {
      jobs.count(job => job.0 == throws.size and job.1 == start)
    } else {
      0
    }
}

spec fn Run.is_in(self, sheets: [Sheet]) -> Bool {
  @sheet < sheets.size and @page < sheets[@sheet].pages.size
}

spec fn Run.is_a_group(self, sheets: [Sheet]) -> Bool {
  @is_in(sheets) and sheets[@sheet].pages[@page].groups.has(Group { level: @level, count: @count })
}

spec fn Run.patterns(self, sheets: [Sheet]) -> [List<Throw>] {
  if @is_in(sheets) { sheets[@sheet].pages[@page].listed_at(@level) } else { [] }
}

spec fn Run.exact_score(self, sheets: [Sheet]) -> Int {
  if @is_in(sheets) { sheets[@sheet].pages[@page].base_score + score_step * @level } else { 0 }
}

spec fn Run.lines(self, sheets: [Sheet]) -> [Line] {
  sheet = sheets.get(@sheet) else return []
  @patterns(sheets).map(throws => Line {
    start: sheet.start,
    throws,
    is_ground: sheet.is_ground(),
    score: @exact_score(sheets),
  })
}

spec fn Run.ending(self, sheets: [Sheet]) -> [u8] {
  sheet = sheets.get(@sheet) else return []
  ending_of(sheet.shape.period(), sheet.is_ground(), @exact_score(sheets))
}

spec fn Run.width(self, sheets: [Sheet]) -> Int {
  (sheets.get(@sheet)?.shape.period() else 0) + @ending(sheets).size
}

spec fn Run.text(self, sheets: [Sheet]) -> [u8] { lines_of(@patterns(sheets), @ending(sheets)) }

spec fn text_of_runs(runs: [Run], sheets: [Sheet]) -> [u8] {
  runs.flat_map(run => run.text(sheets))
}

spec fn Listing.run_start(self, index: Int) -> Int { @runs.get(index - 1)?.end else 0 }

spec fn times_in_groups(page: Page, groups: [Group], throws: [Throw]) -> Int {
  groups.sum(group => page.listed_at(group.level).count_of(throws))
}

spec fn Run.times_listed(self, sheets: [Sheet], start: State, throws: [Throw]) -> Int {
  if sheets.get(@sheet)?.start == start { @patterns(sheets).count_of(throws) } else { 0 }
}

spec fn times_in_runs(runs: [Run], sheets: [Sheet], start: State, throws: [Throw]) -> Int {
  runs.sum(run => run.times_listed(sheets, start, throws))
}

// The runs have the patterns of the sheets, as far as that group of that page of that sheet.
spec fn have_the_same_patterns(
  runs: [Run],
  sheets: [Sheet],
  sheet: Size,
  page: Size,
  group: Size,
) -> Bool {
  sheet <= sheets.size and (every run in runs { run.is_a_group(sheets) }) and every start: State {
    every throws: List<Throw> {
      in_last = if sheets.get(sheet)?.start == start {
        sheets[sheet].times_before(page, group, throws)
      } else {
        0
      }

      times_in_runs(runs, sheets, start, throws)
        == times_in_sheets(sheets[..sheet], start, throws) + in_last
    }
  }
}

spec fn Sheet.times_before(self, page: Size, group: Size, throws: [Throw]) -> Int {
  last = @pages.get(page) else return @times_listed(throws)
  @pages[..page].sum(earlier => earlier.times_listed(throws))
    + times_in_groups(last, last.groups[..min(group, last.groups.size)], throws)
}

spec fn differ_only_in_ends(runs: [Run], others: [Run]) -> Bool {
  runs.size == others.size
    and every index, run in runs { run == Run { ..others[index], end: run.end } }
}

proof fn lines_are_counted_by_runs(runs: [Run], sheets: [Sheet], start: State, throws: [Throw]) {
  claim times_in_lines(runs.flat_map(run => run.lines(sheets)), start, throws)
    == times_in_runs(runs, sheets, start, throws)

  if runs.first() is some(first) {
    lines_are_counted_by_runs(runs[1..], sheets, start, throws)
    prove times_in_lines(first.lines(sheets), start, throws)
      == first.times_listed(sheets, start, throws)
  }
}

proof fn lines_with_one_ending(lines: [Line], patterns: [List<Throw>], ending: [u8]) {
  require lines.size == patterns.size,
    every index, line in lines { line.text() == written(patterns[index]) + ending }
  claim lines.flat_map(line => line.text()) == lines_of(patterns, ending)

  if lines.size > 0 { lines_with_one_ending(lines[1..], patterns[1..], ending) }
}

proof fn runs_are_their_lines(runs: [Run], sheets: [Sheet]) {
  require every run in runs { run.is_a_group(sheets) }
  claim runs.flat_map(run => run.lines(sheets)).flat_map(line => line.text())
    == text_of_runs(runs, sheets)

  if runs.first() is some(first) {
    runs_are_their_lines(runs[1..], sheets)
    lines_with_one_ending(first.lines(sheets), first.patterns(sheets), first.ending(sheets))
  }
}

proof fn size_of_even_lines(patterns: [List<Throw>], ending: [u8], width: Int) {
  require every throws in patterns { throws.size + ending.size == width }
  claim lines_of(patterns, ending).size == patterns.size * width

  if patterns.size > 0 { size_of_even_lines(patterns[1..], ending, width) }
}

proof fn some_even_lines(patterns: [List<Throw>], ending: [u8], width: Int, first: Int, end: Int) {
  require 0 <= first <= end <= patterns.size,
    every throws in patterns { throws.size + ending.size == width }

  spec text = lines_of(patterns, ending)
  claim 0 <= first * width <= end * width <= text.size
    and lines_of(patterns[first..end], ending) == text[first * width..end * width]

  size_of_even_lines(patterns[..first], ending, width)
  size_of_even_lines(patterns[first..end], ending, width)
  prove patterns == patterns[..first] + patterns[first..end] + patterns[end..]
}

proof fn a_run_has_even_lines(run: Run, sheets: [Sheet]) {
  require run.is_a_group(sheets)
  claim run.level != 0 and run.count == run.patterns(sheets).size
  claim every throws in run.patterns(sheets) { throws.size == sheets[run.sheet].shape.period() }
  claim run.text(sheets).size == run.count * run.width(sheets)

  size_of_even_lines(run.patterns(sheets), run.ending(sheets), run.width(sheets))
}

proof fn a_run_in_the_text(runs: [Run], sheets: [Sheet], index: Int) {
  require 0 <= index < runs.size

  spec text = text_of_runs(runs, sheets)
  spec from = text_of_runs(runs[..index], sheets).size
  spec to = text_of_runs(runs[..index + 1], sheets).size
  claim from <= to <= text.size and text[from..to] == runs[index].text(sheets)
}
