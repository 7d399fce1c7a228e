// The whole ranked list, as text.
//
// The patterns are never sorted. Each page knows how many it has of each score, which says where in
// the text their lines go, and so any piece of the text can be written by itself, on any core.
part proofs/listing

import parallel
import ./cycles { Course, Walk }
import ./pages { Draft, Found, Group, Level, Lines, Page, Shape, lines_of, times_kept, times_made }
import ./pattern { written }
import ./printing { ending_of, line_ending, line_width }
import ./proofs/joins { repeat_of }
import ./proofs/paths
import ./proofs/rows
import ./query { Period, Query }
import ./readings { comes_after }
import ./scoring { score_step }
import ./starts { Starts, is_start }
import ./state { Limits, State, Throw, state_at }
import ./tails { Plan, Row, TailSize, max_tail_size }

// What a line of the list says.
pub spec data Line { start: State, throws: List<Throw>, is_ground: Bool, score: Int }

pub spec fn Line.text(self) -> [u8] {
  written(@throws) + ending_of(@throws.size, @is_ground, @score)
}

// How the work is divided up. It makes no difference to the text.
pub data Sizes {
  starts_at_once: Size = 4096,
  page_cells: Size = 1 << 16,
  piece_bytes: Size = 1 << 18,  // A file is written fastest in pieces of a power of two.
}

// The patterns that have the same period and start, and so can share their tails.
type Sheet { shape: Shape, start: State, pages: List<Page>, tail_symbols: List<u8> }
  claim every page in @pages { page.is_spelled_by(@shape, @tail_symbols) }

spec fn Sheet.times_listed(self, throws: [Throw]) -> Int {
  @pages.sum(page => page.times_listed(throws))
}

// It has each of the query's patterns that has this period and start, once, and no others.
spec fn is_sheet_of(sheet: Sheet?, query: Query, period: Period, start: State) -> Bool {
  (sheet?.start else start) == start and every throws: List<Throw> {
    (sheet?.times_listed(throws) else 0)
      == Int(throws.size == period and query.lists(start, throws))
  }
}

fn Sheet.is_ground(self) -> Bool { @start == State.ground(@shape.balls) }

// Returns none if no pattern has this start.
fn Sheet.of(query: Query, period: Period, start: State, page_cells: Size) -> Sheet? {
  proved require is_start(start, query.limits, period)
  claim is_sheet_of(result, query, period, start)

  // A prime pattern's tail has to miss all of its head's states, so there's nothing to share.
  is_whole = query.only_prime or period == 1
  tail_size = if is_whole { 0 } else { min(period.ceil_div(2), max_tail_size) }

  course = Course { query, period, start }
  var plan = Plan.new(course)
  drafts = drafts_for(edit plan, tail_size, page_cells)
  if drafts.is_empty() { return none }

  shape = Shape { balls: query.limits.balls, head_size: u32(period - tail_size), tail_size }
  tails = plan.into_tails(tail_size)
  pages = parallel.map(drafts, draft => Page.new(draft, tails, shape, course))
  prove every throws: List<Throw> {
    pages.sum(page => page.times_listed(throws)) == times_drafted(drafts, course, throws)
  } by {
    pages_list_their_drafts(pages, drafts, course, throws)
  }

  Sheet { shape, start, pages, tail_symbols: tails.into_symbols() }
}

// Finds every head, and plans the tails that can follow it.
fn drafts_for(edit plan: Plan, tail_size: TailSize, page_cells: Size) -> List<Draft> {
  spec course = old plan.course
  proved require is_start(course.start, course.query.limits, course.period)
  proved require tail_size == 0
    or not course.query.only_prime
      and tail_size < course.period
      and 2 * tail_size <= course.period + 1
  claim plan.course == course and are_drafts_for(result, plan, tail_size)
  claim every throws: List<Throw> {
    times_drafted(result, course, throws) == Int(course.wants(throws, none))
  }

  Course { query, period, start } = plan.course
  head_size = period - tail_size
  var walk = Walk.new(query, period), drafts = List<Draft>()
  walk.begin(start)
  while walk.next_path(head_size) {
    invariant every throws: List<Throw> {
      times_drafted(drafts, course, throws)
        == Int(course.wants(throws, none) and not walk.has_ahead(throws, head_size))
    }

    row = tails_after(walk, edit plan, tail_size)
    if row.size() == 0 { continue }

    score = walk.tally().score(query.limits.balls, period)
    has_room =
      drafts.last() is some(last) and last.cell_count < page_cells and last.has_levels_for(score)
    if not has_room { drafts.push(Draft.around(score, head_size)) }
    drafts[drafts.size - 1].add(walk.throws, row, proof_only(plan.tails[tail_size]))
  }

  drafts
}

// Returns the tails that can follow the path, and put it ahead of any rival that begins in it.
inline fn tails_after(walk: Walk, edit plan: Plan, tail_size: TailSize) -> Row {
  spec course = walk.course
  proved require plan.course == course, walk.throws.size + tail_size == course.period
  proved require walk.throws.size > 0,
    tail_size <= walk.throws.size + 1,
    tail_size == 0 or not course.query.only_prime
  claim plan.extends(old plan, tail_size) and result.is_in(plan.tails[tail_size])
  claim every tail in result.of(plan.tails[tail_size]) { tail.size == tail_size }
  claim every throws: List<Throw> {
    times_made(walk.throws, result.of(plan.tails[tail_size]), course, throws)
      == Int(walk.throws.is_prefix_of(throws) and course.wants(throws, none))
  }

  (state, rival) = (walk.state(), walk.rival())
  row = if rival is some(first) {
    // The rival keeps up for as long as the path repeats the throws that came before the rival.
    repeat = List.filled_by(tail_size, beat => walk.throws[(walk.throws.size + beat) % first])
    prove repeat == repeat_of(walk.throws, first, tail_size)
    plan.row_below(state, repeat)
  } else {
    plan.row(state, tail_size)
  }

  proof a_row_finishes_each_pattern_once(
    course,
    walk.throws,
    rival,
    tail_size,
    row.of(plan.tails[tail_size]),
  )
  row
}

// Returns the sheets in the order that their patterns are listed in when scores tie.
fn all_sheets(query: Query, shortest: Period, longest: Period, sizes: Sizes) -> List<Sheet> {
  claim every start: State {
    every throws: List<Throw> {
      times_in_sheets(result, start, throws)
        == Int(shortest <= throws.size <= longest and query.lists(start, throws))
    }
  }

  var sheets = List<Sheet>(), jobs = List<(Period, State)>()

  // The longest period is the most work, so the cores share it best if it goes first.
  for period in reverse shortest..longest + 1 {
    invariant every state: State {
      every throws: List<Throw> {
        times_in_hand(sheets, jobs, query, state, throws)
          == Int(period <= throws.size <= longest and query.lists(state, throws))
      }
    }

    add_period(edit sheets, edit jobs, query, period, sizes)
  }

  add_sheets(edit sheets, query, jobs, sizes)
  sheets.sort_by_int(sheet => sheet.shape.period())
  sheets
}

// Adds a job for each start, and makes them into sheets whenever there are enough.
fn add_period(
  edit sheets: List<Sheet>,
  edit jobs: List<(Period, State)>,
  query: Query,
  period: Period,
  sizes: Sizes,
) {
  proved require are_starts(jobs, query.limits)
  claim are_starts(jobs, query.limits)
  claim every state: State {
    every throws: List<Throw> {
      times_in_hand(sheets, jobs, query, state, throws)
        == times_in_hand(old sheets, old jobs, query, state, throws)
          + Int(throws.size == period and query.lists(state, throws))
    }
  }

  prove every state: State {
    every throws: List<Throw> {
      if throws.size == period and query.lists(state, throws) {
        is_start(state, query.limits, period)
      }
    }
  } by {
    paths.a_listed_pattern_has_a_start(Course { query, period, start: state }, throws)
  }

  var walk = Walk.new(query, period), starts = Starts.new(query.limits, period)
  if not walk.may_score(none) { return }
  while starts.next() is some(start) {
    invariant every state: State {
      starts.times_to_come(state) <= Int(is_start(state, query.limits, period))
    }

    invariant every state: State {
      every throws: List<Throw> {
        is_added =
          throws.size == period and query.lists(state, throws) and starts.times_to_come(state) == 0
        times_in_hand(sheets, jobs, query, state, throws)
          == times_in_hand(old sheets, old jobs, query, state, throws) + Int(is_added)
      }
    }

    // If many throws are avoided, most starts lead nowhere within a few beats.
    walk.begin(start)
    if walk.next_path(min(period, 4)) { jobs.push((period, start)) }
    if jobs.size >= sizes.starts_at_once { add_sheets(edit sheets, query, jobs.take(), sizes) }
  }
}

fn add_sheets(edit sheets: List<Sheet>, query: Query, jobs: [(Period, State)], sizes: Sizes) {
  proved require are_starts(jobs, query.limits)
  claim every state: State {
    every throws: List<Throw> {
      times_in_sheets(sheets, state, throws)
        == times_in_hand(old sheets, jobs, query, state, throws)
    }
  }

  made = if jobs.first() is some((longest, _)) and is_worth_threads(query.limits, longest) {
    parallel.map(jobs, ((period, start)) => Sheet.of(query, period, start, sizes.page_cells))
  } else {
    jobs.map(((period, start)) => Sheet.of(query, period, start, sizes.page_cells))
  }

  prove made.size == jobs.size
    and every index, job in jobs { is_sheet_of(made[index], query, job.0, job.1) }
  for done, sheet in take made {
    invariant every state: State {
      every throws: List<Throw> {
        times_in_sheets(sheets, state, throws)
          == times_in_hand(old sheets, jobs[..done], query, state, throws)
      }
    }

    if take sheet is some(found) { sheets.push(found) }
  }
}

// Starting threads takes longer than a small search, and there are at most `choices` to the power
// of the period throw sequences to find.
fn is_worth_threads(limits: Limits, period: Period) -> Bool {
  choices = Int(min(limits.balls, limits.height - limits.balls)) + 1
  not (choices.checked_pow(period) is some(count) and count < 100_000)
}

// The patterns of one page that have the same score. Their lines end at byte `end` of the text.
type Run { sheet: u32, page: u32, level: Level, count: u32, end: Size = 0 }

pub type Listing { sheets: List<Sheet>, runs: List<Run>, piece_bytes: Size }
  claim every run in @runs { run.is_a_group(@sheets) }
  claim every index, run in @runs { run.end == text_of_runs(@runs[..index + 1], @sheets).size }

pub spec fn Listing.lines(self) -> [Line] { @runs.flat_map(run => run.lines(@sheets)) }

pub spec fn Listing.text(self) -> [u8] {
  opaque

  claim result == text_of_runs(@runs, @sheets) by { runs_are_their_lines(@runs, @sheets) }

  @lines().flat_map(line => line.text())
}

pub fn Listing.new(query: Query, shortest: Period, longest: Period, sizes: Sizes) -> Listing {
  // Each of the query's patterns is on one line, and no line has anything else.
  claim every start: State {
    every throws: List<Throw> {
      times_in_lines(result.lines(), start, throws)
        == Int(shortest <= throws.size <= longest and query.lists(start, throws))
    }
  } by {
    lines_are_counted_by_runs(result.runs, result.sheets, start, throws)
  }

  sheets = all_sheets(query, shortest, longest, sizes)
  var runs = runs_of(sheets)
  runs.sort_by_int(run => -run.score(sheets))
  lay_end_to_end(edit runs, sheets)
  Listing { sheets, runs, piece_bytes: sizes.piece_bytes }
}

pub spec fn times_in_lines(lines: [Line], start: State, throws: [Throw]) -> Int {
  lines.count(line => line.start == start and line.throws == throws)
}

fn runs_of(sheets: [Sheet]) -> List<Run> {
  claim have_the_same_patterns(result, sheets, sheets.size, 0, 0)

  var runs = List<Run>()
  runs.reserve_exact(sheets.sum(sheet => sheet.pages.sum(page => page.groups.size)))
  for sheet_index, sheet in sheets {
    invariant have_the_same_patterns(runs, sheets, sheet_index, 0, 0)

    for page_index, page in sheet.pages {
      invariant have_the_same_patterns(runs, sheets, sheet_index, page_index, 0)

      for done, Group { level, count } in page.groups {
        invariant have_the_same_patterns(runs, sheets, sheet_index, page_index, done)

        runs.push(Run { sheet: u32(sheet_index), page: u32(page_index), level, count })
      }

      prove every throws: List<Throw> {
        times_in_groups(page, page.groups, throws) == page.times_listed(throws)
      } by {
        pages.each_pattern_is_in_one_group(page, throws)
      }
    }
  }

  runs
}

fn lay_end_to_end(edit runs: List<Run>, sheets: [Sheet]) {
  proved require every run in runs { run.is_a_group(sheets) }
  claim every index, run in runs {
    run.is_a_group(sheets) and run.end == text_of_runs(runs[..index + 1], sheets).size
  }

  claim every start: State {
    every throws: List<Throw> {
      times_in_runs(runs, sheets, start, throws) == times_in_runs(old runs, sheets, start, throws)
    }
  }

  var end = 0
  for index in 0..runs.size {
    invariant differ_only_in_ends(runs, old runs)
      and end == text_of_runs(runs[..index], sheets).size
    invariant every done in 0..index {
      runs[done].end == text_of_runs(runs[..done + 1], sheets).size
    }

    run = runs[index]
    proof a_run_has_even_lines(run, sheets)
    end += Int(run.count) * line_width(sheets[run.sheet].shape.period(), run.score(sheets))
    runs[index].end = end
    proof a_run_in_the_text(runs, sheets, index)
  }
}

fn Run.score(self, sheets: [Sheet]) -> Int { sheets[@sheet].pages[@page].score_of(@level) }

// Returns the number of bytes in the text.
pub fn Listing.size(self) -> Size {
  claim result == @text().size

  @runs.last()?.end else 0
}

// The text from byte `from` on. Its buffer holds whole lines, and so a little more at each end.
type Piece { buffer: List<u8> = [], first: Size = 0, size: Size = 0, from: Size = 0 }

// One core passes these on while the others fill as many more.
const pieces_at_once = 6

// Calls add with each piece of the text in turn.
pub fn Listing.write(self, add: nonblocking fn([u8])) {
  count = @size().ceil_div(@piece_bytes)
  var passed: Size = 0
  if count <= pieces_at_once {
    var piece = Piece {}
    for number in 0..count {
      @fill(edit piece, number)
      piece.pass_on(edit passed, add)
    }
  } else {
    var batches = List.filled(2, List.filled(pieces_at_once, Piece {}))
    _ = batches.pipeline(
      count.ceil_div(pieces_at_once),
      (batch, edit pieces) => {
        pieces.parallel_each(
          (index, edit piece) => @fill(edit piece, batch * pieces_at_once + index)
        )
        true
      },
      (_, edit pieces) => for piece in pieces { piece.pass_on(edit passed, add) },
    )
  }

  if passed != @size() { panic("the end of the text is missing") }
}

// A proof can't follow a piece from one core to another, so its place in the text is checked here.
fn Piece.pass_on(self, edit passed: Size, add: nonblocking fn([u8])) {
  if @from != passed { panic("a piece of the text is out of order") }
  add(@buffer[@first..@first + @size])
  passed += @size
}

// A piece that's past the end of the text is empty.
fn Listing.fill(self, edit piece: Piece, number: Size) {
  claim piece.buffer[piece.first..piece.first + piece.size]
    == @text()[piece.from..piece.from + piece.size]

  from = min(number * @piece_bytes, @size())
  to = min(from + @piece_bytes, @size())
  (piece.first, piece.size, piece.from) = (0, to - from, from)

  var index = @runs.partition_point(run => run.end <= from), position = from, at = 0
  var found = pages.new_found()
  while position < to {
    spec base = from - piece.first

    invariant piece.from == from and piece.size == to - from and 0 <= index <= @runs.size
    invariant if position == from {
      at == 0
        and piece.first == 0
        and @run_start(index) <= from
        and (index == @runs.size or from < @runs[index].end)
    } else {
      from < position
        and position == @run_start(index)
        and min(position, to) <= base + at <= position <= @text().size
        and 0 <= base
        and 0 <= at <= piece.buffer.size
        and piece.buffer[..at] == @text()[base..base + at]
    }

    run = @runs[index]
    proof {
      a_run_has_even_lines(run, @sheets)
      a_run_in_the_text(@runs, @sheets, index)
    }

    width = line_width(@sheets[run.sheet].shape.period(), run.score(@sheets))
    begin = run.end - Int(run.count) * width
    prove begin == @run_start(index) and width == run.width(@sheets)
    if position == from { piece.first = (from - begin) % width }
    (first, end) = ((position - begin) / width, (min(run.end, to) - begin).ceil_div(width))
    prove 0 <= first <= end <= run.count

    // A second width covers any later piece's first line, so the buffer seldom has to grow again.
    if piece.buffer.size < piece.first + piece.size + width + pages.overrun {
      room = piece.size + max(piece.first, width) + width + pages.overrun
      piece.buffer.reserve_exact(room - piece.buffer.size)
      piece.buffer.grow_to(room, 0)
    }

    @write_lines(index, first, end, edit found, edit piece.buffer[at..])
    (index, position, at) = (index + 1, run.end, at + (end - first) * width)
  }
}

// Writes a run's lines, from number `first` up to `end`.
inline fn Listing.write_lines(
  self,
  index: Size,
  first: Size,
  end: Size,
  edit found: Found,
  edit out: [u8],
) {
  proved require index < @runs.size and first <= end <= @runs[index].count
  spec width = @runs[index].width(@sheets)
  spec from = @run_start(index) + first * width
  spec to = @run_start(index) + end * width
  claim 0 <= from <= to <= @text().size and @text()[from..to].is_prefix_of(out)

  run = @runs[index]
  sheet = @sheets[run.sheet]
  text = line_ending(:usual, sheet.shape.period(), sheet.is_ground(), run.score(@sheets))
  var ending = [u8(0); 32]
  ending[..text.size].copy_from(text.bytes)
  ending[text.size] = '\n'

  lines = Lines {
    level: run.level,
    first,
    end,
    ending,
    width: u32(sheet.shape.period() + text.size + 1),
  }

  proof {
    a_run_has_even_lines(run, @sheets)
    a_run_in_the_text(@runs, @sheets, index)
    some_even_lines(run.patterns(@sheets), run.ending(@sheets), run.width(@sheets), first, end)
  }

  sheet.pages[run.page].write(lines, sheet.shape, sheet.tail_symbols, edit found, edit out)
}
