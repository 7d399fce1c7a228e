// The whole ranked list, as text.
//
// The patterns are never sorted. Each page knows how many it has of each score, which says where in
// the text their lines go, and so any piece of the text can be written by itself, on any core.
part proofs/listing

import parallel
import ./cycles { Course, Period, Query, Walk }
import ./pages { Draft, Group, Level, Lines, Page, Shape, times_kept, times_made }
import ./proofs/joins { repeat_of }
import ./proofs/paths
import ./proofs/rows
import ./readings { comes_after }
import ./starts { Starts, is_start }
import ./state { Limits, State, Throw, state_at }
import ./tails { Plan, Row, TailSize, max_tail_size }

const pattern_column = 12

// Returns what follows a pattern on its line.
pub fn line_ending(period: Size, is_ground: Bool, score: Int) -> Text {
  padding = " ".repeat(max(pattern_column - period, 0))
  "{padding} {if is_ground { "ground " } else { "excited" }} {"{score}".pad_start(4)}"
}

// Returns the size of a line with its newline, without the cost of writing its ending.
fn line_width(period: Size, score: Int) -> Size {
  score_width = if -999 <= score <= 9999 { 4 } else { "{score}".size }
  max(period, pattern_column) + " excited \n".size + score_width
}

// How the work is divided up. It makes no difference to the text.
pub data Sizes {
  starts_at_once: Size = 4096,
  page_cells: Size = 1 << 16,
  piece_bytes: Size = 1 << 18,  // A file is written fastest in pieces of a power of two.
}

// The patterns that have the same period and start, and so can share their tails.
type Sheet { shape: Shape, start: State, pages: List<Page>, tail_symbols: List<u8> }
  claim every page in @pages { page.is_spelled_by(@shape, @tail_symbols) }

spec fn Sheet.times_listed(self, throws: [Throw]) -> Int {
  @pages.sum(page => page.times_listed(throws))
}

fn Sheet.is_ground(self) -> Bool { @start == State.ground(@shape.balls) }

// Returns none if no pattern has this start.
fn Sheet.of(query: Query, period: Period, start: State, page_cells: Size) -> Sheet? {
  proved require is_start(start, query.limits, period)
  claim if result is some(sheet) { sheet.start == start }
  claim every throws: List<Throw> {
    (result?.times_listed(throws) else 0)
      == Int(throws.size == period and query.lists(start, throws))
  }

  // A prime pattern's tail has to miss all of its head's states, so there's nothing to share.
  is_whole = query.only_prime or period == 1
  tail_size = if is_whole { 0 } else { min(period.ceil_div(2), max_tail_size) }

  course = Course { query, period, start }
  var plan = Plan.new(course)
  drafts = drafts_for(edit plan, tail_size, page_cells)
  if drafts.is_empty() { return none }

  shape = Shape { balls: query.limits.balls, head_size: u32(period - tail_size), tail_size }
  tails = plan.into_tails(tail_size)
  pages = parallel.map(drafts, draft => Page.new(draft, tails, shape, course))
  prove every throws: List<Throw> {
    pages.sum(page => page.times_listed(throws)) == times_drafted(drafts, course, throws)
  } by {
    pages_list_their_drafts(pages, drafts, course, throws)
  }

  Sheet { shape, start, pages, tail_symbols: tails.into_symbols() }
}

// Finds every head, and plans the tails that can follow it.
fn drafts_for(edit plan: Plan, tail_size: TailSize, page_cells: Size) -> List<Draft> {
  spec course = old plan.course
  proved require is_start(course.start, course.query.limits, course.period)
  proved require tail_size == 0
    or not course.query.only_prime
      and tail_size < course.period
      and 2 * tail_size <= course.period + 1
  claim plan.course == course and are_drafts_for(result, plan, tail_size)
  claim every throws: List<Throw> {
    times_drafted(result, course, throws) == Int(course.wants(throws, none))
  }

  Course { query, period, start } = plan.course
  head_size = period - tail_size
  var walk = Walk.new(query, period), drafts = List<Draft>()
  walk.begin(start)
  while walk.next_path(head_size) {
    invariant walk.course == course
      and plan.course == course
      and are_drafts_for(drafts, plan, tail_size)
    invariant every throws: List<Throw> {
      times_drafted(drafts, course, throws)
        == Int(course.wants(throws, none) and not walk.has_ahead(throws, head_size))
    }

    row = tails_after(walk, edit plan, tail_size)
    if row.size() == 0 { continue }

    score = walk.tally().score(query.limits.balls, period)
    has_room =
      drafts.last() is some(last) and last.cell_count < page_cells and last.has_levels_for(score)
    if not has_room { drafts.push(Draft.around(score, head_size)) }
    drafts[drafts.size - 1].add(walk.throws, row, proof_only(plan.tails[tail_size]))
  }

  drafts
}

// Returns the tails that can follow the path, and put it ahead of any rival that begins in it.
inline fn tails_after(walk: Walk, edit plan: Plan, tail_size: TailSize) -> Row {
  spec course = walk.course
  proved require plan.course == course, walk.throws.size + tail_size == course.period
  proved require walk.throws.size > 0,
    tail_size <= walk.throws.size + 1,
    tail_size == 0 or not course.query.only_prime
  claim plan.extends(old plan, tail_size) and result.is_in(plan.tails[tail_size])
  claim every tail in result.of(plan.tails[tail_size]) { tail.size == tail_size }
  claim every throws: List<Throw> {
    times_made(walk.throws, result.of(plan.tails[tail_size]), course, throws)
      == Int(walk.throws.is_prefix_of(throws) and course.wants(throws, none))
  }

  (state, rival) = (walk.state(), walk.rival())
  row = if rival is some(first) {
    // The rival keeps up for as long as the path repeats the throws that came before the rival.
    repeat = List.filled_by(tail_size, beat => walk.throws[(walk.throws.size + beat) % first])
    prove repeat == repeat_of(walk.throws, first, tail_size)
    plan.row_below(state, repeat)
  } else {
    plan.row(state, tail_size)
  }

  proof a_row_finishes_each_pattern_once(
    course,
    walk.throws,
    rival,
    tail_size,
    row.of(plan.tails[tail_size]),
  )
  row
}

// Returns the sheets in the order that their patterns are listed in when scores tie.
fn all_sheets(query: Query, shortest: Period, longest: Period, sizes: Sizes) -> List<Sheet> {
  var sheets = List<Sheet>(), jobs = List<(Period, State)>()

  // The longest period is the most work, so the cores share it best if it goes first.
  for period in reverse shortest..=longest {
    invariant are_starts(jobs, query.limits)

    var walk = Walk.new(query, period), starts = Starts.new(query.limits, period)
    while starts.next() is some(start) {
      invariant walk.course.query == query and walk.course.period == period
      invariant every state: State {
        starts.times_to_come(state) <= Int(is_start(state, query.limits, period))
      }

      invariant are_starts(jobs, query.limits)

      // If many throws are avoided, most starts lead nowhere within a few beats.
      walk.begin(start)
      if walk.next_path(min(period, 4)) { jobs.push((period, start)) }
      if jobs.size >= sizes.starts_at_once { add_sheets(edit sheets, query, jobs.take(), sizes) }
    }
  }

  add_sheets(edit sheets, query, jobs, sizes)
  sheets.sort_by_int(sheet => sheet.shape.period())
  sheets
}

spec fn are_starts(jobs: [(Period, State)], limits: Limits) -> Bool {
  every job in jobs { is_start(job.1, limits, job.0) }
}

fn add_sheets(edit sheets: List<Sheet>, query: Query, jobs: [(Period, State)], sizes: Sizes) {
  proved require are_starts(jobs, query.limits)

  made = if jobs.first() is some((longest, _)) and is_worth_threads(query.limits, longest) {
    parallel.map(jobs, ((period, start)) => Sheet.of(query, period, start, sizes.page_cells))
  } else {
    jobs.map(((period, start)) => Sheet.of(query, period, start, sizes.page_cells))
  }

  for sheet in take made {
    if take sheet is some(found) { sheets.push(found) }
  }
}

// Starting threads takes longer than a small search, and there are at most `choices` to the power
// of the period throw sequences to find.
fn is_worth_threads(limits: Limits, period: Period) -> Bool {
  choices = Int(min(limits.balls, limits.height - limits.balls)) + 1
  not (choices.checked_pow(period) is some(count) and count < 100_000)
}

// The patterns of one page that have the same score. Their lines end at byte `end` of the text.
type Run { sheet: u32, page: u32, level: Level, count: u32, end: Size = 0 }

pub type Listing { sheets: List<Sheet>, runs: List<Run>, piece_bytes: Size }

pub fn Listing.new(query: Query, shortest: Period, longest: Period, sizes: Sizes) -> Listing {
  sheets = all_sheets(query, shortest, longest, sizes)
  var runs = List<Run>()
  runs.reserve_exact(sheets.sum(sheet => sheet.pages.sum(page => page.groups.size)))
  for sheet_index, sheet in sheets {
    for page_index, page in sheet.pages {
      for Group { level, count } in page.groups {
        runs.push(Run { sheet: u32(sheet_index), page: u32(page_index), level, count })
      }
    }
  }

  runs.sort_by_int(run => -run.score(sheets))
  var end = 0
  for edit run in runs {
    end += Int(run.count) * line_width(sheets[run.sheet].shape.period(), run.score(sheets))
    run.end = end
  }

  Listing { sheets, runs, piece_bytes: sizes.piece_bytes }
}

fn Run.score(self, sheets: [Sheet]) -> Int { sheets[@sheet].pages[@page].score_of(@level) }

// Returns the number of bytes in the text.
pub fn Listing.size(self) -> Size { @runs.last()?.end else 0 }

// A piece of the text. Its buffer holds whole lines, and so a little more at each end.
type Piece { buffer: List<u8> = [], first: Size = 0, size: Size = 0 }

fn Piece.bytes(self) -> [u8] { @buffer[@first..@first + @size] }

// One core passes these on while the others fill as many more.
const pieces_at_once = 6

// Calls add with each piece of the text in turn.
pub fn Listing.write(self, add: nonblocking fn([u8])) {
  count = @size().ceil_div(@piece_bytes)
  if count <= pieces_at_once {
    var piece = Piece {}
    for number in 0..count {
      @fill(edit piece, number)
      add(piece.bytes())
    }

    return
  }

  var batches = List.filled(2, List.filled(pieces_at_once, Piece {}))
  _ = batches.pipeline(
    count.ceil_div(pieces_at_once),
    (batch, edit pieces) => {
      pieces.parallel_each((index, edit piece) => @fill(edit piece, batch * pieces_at_once + index))
      true
    },
    (_, edit pieces) => for piece in pieces { add(piece.bytes()) },
  )
}

// A piece that's past the end of the text is empty.
fn Listing.fill(self, edit piece: Piece, number: Size) {
  from = min(number * @piece_bytes, @size())
  to = min(from + @piece_bytes, @size())
  (piece.first, piece.size) = (0, to - from)

  var index = @runs.partition_point(run => run.end <= from), position = from, at = 0
  var found = pages.new_found()
  while position < to {
    run = @runs[index]
    sheet = @sheets[run.sheet]
    text = line_ending(sheet.shape.period(), sheet.is_ground(), run.score(@sheets))
    var ending = [u8('\n'); 32]
    ending[..text.size].copy_from(text.bytes)

    width = sheet.shape.period() + text.size + 1
    begin = run.end - Int(run.count) * width
    if position == from { piece.first = (from - begin) % width }
    (first, end) = ((position - begin) / width, (min(run.end, to) - begin).ceil_div(width))

    // A second width covers any later piece's first line, so the buffer seldom has to grow again.
    if piece.buffer.size < piece.first + piece.size + width + pages.overrun {
      room = piece.size + max(piece.first, width) + width + pages.overrun
      piece.buffer.reserve_exact(room - piece.buffer.size)
      piece.buffer.grow_to(room, 0)
    }

    lines = Lines { level: run.level, first, end, ending, width: u32(width) }
    edit out = piece.buffer[at..]
    sheet.pages[run.page].write(lines, sheet.shape, sheet.tail_symbols, edit found, edit out)
    (index, position, at) = (index + 1, run.end, at + (end - first) * width)
  }
}
