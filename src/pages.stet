// A page holds some thousands of patterns and their scores, in little more than a byte each.
//
// A pattern is a head, which the search finds, and one tail from the row that can follow that head.
// Each such pair has a cell, which holds only its score. The cells are in the search's order.
part proofs/pages

import masks
import ./cycles { Course }
import ./pattern { has_word, symbol_of, written }
import ./proofs/bits
import ./proofs/joins { beats_the_tail }
import ./scoring { Tally, ceiling_cost, height_reward, rest_cost, score_step }
import ./state { Throw, has, max_throw }
import ./tails { Opening, Row, TailSize, Tails, lanes, max_tail_size, opening_of }

// How the patterns of a page are made up.
pub data Shape { balls: Throw, head_size: u32, tail_size: TailSize }

pub inline fn Shape.period(self) -> Size { Int(@head_size) + @tail_size }

// A cell holds a level, which counts steps of score up from its page's base.
pub type Level = u8

const not_listed: Level = 0  // The pair is a reading that isn't kept.

// The levels that a head may have by itself, if no tail is to take it out of range.
const lowest_head = 1 + (rest_cost * max_tail_size + ceiling_cost * max_throw) / score_step
const highest_head = 255 - height_reward * max_tail_size / score_step
type HeadLevel = u8 where lowest_head <= it <= highest_head

// What a cell stands for.
pub spec data Pair { head: List<Throw>, tail: List<Throw>, head_number: Int, tail_number: Int }

pub spec fn times_kept(pairs: [Pair], course: Course, throws: [Throw]) -> Int {
  pairs.count(
    pair => pair.head + pair.tail == throws and beats_the_tail(course, pair.head, pair.tail)
  )
}

// The heads of a page, before its cells are filled.
pub type Draft {
  pub readonly cell_count: Size = 0,
  pub readonly head_size: Size,
  base_score: Int,
  heads: List<Throw> = [],
  rows: List<Row> = [],
  pub readonly pairs: ProofOnly<List<Pair>> = proof_only([]),  // for each cell
  first_cells: ProofOnly<List<Int>> = proof_only([0]),  // for each head, and the next to be added
}
  claim @pairs.size == @cell_count and @heads.size == @rows.size * @head_size
  claim are_first_cells(@first_cells, @rows, @cell_count)
  claim every cell, pair in @pairs {
    pair.is_in_cell(cell, @heads, @head_size, @rows, @first_cells)
  }

// Its rows are ranges of these tails, which all have that size.
pub spec fn Draft.refers_to(self, tails: [List<Throw>], size: Int) -> Bool {
  every pair in @pairs {
    pair.tail.size == size and tails.get(pair.tail_number) == pair.tail
  }
}

pub fn Draft.around(head_score: Int, head_size: Size) -> Draft {
  claim result.pairs.is_empty() and result.head_size == head_size

  Draft { head_size, base_score: head_score - score_step * ((lowest_head + highest_head) / 2) }
}

pub fn Draft.has_levels_for(self, head_score: Int) -> Bool {
  lowest_head <= (head_score - @base_score) / score_step <= highest_head
}

pub fn Draft.add(edit self, head: [Throw], row: Row, tails: ProofOnly<List<List<Throw>>>) {
  require row.size() > 0
  proved require head.size == @head_size, row.is_in(tails)
  claim @head_size == old @head_size
  claim every size: Int {
    if (old self).refers_to(tails, size) and every tail in row.of(tails) { tail.size == size } {
      @refers_to(tails, size)
    }
  }

  claim every course: Course {
    every throws: List<Throw> {
      times_kept(@pairs, course, throws)
        == times_kept(old @pairs, course, throws) + times_made(head, row.of(tails), course, throws)
    }
  } by {
    pairs_are_counted(head, row.of(tails), old @rows.size, row.first, course, throws)
  }

  @pairs = proof_only(@pairs + pairs_of(head, row.of(tails), @rows.size, row.first))
  for throw in head { @heads.push(throw) }
  @rows.push(row)
  @cell_count += row.size()
  @first_cells = proof_only(@first_cells + [@cell_count])
}

// How many of the tails give these throws when they follow the head, and are kept.
pub spec fn times_made(
  head: [Throw],
  tails: [List<Throw>],
  course: Course,
  throws: [Throw],
) -> Int {
  if not head.is_prefix_of(throws) { return 0 }
  if beats_the_tail(course, head, throws[head.size..]) {
    tails.count_of(throws[head.size..])
  } else {
    0
  }
}

// The cells of a page that have the same level.
pub data Group { level: Level, count: u32 }

// Stands for 64 cells, and has a bit for each that's its head's first.
type Block { firsts: u64, heads_before: u32 }

pub type Page {
  pub readonly groups: List<Group>,
  pub readonly base_score: Int,
  cells: List<Level>,
  blocks: List<Block>,
  head_symbols: List<u8>,  // each head in notation, and 8 spare bytes
  tail_shifts: List<i32>,  // for each head: the number of a tail, less that of its cell
  pairs: ProofOnly<List<Pair>>,
}
  claim every cell in @pairs.size..@cells.size { @cells[cell] == not_listed }
  claim @pairs.size <= 64 * @blocks.size <= @cells.size
  claim are_groups_of(@groups, @cells, 64 * @blocks.size)

// The patterns that have this level, in order.
pub spec fn Page.listed_at(self, level: Level) -> [List<Throw>] {
  cells_at(@cells, level, 0, 64 * @blocks.size).map(cell => @throws_in(cell))
}

pub proof fn each_pattern_is_in_one_group(page: Page, throws: [Throw]) {
  claim page.groups.sum(group => page.listed_at(group.level).count_of(throws))
    == page.times_listed(throws)

  groups_share_out_the_cells(page, throws, 64 * page.blocks.size)
}

spec fn Page.throws_in(self, cell: Int) -> [Throw] {
  pair = @pairs.get(cell) else return []
  pair.head + pair.tail
}

pub spec fn Page.times_listed(self, throws: [Throw]) -> Int {
  range_list(0, @pairs.size)
    .count(cell => @cells.get(cell) != not_listed and @throws_in(cell) == throws)
}

// Each cell leads to the symbols of its own head and tail.
pub spec fn Page.is_spelled_by(self, shape: Shape, tail_symbols: [u8]) -> Bool {
  opaque

  every cell, pair in @pairs {
    head = head_of(@blocks, cell)
    pair.head.size == shape.head_size
      and pair.tail.size == shape.tail_size
      and has_word(@head_symbols, head, pair.head)
      and has_word(tail_symbols, cell + (@tail_shifts.get(head) else 0), pair.tail)
  }
}

pub fn Page.score_of(self, level: Level) -> Int { @base_score + score_step * Int(level) }

pub simd fn Page.new(draft: Draft, tails: Tails, shape: Shape, course: Course) -> Page {
  proved require draft.head_size == shape.head_size
  proved require every pair in draft.pairs {
    pair.tail.size == shape.tail_size and tails.has_at(pair.tail_number, pair.tail, course)
  }

  claim result.is_spelled_by(shape, tails.symbols)
  claim every throws: List<Throw> {
    result.times_listed(throws) == times_kept(draft.pairs, course, throws)
  }

  var cells = List.filled(draft.cell_count + lanes, not_listed)
  var tail_shifts = List.filled(draft.rows.size, i32(0)), cell = 0
  for index, row in draft.rows {
    invariant cell == draft.first_cells[index] and cells.size == draft.cell_count + lanes
    invariant tail_shifts.size == draft.rows.size
    invariant every head in 0..index {
      tail_shifts[head] == draft.rows[head].first - draft.first_cells[head]
    }

    invariant are_marked(cells, draft.pairs, course, cell)

    head = draft.heads.chunk(index, shape.head_size)
    var tally = Tally {}
    for throw in head { tally = tally.plus(throw) }
    tail_shifts[index] = i32(row.first - cell)

    // The last pass runs over into the next head's cells, which are filled later.
    level = HeadLevel((tally.score(shape.balls, shape.period()) - draft.base_score) / score_step)
    opening = opening_of(head)
    prove every other in cell..cell + row.size() {
      draft.pairs[other].head == head and draft.pairs[other].tail_number == row.first + other - cell
    }

    for done in 0..row.size() by lanes {
      invariant cells.size == draft.cell_count + lanes
      invariant are_marked(cells, draft.pairs, course, cell + min(done, row.size()))

      edit some_cells = cells[cell + done..cell + done + lanes]
      fill_cells(edit some_cells, tails, row.first + done, tally, level, opening)
    }

    cell += row.size()
  }

  cells[cell..].fill(not_listed)
  blocks = blocks_of(draft)
  groups = groups_of(cells, blocks.size)
  head_symbols = head_symbols_of(draft)
  Page {
    groups,
    base_score: draft.base_score,
    cells,
    blocks,
    head_symbols,
    tail_shifts,
    pairs: draft.pairs,
  }
}

inline fn head_symbols_of(draft: Draft) -> List<u8> {
  claim every pair in draft.pairs { has_word(result, pair.head_number, pair.head) }

  var symbols = List.filled(draft.heads.size + 8, u8(0))
  for at, throw in draft.heads { symbols[at] = symbol_of(throw) }
  symbols
}

inline fn blocks_of(draft: Draft) -> List<Block> {
  claim result.size == draft.cell_count.ceil_div(64)
  claim every cell, pair in draft.pairs { head_of(result, cell) == pair.head_number } by {
    firsts_count_the_heads(result, draft, cell)
  }

  var blocks = List.filled(draft.cell_count.ceil_div(64), Block { firsts: 0, heads_before: 0 })
  var cell = 0
  for index, row in draft.rows {
    invariant cell == draft.first_cells[index] and blocks.size == draft.cell_count.ceil_div(64)
    invariant every other in 0..draft.cell_count {
      is_first(blocks, other) == (other < cell and draft.first_cells.has(other))
    }

    blocks[cell / 64].firsts |= u64(1) << (cell % 64)
    cell += row.size()
  }

  for index in 1..blocks.size {
    invariant blocks.size == draft.cell_count.ceil_div(64) and are_counted(blocks, index)

    before = blocks[index - 1]
    blocks[index].heads_before = before.heads_before + u32(before.firsts.count_ones())
  }

  blocks
}

// Scores a head with each of the tails from `first` on.
inline fn fill_cells(
  edit cells: [Level],
  tails: Tails,
  first: Size,
  head: Tally,
  head_level: HeadLevel,
  opening: Opening,
) {
  require cells.size == lanes
  claim every k in 0..lanes {
    (cells[k] != not_listed) == (tails.rivals[first + k] < opening)
  }

  var levels = [u8(0); lanes]
  ceiling = Throw(head.highest())
  highest = tails.highest[first..first + lanes]
  rests = tails.rests[first..first + lanes]
  for k in 0..lanes {
    invariant every done in 0..k { levels[done] > 0 }

    rise = max(highest[k], ceiling) - ceiling
    levels[k] =
      head_level - rise * (ceiling_cost / score_step) - rests[k] * (rest_cost / score_step)
  }

  for index, column in tails.heights {
    invariant every level in levels { level > 0 }

    unused = ~head.throws.le_bytes()[index]
    heights = column[first..first + lanes]
    for k in 0..lanes {
      levels[k] += u8((heights[k] & unused).count_ones()) * (height_reward / score_step)
    }
  }

  rivals = tails.rivals[first..first + lanes]
  for k in 0..lanes {
    levels[k] = if rivals[k] < opening { levels[k] } else { not_listed }
  }

  for k in 0..lanes { cells[k] = levels[k] }
}

// A vector pass for each level is quicker than counting the cells one by one.
simd fn groups_of(cells: [Level], block_count: Size) -> List<Group> {
  claim are_groups_of(result, cells, 64 * block_count)

  var lowest: Level = 255, highest = not_listed
  for done, level in cells[..64 * block_count] {
    invariant lowest > 0 and every cell in 0..done {
      cells[cell] == not_listed or lowest <= cells[cell] <= highest
    }

    lowest = min(lowest, if level == not_listed { 255 } else { level })
    highest = max(highest, level)
  }

  var groups = List<Group>()
  for number in Int(lowest)..Int(highest) + 1 {
    invariant every cell in 0..64 * block_count {
      groups_at(groups, cells[cell]) == Int(0 < cells[cell] < number)
    }

    level = Level(number)
    var count = 0
    for block in 0..block_count {
      invariant count == cells_at(cells, level, 0, 64 * block).size

      proof cells_in_two_parts(cells, level, 0, 64 * block, 64 * block + 64)
      count += matches(cells, block, level).count_ones()
    }

    if count > 0 { groups.push(Group { level, count: u32(count) }) }
  }

  groups
}

inline fn matches(cells: [Level], block: Size, level: Level) -> u64 {
  spec matching = cells_at(cells, level, 64 * block, 64 * block + 64)
  claim set_bits(result, 64 * block) == matching and result.count_ones() == matching.size

  some_cells = cells.chunk(block, 64)
  hits = masks.bitmask_x64(k => some_cells[k] == level)
  proof a_mask_has_its_cells(hits, cells, level, 64 * block, 0)
  hits
}

// What follows the pattern on each line. All of it is written, and the next line covers the excess.
pub type Ending = [u8; 32]

// How many bytes may be written beyond the last line.
pub const overrun = 32

// Some lines of a group: those from number `first` up to `end`.
pub data Lines { level: Level, first: Size, end: Size, ending: Ending, width: u32 }

pub spec fn Lines.fit(self, shape: Shape) -> Bool { 0 <= @width - shape.period() <= 32 }

pub spec fn Lines.ending_for(self, shape: Shape) -> [u8] {
  if @fit(shape) { @ending[..@width - shape.period()] } else { [] }
}

pub spec fn lines_of(patterns: [List<Throw>], ending: [u8]) -> [u8] {
  patterns.flat_map(throws => written(throws) + ending)
}

const blocks_at_once = 64

// Room for the cells that are found in that many blocks, and a few more.
pub type Found = [u16; 64 * blocks_at_once + 4]

pub fn new_found() -> Found { [u16(0); 64 * blocks_at_once + 4] }

pub fn Page.write(
  self,
  lines: Lines,
  shape: Shape,
  tail_symbols: [u8],
  edit found: Found,
  edit out: [u8],
) {
  spec all = @listed_at(lines.level)
  proved require @is_spelled_by(shape, tail_symbols), lines.fit(shape), lines.level != not_listed
  proved require lines.first <= lines.end <= all.size
  claim lines_of(all[lines.first..lines.end], lines.ending_for(shape)).is_prefix_of(out)

  var seen = 0, block = 0
  spec var done = all[..0]
  while seen < lines.end {
    invariant 0 <= block <= @blocks.size
      and seen == cells_at(@cells, lines.level, 0, 64 * block).size
    invariant done == all[lines.first..seen.clamp(lines.first, lines.end)]
    invariant lines_of(done, lines.ending_for(shape)).is_prefix_of(out)
    invariant lines_of(done, lines.ending_for(shape)).size == done.size * lines.width

    if block == @blocks.size { panic("the group has fewer lines than that") }
    end = min(block + blocks_at_once, @blocks.size)
    count = find_cells(@cells[64 * block..64 * end], lines.level, edit found)
    proof the_next_cells(@cells, lines.level, 64 * block, 64 * end, 64 * @blocks.size)
    if seen + count > lines.first {
      wanted = found[max(lines.first - seen, 0)..min(lines.end - seen, count)]
      at = max(seen - lines.first, 0) * lines.width
      spec more = @throws_in_each(64 * block, wanted)
      prove more == all[max(seen, lines.first)..min(seen + count, lines.end)]
      @write_cells(u32(block), wanted, lines, shape, tail_symbols, edit out[at..])
      spec done = done + more
    }

    seen += count
    block = end
  }
}

// Lists the cells that have the level, and returns how many there are.
simd fn find_cells(cells: [Level], level: Level, edit found: Found) -> Size {
  require cells.size <= 64 * blocks_at_once
  spec all = cells_at(cells, level, 0, cells.size / 64 * 64)
  claim result == all.size and has_found(found, all, result)

  var count = 0
  for block in 0..cells.size / 64 {
    invariant count == cells_at(cells, level, 0, 64 * block).size
      and has_found(found, cells_at(cells, level, 0, 64 * block), count)

    cells.prefetch(64 * (block + blocks_at_once))
    var hits = matches(cells, block, level)
    end = count + hits.count_ones()
    spec so_far = cells_at(cells, level, 0, 64 * block + 64)
    proof cells_in_two_parts(cells, level, 0, 64 * block, 64 * block + 64)

    // How many match is hard to predict, so it's quicker to take four even if there are fewer.
    loop {
      invariant has_found(found, so_far, count) and set_bits(hits, 64 * block) == so_far[count..]

      edit slots = found[count..count + 4]
      for k in 0..4 {
        invariant set_bits(hits, 64 * block) == so_far[min(count + k, end)..]
        invariant every slot in 0..min(k, end - count) { slots[slot] == so_far[count + slot] }

        slots[k] = u16(64 * block + hits.trailing_zeros())
        hits = masks.clear_first_set_bit(hits)
      }

      if hits == 0 { break }
      count += 4
    }

    count = end
  }

  count
}

// Writes a line for each of the cells, which count from the first block.
simd fn Page.write_cells(
  self,
  first_block: u32,
  cells: [u16],
  lines: Lines,
  shape: Shape,
  tail_symbols: [u8],
  edit out: [u8],
) {
  spec text = lines_of(@throws_in_each(64 * first_block, cells), lines.ending_for(shape))
  proved require @is_spelled_by(shape, tail_symbols), lines.fit(shape)
  proved require every cell in cells { 64 * first_block + cell < @pairs.size }
  claim text.is_prefix_of(out) and text.size == cells.size * lines.width

  (blocks, heads, shifts) = (@blocks[first_block..], @head_symbols[..], @tail_shifts[..])
  (head_size, tail_size, width) = (Int(shape.head_size), shape.tail_size, Int(lines.width))
  var ending = [u8(0); 32], at = 0
  for k in 0..32 { ending[k] = lines.ending[k] }
  proof unfold @is_spelled_by(shape, tail_symbols)
  for done, cell in cells {
    invariant at == done * width and at <= out.size
    invariant out[..at]
      == lines_of(@throws_in_each(64 * first_block, cells)[..done], lines.ending_for(shape))

    Block { firsts, heads_before } = blocks[cell / 64]
    head = Int(heads_before) + (firsts <<% (63 - Int(cell % 64))).count_ones() - 1
    tail = 64 * Int(first_block) + Int(cell) + Int(shifts[head])
    spec pair = @pairs[64 * first_block + cell]
    prove head == head_of(@blocks, 64 * first_block + cell)
    prove has_word(heads, head, pair.head) and has_word(tail_symbols, tail, pair.tail)
    edit line = out[at..at + head_size + tail_size + 32]
    write_line(
      edit line,
      Word { symbols: heads, index: head, size: head_size },
      Word { symbols: tail_symbols, index: tail, size: tail_size },
      ending,
    )
    prove written(pair.head + pair.tail) == written(pair.head) + written(pair.tail)
    prove out[at..at + width] == written(pair.head + pair.tail) + lines.ending_for(shape)
    at += width
  }
}

// One of some words that have the same size, and nothing between them.
type Word { symbols: [u8], index: Int, size: Int }

spec fn Word.bytes(self) -> [u8] {
  at = @index * @size
  if 0 <= at <= at + @size <= @symbols.size { @symbols[at..at + @size] } else { [] }
}

inline fn write_line(edit line: [u8], head: Word, tail: Word, ending: Ending) {
  proved require head.size >= 0, 0 <= tail.size <= 8, line.size == head.size + tail.size + 32
  claim line == head.bytes() + tail.bytes() + ending[..]

  if head.size <= 8 {
    line.store_le64(0, head.symbols.load_le64(head.index * head.size))
  } else {
    line[..head.size].copy_from(head.symbols.chunk(head.index, head.size))
  }

  line.store_le64(head.size, tail.symbols.load_le64(tail.index * tail.size))
  edit rest = line[head.size + tail.size..]
  for k in 0..32 { rest[k] = ending[k] }
}
