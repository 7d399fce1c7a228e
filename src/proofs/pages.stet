part of pages

spec fn are_first_cells(firsts: [Int], rows: [Row], cell_count: Int) -> Bool {
  firsts.size == rows.size + 1
    and firsts[0] == 0
    and firsts[rows.size] == cell_count
    and (every head, row in rows { firsts[head + 1] == firsts[head] + row.size() })
    and every head in 0..firsts.size {
      every earlier in 0..head { firsts[earlier] < firsts[head] }
    }
}

spec fn Pair.is_in_cell(
  self,
  cell: Int,
  heads: [Throw],
  head_size: Size,
  rows: [Row],
  firsts: [Int],
) -> Bool {
  at = @head_number * head_size
  0 <= @head_number < rows.size < firsts.size
    and firsts[@head_number] <= cell < firsts[@head_number + 1]
    and @tail_number == rows[@head_number].first + cell - firsts[@head_number]
    and at + head_size <= heads.size
    and heads[at..at + head_size] == @head
}

spec fn pairs_of(head: [Throw], tails: [List<Throw>], head_number: Int, first_tail: Int) -> [Pair] {
  claim result.size == tails.size
  claim every index, pair in result {
    pair == Pair { head, tail: tails[index], head_number, tail_number: first_tail + index }
  }

  tail = tails.last() else return []
  pairs_of(head, tails[..tails.size - 1], head_number, first_tail)
    + [Pair { head, tail, head_number, tail_number: first_tail + tails.size - 1 }]
}

proof fn pairs_are_counted(
  head: [Throw],
  tails: [List<Throw>],
  head_number: Int,
  first_tail: Int,
  course: Course,
  throws: [Throw],
) {
  claim times_kept(pairs_of(head, tails, head_number, first_tail), course, throws)
    == times_made(head, tails, course, throws)

  if tails.last() is some(tail) {
    pairs_are_counted(head, tails[..tails.size - 1], head_number, first_tail, course, throws)
  }
}

// Of the first `count` cells, those whose pairs are kept have a level.
spec fn are_marked(cells: [Level], pairs: [Pair], course: Course, count: Int) -> Bool {
  count <= min(cells.size, pairs.size) and every cell in 0..count {
    (cells[cell] != not_listed) == beats_the_tail(course, pairs[cell].head, pairs[cell].tail)
  }
}

spec fn is_first(blocks: [Block], cell: Int) -> Bool {
  has(blocks.get(cell / 64)?.firsts else 0, cell % 64)
}

spec fn are_counted(blocks: [Block], count: Int) -> Bool {
  every index in 0..min(count, blocks.size) {
    blocks[index].heads_before
      == if index == 0 {
        0
      } else {
        blocks[index - 1].heads_before + blocks[index - 1].firsts.count_ones()
      }
  }
}

spec fn head_of(blocks: [Block], cell: Int) -> Int {
  opaque

  if not (0 <= cell < 64 * blocks.size) { return -1 }
  blocks[cell / 64].heads_before + (blocks[cell / 64].firsts <<% (63 - cell % 64)).count_ones() - 1
}

proof fn firsts_count_the_heads(blocks: [Block], draft: Draft, cell: Int) {
  require 0 <= cell < draft.cell_count <= 64 * blocks.size, are_counted(blocks, blocks.size)
  require every other in 0..draft.cell_count {
    is_first(blocks, other) == draft.first_cells.has(other)
  }

  claim head_of(blocks, cell) == draft.pairs[cell].head_number

  bits.count_up_to(blocks[cell / 64].firsts, cell % 64)
  prove head_of(blocks, cell) == head_of(blocks, cell - 1) + Int(is_first(blocks, cell))
  if cell > 0 { firsts_count_the_heads(blocks, draft, cell - 1) }
}

spec fn cells_at(cells: [Level], level: Level, first: Int, end: Int) -> [Int] {
  decreases max(end - first, 0)
  claim every cell in result { first <= cell < end and cells.get(cell) == level }
  claim result.size > 0 or every cell in first..end { cells.get(cell) != level }

  if end <= first { return [] }
  cells_at(cells, level, first, end - 1) + if cells.get(end - 1) == level { [end - 1] } else { [] }
}

proof fn cells_in_two_parts(cells: [Level], level: Level, first: Int, middle: Int, end: Int) {
  require first <= middle <= end
  decreases end - middle
  claim cells_at(cells, level, first, end)
    == cells_at(cells, level, first, middle) + cells_at(cells, level, middle, end)

  if middle < end { cells_in_two_parts(cells, level, first, middle, end - 1) }
}

proof fn cells_of_a_slice(cells: [Level], level: Level, first: Int, end: Int, count: Int) {
  require 0 <= first <= first + count <= end <= cells.size
  decreases count

  spec inside = cells_at(cells[first..end], level, 0, count)
  spec outside = cells_at(cells, level, first, first + count)
  claim inside.size == outside.size
    and every index, cell in inside { outside[index] == first + cell }

  if count > 0 { cells_of_a_slice(cells, level, first, end, count - 1) }
}

proof fn the_next_cells(cells: [Level], level: Level, first: Int, end: Int, count: Int) {
  require 0 <= first <= end <= count <= cells.size

  spec seen = cells_at(cells, level, 0, first).size
  spec next = cells_at(cells[first..end], level, 0, end - first)
  spec all = cells_at(cells, level, 0, count)
  claim seen + next.size == cells_at(cells, level, 0, end).size and seen + next.size <= all.size
  claim every index, cell in next { all[seen + index] == first + cell }

  cells_of_a_slice(cells, level, first, end, end - first)
  cells_in_two_parts(cells, level, 0, first, end)
}

// The positions of the set bits, from the lowest up, if bit 0 is at `base`.
spec fn set_bits(mask: u64, base: Int) -> [Int] {
  decreases mask

  if mask == 0 {
    []
  } else {
    [base + mask.trailing_zeros()] + set_bits(masks.clear_first_set_bit(mask), base)
  }
}

proof fn a_mask_has_its_cells(mask: u64, cells: [Level], level: Level, base: Int, from: Int) {
  require 0 <= from <= 64,
    every k in 0..64 { has(mask, k) == (k >= from and cells.get(base + k) == level) }
  decreases 64 - from

  spec matching = cells_at(cells, level, base + from, base + 64)
  claim set_bits(mask, base) == matching and mask.count_ones() == matching.size

  if mask != 0 { bits.without_lowest(mask) }
  if from < 64 {
    cells_in_two_parts(cells, level, base + from, base + from + 1, base + 64)
    if has(mask, from) {
      rest = masks.clear_first_set_bit(mask)
      prove mask.trailing_zeros() == from
      prove rest == mask & (mask - 1) and rest | (u64(1) << from) == mask by bits
      bits.sums_with_one_more(rest, from)
      a_mask_has_its_cells(rest, cells, level, base, from + 1)
    } else {
      a_mask_has_its_cells(mask, cells, level, base, from + 1)
    }
  }
}

spec fn has_found(found: Found, cells: [Int], count: Int) -> Bool {
  0 <= count <= min(found.size, cells.size)
    and every index in 0..count { found[index] == cells[index] }
}

spec fn Page.throws_in_each(self, base: Int, cells: [u16]) -> [List<Throw>] {
  cells.map(cell => @throws_in(base + cell))
}

spec fn groups_at(groups: [Group], level: Level) -> Int {
  groups.count(group => group.level == level)
}

spec fn are_groups_of(groups: [Group], cells: [Level], count: Int) -> Bool {
  count <= cells.size
    and (every group in groups {
      group.level != not_listed and group.count == cells_at(cells, group.level, 0, count).size
    })
    and every cell in 0..count {
      groups_at(groups, cells[cell]) == Int(cells[cell] != not_listed)
    }
}

spec fn Page.times_at(self, level: Level, throws: [Throw], count: Int) -> Int {
  cells_at(@cells, level, 0, count).map(cell => @throws_in(cell)).count_of(throws)
}

proof fn one_more_cell(page: Page, groups: [Group], throws: [Throw], cell: Int) {
  require 0 <= cell < page.cells.size
  claim groups.sum(group => page.times_at(group.level, throws, cell + 1))
    == groups.sum(group => page.times_at(group.level, throws, cell))
      + if page.throws_in(cell) == throws { groups_at(groups, page.cells[cell]) } else { 0 }

  if groups.first() is some(first) {
    one_more_cell(page, groups[1..], throws, cell)
    prove page.times_at(first.level, throws, cell + 1)
      == page.times_at(first.level, throws, cell)
        + Int(page.throws_in(cell) == throws and page.cells[cell] == first.level)
  }
}

proof fn groups_share_out_the_cells(page: Page, throws: [Throw], count: Int) {
  require 0 <= count <= 64 * page.blocks.size
  claim page.groups.sum(group => page.times_at(group.level, throws, count))
    == range_list(0, min(count, page.pairs.size))
      .count(cell => page.cells.get(cell) != not_listed and page.throws_in(cell) == throws)

  if count > 0 {
    groups_share_out_the_cells(page, throws, count - 1)
    one_more_cell(page, page.groups, throws, count - 1)
  }
}
