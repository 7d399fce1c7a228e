part of pages

spec fn are_first_cells(firsts: [Int], rows: [Row], cell_count: Int) -> Bool {
  firsts.size == rows.size + 1
    and firsts[0] == 0
    and firsts[rows.size] == cell_count
    and (every head, row in rows { firsts[head + 1] == firsts[head] + row.size() })
    and every head in 0..firsts.size {
      every earlier in 0..head { firsts[earlier] < firsts[head] }
    }
}

spec fn Pair.is_in_cell(
  self,
  cell: Int,
  heads: [Throw],
  head_size: Size,
  rows: [Row],
  firsts: [Int],
) -> Bool {
  at = @head_number * head_size
  0 <= @head_number < rows.size < firsts.size
    and firsts[@head_number] <= cell < firsts[@head_number + 1]
    and @tail_number == rows[@head_number].first + cell - firsts[@head_number]
    and at + head_size <= heads.size
    and heads[at..at + head_size] == @head
}

spec fn pairs_of(head: [Throw], tails: [List<Throw>], head_number: Int, first_tail: Int) -> [Pair] {
  claim result.size == tails.size
  claim every index, pair in result {
    pair == Pair { head, tail: tails[index], head_number, tail_number: first_tail + index }
  }

  tail = tails.last() else return []
  pairs_of(head, tails[..tails.size - 1], head_number, first_tail)
    + [Pair { head, tail, head_number, tail_number: first_tail + tails.size - 1 }]
}

proof fn pairs_are_counted(
  head: [Throw],
  tails: [List<Throw>],
  head_number: Int,
  first_tail: Int,
  course: Course,
  throws: [Throw],
) {
  claim times_kept(pairs_of(head, tails, head_number, first_tail), course, throws)
    == times_made(head, tails, course, throws)

  if tails.last() is some(tail) {
    pairs_are_counted(head, tails[..tails.size - 1], head_number, first_tail, course, throws)
    prove tails == tails[..tails.size - 1] + [tail]
    prove (head + tail == throws) == (head.is_prefix_of(throws) and throws[head.size..] == tail)
  }
}

// Of the first `count` cells, those whose pairs are kept have a level.
spec fn are_marked(cells: [Level], pairs: [Pair], course: Course, count: Int) -> Bool {
  count <= min(cells.size, pairs.size) and every cell in 0..count {
    (cells[cell] != not_listed) == beats_the_tail(course, pairs[cell].head, pairs[cell].tail)
  }
}

spec fn is_first(blocks: [Block], cell: Int) -> Bool {
  has(blocks.get(cell / 64)?.firsts else 0, cell % 64)
}

spec fn are_counted(blocks: [Block], count: Int) -> Bool {
  every index in 0..min(count, blocks.size) {
    blocks[index].heads_before
      == if index == 0 {
        0
      } else {
        blocks[index - 1].heads_before + blocks[index - 1].firsts.count_ones()
      }
  }
}

spec fn head_of(blocks: [Block], cell: Int) -> Int {
  opaque

  if not (0 <= cell < 64 * blocks.size) { return -1 }
  blocks[cell / 64].heads_before + (blocks[cell / 64].firsts <<% (63 - cell % 64)).count_ones() - 1
}

proof fn firsts_count_the_heads(blocks: [Block], draft: Draft, cell: Int) {
  require 0 <= cell < draft.cell_count <= 64 * blocks.size, are_counted(blocks, blocks.size)
  require every other in 0..draft.cell_count {
    is_first(blocks, other) == draft.first_cells.has(other)
  }

  claim head_of(blocks, cell) == draft.pairs[cell].head_number

  bits.count_up_to(blocks[cell / 64].firsts, cell % 64)
  prove head_of(blocks, cell) == head_of(blocks, cell - 1) + Int(is_first(blocks, cell))
  if cell > 0 { firsts_count_the_heads(blocks, draft, cell - 1) }
}
