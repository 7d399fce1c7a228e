part of search

spec fn has_number(words: [u64], number: Int) -> Bool {
  has(words.get(number / 64) else 0, number % 64)
}

spec fn Search.has_right_bits(self, number: Int) -> Bool {
  is_marked = (@marks.get(number) else unreached) != unreached
  depth = @depths.get(number) else 0
  0 <= depth <= @depth + 1
    and has_number(@newest, number) == (is_marked and depth == @depth)
    and has_number(@upcoming, number) == (is_marked and depth == @depth + 1)
}

spec fn Search.has_way_back(self, state: State) -> Bool {
  mark = @marks.get(@numbering.number(state)) else unreached
  if mark == origin { return @origins.has(state) and @depth_of(state) == 0 }
  first = Throw.of(Int(mark) - 1) else return false
  move = Move { first, second: @second_throws.get(@numbering.number(state)) }
  any earlier: State {
    is_step(@moves, earlier, move, state)
      and @is_marked(earlier)
      and @depth_of(earlier) + 1 == @depth_of(state)
  }
}

spec fn Search.is_thrown_from(self, state: State) -> Bool {
  every move: Move {
    every next: State {
      if is_step(@moves, state, move, next) { @is_within(next, @depth_of(state) + 1) }
    }
  }
}

// All that has changed is that more states are marked for the next depth.
spec fn Search.continues(self, before: Search) -> Bool {
  @moves == before.moves
    and identical(@numbering, before.numbering)
    and @origins == before.origins
    and @depth == before.depth
    and @newest == before.newest
    and every state: State {
      if before.is_marked(state) {
        @is_marked(state) and @depth_of(state) == before.depth_of(state)
      } else {
        not @is_within(state, @depth)
      }
    }
}

proof fn numbers_are_distinct(numbering: Numbering) {
  claim every state: State {
    if numbering.covers(state) { 0 <= numbering.number(state) < numbering.size }
  } by {
    every_state_has_its_own_number(numbering, state, state)
  }

  claim every state: State {
    every other: State {
      if numbering.covers(state)
          and numbering.covers(other)
          and numbering.number(state) == numbering.number(other) {
        state == other
      }
    }
  } by {
    every_state_has_its_own_number(numbering, state, other)
  }
}
