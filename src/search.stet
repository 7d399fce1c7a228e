// A breadth-first search of the state graph, in a byte and two bits for each state. It's for the
// searches that sets of states don't suit, and the tests compare those sets with it.
//
// The byte is the throw that first led to the state. That's enough to find the way back, since a
// state and the throw into it decide the state before. The bits take the place of a queue: one
// marks the states that the last beat reached, and the other those that this beat does. A search by
// pairs has a second byte, for the pair's second throw.
part proofs/search

import ./moves { Move, Moves }
import ./numbering { Numbering, every_state_has_its_own_number }
import ./proofs/bits
import ./proofs/steps { is_nearer, is_step, stay_under }
import ./state { Limits, State, Throw, has }

// The other marks are a move's first throw plus 1.
const unreached: u8 = 0
const origin: u8 = 255

pub type Search {
  pub readonly depth: Size = 0,  // how many moves it takes to reach the newest states
  pub readonly moves: Moves,
  pub readonly numbering: Numbering,
  marks: List<u8>,
  second_throws: List<Throw>,
  newest: List<u64>,
  upcoming: List<u64>,
  pub readonly origins: ProofOnly<List<State>>,
  depths: ProofOnly<List<Int>>,  // for each state that's marked: the depth that it was reached at
}
  claim @marks.size == @numbering.size and @depths.size == @numbering.size
  claim @newest.size == @upcoming.size and @numbering.size <= 64 * @newest.size
  claim @second_throws.size == if @moves.second is none { 0 } else { @numbering.size }
  claim stay_under(@moves, @numbering.height)
  claim every state in @origins { @is_within(state, 0) }
  claim every number in 0..@marks.size { @has_right_bits(number) }
  // Each mark leads back by an allowed move, to a state that was reached a move sooner.
  claim every state: State {
    if @is_marked(state) { @has_way_back(state) }
  }
  // Every move has been made from all but the newest states.
  claim every state: State {
    if @is_within(state, @depth - 1) { @is_thrown_from(state) }
  }
  claim every method {
    @moves == old @moves and identical(@numbering, old @numbering) and @origins == old @origins
  }

pub fn Search.new(limits: Limits, origins: [State]) -> Search {
  require origins.all(state => limits.has_state(state))
  claim result.moves == Moves.of(limits) and result.origins == origins and result.depth == 0
  claim every state: State { result.depth_of(state) == 0 }
  claim result.numbering.balls == limits.balls and result.numbering.height == limits.height

  numbering = Numbering.new(limits.balls, limits.height)
  words = numbering.size.ceil_div(64)
  var marks = List.filled(numbering.size, unreached), newest = List.filled(words, u64(0))
  for done, state in origins {
    invariant every number, mark in marks {
      mark == if has_number(newest, number) { origin } else { unreached }
    }

    invariant every number, mark in marks {
      (mark == origin) == any index in 0..done { numbering.number(origins[index]) == number }
    }

    number = numbering.number_of(state)
    marks[number] = origin
    set_bit(edit newest, number)
  }

  proof numbers_are_distinct(numbering)
  proof steps.allowed_moves_stay_under(limits)
  moves = Moves.of(limits)
  Search {
    moves,
    second_throws: List.filled(if moves.second is none { 0 } else { numbering.size }, Throw(0)),
    origins: proof_only(origins),
    depths: proof_only(marks.map(_ => 0)),
    numbering,
    marks,
    newest,
    upcoming: List.filled(words, u64(0)),
  }
}

pub fn Search.newest_count(self) -> Int { @newest.sum(word => word.count_ones()) }

// Returns none once the search has run out of new states.
pub fn Search.lowest_newest(self) -> State? {
  claim if result is none { @has_run_out() }

  index = try @newest.find_where(word => word != 0)
  @numbering.state_at(64 * index + @newest[index].trailing_zeros())
}

// Reaches the states that are one move further away.
pub fn Search.advance(edit self) {
  claim @depth == old @depth + 1
  claim every state: State {
    if @is_marked(state) { @depth_of(state) <= @depth }
  }

  claim every state: State {
    if @is_within(state, old @depth) { (old self).is_marked(state) }
  }

  for index in 0..@newest.size {
    invariant @continues(old self)
    invariant every state: State {
      if @is_within(state, @depth) and @numbering.number(state) < 64 * index {
        @is_thrown_from(state)
      }
    }

    var left = @newest[index]
    while left != 0 {
      invariant every state: State {
        bit = @numbering.number(state) - 64 * index
        if @is_within(state, @depth) and bit < 64 and not has(left, bit) { @is_thrown_from(state) }
      }

      invariant every bit in 0..64 {
        if has(left, bit) { has(@newest[index], bit) }
      }

      proof {
        bits.without_lowest(left)
        numbers_are_distinct(@numbering)
      }

      @throw_from(@numbering.state_at(64 * index + left.trailing_zeros()))
      left &= left - 1
    }
  }

  swap(edit @newest, edit @upcoming)
  @upcoming.fill(0)
  @depth += 1
}

inline fn Search.throw_from(edit self, state: State) {
  proved require @is_marked(state) and @depth_of(state) == @depth
  claim @continues(old self) and @is_thrown_from(state)

  var left = state.throws() & @moves.first
  while left != 0 {
    invariant every throw in 0..64 {
      if has(left, throw) { has(state.throws(), throw) and has(@moves.first, throw) }
    }

    invariant every move: Move {
      every next: State {
        if is_step(@moves, state, move, next) and not has(left, move.first) {
          @is_within(next, @depth + 1)
        }
      }
    }

    first = Throw(left.trailing_zeros())
    if @moves.second is none {
      @reach(state.after(first), Move { first }, proof_only(state))
    } else {
      @finish_pairs(state, first)
    }

    left &= left - 1
  }
}

// Makes each pair that begins with this throw.
fn Search.finish_pairs(edit self, state: State, first: Throw) {
  proved require @is_marked(state) and @depth_of(state) == @depth
  proved require @moves.second is not none, has(@moves.first, first) and state.can_throw(first)
  claim @continues(old self)
  claim every move: Move {
    every next: State {
      if move.first == first and is_step(@moves, state, move, next) { @is_within(next, @depth + 1) }
    }
  }

  between = state.after(first)
  var left = between.throws() & @moves.by(:right)
  while left != 0 {
    invariant every throw in 0..64 {
      if has(left, throw) {
        has(between.throws(), throw) and has(@moves.by(:right), throw)
      }
    }

    invariant every move: Move {
      every next: State {
        if move.first == first
            and is_step(@moves, state, move, next)
            and not has(left, move.second else 0) {
          @is_within(next, @depth + 1)
        }
      }
    }

    second = Throw(left.trailing_zeros())
    @reach(between.after(second), Move { first, second }, proof_only(state))
    left &= left - 1
  }
}

inline fn Search.reach(edit self, state: State, move: Move, from: ProofOnly<State>) {
  proved require @is_marked(from) and @depth_of(from) == @depth, is_step(@moves, from, move, state)
  claim @continues(old self) and @is_within(state, @depth + 1)

  proof steps.a_step_stays_under(@moves, @numbering.height, from, move, state)
  proof numbers_are_distinct(@numbering)
  number = @numbering.number_of(state)
  if @marks[number] == unreached {
    @marks[number] = move.first + 1
    if move.second is some(second) { @second_throws[number] = second }
    @depths = proof_only(@depths.with_item_at(number, @depth + 1))
    set_bit(edit @upcoming, number)
  }
}

pub fn Search.has_reached(self, state: State) -> Bool {
  claim if @numbering.covers(state) { result == @is_marked(state) }

  @marks[@numbering.number_of(state)] != unreached
}

// Returns the nearest origin, and the throws from there to the goal.
pub fn Search.way_to(self, goal: State) -> (State, List<Throw>) {
  require @has_reached(goal)
  proved require @is_marked(goal)
  claim @origins.has(result.0) and @moves.lead(result.0, result.1, goal)
  claim result.1.size == @moves.throws_in(@depth_of(goal))

  var state = goal, throws = List<Throw>()
  loop {
    invariant @is_marked(state) and @moves.lead(state, throws, goal)
    invariant throws.size == @moves.throws_in(@depth_of(goal) - @depth_of(state))

    number = @numbering.number_of(state)
    if @marks[number] == origin { return (state, throws) }
    move = Move { first: @marks[number] - 1, second: @second_throws.get(number) }
    earlier = move.undo(state)
    prove every other: State {
      if is_step(@moves, other, move, state) { other == earlier }
    } by {
      steps.undo_goes_back(@moves, other, move, state)
    }

    proof steps.add_first(@moves, earlier, move, state, throws, goal)
    (state, throws) = (earlier, move.throws() + throws)
  }
}

// The search drops no state. It has all that are within its depth, and once it has run out, all
// that can be reached.
pub proof fn no_state_is_dropped(search: Search, count: Int) {
  require count <= search.depth + 1 or search.has_run_out()
  decreases max(count, 0)
  claim every state: State {
    if is_nearer(search.moves, search.origins, state, count) { search.is_within(state, count - 1) }
  }

  claim every state: State {
    if is_nearer(search.moves, search.origins, state, count) and search.has_run_out() {
      search.is_within(state, search.depth - 1)
    }
  }

  if count > 0 { no_state_is_dropped(search, count - 1) }
}

pub spec fn Search.is_marked(self, state: State) -> Bool {
  @numbering.covers(state) and (@marks.get(@numbering.number(state)) else unreached) != unreached
}

pub spec fn Search.depth_of(self, state: State) -> Int {
  @depths.get(@numbering.number(state)) else 0
}

pub spec fn Search.is_within(self, state: State, depth: Int) -> Bool {
  @is_marked(state) and @depth_of(state) <= depth
}

pub spec fn Search.has_run_out(self) -> Bool {
  every word in @newest { word == 0 }
}

inline fn set_bit(edit words: [u64], number: Size) {
  claim every other in 0..64 * words.size {
    has_number(words, other) == (other == number or has_number(old words, other))
  }

  words[number / 64] |= u64(1) << (number % 64)
}
