// A breadth-first search of the state graph, in a byte and two bits for each state. It's for the
// searches that sets of states don't suit, and the tests compare those sets with it.
//
// The byte is the throw that first led to the state. That's enough to find the way back, since a
// state and the throw into it decide the state before. The bits take the place of a queue: one
// marks the states that the last beat reached, and the other those that this beat does.
part proofs/search

import ./numbering { Numbering, every_state_has_its_own_number }
import ./proofs/bits
import ./proofs/ways { is_nearer, is_step }
import ./state { Limits, State, Throw, ThrowSet, before_undoes_after, has, leads }

// The other marks are a throw plus 1.
const unreached: u8 = 0
const origin: u8 = 255

pub type Search {
  pub readonly depth: Size = 0,  // how many throws it takes to reach the newest states
  pub readonly allowed: ThrowSet,
  pub readonly numbering: Numbering,
  marks: List<u8>,
  newest: List<u64>,
  upcoming: List<u64>,
  pub readonly origins: ProofOnly<List<State>>,
  depths: ProofOnly<List<Int>>,  // for each state that's marked: the depth that it was reached at
}
  claim @marks.size == @numbering.size and @depths.size == @numbering.size
  claim @newest.size == @upcoming.size and @numbering.size <= 64 * @newest.size
  claim @allowed >> (Int(@numbering.height) + 1) == 0
  claim every state in @origins { @is_within(state, 0) }
  claim every number in 0..@marks.size { @has_right_bits(number) }
  // Each mark leads back by an allowed throw, to a state that was reached a beat sooner.
  claim every state: State {
    if @is_marked(state) { @has_way_back(state) }
  }
  // Every throw has been made from all but the newest states.
  claim every state: State {
    if @is_within(state, @depth - 1) { @is_thrown_from(state) }
  }
  claim every method {
    @allowed == old @allowed and identical(@numbering, old @numbering) and @origins == old @origins
  }

pub fn Search.new(limits: Limits, origins: [State]) -> Search {
  require origins.all(state => limits.has_state(state))
  claim result.allowed == limits.allowed() and result.origins == origins and result.depth == 0
  claim every state: State { result.depth_of(state) == 0 }
  claim result.numbering.balls == limits.balls and result.numbering.height == limits.height

  numbering = Numbering.new(limits.balls, limits.height)
  words = numbering.size.ceil_div(64)
  var marks = List.filled(numbering.size, unreached), newest = List.filled(words, u64(0))
  for done, state in origins {
    invariant every number, mark in marks {
      mark == if has_number(newest, number) { origin } else { unreached }
    }

    invariant every number, mark in marks {
      (mark == origin) == any index in 0..done { numbering.number(origins[index]) == number }
    }

    number = numbering.number_of(state)
    marks[number] = origin
    set_bit(edit newest, number)
  }

  proof numbers_are_distinct(numbering)
  prove limits.allowed() >> (Int(limits.height) + 1) == 0 by bits
  Search {
    allowed: limits.allowed(),
    origins: proof_only(origins),
    depths: proof_only(marks.map(_ => 0)),
    numbering,
    marks,
    newest,
    upcoming: List.filled(words, u64(0)),
  }
}

pub fn Search.newest_count(self) -> Int { @newest.sum(word => word.count_ones()) }

// Returns none once the search has run out of new states.
pub fn Search.lowest_newest(self) -> State? {
  claim if result is none { @has_run_out() }

  index = try @newest.find_where(word => word != 0)
  @numbering.state_at(64 * index + @newest[index].trailing_zeros())
}

// Reaches the states that are one throw further away.
pub fn Search.advance(edit self) {
  claim @depth == old @depth + 1
  claim every state: State {
    if @is_marked(state) { @depth_of(state) <= @depth }
  }

  claim every state: State {
    if @is_within(state, old @depth) { (old self).is_marked(state) }
  }

  for index in 0..@newest.size {
    invariant @continues(old self)
    invariant every state: State {
      if @is_within(state, @depth) and @numbering.number(state) < 64 * index {
        @is_thrown_from(state)
      }
    }

    var left = @newest[index]
    while left != 0 {
      invariant every state: State {
        bit = @numbering.number(state) - 64 * index
        if @is_within(state, @depth) and bit < 64 and not has(left, bit) { @is_thrown_from(state) }
      }

      invariant every bit in 0..64 {
        if has(left, bit) { has(@newest[index], bit) }
      }

      proof {
        bits.without_lowest(left)
        numbers_are_distinct(@numbering)
      }

      @throw_from(@numbering.state_at(64 * index + left.trailing_zeros()))
      left &= left - 1
    }
  }

  swap(edit @newest, edit @upcoming)
  @upcoming.fill(0)
  @depth += 1
}

inline fn Search.throw_from(edit self, state: State) {
  proved require @is_marked(state) and @depth_of(state) == @depth
  claim @continues(old self) and @is_thrown_from(state)

  var left = state.throws() & @allowed
  while left != 0 {
    invariant every throw in 0..64 {
      if has(left, throw) { has(state.throws(), throw) and has(@allowed, throw) }
    }

    invariant every throw: Throw {
      every next: State {
        if is_step(@allowed, state, throw, next) and not has(left, throw) {
          @is_within(next, @depth + 1)
        }
      }
    }

    @reach(state, Throw(left.trailing_zeros()))
    left &= left - 1
  }
}

inline fn Search.reach(edit self, from: State, throw: Throw) {
  proved require @is_marked(from) and @depth_of(from) == @depth
  proved require has(@allowed, throw) and from.can_throw(throw)
  claim @continues(old self) and @is_within(from.after(throw), @depth + 1)

  state = from.after(throw)
  prove state.landings >> Int(@numbering.height) == 0 by {
    ways.stays_under(@allowed, @numbering.height, from, throw)
  }

  prove is_step(@allowed, from, throw, state)
  proof numbers_are_distinct(@numbering)
  number = @numbering.number_of(state)
  if @marks[number] == unreached {
    @marks[number] = throw + 1
    @depths = proof_only(@depths.with_item_at(number, @depth + 1))
    set_bit(edit @upcoming, number)
  }
}

pub fn Search.has_reached(self, state: State) -> Bool {
  claim if @numbering.covers(state) { result == @is_marked(state) }

  @marks[@numbering.number_of(state)] != unreached
}

// Returns the nearest origin, and the throws from there to the goal.
pub fn Search.way_to(self, goal: State) -> (State, List<Throw>) {
  require @has_reached(goal)
  proved require @is_marked(goal)
  claim @origins.has(result.0) and leads(@allowed, result.0, result.1, goal)
  claim result.1.size == @depth_of(goal)

  var state = goal, throws = List<Throw>()
  loop {
    invariant @is_marked(state) and throws.size + @depth_of(state) == @depth_of(goal)
    invariant leads(@allowed, state, throws.reversed(), goal)

    mark = @marks[@numbering.number_of(state)]
    if mark == origin { break }
    prove every earlier: State {
      if is_step(@allowed, earlier, mark - 1, state) { state.before(mark - 1) == earlier }
    } by {
      before_undoes_after(earlier, mark - 1)
    }

    state = state.before(mark - 1)
    proof ways.add_first(@allowed, state, mark - 1, throws.reversed(), goal)
    throws.push(mark - 1)
  }

  throws.reverse()
  (state, throws)
}

// The search drops no state. It has all that are within its depth, and once it has run out, all
// that can be reached.
pub proof fn no_state_is_dropped(search: Search, beats: Int) {
  require beats <= search.depth + 1 or search.has_run_out()
  decreases max(beats, 0)
  claim every state: State {
    if is_nearer(search.allowed, search.origins, state, beats) {
      search.is_within(state, beats - 1)
    }
  }

  claim every state: State {
    if is_nearer(search.allowed, search.origins, state, beats) and search.has_run_out() {
      search.is_within(state, search.depth - 1)
    }
  }

  if beats > 0 { no_state_is_dropped(search, beats - 1) }
}

pub spec fn Search.is_marked(self, state: State) -> Bool {
  @numbering.covers(state) and (@marks.get(@numbering.number(state)) else unreached) != unreached
}

pub spec fn Search.depth_of(self, state: State) -> Int {
  @depths.get(@numbering.number(state)) else 0
}

pub spec fn Search.is_within(self, state: State, depth: Int) -> Bool {
  @is_marked(state) and @depth_of(state) <= depth
}

pub spec fn Search.has_run_out(self) -> Bool {
  every word in @newest { word == 0 }
}

inline fn set_bit(edit words: [u64], number: Size) {
  claim every other in 0..64 * words.size {
    has_number(words, other) == (other == number or has_number(old words, other))
  }

  words[number / 64] |= u64(1) << (number % 64)
}
