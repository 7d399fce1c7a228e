// A breadth-first search of the state graph, in a byte and two bits for each state. It's for the
// searches that sets of states don't suit, and the tests compare those sets with it.
//
// The byte is the throw that first led to the state. That's enough to find the way back, since a
// state and the throw into it decide the state before. The bits take the place of a queue: one
// marks the states that the last beat reached, and the other those that this beat does.
import ./numbering { Numbering }
import ./state { Limits, State, Throw, ThrowSet, each_throw }

// The other marks are a throw plus 1.
const unreached: u8 = 0
const origin: u8 = 255

pub type Search {
  pub readonly depth: Size = 0,  // how many throws it takes to reach the newest states
  allowed: ThrowSet,
  numbering: Numbering,
  marks: List<u8>,
  newest: List<u64>,
  upcoming: List<u64>,
}

pub fn Search.new(limits: Limits, origins: [State]) -> Search {
  require origins.all(state => limits.has_state(state))

  numbering = Numbering.new(limits.balls, limits.height)
  words = numbering.size.ceil_div(64)
  var marks = List.filled(numbering.size, unreached), newest = List.filled(words, u64(0))
  for state in origins {
    number = numbering.number_of(state)
    marks[number] = origin
    set_bit(edit newest, number)
  }

  Search {
    allowed: limits.allowed(),
    numbering,
    marks,
    newest,
    upcoming: List.filled(words, u64(0)),
  }
}

pub fn Search.newest_count(self) -> Int { @newest.sum(word => word.count_ones()) }

// Returns none once the search has run out of new states.
pub fn Search.lowest_newest(self) -> State? {
  index = try @newest.find_where(word => word != 0)
  @numbering.state_at(64 * index + @newest[index].trailing_zeros())
}

// Reaches the states that are one throw further away.
pub fn Search.advance(edit self) {
  for index, word in @newest {
    var left = word
    while left != 0 {
      state = @numbering.state_at(64 * index + left.trailing_zeros())
      left &= left - 1
      each_throw(state.throws() & @allowed, throw => {
        number = @numbering.number_of(state.after(throw))
        if @marks[number] == unreached {
          @marks[number] = throw + 1
          set_bit(edit @upcoming, number)
        }
      })
    }
  }

  swap(edit @newest, edit @upcoming)
  @upcoming.fill(0)
  @depth += 1
}

pub fn Search.has_reached(self, state: State) -> Bool {
  @marks[@numbering.number_of(state)] != unreached
}

// Returns the nearest origin, and the throws from there to the goal.
pub fn Search.way_to(self, goal: State) -> (State, List<Throw>) {
  require @has_reached(goal)

  var state = goal, throws = List<Throw>()
  loop {
    mark = @marks[@numbering.number_of(state)]
    if mark == origin { break }
    throws.push(mark - 1)
    state = state.before(mark - 1)
  }

  throws.reverse()
  (state, throws)
}

inline fn set_bit(edit words: [u64], number: Size) { words[number / 64] |= u64(1) << (number % 64) }
