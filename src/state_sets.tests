import ./state { Throw, any_throw }

fn states_of(landings: [u8]) -> List<State> { landings.map(bits => State { landings: bits }) }

// The set has just these states, none of which is above 255.
fn expect_members(sets: Sets, set: SetId, states: [State]) {
  members = Set.of(states.map(state => state.landings))
  expect sets.count(set) == members.size
  expect sets.lowest(set)?.landings == members.keys().min()
  for landings in u64(0)..256 {
    expect sets.contains(set, State { landings }) == members.has(landings)
  }
}

test "sets are joined and subtracted as lists are" (these: List<u8>, those: List<u8>) {
  (firsts, seconds) = (states_of(these), states_of(those))
  var sets = Sets.new(Moves { first: any_throw }, 1 << 20)
  first = sets.of(firsts)
  second = sets.of(seconds)
  union = sets.union(first, second)
  difference = sets.difference(first, second)
  expect_members(sets, first, firsts)
  expect_members(sets, union, firsts + seconds)
  expect_members(sets, difference, firsts.filter(state => not seconds.has(state)))
  expect sets.of(seconds + firsts) == union
}

test "a throw from a set is a throw from each of its states" (landings: List<u8>, allowed: u8) {
  states = states_of(landings)
  throws = List.filled_by(8, throw => Throw(throw)).filter(throw => has(allowed, throw))
  var sets = Sets.new(Moves { first: allowed }, 1 << 20)
  before = sets.of(states)
  after = sets.after_a_throw(before, :left)
  expected = states.flat_map(state => throws.filter_map(throw => state.after_all([throw])))
  expect_members(sets, after, expected)
}

test "each hand of a pair has its own throws, even from the same set" {
  var sets = Sets.new(Moves { first: 1 << 3, second: 1 << 4 }, 1 << 20)
  before = sets.of([State.ground(3)])
  by_left = sets.after_a_throw(before, :left)
  by_right = sets.after_a_throw(before, :right)
  expect_members(sets, by_left, states_of([0b111]))
  expect_members(sets, by_right, states_of([0b1011]))
}

test "sets stop at the room that they're given" {
  var sets = Sets.new(Moves { first: any_throw }, 10)
  _ = sets.of([State.ground(10)])
  expect sets.of([State.ground(11)]) fails OutOfRoom {}
}
