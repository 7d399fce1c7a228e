import ./state { Limits }

test "the states are numbered in order, with no gaps" {
  height = each(0..12)
  for balls in 0..=height {
    numbering = Numbering.new(Throw(balls), Throw(height))
    all = List.filled_by(1 << height, bits => State { landings: u64(bits) })
    states = all.filter(state => state.balls() == balls)
    expect numbering.size == states.size
    expect Limits { balls: Throw(balls), height: Throw(height) }.state_count() == states.size
    for number, state in states {
      expect numbering.number_of(state) == number and numbering.state_at(number) == state
    }
  }
}

test "the largest graph has more states than a u32 can count" {
  numbering = Numbering.new(17, 35)
  expect numbering.size == 4_537_567_650
  expect numbering.state_at(0) == State.ground(17)
  expect numbering.state_at(numbering.size - 1).landings == State.ground(17).landings << 18
  for number in 0..numbering.size by 1_000_003 {
    state = numbering.state_at(number)
    expect state.balls() == 17 and numbering.number_of(state) == number
  }
}
