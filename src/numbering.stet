// Numbers the states for a ball count and a height as 0, 1, 2 and so on, with no gaps. A search can
// then keep a plain array with an item for each state, and needn't store the states themselves.
//
// The numbers follow the order of the states' bits. A state is split into two halves. Its far half
// says which block of numbers it's in, and its near half says where in that block.
part proofs/numbering

import ./proofs/bits
import ./state { Landings, State, Throw }

pub type Numbering {
  pub readonly size: Size,
  pub readonly balls: Throw,
  pub readonly height: Throw,
  near_bits: NearBits,
  block_starts: List<Size>,      // for each far half
  places: List<u16>,             // for each near half: how many lower ones have as many balls
  near_halves: List<List<u32>>,  // for each number of balls: the near halves, in order
}
  claim @near_bits <= @height and @places.size == 1 << @near_bits
  claim @block_starts.size == 1 << (@height - @near_bits)
  claim are_placed(@places, @near_halves)
  claim are_end_to_end(@block_starts, @size, @balls, @near_halves)

// At most 48,620 near halves have the same number of balls, so a place fits in a u16.
type NearBits = Int where 0 <= it <= 18

pub fn Numbering.new(balls: Throw, height: Throw) -> Numbering {
  claim result.balls == balls and result.height == height

  near_bits = Int(height).ceil_div(2)
  var places = List<u16>(), near_halves = List.filled(near_bits + 1, List<u32>())
  for near in 0..1 << near_bits {
    invariant places.size == near and are_placed(places, near_halves)

    edit alike = near_halves[near.count_ones()]
    places.push(u16(alike.size))
    alike.push(u32(near))
  }

  var block_starts = List<Size>(), size = 0
  for far in 0..1 << (height - near_bits) {
    invariant block_starts.size == far and are_end_to_end(block_starts, size, balls, near_halves)

    block_starts.push(size)
    if near_halves.get(Int(balls) - far.count_ones()) is some(block) { size += block.size }
  }

  Numbering { size, balls, height, near_bits, block_starts, places, near_halves }
}

pub spec fn Numbering.covers(self, state: State) -> Bool {
  state.balls() == @balls and state.landings >> Int(@height) == 0
}

// What `number_of` returns, for claims that are about every state.
pub spec fn Numbering.number(self, state: State) -> Int {
  opaque

  (@block_starts.get(@far_half(state)) else 0) + (@places.get(@near_half(state)) else 0)
}

pub proof fn every_state_has_its_own_number(numbering: Numbering, state: State, other: State) {
  require numbering.covers(state), numbering.covers(other)
  claim 0 <= numbering.number(state) < numbering.size
  claim (numbering.number(state) == numbering.number(other)) == (state == other)

  is_in_its_block(numbering, state)
  is_in_its_block(numbering, other)
}

pub inline fn Numbering.number_of(self, state: State) -> Int {
  claim result == @number(state)

  near = state.landings & ((u64(1) << @near_bits) - 1)
  @block_starts[Int(state.landings >> @near_bits)] + @places[Int(near)]
}

pub fn Numbering.state_at(self, number: Size) -> State {
  require number < @size

  // Every number is a state's, so there are no gaps.
  claim never panics
  claim @covers(result) and @number(result) == number

  // An empty block starts where the next one does, so it's the last match that holds the number.
  far = @block_starts.partition_point(start => start <= number) - 1
  near = @near_halves[Int(@balls) - far.count_ones()][number - @block_starts[far]]
  proof halves_are_joined(far, near, @near_bits, @height)
  State { landings: (u64(far) << @near_bits) | u64(near) }
}
