// Numbers the states for a ball count and a height as 0, 1, 2 and so on, with no gaps. A search can
// then keep a plain array with an item for each state, and needn't store the states themselves.
//
// The numbers follow the order of the states' bits. A state is split into two halves. Its far half
// says which block of numbers it's in, and its near half says where in that block.
import ./state { State, Throw }

pub type Numbering {
  pub readonly size: Size,
  balls: Throw,
  near_bits: NearBits,
  block_starts: List<Size>,      // for each far half
  places: List<u16>,             // for each near half: how many lower ones have as many balls
  near_halves: List<List<u32>>,  // for each number of balls: the near halves, in order
}

// At most 48,620 near halves have the same number of balls, so a place fits in a u16.
type NearBits = Int where 0 <= it <= 18

pub fn Numbering.new(balls: Throw, height: Throw) -> Numbering {
  near_bits = Int(height).ceil_div(2)
  var places = List<u16>(), near_halves = List.filled(near_bits + 1, List<u32>())
  for near in 0..1 << near_bits {
    edit alike = near_halves[near.count_ones()]
    places.push(u16(alike.size))
    alike.push(u32(near))
  }

  var block_starts = List<Size>(), size = 0
  for far in 0..1 << (height - near_bits) {
    block_starts.push(size)
    if near_halves.get(Int(balls) - far.count_ones()) is some(block) { size += block.size }
  }

  Numbering { size, balls, near_bits, block_starts, places, near_halves }
}

// The state has to have this numbering's ball count, and fit under its height.
pub inline fn Numbering.number_of(self, state: State) -> Int {
  near = state.landings & ((u64(1) << @near_bits) - 1)
  @block_starts[Int(state.landings >> @near_bits)] + @places[Int(near)]
}

pub fn Numbering.state_at(self, number: Size) -> State {
  require number < @size

  // An empty block starts where the next one does, so it's the last match that holds the number.
  far = @block_starts.partition_point(start => start <= number) - 1
  near = @near_halves[Int(@balls) - far.count_ones()][number - @block_starts[far]]
  State { landings: (u64(far) << @near_bits) | u64(near) }
}
