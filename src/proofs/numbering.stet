part of numbering

spec fn Numbering.far_half(self, state: State) -> Int { Int(state.landings >> @near_bits) }

spec fn Numbering.near_half(self, state: State) -> Int {
  Int(state.landings & ((u64(1) << @near_bits) - 1))
}

// The two tables undo each other.
spec fn are_placed(places: [u16], near_halves: [List<u32>]) -> Bool {
  (every near in 0..places.size {
    near.count_ones() < near_halves.size
      and places[near] < near_halves[near.count_ones()].size
      and near_halves[near.count_ones()][places[near]] == near
  })
    and every balls, alike in near_halves {
      every place, near in alike {
        near < places.size and places[near] == place and Int(near).count_ones() == balls
      }
    }
}

spec fn block_size(far: Int, balls: Throw, near_halves: [List<u32>]) -> Int {
  near_halves.get(balls - far.count_ones())?.size else 0
}

// The blocks fill the numbers below `size`, and each ends before any later one starts.
spec fn are_end_to_end(starts: [Size], size: Int, balls: Throw, near_halves: [List<u32>]) -> Bool {
  (starts.first() else size) == 0 and every far, start in starts {
    end = start + block_size(far, balls, near_halves)
    end == (starts.get(far + 1) else size)
      and end <= size
      and every later in far + 1..starts.size { end <= starts[later] }
  }
}

proof fn is_in_its_block(numbering: Numbering, state: State) {
  require numbering.covers(state)

  spec far = numbering.far_half(state)
  spec near = numbering.near_half(state)
  claim far < numbering.block_starts.size and near < numbering.places.size
  claim near.count_ones() == numbering.balls - far.count_ones()
  claim numbering.places[near] < block_size(far, numbering.balls, numbering.near_halves)
  claim numbering.number(state) == numbering.block_starts[far] + numbering.places[near]

  halves_are_split(state.landings, numbering.near_bits, numbering.height)
}

proof fn halves_are_split(landings: Landings, near_bits: NearBits, height: Throw) {
  require near_bits <= height, landings >> Int(height) == 0

  spec far = landings >> near_bits
  spec near = landings & ((u64(1) << near_bits) - 1)
  claim Int(far) < 1 << (height - near_bits) and Int(near) < 1 << near_bits by bits
  claim Int(far).count_ones() + Int(near).count_ones() == landings.count_ones()

  bits.count_by_halves(landings, near_bits)
}

proof fn halves_are_joined(far: Int, near: u32, near_bits: NearBits, height: Throw) {
  require near_bits <= height, 0 <= far < 1 << (height - near_bits), Int(near) < 1 << near_bits

  spec landings = (u64(far) <<% near_bits) | u64(near)
  claim landings >> Int(height) == 0 and u64(far) << near_bits == u64(far) <<% near_bits by bits
  claim landings >> near_bits == far and landings & ((u64(1) << near_bits) - 1) == near by bits
  claim landings.count_ones() == far.count_ones() + Int(near).count_ones() by {
    bits.count_by_halves(landings, near_bits)
  }
}
