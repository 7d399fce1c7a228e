// Lemmas about the bits of a word, and how many of them are set.
import ../state { has }

pub proof fn count_by_halving(word: u64) {
  claim word.count_ones() == (word >> 1).count_ones() + Int(word & 1) by bits
  claim (word.count_ones() == 0) == (word == 0) by bits
}

pub proof fn count_in_and_out_of_mask(word: u64, mask: u64) {
  decreases word
  claim (word & mask).count_ones() + (word & ~mask).count_ones() == word.count_ones()

  if word != 0 {
    count_in_and_out_of_mask(word >> 1, mask >> 1)
    count_by_halving(word)
    count_by_halving(word & mask)
    count_by_halving(word & ~mask)
    prove (word & mask) >> 1 == (word >> 1) & (mask >> 1) by bits
    prove (word & ~mask) >> 1 == (word >> 1) & ~(mask >> 1) by bits
    prove (word & mask & 1) + (word & ~mask & 1) == word & 1 by bits
  }
}

pub proof fn count_past_low_ones(word: u64, size: Int) {
  require 0 <= size < 64, ~word & ((u64(1) << size) - 1) == 0
  decreases size
  claim (word >> size).count_ones() == word.count_ones() - size

  if size > 0 {
    count_past_low_ones(word, size - 1)
    prove (word >> (size - 1)) >> 1 == word >> size and (word >> (size - 1)) & 1 == 1 by bits
  }
}

// The set bits lie between the lowest and the highest of them.
pub proof fn count_fits_span(word: u64) {
  require word != 0
  decreases word
  claim word.trailing_zeros() + word.count_ones() <= word.bit_width()

  count_by_halving(word)
  if word > 1 {
    count_fits_span(word >> 1)
    prove word.trailing_zeros()
      == if word & 1 == 1 { 0 } else { (word >> 1).trailing_zeros() + 1 } by bits
  }
}

pub proof fn highest_in_mask(word: u64, mask: u64) {
  claim word & mask == 0 or has(word, (word & mask).bit_width() - 1) by bits
}

pub proof fn none_past_width(word: u64) {
  claim every index in 0..64 {
    if has(word, index) { index < word.bit_width() }
  } by bits
}

pub proof fn equal_by_halving(word: u64, other: u64, shift: Int) {
  require 0 <= shift < 63
  claim (word == other >> shift)
    == (word >> 1 == other >> (shift + 1) and (word & 1 == 1) == has(other, shift)) by bits
}

pub proof fn count_by_halves(word: u64, size: Int) {
  require 0 <= size < 64
  decreases size

  spec low = word & ((u64(1) << size) - 1)
  claim (word >> size).count_ones() + low.count_ones() == word.count_ones()

  count_by_halving(low)
  if size > 0 {
    count_by_halves(word >> 1, size - 1)
    count_by_halving(word)
    prove (word >> 1) >> (size - 1) == word >> size and low & 1 == word & 1 by bits
    prove low >> 1 == (word >> 1) & ((u64(1) << (size - 1)) - 1) by bits
  }
}

pub proof fn without_lowest(word: u64) {
  require word != 0
  claim has(word, word.trailing_zeros()) by bits
  claim every index in 0..64 {
    has(word & (word - 1), index) == (has(word, index) and index != word.trailing_zeros())
  } by bits

  claim every index in 0..64 {
    if has(word, index) { index >= word.trailing_zeros() }
  } by bits
}

pub proof fn with_one_more(word: u64, added: Int) {
  require 0 <= added < 64
  claim every index in 0..64 {
    has(word | (u64(1) << added), index) == (has(word, index) or index == added)
  } by bits
}

pub proof fn in_both(word: u64, other: u64) {
  claim every index in 0..64 {
    has(word & other, index) == (has(word, index) and has(other, index))
  } by bits
}

// The sum of the positions of the set bits. For a set of throws, that's the sum of the throws.
pub spec fn position_sum(word: u64) -> Int {
  opaque

  decreases word

  if word == 0 { 0 } else { position_sum(word >> 1) + (word >> 1).count_ones() }
}

pub proof fn sums_with_one_more(word: u64, added: Int) {
  require 0 <= added < 64, not has(word, added)
  decreases added

  spec more = word | (u64(1) << added)
  claim more.count_ones() == word.count_ones() + 1
  claim position_sum(more) == position_sum(word) + added

  count_by_halving(word)
  count_by_halving(more)
  if added > 0 {
    prove more >> 1 == (word >> 1) | (u64(1) << (added - 1)) by bits
    sums_with_one_more(word >> 1, added - 1)
  }
}

pub proof fn width_of_part(part: u64, word: u64) {
  require part & ~word == 0
  claim part.bit_width() <= word.bit_width() by bits
}

pub proof fn shifted(word: u64, shift: Int) {
  require 0 <= shift < 64
  claim every index in 0..64 { has(word >> shift, index) == has(word, index + shift) } by bits
  claim every index in 0..64 { has(word <<% shift, index) == has(word, index - shift) } by bits
}

pub proof fn without_highest(word: u64) {
  require word != 0

  spec highest = word.bit_width() - 1
  claim has(word, highest) by bits
  claim every index in 0..64 {
    has(word ^ (u64(1) << highest), index) == (has(word, index) and index != highest)
  } by bits
}

pub proof fn count_up_to(word: u64, index: Int) {
  require 0 <= index < 64

  spec below = if index == 0 { u64(0) } else { word <<% (64 - index) }
  claim (word <<% (63 - index)).count_ones() == below.count_ones() + Int(has(word, index))
}
