// The ways to finish a pattern. Many patterns are in the same state a few beats before their end,
// and they can all share one row of tails, which are the last throws from there back to the start.
part proofs/tails

import ./cycles { Course }
import ./pattern { has_word, symbol_of, written }
import ./proofs/bits
import ./proofs/rows { count_down_to, each_after, is_choice, row_down_to, row_of }
import ./proofs/ways
import ./readings { comes_after }
import ./scoring { rest_throws }
import ./state { State, Throw, ThrowSet, has, leads }

pub const max_tail_size = 6

pub type TailSize = Int where 0 <= it <= max_tail_size

// A range of the tails that have one size. Within a row, higher throws come first.
pub data Row { first: Size, end: Size }

pub inline fn Row.size(self) -> Int { @end - @first }

pub spec fn Row.is_in(self, tails: [List<Throw>]) -> Bool { @first <= @end <= tails.size }

pub spec fn Row.of(self, tails: [List<Throw>]) -> [List<Throw>] {
  if @is_in(tails) { tails[@first..@end] } else { [] }
}

// The throws lead from the start back to it.
pub spec fn is_a_round(course: Course, throws: [Throw]) -> Bool {
  throws.size > 0 and leads(course.query.limits.allowed(), course.start, throws, course.start)
}

// Stands for the first five throws of a reading, and compares as they would in a dictionary.
pub type Opening = u32

const opening_size = 5
const bits_per_throw = 6

pub inline fn opening_of(throws: [Throw]) -> Opening {
  claim result == opening_number(throws)

  var opening: Opening = 0
  for beat in 0..opening_size {
    // A reading that's cut short comes after all of those that begin with it.
    opening = (opening << bits_per_throw) | u32(throws.get(beat) else 63)
  }

  opening
}

pub spec fn opening_number(throws: [Throw]) -> Int {
  opaque

  (throws.get(0) else 63) * (1 << 24)
    + (throws.get(1) else 63) * (1 << 18)
    + (throws.get(2) else 63) * (1 << 12)
    + (throws.get(3) else 63) * (1 << 6)
    + (throws.get(4) else 63)
}

// Of the readings that begin at the start inside the tail, the highest, or 0 if there are none.
pub spec fn highest_rival(course: Course, tail: [Throw]) -> Int {
  if tail.is_empty() { return 0 }
  max(
    highest_rival(course, tail[1..]),
    if is_a_round(course, tail[1..]) { opening_number(tail[1..]) } else { 0 },
  )
}

// Some tails that are made by putting a throw before each of a shorter row.
type Part { throw: Throw, shorter: Row, passes_start: Bool, first: ProofOnly<Int> }

// The rows that have been asked for. They're only counted here, so that Tails can be made in one
// go.
pub type Plan {
  pub readonly course: Course,
  rows: Map<u64, Row> = Map(),                                   // by state and size
  parts: List<List<Part>> = List.filled(max_tail_size + 1, []),  // by size
  counts: [Size; max_tail_size + 1] = [0; max_tail_size + 1],
  // by size: the throws that they stand for
  pub readonly tails: ProofOnly<List<List<List<Throw>>>>,
}
  claim @parts.size == max_tail_size + 1 and @tails.size == max_tail_size + 1 and @tails[0] == [[]]
  claim every size in 1..max_tail_size + 1 {
    @counts[size] == @tails[size].size
      and make_up(@parts[size], @tails[size], @tails[size - 1], @course)
  }
  claim every state: State {
    every size: TailSize {
      if @rows.get(key_of(state, size)) is some(row) {
        row.is_in(@tails[size]) and row.of(@tails[size]) == row_of(@course, state, size)
      }
    }
  }

inline fn key_of(state: State, size: TailSize) -> u64 { state.landings * 8 + u64(size) }

pub fn Plan.new(course: Course) -> Plan {
  claim result.course == course

  Plan { course, tails: proof_only([[[]], [], [], [], [], [], []]) }
}

// Returns every way from the state to the start in that many throws, by no state below the start.
pub inline fn Plan.row(edit self, state: State, size: TailSize) -> Row {
  claim @extends(old self, size)
  claim result.is_in(@tails[size]) and result.of(@tails[size]) == row_of(@course, state, size)

  if size == 0 { return Row { first: 0, end: Int(state == @course.start) } }
  if state.landings < @course.start.landings { return Row { first: 0, end: 0 } }
  if @rows.get(key_of(state, size)) is some(known) { return known }

  row = @new_row(state, size)
  @rows[key_of(state, size)] = row
  row
}

inline fn Plan.choices(self, state: State, size: TailSize) -> ThrowSet {
  state.throws_toward(@course.start, size) & @course.query.limits.allowed()
}

fn Plan.new_row(edit self, state: State, size: TailSize) -> Row {
  proved require size >= 1
  claim @extends(old self, size)
  claim result.is_in(@tails[size])
    and result.of(@tails[size]) == row_down_to(@course, state, size, 0)

  first = @counts[size]
  var choices = @choices(state, size)
  spec var lowest = 64
  while choices != 0 {
    invariant @extends(old self, size) and 0 <= lowest <= 64
    invariant every throw in 0..64 {
      has(choices, throw) == (throw < lowest and is_choice(@course, state, size, throw))
    }

    invariant @tails[size] == (old @tails)[size] + row_down_to(@course, state, size, lowest)

    throw = Throw(choices.bit_width() - 1)
    proof {
      bits.without_highest(choices)
      bits.none_past_width(choices)
      rows.no_choice_between(@course, state, size, throw + 1, lowest)
    }

    spec lowest = Int(throw)
    choices ^= u64(1) << Int(throw)
    next = state.after(throw)
    shorter = @row(next, size - 1)
    if shorter.size() > 0 { @add_part(size, throw, next, shorter) }
  }

  proof rows.no_choice_between(@course, state, size, 0, lowest)
  Row { first, end: @counts[size] }
}

inline fn Plan.add_part(edit self, size: TailSize, throw: Throw, next: State, shorter: Row) {
  proved require size >= 1, shorter.size() > 0, shorter.is_in(@tails[size - 1])
  proved require shorter.of(@tails[size - 1]) == row_of(@course, next, size - 1)
  claim @extends(old self, size)
  claim @tails[size] == (old @tails)[size] + each_after(throw, row_of(@course, next, size - 1))

  passes_start = size > 1 and next == @course.start
  part = Part { throw, shorter, passes_start, first: proof_only(@counts[size]) }
  spec more = @tails[size] + each_after(throw, shorter.of(@tails[size - 1]))
  proof {
    only_the_start_has_rounds(@course, next, size - 1)
    one_more_part(@parts[size], @tails[size], @tails[size - 1], @course, part)
    if size < max_tail_size {
      more_shorter_tails(@parts[size + 1], @tails[size + 1], @tails[size], more, @course)
    }
  }

  @parts[size].push(part)
  @counts[size] += shorter.size()
  @tails = proof_only(@tails.with_item_at(size, more))
}

// Returns the part of the state's row that comes before `bound` in a dictionary.
pub fn Plan.row_below(edit self, state: State, bound: [Throw]) -> Row {
  require bound.size <= max_tail_size
  claim @extends(old self, bound.size) and result.is_in(@tails[bound.size])
  claim result.of(@tails[bound.size])
    == row_of(@course, state, bound.size).filter(tail => comes_after(bound, tail))

  row = @row(state, bound.size)
  skipped = @count_not_below(state, bound)
  proof rows.the_lower_tails_come_last(@course, state, bound)
  Row { first: row.first + skipped, end: row.end }
}

fn Plan.count_not_below(edit self, state: State, bound: [Throw]) -> Int {
  claim @extends(old self, bound.size)
  claim bound.size > max_tail_size or result == count_down_to(@course, state, bound)

  limit = bound.first() else return Int(state == @course.start)
  if state.landings < @course.start.landings { return 0 }

  choices = @choices(state, bound.size)
  var count = 0
  spec higher = row_down_to(@course, state, bound.size, limit + 1).size
  end = max(choices.bit_width(), limit + 1)
  for throw in Int(limit) + 1..end {
    invariant count + row_down_to(@course, state, bound.size, throw).size == higher

    if has(choices, throw) {
      count += @row(state.after(Throw(throw)), bound.size - 1).size()
    }
  }

  proof rows.no_choice_between(@course, state, bound.size, end, 64)

  if has(choices, limit) { count += @count_not_below(state.after(limit), bound[1..]) }
  count
}

// Vector code reads this many tails at a time, so each column has that many spare items.
pub const lanes = 64

pub type RestCount = u8 where it <= max_tail_size

// All of the planned tails of one size, with a column for each thing that a score needs to know.
pub type Tails {
  pub readonly symbols: List<u8>,        // each tail in notation, and 8 spare bytes
  pub readonly heights: List<List<u8>>,  // a bit for each throw that isn't a rest, 8 to a column
  pub readonly highest: List<Throw>,
  pub readonly rests: List<RestCount>,
  pub readonly rivals: List<Opening>,  // each tail's highest rival
}

pub spec fn Tails.has_at(self, index: Int, tail: [Throw], course: Course) -> Bool {
  has_word(@symbols, index, tail)
    and index < @rivals.size
    and @rivals[index] == highest_rival(course, tail)
}

pub spec fn Tails.begin_with(self, tails: [List<Throw>], size: Int, course: Course) -> Bool {
  every index, tail in tails { tail.size == size and @has_at(index, tail, course) }
}

pub fn Plan.into_tails(take self, tail_size: TailSize) -> Tails {
  claim result.begin_with((old self).tails[tail_size], tail_size, old @course)

  height = @course.query.limits.height
  var tails = Tails.blank(1, 0, height)
  for size in 1..tail_size + 1 {
    invariant tails.begin_with(@tails[size - 1], size - 1, @course)

    var longer = Tails.blank(@counts[size], size, height), at = 0
    for done, part in @parts[size] {
      invariant at == (@parts[size].get(done - 1)?.end() else 0) and at <= @tails[size].size
      invariant longer.begin_with(@tails[size][..at], size, @course)

      longer.fill(at, part, tails, size, proof_only(self))
      at += part.shorter.size()
    }

    tails = longer
  }

  tails
}

pub fn Tails.into_symbols(take self) -> List<u8> { take @symbols }

fn Tails.blank(count: Size, size: TailSize, height: Throw) -> Tails {
  Tails {
    symbols: List.filled(count * size + 8, 0),
    heights: List.filled_by(height / 8 + 1, _ => List.filled(count + lanes, u8(0))),
    highest: List.filled(count + lanes, 0),
    rests: List.filled(count + lanes, 0),
    rivals: List.filled(count + lanes, 0),
  }
}

// This writes whole vectors, so it runs over into the next part, which has to be filled later.
simd fn Tails.fill(
  edit self,
  at: Size,
  part: Part,
  shorter: Tails,
  size: TailSize,
  plan: ProofOnly<Plan>,
) {
  proved require size >= 1, at == part.first, at <= part.end() <= plan.tails[size].size
  proved require part.makes(plan.tails[size], plan.tails[size - 1], plan.course)
  proved require shorter.begin_with(plan.tails[size - 1], size - 1, plan.course)
  proved require @begin_with(plan.tails[size][..at], size, plan.course)
  claim @begin_with(plan.tails[size][..part.end()], size, plan.course)

  Part { throw, shorter: row, passes_start, .. } = part
  is_rest = u8(Int(has(rest_throws, throw)))
  height_bit = (u64(1) << Int(throw)) & ~rest_throws
  for done in 0..row.size() by 16 {
    invariant @symbols == old @symbols and @rivals.size == old @rivals.size
    invariant every index in 0..at { @rivals.get(index) == (old @rivals).get(index) }
    invariant every index in at..at + done {
      @rivals.get(index) == shorter.rivals.get(row.first + index - at)
    }

    (from, to) = (row.first + done, at + done)
    for column, edit heights in @heights {
      bit = height_bit.le_bytes()[column]
      map_16(shorter.heights[column], from, edit heights, to, bits => bits | bit)
    }

    map_16(shorter.highest, from, edit @highest, to, highest => max(highest, throw))
    map_16(shorter.rests, from, edit @rests, to, rests => RestCount(rests + is_rest))
    @rivals[to..to + 16].copy_from(shorter.rivals[from..from + 16])
  }

  proof unfold part.makes(plan.tails[size], plan.tails[size - 1], plan.course)
  spec (tails, rests) = (plan.tails[size], row.of(plan.tails[size - 1]))
  prove every index in 0..part.end() { tails[index].size == size }
  for index in 0..row.size() {
    invariant every earlier in 0..at + index { has_word(@symbols, earlier, tails[earlier]) }

    spec before = @symbols
    put_word(
      edit @symbols,
      (at + index) * size,
      symbol_of(throw),
      shorter.symbols,
      (row.first + index) * (size - 1),
    )
    proof a_word_is_put(
      before,
      @symbols,
      at + index,
      throw,
      shorter.symbols,
      row.first + index,
      rests[index],
    )
  }

  if not passes_start { return }
  spec copied = @rivals
  for index in 0..row.size() {
    invariant @rivals.size == copied.size and every other, rival in @rivals {
      rival
        == if at <= other < at + index {
          highest_rival(plan.course, tails[other])
        } else {
          copied[other]
        }
    }

    opening =
      opening_of_word(shorter.symbols.chunk(row.first + index, size - 1), proof_only(rests[index]))
    @rivals[at + index] = max(@rivals[at + index], opening)
  }
}

// Writes the symbol, and then seven more from the other words.
inline fn put_word(edit words: [u8], at: Int, symbol: u8, others: [u8], from: Int) {
  require 0 <= from <= others.size - 8
  claim is_put(old words, words, at, symbol, others, from)

  words.store_le64(at, (others.load_le64(from) <<% 8) | u64(symbol))
}

inline fn opening_of_word(word: [u8], tail: ProofOnly<List<Throw>>) -> Opening {
  proved require word == written(tail)
  claim result == opening_number(tail)

  var throws = [Throw(0); max_tail_size]
  for beat, symbol in word {
    invariant beat <= max_tail_size
      and every earlier in 0..beat { throws[earlier] == tail[earlier] }

    throws[beat] = Throw(symbol.to_digit(36) else panic("it's a throw"))
  }

  opening_of(throws[..word.size])
}

inline fn map_16<T: Plain>(source: [T], from: Size, edit target: [T], to: Size, f: fn(T) -> T) {
  items = source[from..from + 16]
  edit results = target[to..to + 16]
  for lane in 0..16 { results[lane] = f(items[lane]) }
}
