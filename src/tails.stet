// The ways to finish a pattern. Many patterns are in the same state a few beats before their end,
// and they can all share one row of tails, which are the last throws from there back to the start.
import ./pattern { symbol_of }
import ./scoring { rest_throws }
import ./state { Limits, State, Throw, each_throw, has }

pub const max_tail_size = 6

pub type TailSize = Int where 0 <= it <= max_tail_size

// A range of the tails that have one size. Within a row, higher throws come first.
pub data Row { first: Size, end: Size }

pub inline fn Row.size(self) -> Int { @end - @first }

// Stands for the first five throws of a reading, and compares as they would in a dictionary.
pub type Opening = u32

const opening_size = 5
const bits_per_throw = 6

pub inline fn opening_of(throws: [u8]) -> Opening {
  var opening: Opening = 0
  for beat in 0..opening_size {
    // A reading that's cut short comes after all of those that begin with it.
    opening = (opening << bits_per_throw) | u32(throws.get(beat) else 63)
  }

  opening
}

// Some tails that are made by putting a throw before each of a shorter row.
type Part { throw: Throw, shorter: Row, passes_start: Bool }

// The rows that have been asked for. They're only counted here, so that Tails can be made in one
// go.
pub type Plan {
  limits: Limits,
  start: State,
  rows: Map<u64, Row> = Map(),                                   // by state and size
  parts: List<List<Part>> = List.filled(max_tail_size + 1, []),  // by size
  counts: [Size; max_tail_size + 1] = [0; max_tail_size + 1],
}

pub fn Plan.new(limits: Limits, start: State) -> Plan { Plan { limits, start } }

// Returns every way from the state to the start in that many throws, by no state below the start.
pub inline fn Plan.row(edit self, state: State, size: TailSize) -> Row {
  if size == 0 { return Row { first: 0, end: Int(state == @start) } }
  if state.landings < @start.landings { return Row { first: 0, end: 0 } }
  key = state.landings * 8 + u64(size)
  if @rows.get(key) is some(known) { return known }

  row = @new_row(state, size)
  @rows[key] = row
  row
}

fn Plan.new_row(edit self, state: State, size: TailSize) -> Row {
  first = @counts[size]
  var choices = state.throws_toward(@start, size) & @limits.allowed()
  while choices != 0 {
    throw = Throw(choices.bit_width() - 1)
    choices ^= u64(1) << Int(throw)
    next = state.after(throw)
    shorter = @row(next, size - 1)
    if shorter.size() == 0 { continue }

    @parts[size].push(Part { throw, shorter, passes_start: size > 1 and next == @start })
    @counts[size] += shorter.size()
  }

  Row { first, end: @counts[size] }
}

// Returns the part of the state's row that comes before `bound` in a dictionary.
pub fn Plan.row_below(edit self, state: State, bound: [Throw]) -> Row {
  row = @row(state, bound.size)
  var first = row.first, current = state
  for beat, limit in bound {
    beats_left = bound.size - beat
    choices = current.throws_toward(@start, beats_left) & @limits.allowed()
    each_throw(choices & ~((u64(2) << Int(limit)) - 1), throw => {
      first += @row(current.after(throw), beats_left - 1).size()
    })

    if not has(choices, limit) { return Row { first, end: row.end } }
    current = current.after(limit)
    if current.landings < @start.landings { return Row { first, end: row.end } }
  }

  Row { first: first + 1, end: row.end }  // The bound is itself a tail.
}

// Vector code reads this many tails at a time, so each column has that many spare items.
pub const lanes = 64

pub type RestCount = u8 where it <= max_tail_size

// All of the planned tails of one size, with a column for each thing that a score needs to know.
pub type Tails {
  pub readonly symbols: List<u8>,        // each tail in notation, and 8 spare bytes
  pub readonly heights: List<List<u8>>,  // a bit for each throw that isn't a rest, 8 to a column
  pub readonly highest: List<Throw>,
  pub readonly rests: List<RestCount>,
  // Of the readings that begin at the start inside the tail, the highest, or 0 if there are none.
  pub readonly rivals: List<Opening>,
}

pub fn Plan.into_tails(take self, tail_size: TailSize) -> Tails {
  var tails = Tails.blank(1, 0, @limits.height)
  for size in 1..=tail_size {
    var longer = Tails.blank(@counts[size], size, @limits.height), at = 0
    for part in @parts[size] {
      longer.fill(at, part, tails, size)
      at += part.shorter.size()
    }

    tails = longer
  }

  tails
}

pub fn Tails.into_symbols(take self) -> List<u8> { take @symbols }

fn Tails.blank(count: Size, size: TailSize, height: Throw) -> Tails {
  Tails {
    symbols: List.filled(count * size + 8, 0),
    heights: List.filled_by(height / 8 + 1, _ => List.filled(count + lanes, u8(0))),
    highest: List.filled(count + lanes, 0),
    rests: List.filled(count + lanes, 0),
    rivals: List.filled(count + lanes, 0),
  }
}

// This writes whole vectors, so it runs over into the next part, which has to be filled later.
simd fn Tails.fill(edit self, at: Size, part: Part, shorter: Tails, size: TailSize) {
  Part { throw, shorter: row, passes_start } = part
  is_rest = u8(Int(has(rest_throws, throw)))
  height_bit = (u64(1) << Int(throw)) & ~rest_throws
  for done in 0..row.size() by 16 {
    (from, to) = (row.first + done, at + done)
    for column, edit heights in @heights {
      bit = height_bit.le_bytes()[column]
      map_16(shorter.heights[column], from, edit heights, to, bits => bits | bit)
    }

    map_16(shorter.highest, from, edit @highest, to, highest => max(highest, throw))
    map_16(shorter.rests, from, edit @rests, to, rests => RestCount(rests + is_rest))
    @rivals[to..to + 16].copy_from(shorter.rivals[from..from + 16])
  }

  symbol = u64(symbol_of(throw))
  for index in 0..row.size() {
    rest = shorter.symbols.load_le64((row.first + index) * (size - 1))
    @symbols.store_le64((at + index) * size, (rest <<% 8) | symbol)
  }

  if passes_start {
    for index in 0..row.size() {
      var throws = [u8(0); max_tail_size]
      for beat, symbol_at in shorter.symbols.chunk(row.first + index, size - 1) {
        throws[beat] = u8(symbol_at.to_digit(36) else panic("it's a throw"))
      }

      @rivals[at + index] = max(@rivals[at + index], opening_of(throws[..size - 1]))
    }
  }
}

inline fn map_16<T: Plain>(source: [T], from: Size, edit target: [T], to: Size, f: fn(T) -> T) {
  items = source[from..from + 16]
  edit results = target[to..to + 16]
  for lane in 0..16 { results[lane] = f(items[lane]) }
}
