// The lines of find's lists, each of which has a pattern, whether it's ground, and its score.
import ./pattern { Pattern }
import ./scoring
import ./state { Timing }
import ./sync_scoring

// A pattern is padded to this many characters.
const pattern_column = 12
const pairs_column = 28

// Prints a list, and remembers whether there was anything in it.
pub type Printer { pub readonly is_empty: Bool = true }

pub fn Printer.new() -> Printer { Printer {} }

pub fn Printer.print(edit self, found: Pattern) {
  text = found.text()
  score = match found.timing {
    :usual => scoring.score(found)
    :synchronous => sync_scoring.score(found)
  }

  Console.print("{text}{line_ending(found.timing, text.size, found.is_ground(), score)}")
  @is_empty = false
}

// Prints a piece of a list that's already text.
pub fn Printer.write(edit self, piece: [u8]) {
  Stdout.write(piece)
  if not piece.is_empty() { @is_empty = false }
}

// What follows a usual pattern on its line.
pub spec fn ending_of(period: Int, is_ground: Bool, score: Int) -> [u8] {
  opaque

  claim period + result.size
    == max(period, pattern_column) + 10 + max(signed_decimal(score).size, 4)

  digits = signed_decimal(score)
  kind = if is_ground { " ground  " } else { " excited " }
  repeated_byte(' ', max(pattern_column - period, 0))
    + kind.bytes
    + repeated_byte(' ', max(4 - digits.size, 0))
    + digits
    + ['\n']
}

// Returns what follows a pattern on its line, given how many characters the pattern has.
pub fn line_ending(timing: Timing, text_size: Size, is_ground: Bool, score: Int) -> Text {
  claim if timing is :usual {
    result.bytes + ['\n'] == ending_of(text_size, is_ground, score)
  }

  column = if timing is :usual { pattern_column } else { pairs_column }
  padding = " ".repeat(max(column - text_size, 0))
  "{padding} {if is_ground { "ground " } else { "excited" }} {"{score}".pad_start(4)}"
}

// Returns the size of a usual line with its newline, without the cost of writing its ending.
pub fn line_width(period: Size, score: Int) -> Size {
  claim every is_ground: Bool { result == period + ending_of(period, is_ground, score).size }

  score_width = if -999 <= score <= 9999 { 4 } else { "{score}".size }
  max(period, pattern_column) + " excited \n".size + score_width
}
