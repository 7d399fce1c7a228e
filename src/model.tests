// A slow and plain model of juggling for the tests, which knows nothing of states or bits.

// Calls visit with every sequence of that many throws from the choices.
pub fn each_sequence(size: Int, choices: [Int], visit: fn([Int])) {
  for number in 0..choices.size.pow(size) {
    visit(List.filled_by(size, place => choices[number / choices.size.pow(place) % choices.size]))
  }
}

pub fn up_to(height: Int) -> List<Int> { List.filled_by(height + 1, throw => throw) }

pub fn written(throws: [Int]) -> Text { throws.map(throw => u64(throw).to_radix(36)).join("") }

pub fn read(text: Str) -> List<Int> {
  text.bytes.map(symbol => Int(symbol.to_digit(36) else panic("not a throw")))
}

// Repeats the throws for at least that many beats, in whole rounds.
pub fn repeated(throws: [Int], beats: Int) -> List<Int> {
  var all = List<Int>()
  while all.size < beats { all.extend(throws) }
  all
}

// Plays the throws, and checks that one ball lands for each throw, and none for a 0. That isn't
// asked of the first `height` beats, whose balls may have been thrown before the start.
pub fn can_be_played(throws: [Int], height: Int) -> Bool {
  var landing = List.filled(throws.size + height + 1, 0)
  for beat, throw in throws {
    if throw > 0 { landing[beat + throw] += 1 }
    if beat >= height and landing[beat] != Int(throw > 0) { return false }
  }

  true
}

pub fn is_pattern(throws: [Int]) -> Bool {
  height = throws.max() else return false
  can_be_played(repeated(throws, height + throws.size), height)
}

test "the model knows a pattern when it sees one" {
  expect is_pattern(read(each("0", "3", "531", "501", "db97531", "z0000")))
  expect not is_pattern(read(each("", "43", "513", "10", "21")))
}

pub fn rotations(throws: [Int]) -> List<List<Int>> {
  List.filled_by(throws.size, beat => throws[beat..] + throws[..beat])
}

// A name for a pattern that's the same whichever beat it starts on.
pub fn name(throws: [Int]) -> Text {
  rotations(throws).map(rotation => written(rotation)).max() else panic("no throws")
}

// A pattern is prime unless some of its throws in a row are a shorter pattern with the same balls
// in the air, which could be played any number of times at that point.
pub fn is_prime(throws: [Int]) -> Bool {
  for rotation in rotations(throws) {
    for cut in 1..throws.size {
      height = rotation.max() else panic("no throws")
      lead = repeated(rotation, 2 * height + 1)
      if can_be_played(lead + repeated(rotation[..cut], 2 * height + 1) + lead, height) {
        return false
      }
    }
  }

  true
}

// Tries every sequence, and returns the sorted names of the patterns that don't repeat themselves.
pub fn patterns(balls: Int, period: Int, choices: [Int]) -> List<Text> {
  var names = Set<Text>()
  each_sequence(period, choices, throws => {
    if throws.sum() == balls * period
        and is_pattern(throws)
        and Set.of(rotations(throws)).size == period {
      names.add(name(throws))
    }
  })

  names.keys().sorted()
}

// Whether one can juggle the first pattern, then the throws, and then the second pattern.
pub fn joins(from: [Int], throws: [Int], to: [Int], height: Int) -> Bool {
  can_be_played(repeated(from, height) + throws + repeated(to, height), height)
}

// Tries every sequence between every two beats of the patterns, and returns the shortest's length.
pub fn transition_size(from: [Int], to: [Int], choices: [Int], height: Int, longest: Int) -> Int? {
  for size in 0..=longest {
    var is_found = false
    for before in rotations(from) {
      for after in rotations(to) {
        each_sequence(size, choices, throws => {
          is_found = is_found or joins(before, throws, after, height)
        })
      }
    }

    if is_found { return size }
  }

  none
}
