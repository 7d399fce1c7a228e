// A slow and plain model of synchronous juggling for the tests. It follows balls from hand to hand,
// and knows nothing of how the program keeps a pair as two usual throws.
import ./model

// A throw is its height, and whether it crosses. In a list of them, the left hand's come first in
// each pair.
pub type Toss = (Int, Bool)

// Every throw up to the height, from the least to the greatest.
pub fn up_to(height: Int) -> List<Toss> {
  var all: List<Toss> = [(0, false)]
  for even in 2..=height by 2 { all.extend([(even, false), (even, true)]) }
  all
}

pub fn each_sequence(size: Int, choices: [Toss], visit: fn([Toss])) {
  model.each_sequence(size, model.up_to(choices.size - 1), picks => {
    visit(picks.map(pick => choices[pick]))
  })
}

pub fn symbols(toss: Toss) -> Text {
  model.written([toss.0]) + if toss.1 { "x" } else { "" }
}

pub fn written(tosses: [Toss]) -> Text {
  tosses.chunks(2).map(pair => "({symbols(pair[0])},{symbols(pair[1])})").join("")
}

pub fn read(text: Str) -> List<Toss> {
  words = text.replace("(", " ").replace(",", " ").replace(")", " ")
  words.words().map(word => (model.read(word[..1])[0], word.size == 2))
}

// The beat and the hand on which a throw lands, given its place in the list.
fn landing(place: Int, toss: Toss) -> (Int, Int) {
  hand = place % 2
  (place - hand + toss.0, if toss.1 { 1 - hand } else { hand })
}

fn repeated(tosses: [Toss], beats: Int) -> List<Toss> {
  var all = List<Toss>()
  while all.size < beats { all.extend(tosses) }
  all
}

pub fn height(tosses: [Toss]) -> Int { tosses.map(toss => toss.0).max() else panic("no throws") }

// Plays the throws, and checks that a hand catches one ball for each throw, and none for a 0. That
// isn't asked of the first `highest` beats, whose balls may have been thrown before the start.
fn can_be_played(tosses: [Toss], highest: Int) -> Bool {
  var caught = List.filled(tosses.size + highest + 1, [0, 0])
  for place, toss in tosses {
    (beat, hand) = landing(place, toss)
    if toss.0 > 0 { caught[beat][hand] += 1 }
    now = place - place % 2
    if now >= highest and caught[now][place % 2] != Int(toss.0 > 0) { return false }
  }

  true
}

pub fn is_pattern(tosses: [Toss]) -> Bool {
  can_be_played(repeated(tosses, height(tosses) + tosses.size), height(tosses))
}

test "the model knows a synchronous pattern when it sees one" {
  expect is_pattern(read(each("(0,0)", "(4,4)", "(4x,2x)", "(4,2x)(2x,4)", "(6x,4)(4,6x)")))
  expect not is_pattern(read(each("(4,4x)", "(4,2x)", "(2x,0)", "(4,4)(2,2)")))
}

// The pattern from each of its pairs.
pub fn rotations(tosses: [Toss]) -> List<List<Toss>> {
  List.filled_by(tosses.size / 2, pair => tosses[2 * pair..] + tosses[..2 * pair])
}

// The beats and hands on which balls will land before the first pair, with the last landing first.
fn state(tosses: [Toss]) -> List<(Int, Int)> {
  played = repeated(tosses, height(tosses))
  var landings = List<(Int, Int)>()
  for place, toss in played {
    (beat, hand) = landing(place, toss)
    if beat >= played.size { landings.push((beat - played.size, hand)) }
  }

  landings.sorted().reversed()
}

fn beats(tosses: [Toss]) -> List<Int> { state(tosses).map(landing => landing.0) }

pub fn balls(tosses: [Toss]) -> Int { state(tosses).size }

pub fn is_ground(tosses: [Toss]) -> Bool {
  soonest = List.filled_by(balls(tosses), ball => ball / 2 * 2).reversed()
  rotations(tosses).any(rotation => beats(rotation) == soonest)
}

// Whether one can juggle the first pattern, then the throws, and then the second pattern.
pub fn joins(from: [Toss], tosses: [Toss], to: [Toss]) -> Bool {
  highest = height(from + tosses + to)
  can_be_played(repeated(from, highest) + tosses + repeated(to, highest), highest)
}

// Tries every sequence between every two pairs of the patterns, and returns the shortest's length.
pub fn transition_size(from: [Toss], to: [Toss], choices: [Toss], longest: Int) -> Int? {
  for size in 0..=longest by 2 {
    var is_found = false
    for before in rotations(from) {
      for after in rotations(to) {
        each_sequence(size, choices, tosses => {
          is_found = is_found or joins(before, tosses, after)
        })
      }
    }

    if is_found { return size }
  }

  none
}

// Tries every sequence, and returns those that can be juggled, from every pair and in either hand.
pub fn readings(count: Int, period: Int, choices: [Toss]) -> List<List<Toss>> {
  var all = List<List<Toss>>()
  each_sequence(period, choices, tosses => {
    if tosses.sum(toss => toss.0) == count * period and is_pattern(tosses) { all.push(tosses) }
  })

  all
}

// The throw's bit in a set of avoided throws.
pub fn bit(toss: Toss) -> u64 { u64(1) << (toss.0 + Int(toss.1)) }

fn mirror_image(tosses: [Toss]) -> List<Toss> {
  tosses.chunks(2).list().flat_map(pair => [pair[1], pair[0]])
}

pub fn all_readings(tosses: [Toss]) -> List<List<Toss>> {
  rotations(tosses) + rotations(mirror_image(tosses))
}

// Of the starting pairs in both mirror images, the greatest of those whose state is lowest.
pub fn listed_reading(tosses: [Toss]) -> List<Toss> {
  all = all_readings(tosses)
  lowest = all.map(reading => beats(reading)).min() else panic("no throws")
  all.filter(reading => beats(reading) == lowest).max() else panic("one is the lowest")
}

pub fn is_repeat(tosses: [Toss]) -> Bool { Set.of(rotations(tosses)).size < tosses.size / 2 }

pub fn is_prime(tosses: [Toss]) -> Bool {
  Set.of(rotations(tosses).map(rotation => state(rotation))).size == tosses.size / 2
}

// The tricks of that period, each once, from the greatest down.
pub fn tricks(count: Int, period: Int, choices: [Toss], only_prime: Bool) -> List<List<Toss>> {
  if period % 2 == 1 { return [] }
  wanted = readings(count, period, choices)
    .filter(tosses => not is_repeat(tosses) and (is_prime(tosses) or not only_prime))
  Set.of(wanted.map(tosses => listed_reading(tosses))).keys().sorted().reversed()
}

pub fn score(tosses: [Toss]) -> Int { score_with(tosses, balls(tosses)) }

pub fn score_with(tosses: [Toss], count: Int) -> Int {
  busy = tosses.filter(toss => toss != (0, false) and toss != (2, false))
  rests = tosses.size - busy.size
  10 * Set.of(busy).size - 4 * tosses.size - 6 * rests - 2 * (height(tosses) - count)
}

pub fn line(tosses: [Toss]) -> Text {
  kind = if is_ground(tosses) { "ground" } else { "excited" }
  "{written(tosses).pad_end(28)} {kind.pad_end(7)} {"{score(tosses)}".pad_start(4)}"
}
