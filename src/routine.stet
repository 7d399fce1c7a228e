// A routine plays each of its tricks for a while, with a transition into the next, and then goes
// back to the first. So it's one long pattern.
import ./pattern { Pattern }
import ./readings { reading_from }
import ./state { State, Throw, Timing, any_throw, leads }
import ./transition { Transition }

// In a show, each trick lasts at least this long, which is enough to see its shape.
const beats_per_trick = 18

pub type Rounds = Int where 1 <= it <= 100

// The beats of the routine that have one trick, or the transition into it.
pub data Stretch { trick: Text, is_transition: Bool, end: Size }

pub type Routine { pub readonly pattern: Pattern, stretches: List<Stretch> }

// transitions[i] leads out of tricks[i], and the last of them leads into the first trick. Each
// trick gets that many whole rounds, or else enough for a show.
pub fn Routine.new(
  tricks: [Pattern],
  transitions: [Transition],
  rounds: Rounds? = none,
) -> Routine {
  require are_linked(tricks, transitions)
  claim if rounds is some(count) {
    result.pattern.throws + part_of_round(tricks, transitions, 0)
      == part_of_round(tricks, transitions, 0)
        + line_before(tricks, transitions, count, tricks.size)
  }

  var throws = List<Throw>(), stretches = List<Stretch>()
  for index, trick in tricks {
    invariant if rounds is some(count) {
      throws + part_of_round(tricks, transitions, index % tricks.size)
        == part_of_round(tricks, transitions, 0) + line_before(tricks, transitions, count, index)
    }

    way_out = transitions[index]
    round = trick.round_from(way_out.leaves_at)
    throws.extend(round.last_items(part_of_round_size(tricks, transitions, index)))
    add_rounds(edit throws, round, rounds else rounds_in_a_show(trick))
    stretches.push(Stretch { trick: trick.text(), is_transition: false, end: throws.size })

    throws.extend(way_out.throws)
    next = tricks[(index + 1) % tricks.size]
    stretches.push(Stretch { trick: next.text(), is_transition: true, end: throws.size })
  }

  start = tricks[0].states()[transitions[tricks.size - 1].joins_at]
  Routine { pattern: Pattern.of_cycle(start, throws, tricks[0].timing), stretches }
}

// Whether each trick has a way in and a way out, on beats that it has.
fn are_linked(tricks: [Pattern], transitions: [Transition]) -> Bool {
  tricks.size > 0 and transitions.size == tricks.size and every index, trick in tricks {
    way_in(transitions, index).joins_at < trick.period()
      and transitions[index].leaves_at < trick.period()
  }
}

fn way_in(transitions: [Transition], index: Size) -> read Transition {
  transitions[(index - 1).floor_mod(transitions.size)]
}

fn add_rounds(edit throws: List<Throw>, round: [Throw], count: Int) {
  claim throws == old throws + repeated(round, count)

  for _ in 0..count { throws.extend(round) }
}

fn rounds_in_a_show(trick: Pattern) -> Int {
  max(beats_per_trick, 2 * Int(trick.height())).ceil_div(trick.period())
}

// A trick that reads one way where it's joined, and another where it's left, needs a part of a
// round as well. Returns how many throws that has.
fn part_of_round_size(tricks: [Pattern], transitions: [Transition], index: Size) -> Size {
  require index < tricks.size
  proved require are_linked(tricks, transitions)
  spec round = reading_from(tricks[index].throws, transitions[index].leaves_at)
  claim result < round.size
    and round[round.size - result..] == part_of_round(tricks, transitions, index)

  trick = tricks[index]
  joined = trick.round_from(way_in(transitions, index).joins_at)
  left = trick.round_from(transitions[index].leaves_at)
  fewest_throws(joined, left, trick.timing)
}

// Returns how soon the round reads as the other does. If it's a repeat, that happens several times.
fn fewest_throws(round: [Throw], other: [Throw], timing: Timing) -> Size {
  require other.size == round.size, round.size > 0
  claim result < round.size and reads_as(round, result, other, timing)
  claim every fewer in 0..result { not reads_as(round, fewer, other, timing) }

  // A trick may have 100,000 throws, and comparing each of its readings in turn could take the
  // square of that. A search of bytes takes linear time, and a throw fits in a byte.
  every_reading = (round + round[..round.size - 1]).map(throw => u8(throw))
  wanted = other.map(throw => u8(throw))
  var count = 0
  loop {
    invariant count <= round.size
    invariant every fewer in 0..count { not reads_as(round, fewer, other, timing) }

    prove every beat in count..round.size {
      (reading_from(round, beat) == other)
        == appears_at(every_reading[count..], wanted, beat - count)
    } by {
      prove every_reading[beat..beat + round.size] == reading_from(round, beat)
    }

    count += every_reading[count..].find_bytes(wanted) else panic("they're readings of one trick")
    if timing.has_whole_moves(count) { return count }
    count += 1
  }
}

// The routine's throws, beginning with the first trick's whole rounds. So if that trick has a part
// of a round, it comes last, and leads back to the beginning.
pub fn written_out(tricks: [Pattern], transitions: [Transition], rounds: Rounds) -> List<Throw> {
  require are_linked(tricks, transitions)
  claim result == line_before(tricks, transitions, rounds, tricks.size)

  // It can be juggled over and over, with no two balls landing together.
  claim any start: State { leads(any_throw, start, result, start) }

  whole = Routine.new(tricks, transitions, rounds).pattern
  first = part_of_round_size(tricks, transitions, 0)
  proof readings.a_reading_is_a_cycle(any_throw, whole.start, whole.throws, first)
  whole.round_from(first)
}

// What's written before that trick's rounds. Each earlier trick has its own, in order, as it's
// written on the left of its transition. Then come that transition and the next trick's part of a
// round.
spec fn line_before(
  tricks: [Pattern],
  transitions: [Transition],
  rounds: Int,
  index: Int,
) -> [Throw] {
  require are_linked(tricks, transitions), 0 <= index <= tricks.size

  if index == 0 { return [] }
  (trick, way_out) = (tricks[index - 1].throws, transitions[index - 1])
  line_before(tricks, transitions, rounds, index - 1)
    + repeated(trick[way_out.leaves_at..] + trick[..way_out.leaves_at], rounds)
    + way_out.throws
    + part_of_round(tricks, transitions, index % tricks.size)
}

// The fewest throws that take the trick from how it's written where it's joined, to how it's
// written where it's left.
spec fn part_of_round(tricks: [Pattern], transitions: [Transition], index: Int) -> [Throw] {
  require are_linked(tricks, transitions), 0 <= index < tricks.size

  from = transitions[if index == 0 { tricks.size - 1 } else { index - 1 }].joins_at
  trick = tricks[index]
  joined = reading_from(trick.throws, from)
  left = reading_from(trick.throws, transitions[index].leaves_at)
  joined[..first_count(joined, left, trick.timing, 0)]
}

// The first count of throws, from `least` up, after which the round reads as the other does.
spec fn first_count(round: [Throw], other: [Throw], timing: Timing, least: Int) -> Int {
  require 0 <= least <= round.size
  decreases round.size - least
  claim least <= result <= round.size
  claim result == round.size or reads_as(round, result, other, timing)
  claim every fewer in least..result { not reads_as(round, fewer, other, timing) }

  if least == round.size or reads_as(round, least, other, timing) { return least }
  first_count(round, other, timing, least + 1)
}

// After that many of the round's throws, which are whole moves, it reads as the other does.
spec fn reads_as(round: [Throw], count: Int, other: [Throw], timing: Timing) -> Bool {
  opaque

  (timing is :usual or count % 2 == 0) and reading_from(round, count) == other
}

spec fn repeated(round: [Throw], count: Int) -> [Throw] {
  if count <= 0 { [] } else { repeated(round, count - 1) + round }
}

// The routine repeats in both directions, so any beat will do.
pub fn Routine.throw_at(self, beat: Int) -> Throw {
  @pattern.throws[beat.floor_mod(@pattern.period())]
}

// The throws of the move that begins on the beat.
pub fn Routine.move_at(self, beat: Int) -> List<Throw> {
  List.filled_by(@pattern.timing.move_size, later => @throw_at(beat + later))
}

pub fn Routine.stretch_at(self, beat: Int) -> read Stretch {
  within = beat.floor_mod(@pattern.period())
  @stretches[@stretches.partition_point(stretch => stretch.end <= within)]
}
