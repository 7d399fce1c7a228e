// A routine plays each of its tricks for a while, with a transition into the next, and then goes
// back to the first. So it's one long pattern.
import ./pattern { Pattern }
import ./readings { reading_from }
import ./state { State, Throw, Timing, any_throw, leads }
import ./transition { Transition }

// In a show, each trick lasts at least this long, which is enough to see its shape.
const beats_per_trick = 18

pub type Rounds = Int where 1 <= it <= 100

// A stretch of the routine, which is a trick or the transition into it.
pub data Part { trick: Text, is_transition: Bool, end: Size }

pub type Routine { pub readonly pattern: Pattern, parts: List<Part> }

// transitions[i] leads out of tricks[i], and the last of them leads into the first trick. Each
// trick gets that many whole rounds, or else enough for a show.
pub fn Routine.new(
  tricks: [Pattern],
  transitions: [Transition],
  rounds: Rounds? = none,
) -> Routine {
  require are_linked(tricks, transitions)
  claim if rounds is some(count) {
    result.pattern.throws + lead_in(tricks, transitions, 0)
      == lead_in(tricks, transitions, 0) + line_before(tricks, transitions, count, tricks.size)
  }

  var throws = List<Throw>(), parts = List<Part>()
  for index, trick in tricks {
    invariant if rounds is some(count) {
      throws + lead_in(tricks, transitions, index % tricks.size)
        == lead_in(tricks, transitions, 0) + line_before(tricks, transitions, count, index)
    }

    way_out = transitions[index]
    round = trick.round_from(way_out.leaves_at)
    throws.extend(round.last_items(extra_beats(tricks, transitions, index)))
    add_rounds(edit throws, round, rounds else rounds_in_a_show(trick))
    parts.push(Part { trick: trick.text(), is_transition: false, end: throws.size })

    throws.extend(way_out.throws)
    next = tricks[(index + 1) % tricks.size]
    parts.push(Part { trick: next.text(), is_transition: true, end: throws.size })
  }

  start = tricks[0].states()[transitions[tricks.size - 1].joins_at]
  Routine { pattern: Pattern.of_cycle(start, throws, tricks[0].timing), parts }
}

// Whether each trick has a way in and a way out, on beats that it has.
fn are_linked(tricks: [Pattern], transitions: [Transition]) -> Bool {
  tricks.size > 0 and transitions.size == tricks.size and every index, trick in tricks {
    way_in(transitions, index).joins_at < trick.period()
      and transitions[index].leaves_at < trick.period()
  }
}

fn way_in(transitions: [Transition], index: Size) -> read Transition {
  transitions[(index - 1).floor_mod(transitions.size)]
}

fn add_rounds(edit throws: List<Throw>, round: [Throw], count: Int) {
  claim throws == old throws + repeated(round, count)

  for _ in 0..count { throws.extend(round) }
}

fn rounds_in_a_show(trick: Pattern) -> Int {
  max(beats_per_trick, 2 * Int(trick.height())).ceil_div(trick.period())
}

// A trick that's joined on one beat and left on another needs this much of a round as well.
fn extra_beats(tricks: [Pattern], transitions: [Transition], index: Size) -> Size {
  (transitions[index].leaves_at - way_in(transitions, index).joins_at).floor_mod(
    tricks[index].period()
  )
}

// The routine's throws, beginning with the first trick's whole rounds. So if that trick has extra
// beats, they come last, and lead back to the beginning.
pub fn written_out(tricks: [Pattern], transitions: [Transition], rounds: Rounds) -> List<Throw> {
  require are_linked(tricks, transitions)
  claim result == line_before(tricks, transitions, rounds, tricks.size)

  // It can be juggled over and over, with no two balls landing together.
  claim any start: State { leads(any_throw, start, result, start) }

  whole = Routine.new(tricks, transitions, rounds).pattern
  first = extra_beats(tricks, transitions, 0)
  proof readings.a_reading_is_a_cycle(any_throw, whole.start, whole.throws, first)
  whole.round_from(first)
}

// What's written before that trick's rounds. Each earlier trick has its own, in order, as it's
// written on the left of its transition. Then come that transition and the next trick's lead-in.
spec fn line_before(
  tricks: [Pattern],
  transitions: [Transition],
  rounds: Int,
  index: Int,
) -> [Throw] {
  require are_linked(tricks, transitions), 0 <= index <= tricks.size

  if index == 0 { return [] }
  (trick, way_out) = (tricks[index - 1].throws, transitions[index - 1])
  line_before(tricks, transitions, rounds, index - 1)
    + repeated(trick[way_out.leaves_at..] + trick[..way_out.leaves_at], rounds)
    + way_out.throws
    + lead_in(tricks, transitions, index % tricks.size)
}

// The fewest throws that take the trick from how it's written where it's joined, to how it's
// written where it's left.
spec fn lead_in(tricks: [Pattern], transitions: [Transition], index: Int) -> [Throw] {
  require are_linked(tricks, transitions), 0 <= index < tricks.size

  from = transitions[if index == 0 { tricks.size - 1 } else { index - 1 }].joins_at
  trick = tricks[index]
  joined = reading_from(trick.throws, from)
  left = reading_from(trick.throws, transitions[index].leaves_at)
  count = range_list(0, joined.size).find_where(beat => reads_as(joined, beat, left, trick.timing))
  joined[..count else 0]
}

// After that many of the round's throws, which are whole moves, it reads as the other does.
spec fn reads_as(round: [Throw], count: Int, other: [Throw], timing: Timing) -> Bool {
  (timing is :usual or count % 2 == 0) and reading_from(round, count) == other
}

spec fn repeated(round: [Throw], count: Int) -> [Throw] {
  if count <= 0 { [] } else { repeated(round, count - 1) + round }
}

// The routine repeats in both directions, so any beat will do.
pub fn Routine.throw_at(self, beat: Int) -> Throw {
  @pattern.throws[beat.floor_mod(@pattern.period())]
}

// The throws of the move that begins on the beat.
pub fn Routine.move_at(self, beat: Int) -> List<Throw> {
  List.filled_by(@pattern.timing.move_size, later => @throw_at(beat + later))
}

pub fn Routine.part_at(self, beat: Int) -> read Part {
  @parts[@parts.partition_point(part => part.end <= beat.floor_mod(@pattern.period()))]
}
