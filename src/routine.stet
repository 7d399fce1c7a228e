// A routine plays each of its tricks for a while, with a transition into the next, and then goes
// back to the first. So it's one long pattern.
import ./pattern { Pattern }
import ./state { Throw }
import ./transition { Transition }

// In a show, each trick lasts at least this long, which is enough to see its shape.
const beats_per_trick = 18

pub type Rounds = Int where 1 <= it <= 100

// A stretch of the routine, which is a trick or the transition into it.
pub data Part { trick: Text, is_transition: Bool, end: Size }

pub type Routine { pub readonly pattern: Pattern, parts: List<Part> }

// transitions[i] leads out of tricks[i], and the last of them leads into the first trick. Each
// trick gets that many whole rounds, or else enough for a show.
pub fn Routine.new(
  tricks: [Pattern],
  transitions: [Transition],
  rounds: Rounds? = none,
) -> Routine {
  require tricks.size > 0, transitions.size == tricks.size

  var throws = List<Throw>(), parts = List<Part>()
  for index, trick in tricks {
    way_out = transitions[index]
    round = trick.round_from(way_out.leaves_at)
    throws.extend(round.last_items(extra_beats(tricks, transitions, index)))
    for _ in 0..(rounds else rounds_in_a_show(trick)) { throws.extend(round) }
    parts.push(Part { trick: trick.text(), is_transition: false, end: throws.size })

    throws.extend(way_out.throws)
    next = tricks[(index + 1) % tricks.size]
    parts.push(Part { trick: next.text(), is_transition: true, end: throws.size })
  }

  start = tricks[0].states()[transitions[tricks.size - 1].joins_at]
  Routine { pattern: Pattern.of_cycle(start, throws, tricks[0].timing), parts }
}

fn rounds_in_a_show(trick: Pattern) -> Int {
  max(beats_per_trick, 2 * Int(trick.height())).ceil_div(trick.period())
}

// A trick that's joined on one beat and left on another needs this much of a round as well.
fn extra_beats(tricks: [Pattern], transitions: [Transition], index: Size) -> Size {
  way_in = transitions[(index - 1).floor_mod(tricks.size)]
  (transitions[index].leaves_at - way_in.joins_at).floor_mod(tricks[index].period())
}

// The routine's throws, beginning with the first trick's whole rounds. So if that trick has extra
// beats, they come last, and lead back to the beginning.
pub fn written_out(tricks: [Pattern], transitions: [Transition], rounds: Rounds) -> List<Throw> {
  Routine.new(tricks, transitions, rounds).pattern.round_from(extra_beats(tricks, transitions, 0))
}

// The routine repeats in both directions, so any beat will do.
pub fn Routine.throw_at(self, beat: Int) -> Throw {
  @pattern.throws[beat.floor_mod(@pattern.period())]
}

// The throws of the move that begins on the beat.
pub fn Routine.move_at(self, beat: Int) -> List<Throw> {
  List.filled_by(@pattern.timing.move_size, later => @throw_at(beat + later))
}

pub fn Routine.part_at(self, beat: Int) -> read Part {
  @parts[@parts.partition_point(part => part.end <= beat.floor_mod(@pattern.period()))]
}
