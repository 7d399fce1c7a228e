// A routine plays each of its tricks for a while, with a transition into the next, and then goes
// back to the first. So it's one long pattern.
import ./pattern { Pattern }
import ./state { Throw }
import ./transition { Transition }

// Each trick lasts at least this long, which is enough to see its shape.
const beats_per_trick = 18

// A stretch of the routine, which is a trick or the transition into it.
pub data Part { trick: Text, is_transition: Bool, end: Size }

pub type Routine { pub readonly pattern: Pattern, parts: List<Part> }

// transitions[i] leads out of tricks[i], and the last of them leads into the first trick.
pub fn Routine.new(tricks: [Pattern], transitions: [Transition]) -> Routine {
  require tricks.size > 0, transitions.size == tricks.size

  var throws = List<Throw>(), parts = List<Part>()
  for index, trick in tricks {
    joins_at = transitions[(index - 1).floor_mod(tricks.size)].joins_at
    way_out = transitions[index]
    whole_rounds = max(beats_per_trick, 2 * Int(trick.height())).round_up(trick.period())
    beats = whole_rounds + (way_out.leaves_at - joins_at).floor_mod(trick.period())
    for beat in joins_at..joins_at + beats { throws.push(trick.throws[beat % trick.period()]) }
    parts.push(Part { trick: trick.text(), is_transition: false, end: throws.size })

    throws.extend(way_out.throws)
    next = tricks[(index + 1) % tricks.size]
    parts.push(Part { trick: next.text(), is_transition: true, end: throws.size })
  }

  start = tricks[0].states()[transitions[tricks.size - 1].joins_at]
  Routine { pattern: Pattern.of_cycle(start, throws, tricks[0].timing), parts }
}

// The routine repeats in both directions, so any beat will do.
pub fn Routine.throw_at(self, beat: Int) -> Throw {
  @pattern.throws[beat.floor_mod(@pattern.period())]
}

// The throws of the move that begins on the beat.
pub fn Routine.move_at(self, beat: Int) -> List<Throw> {
  List.filled_by(@pattern.timing.move_size, later => @throw_at(beat + later))
}

pub fn Routine.part_at(self, beat: Int) -> read Part {
  @parts[@parts.partition_point(part => part.end <= beat.floor_mod(@pattern.period()))]
}
