// Lemmas about sequences of throws, and where they lead.
import ../state { State, Throw, ThrowSet, has, leads, played }

pub proof fn later_throws_are_ignored(start: State, these: [Throw], those: [Throw], beats: Int) {
  require 0 <= beats <= these.size, beats <= those.size
  require every beat in 0..beats { these[beat] == those[beat] }
  claim played(start, these, beats) == played(start, those, beats)

  if beats > 0 { later_throws_are_ignored(start, these, those, beats - 1) }
}

pub proof fn no_throws(allowed: ThrowSet, start: State, end: State) {
  claim leads(allowed, start, [], end) == (start == end)
}

pub proof fn add_last(allowed: ThrowSet, start: State, throws: [Throw], end: State, last: Throw) {
  require leads(allowed, start, throws, end), has(allowed, last), end.can_throw(last)
  claim leads(allowed, start, throws + [last], end.after(last))

  later_throws_are_ignored(start, throws, throws + [last], throws.size)
}
