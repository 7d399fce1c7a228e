// Puts synchronous patterns in order: the best first, then the shorter, and then the greater.
import ./cycles { Period, Query }
import ./pattern { Pattern }
import ./state { Throw }
import ./sync_cycles
import ./sync_scoring { score }

// Calls visit with every pattern, in order.
pub fn each_ranked(query: Query, shortest: Period, longest: Period, visit: fn(Pattern)) {
  var ranking = Ranking {}
  for period in shortest..=longest {
    sync_cycles.each_pattern(query, period, found => ranking.add(found))
  }

  ranking.each_pattern(visit)
}

// The patterns that have one score and period, end to end, so that each takes a byte for a throw.
type Group { score: Int, period: Period, throws: List<Throw> = [] }

fn Group.place(self) -> (Int, Int) { (-@score, @period) }

// The groups are in order. The search finds the greater of two patterns first, so a group's own
// patterns never need sorting.
type Ranking { groups: List<Group> = [] }

fn Ranking.add(edit self, found: Pattern) {
  group = Group { score: score(found), period: found.period() }
  index = @groups.partition_point(other => other.place() < group.place())
  if @groups.get(index)?.place() != group.place() { @groups.insert(index, group) }
  @groups[index].throws.extend(found.throws)
}

fn Ranking.each_pattern(self, visit: fn(Pattern)) {
  for group in @groups {
    for throws in group.throws.chunks(group.period) {
      visit(Pattern.of_cycle(pattern.state_after_many_rounds(throws), throws, :synchronous))
    }
  }
}
