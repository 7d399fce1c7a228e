// Puts synchronous patterns in order: the best first, then the shorter, and then the greater.
import ./pattern { Pattern }
import ./query { Period, Query }
import ./retries
import ./state { Throw }
import ./sync_cycles { Walk }
import ./sync_scoring { Tally, Target, score }

// Calls visit with every pattern, in order.
pub fn each_ranked(query: Query, shortest: Period, longest: Period, visit: fn(Pattern)) {
  var ranking = Ranking {}
  for period in shortest..=longest {
    sync_cycles.each_pattern(query, period, found => ranking.add(found))
  }

  ranking.each_pattern(visit)
}

// Returns the first patterns in that order. Once it has enough, it only searches where there may be
// a better one.
pub fn best(query: Query, shortest: Period, longest: Period, limit: Int) -> List<Pattern> {
  require limit >= 1

  highest = highest_conceivable(query, shortest, longest) else return []
  retries.from_the_top(highest, limit, lowest => best_from(query, shortest, longest, limit, lowest))
}

// The same, from a list that has the shorter patterns first, and then the greater.
pub fn best_of(take all: List<Pattern>, limit: Int) -> List<Pattern> {
  require limit >= 1

  all.sort_by_int(found => -score(found))
  all.truncate(min(limit, all.size))
  all
}

// Returns none if the throws can't add up in any of the periods.
fn highest_conceivable(query: Query, shortest: Period, longest: Period) -> Int? {
  var highest: Int? = none
  for period in shortest.round_up(2)..=longest by 2 {
    target = Target.new(query.limits, period)
    lowest = if highest is some(known) { known + 1 } else { target.worst_score() }
    if lowest > target.perfect_score() { break }
    if not Tally {}.may_meet(target, period, lowest) { continue }
    var reached = target.perfect_score()
    while not Tally {}.may_meet(target, period, reached) { reached -= 1 }
    highest = reached
  }

  highest
}

fn best_from(
  query: Query,
  shortest: Period,
  longest: Period,
  limit: Int,
  lowest_score: Int?,
) -> List<Pattern> {
  var ranking = Ranking {}, wanted = lowest_score
  for period in shortest..=longest {
    if wanted is some(lowest) and lowest > Target.new(query.limits, period).perfect_score() {
      break
    }

    var walk = Walk.new(query, period)
    while walk.next(wanted) is some(found) {
      ranking.add(found)
      if ranking.size > limit { ranking.drop_last() }

      // A pattern that ties with the last one would come after it.
      if ranking.size == limit { wanted = ranking.groups[ranking.groups.size - 1].score + 1 }
    }
  }

  var patterns = List<Pattern>()
  ranking.each_pattern(found => patterns.push(found))
  patterns
}

// The patterns that have one score and period, end to end, so that each takes a byte for a throw.
type Group { score: Int, period: Period, throws: List<Throw> = [] }

fn Group.place(self) -> (Int, Int) { (-@score, @period) }

// The groups are in order. The search finds the greater of two patterns first, so a group's own
// patterns never need sorting.
type Ranking { groups: List<Group> = [], size: Size = 0 }

fn Ranking.add(edit self, found: Pattern) {
  group = Group { score: score(found), period: found.period() }
  index = @groups.partition_point(other => other.place() < group.place())
  if @groups.get(index)?.place() != group.place() { @groups.insert(index, group) }
  @groups[index].throws.extend(found.throws)
  @size += 1
}

fn Ranking.drop_last(edit self) {
  edit last = @groups[@groups.size - 1]
  last.throws.truncate(last.throws.size - last.period)
  if last.throws.is_empty() { _ = @groups.pop() }
  @size -= 1
}

fn Ranking.each_pattern(self, visit: fn(Pattern)) {
  for group in @groups {
    for throws in group.throws.chunks(group.period) {
      visit(Pattern.of_cycle(pattern.state_after_many_rounds(throws), throws, :synchronous))
    }
  }
}
