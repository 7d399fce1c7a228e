// Finds the few patterns that are the most worth learning. Once it has enough, it only searches
// where there may be a better one.
import ./cycles { Patterns, Period, Query, Walk }
import ./pattern { Pattern }
import ./scoring { Tally, height_reward, score }

// Returns the best patterns, best first. Those that tie are in the order that they're found in.
pub fn best(query: Query, shortest: Period, longest: Period, limit: Int) -> List<Pattern> {
  require limit >= 1

  // It's much quicker to ask for a high score from the outset than to work up to it.
  perfect = highest_conceivable(query, shortest, longest)
  for lowest_score in [perfect, perfect - height_reward] {
    found = best_from(query, shortest, longest, Ranking { limit, lowest_wanted: lowest_score })
    if found.size == limit { return found }
  }

  best_from(query, shortest, longest, Ranking { limit, lowest_wanted: none })
}

fn highest_conceivable(query: Query, shortest: Period, longest: Period) -> Int {
  var highest = Tally {}.score(query.limits.balls, shortest)
  for period in shortest..=longest {
    walk = Walk.new(query, period)
    while walk.may_score(highest + 1) { highest += 1 }
  }

  highest
}

fn best_from(
  query: Query,
  shortest: Period,
  longest: Period,
  take ranking: Ranking,
) -> List<Pattern> {
  for period in shortest..=longest {
    var patterns = Patterns.new(query, period)
    while patterns.next(ranking.lowest_wanted) is some(found) { ranking.add(found) }
  }

  ranking.keep_best()
  var patterns = List<Pattern>()
  for entry in take ranking.entries { patterns.push(take entry.pattern) }
  patterns
}

type Entry { score: Int, pattern: Pattern }

// It holds no more than twice its limit at a time.
type Ranking { limit: Int, entries: List<Entry> = [], lowest_wanted: Int? }

fn Ranking.add(edit self, take pattern: Pattern) {
  @entries.push(Entry { score: score(pattern), pattern })
  if @entries.size == @limit or @entries.size / 2 >= @limit {
    @keep_best()
    @lowest_wanted = @entries[@limit - 1].score + 1
  }
}

fn Ranking.keep_best(edit self) {
  @entries.sort_by_int(entry => -entry.score)
  @entries.truncate(@limit)
}
