// Finds the few patterns that are the most worth learning. Once it has enough, it only searches
// where there may be a better one.
import ./cycles { Period, Query, Walk }
import ./pattern { Pattern }
import ./scoring { score }

// Returns the best patterns, best first. Those that tie are in the order that they're found in.
pub fn best(query: Query, shortest: Period, longest: Period, limit: Int) -> List<Pattern> {
  require limit >= 1

  var ranking = Ranking { limit }
  for period in shortest..=longest {
    var walk = Walk.new(query, period)
    cycles.each_start(query.limits, period, start => {
      walk.begin(start)
      while walk.next_path(period, ranking.lowest_wanted) {
        ranking.add(Pattern.of_cycle(start, walk.throws))
      }

      walk.may_score(ranking.lowest_wanted)
    })
  }

  ranking.keep_best()
  var patterns = List<Pattern>()
  for entry in take ranking.entries { patterns.push(take entry.pattern) }
  patterns
}

type Entry { score: Int, pattern: Pattern }

// It holds no more than twice its limit at a time.
type Ranking { limit: Int, entries: List<Entry> = [], lowest_wanted: Int? = none }

fn Ranking.add(edit self, take pattern: Pattern) {
  @entries.push(Entry { score: score(pattern), pattern })
  if @entries.size / 2 >= @limit {
    @keep_best()
    @lowest_wanted = @entries[@limit - 1].score + 1
  }
}

fn Ranking.keep_best(edit self) {
  @entries.sort_by_int(entry => -entry.score)
  @entries.truncate(@limit)
}
