// Finds the few patterns that are the most worth learning. Once it has enough, it only searches
// where there may be a better one.
part proofs/ranking

import ./cycles { Patterns, Walk }
import ./pattern { Pattern }
import ./query { Period, Query }
import ./retries
import ./scoring { Tally, perfect_score, score, score_of, scores_at_least }

// Returns the best patterns, best first. Those that tie are in the order that they're found in.
pub fn best(query: Query, shortest: Period, longest: Period, limit: Int) -> List<Pattern> {
  require limit >= 1
  claim result.size <= limit and are_the_best(result, query, shortest, longest, limit, none)

  highest = highest_conceivable(query, shortest, longest)
  retries.from_the_top(highest, limit, lowest => best_from(query, shortest, longest, limit, lowest))
}

// The same, from a list that has each pattern once. Those that tie keep their order.
pub fn best_of(take all: List<Pattern>, limit: Int) -> List<Pattern> {
  require limit >= 1
  proved require every pattern: Pattern { all.count_of(pattern) <= 1 }
  claim result.size <= limit
  claim every place, pattern in result {
    (old all).has(pattern) and every earlier in 0..place {
      result[earlier] != pattern and worth(result[earlier]) >= worth(pattern)
    }
  }

  claim every other in old all {
    result.has(other)
      or result.size == limit and every pattern in result { worth(pattern) >= worth(other) }
  }

  var entries = List<Entry>()
  for done, pattern in take all {
    invariant entries.size == done
      and every place, entry in entries { entry.pattern == (old all)[place] }

    entries.push(Entry { score: score(pattern), pattern })
  }

  keep_best(edit entries, limit)
  patterns_of(entries)
}

pub spec fn is_listed(pattern: Pattern, query: Query, shortest: Int, longest: Int) -> Bool {
  pattern.timing is :usual
    and shortest <= pattern.period() <= longest
    and query.lists(pattern.start, pattern.throws)
}

spec fn worth(pattern: Pattern) -> Int { score_of(pattern.throws, pattern.balls()) }

// They're all in the query's list, each once and best first. A pattern is only left out if it's
// below the lowest score, or if the limit is reached by others that are at least as good.
spec fn are_the_best(
  found: [Pattern],
  query: Query,
  shortest: Period,
  longest: Period,
  limit: Int,
  lowest_score: Int?,
) -> Bool {
  (every place, pattern in found {
    is_listed(pattern, query, shortest, longest)
      and scores_at_least(pattern, lowest_score)
      and every earlier in 0..place {
        found[earlier] != pattern and worth(found[earlier]) >= worth(pattern)
      }
  })
    and every other: Pattern {
      if is_listed(other, query, shortest, longest)
          and scores_at_least(other, lowest_score)
          and not found.has(other) {
        found.size == limit and every pattern in found { worth(pattern) >= worth(other) }
      }
    }
}

fn highest_conceivable(query: Query, shortest: Period, longest: Period) -> Int {
  var highest = Tally {}.score(query.limits.balls, shortest)
  for period in shortest..=longest {
    if highest >= perfect_score(query.limits, period) { break }
    walk = Walk.new(query, period)
    while walk.may_score(highest + 1) { highest += 1 }
  }

  highest
}

fn best_from(
  query: Query,
  shortest: Period,
  longest: Period,
  limit: Int,
  lowest_score: Int?,
) -> List<Pattern> {
  require limit >= 1
  claim result.size <= limit and are_the_best(result, query, shortest, longest, limit, lowest_score)

  var ranking = Ranking { limit, lowest_score, lowest_wanted: lowest_score }
  for period in shortest..longest + 1 {
    invariant every entry in ranking.entries {
      is_listed(entry.pattern, query, shortest, period - 1)
    }

    invariant every other: Pattern {
      if is_listed(other, query, shortest, period - 1) { ranking.has_judged(other) }
    }

    if ranking.lowest_wanted is some(wanted) and wanted > perfect_score(query.limits, period) {
      break
    }

    var patterns = Patterns.new(query, period)
    while patterns.next(ranking.lowest_wanted) is some(found) {
      invariant every entry in ranking.entries {
        is_listed(entry.pattern, query, shortest, period)
          and not patterns.has_to_come(entry.pattern)
      }

      invariant every other: Pattern {
        scores_at_least(other, ranking.lowest_wanted) or ranking.has_judged(other)
      }

      invariant every other: Pattern {
        if is_listed(other, query, shortest, period) {
          ranking.has_judged(other) or patterns.has_to_come(other)
        } else {
          not patterns.has_to_come(other)
        }
      }

      ranking.add(found)
    }
  }

  keep_best(edit ranking.entries, limit)
  patterns_of(take ranking.entries)
}

type Entry { score: Int, pattern: Pattern }
  claim @score == worth(@pattern)

fn patterns_of(take entries: List<Entry>) -> List<Pattern> {
  claim result.size == (old entries).size
    and every place, pattern in result { pattern == (old entries)[place].pattern }

  var patterns = List<Pattern>()
  for entry in take entries { patterns.push(take entry.pattern) }
  patterns
}

// It holds no more than twice its limit at a time.
type Ranking { limit: Int, entries: List<Entry> = [], lowest_score: Int?, lowest_wanted: Int? }
  claim @limit >= 1 and are_distinct(@entries)
  claim every entry in @entries { scores_at_least(entry.pattern, @lowest_score) }
  // It only asks for more than the lowest score once it has enough patterns that are just short.
  claim @lowest_wanted == @lowest_score
    or @lowest_wanted is some(wanted)
      and wanted > (@lowest_score else wanted - 1)
      and count_from(@entries, wanted - 1) >= @limit

// It has the pattern, or a good reason not to.
spec fn Ranking.has_judged(self, pattern: Pattern) -> Bool {
  has_or_outranks(@entries, @limit, pattern) or not scores_at_least(pattern, @lowest_score)
}

fn Ranking.add(edit self, take pattern: Pattern) {
  proved require scores_at_least(pattern, @lowest_wanted),
    every entry in @entries { entry.pattern != pattern }
  claim @limit == old @limit and @lowest_score == old @lowest_score
  claim every entry in @entries { entry.pattern == old pattern or (old @entries).has(entry) }
  claim every other: Pattern {
    if other == old pattern or (old self).has_judged(other) { @has_judged(other) }
  }

  @entries.push(Entry { score: score(pattern), pattern })
  if @entries.size == @limit or @entries.size / 2 >= @limit {
    keep_best(edit @entries, @limit)
    @lowest_wanted = @entries[@limit - 1].score + 1
  }
}

fn keep_best(edit entries: List<Entry>, limit: Int) {
  proved require limit >= 1, are_distinct(entries)
  claim entries.size == min(old entries.size, limit)
    and are_distinct(entries)
    and are_best_first(entries)
  claim every entry in entries { (old entries).has(entry) }
  claim every lowest: Int {
    if count_from(old entries, lowest) >= limit {
      entries.size == limit and entries[limit - 1].score >= lowest
    }
  }

  claim every other: Pattern {
    if has_or_outranks(old entries, limit, other) {
      has_or_outranks(entries, limit, other)
        and ((any entry in entries { entry.pattern == other })
          or entries.size == limit and entries[limit - 1].score >= worth(other))
    }
  }

  entries.sort_by_int(entry => -entry.score)
  prove every lowest: Int {
    if count_from(old entries, lowest) >= limit {
      entries.size >= limit and entries[limit - 1].score >= lowest
    }
  } by {
    the_best_are_counted_first(entries, limit, lowest)
  }

  entries.truncate(limit)
  prove every lowest: Int {
    if entries.size == limit and entries[limit - 1].score >= lowest {
      count_from(entries, lowest) >= limit
    }
  }
}
