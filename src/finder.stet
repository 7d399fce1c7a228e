// Chooses the search for each of find's three kinds of list.
//
// With --prime, each of them first tries to find every period at once, as primes.stet does. If that
// gives up, or without --prime, it uses the search for its kind of list and its timing.
import ./budget { first_slow_period }
import ./cycles
import ./listing { Listing, Sizes }
import ./pattern { Pattern }
import ./periods
import ./primes
import ./printing { Printer }
import ./query { Period, Query }
import ./ranking
import ./sync_cycles
import ./sync_ranking

// `longest` is the last period that's worth searching, which may be less than the one that was
// typed, or even than the shortest.
pub type Finder { query: Query, shortest: Period, longest: Period, typed_longest: Period }

pub fn Finder.new(query: Query, shortest: Period, typed_longest: Period) -> Finder {
  Finder { query, shortest, longest: periods.last_period(query, typed_longest), typed_longest }
}

// Prints every pattern, with the best first.
pub fn Finder.print_ranked(self, edit printer: Printer) {
  if @primes_at_once(@shortest) is some(all) {
    for found in @best_of(all, Int.max_value()) { printer.print(found) }
    return
  }

  match @query.limits.timing {
    :usual => Listing.new(@query, @shortest, @longest, Sizes {}).write(text => printer.write(text))
    :synchronous =>
      sync_ranking.each_ranked(@query, @shortest, @longest, found => printer.print(found))
  }
}

// Returns the first patterns of the ranked list.
pub fn Finder.best(self, limit: Int) -> List<Pattern> {
  if @primes_at_once(@shortest, limit) is some(all) { return @best_of(all, limit) }

  match @query.limits.timing {
    :usual => ranking.best(@query, @shortest, @longest, limit)
    :synchronous => sync_ranking.best(@query, @shortest, @longest, limit)
  }
}

// Calls visit with every pattern, with the shorter first.
pub fn Finder.each_unranked(self, visit: fn(Pattern)) {
  for period in @shortest..=@longest {
    if period == max(@shortest, first_slow_period) and @primes_at_once(period) is some(rest) {
      for found in rest { visit(found) }
      return
    }

    match @query.limits.timing {
      :usual => cycles.each_pattern(@query, period, visit)
      :synchronous => sync_cycles.each_pattern(@query, period, visit)
    }
  }
}

// Returns all of the patterns from that period on, or none if they aren't asked to be prime, or if
// there are too many. The limit says how many will be kept, and so how hard it's worth trying.
fn Finder.primes_at_once(self, first: Period, limit: Int? = none) -> List<Pattern>? {
  claim if result is some(all) and @query.limits.timing is :usual {
    every pattern: Pattern { all.count_of(pattern) <= 1 }
  }

  if not @query.only_prime { return none }
  primes.all(@query, first, @longest, budget.work_for(first, @typed_longest, limit))
}

fn Finder.best_of(self, take all: List<Pattern>, limit: Int) -> List<Pattern> {
  proved require if @query.limits.timing is :usual {
    every pattern: Pattern { all.count_of(pattern) <= 1 }
  }

  match @query.limits.timing {
    :usual => ranking.best_of(all, limit)
    :synchronous => sync_ranking.best_of(all, limit)
  }
}
