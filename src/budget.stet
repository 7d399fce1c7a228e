// How much work the search in primes.stet may do before it gives up.
//
// That search is much the quicker for a short list of long patterns. But if it gives up, its work
// is wasted, and each period is searched in turn. So it gets only an amount that's small beside
// what that would take. These numbers are rough guesses at that. They change how long a list takes,
// and never what's in it.
import ./query { Period }

// Work is counted in throws that are tried or copied. This much takes a second or so.
const most_work = 1 << 27

// Before any throw is tried, each state needs a place in a table, and each is a start to try.
pub const work_per_state = 4

// A throw beyond the longest period counts this many times, since a search of each period has no
// need of it. So if the periods leave out much of the graph, that search soon takes over.
pub const work_beyond_the_period = 16

// The shorter periods are quick to search in turn, so an unranked list prints their patterns first,
// and doesn't keep them waiting for a search that may give up.
pub const first_slow_period = 13

// A search that goes up to this period, or beyond, gets the most work.
const period_for_most_work = 64

// Length counts against a score, so the search for the best few seldom goes further than this past
// the shortest period. That keeps it quick, so a long shortest period counts only up to a point.
const periods_past_the_shortest = 12
const longest_for_the_best = 26

// The more patterns that search has to keep, the fewer paths it can skip. With this much for each,
// a --top of about 27,000 gets as much work as the whole list.
const work_per_best_pattern = 5000

// Returns the work for the patterns of these periods, or for just the best of them.
//
// `typed_longest` is the period that was asked for, and not the last that's worth searching. If
// it's beyond that, then every prime pattern is wanted, which is the job that this search is best
// at. So knowing that the longer periods are empty shouldn't make it give up any sooner.
pub fn work_for(shortest: Period, typed_longest: Period, limit: Int?) -> Int {
  for_all = work_up_to(typed_longest)
  count = limit else return for_all
  likely_longest = min(shortest + periods_past_the_shortest, longest_for_the_best)

  // The count is cut short only so that the product can't overflow.
  min(for_all, work_up_to(likely_longest) + work_per_best_pattern * min(count, most_work))
}

// Searching each period takes steeply longer as they grow, and the fourth power is a cautious guess
// at how steeply. So half of the period gets a sixteenth of the work, and period 16 a few ms.
fn work_up_to(period: Int) -> Int {
  most_work * min(period, period_for_most_work).pow(4) / period_for_most_work.pow(4)
}
