// How the search for the best few patterns begins, in either timing.
import ./pattern { Pattern }
import ./scoring { height_reward }

// It's much quicker to ask for a high score from the outset than to work up to it. So this asks for
// the highest that's conceivable, then for a little less, and then for any, until the list is full.
// `search` returns up to `limit` of the best patterns that have the score or more.
pub inline fn from_the_top(
  highest: Int,
  limit: Int,
  search: fn(Int?) -> List<Pattern>,
) -> List<Pattern> {
  for lowest_score in [highest, highest - height_reward] {
    found = search(lowest_score)
    if found.size == limit { return found }
  }

  search(none)
}
