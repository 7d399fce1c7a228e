// Decides which patterns are the most worth learning.
import ./pattern { Pattern }

// A good trick has many different heights for its length, keeps the hands busy, and doesn't need
// the ceiling.
pub fn score(pattern: Pattern) -> Int {
  var heights: u64 = 0, rests = 0
  for throw in pattern.throws {
    // A 0 is an empty hand, and a 2 is just held.
    if throw is 0 | 2 { rests += 1 } else { heights |= u64(1) << Int(throw) }
  }

  extra_height = Int(pattern.height()) - pattern.balls()
  10 * heights.count_ones() - 4 * pattern.period() - 6 * rests - 2 * extra_height
}

type Entry { score: Int, pattern: Pattern }

// Collects the best patterns. With a limit, it holds no more than twice that many at a time.
pub type Ranking { limit: Int?, entries: List<Entry> = [] }

pub fn Ranking.new(limit: Int?) -> Ranking { Ranking { limit } }

pub fn Ranking.add(edit self, take pattern: Pattern) {
  @entries.push(Entry { score: score(pattern), pattern })
  if @limit is some(limit) and @entries.size / 2 >= limit { @keep_best() }
}

// Returns the patterns, best first. Those that tie stay in the order that they were added in.
pub fn Ranking.best(take self) -> List<Pattern> {
  @keep_best()
  var patterns = List<Pattern>()
  for entry in take @entries { patterns.push(take entry.pattern) }
  patterns
}

fn Ranking.keep_best(edit self) {
  @entries.sort_by_int(entry => -entry.score)
  if @limit is some(limit) { @entries.truncate(limit) }
}
