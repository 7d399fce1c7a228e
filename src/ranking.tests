import ./cycles { Query }
import ./state { Limits }

fn ranked(patterns: [Pattern], limit: Int?) -> List<Text> {
  var ranking = Ranking.new(limit)
  for pattern in patterns { ranking.add(pattern) }
  ranking.best().map(pattern => pattern.text())
}

test "variety beats repetition, and rests come last" {
  patterns = ["522", "3", "441", "531"].map(text => Pattern.parse(text))
  expect patterns.map(pattern => score(pattern)) == [-18, 6, 6, 14]
  expect ranked(patterns, none) == ["531", "3", "441", "522"]
}

test "ranking loses nothing, and a limit gives the start of the full list" (limit: u8) {
  var patterns = List<Pattern>()
  cycles.each_pattern(
    Query { limits: Limits { balls: 3, height: 8 } },
    5,
    pattern => patterns.push(pattern),
  )
  all = ranked(patterns, none)
  expect all.sorted() == patterns.map(pattern => pattern.text()).sorted()
  expect ranked(patterns, limit) == all.first_items(limit)
}
