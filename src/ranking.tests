import ./plain
import ./state { Limits }

fn texts(patterns: [Pattern]) -> List<Text> { patterns.map(pattern => pattern.text()) }

test "variety beats repetition, and rests come last" {
  patterns = ["522", "3", "441", "531"].map(text => Pattern.parse(text))
  expect patterns.map(pattern => score(pattern)) == [-18, 6, 6, 14]
  ranked = texts(best(Query { limits: Limits { balls: 3, height: 5 } }, 1, 3, 100))
  expect ranked.filter(text => texts(patterns).has(text)) == ["531", "3", "441", "522"]
}

test "ranking loses nothing, and a limit gives the start of the full list" (limit: u8) {
  query = Query { limits: Limits { balls: 3, height: 8 } }
  all = texts(best(query, 5, 5, Int.max_value()))
  expect all.sorted() == texts(plain.patterns(query, 5, 5)).sorted()
  expect texts(best(query, 5, 5, Int(limit) + 1)) == all.first_items(Int(limit) + 1)
}

test "the best are the ones that the plain version puts first" (limit: u8) {
  (query, longest) = plain.any_search()
  expected = texts(plain.ranked(query, 1, longest))
  for count in [1, 5, Int(limit) + 1] {
    expect texts(best(query, 1, longest, count)) == expected.first_items(count)
  }
}
