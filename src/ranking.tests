import ./avoiding
import ./plain
import ./state { Limits, Throw }

fn texts(patterns: [Pattern]) -> List<Text> { patterns.map(pattern => pattern.text()) }

test "variety beats repetition, and rests come last" {
  patterns = ["522", "3", "441", "531"].map(text => Pattern.parse(text))
  expect patterns.map(pattern => score(pattern)) == [-18, 6, 6, 14]
  ranked = texts(best(Query { limits: Limits { balls: 3, height: 5 } }, 1, 3, 100))
  expect ranked.filter(text => texts(patterns).has(text)) == ["531", "3", "441", "522"]
}

test "ranking loses nothing, and a limit gives the start of the full list" (limit: u8) {
  query = Query { limits: Limits { balls: 3, height: 8 } }
  all = texts(best(query, 5, 5, Int.max_value()))
  expect all.sorted() == texts(plain.patterns(query, 5, 5)).sorted()
  expect texts(best(query, 5, 5, Int(limit) + 1)) == all.first_items(Int(limit) + 1)
}

test "the best are the ones that the plain version puts first" (limit: u8) {
  (query, longest) = plain.any_search()
  expected = texts(plain.ranked(query, 1, longest))
  for count in [1, 5, Int(limit) + 1] {
    expect texts(best(query, 1, longest, count)) == expected.first_items(count)
  }
}

// Scores every pattern, and so owes nothing to the bound that `best` skips paths by.
fn ranked_in_full(query: Query, period: Period) -> List<Pattern> {
  var all = List<Pattern>()
  cycles.each_pattern(query, period, found => all.push(found))
  all.sort_by_int(found => -plain.score(found))
  all
}

// The claims leave open which of the patterns that tie are listed.
test "at long periods too, the best are the start of the full list, with ties in its order" {
  (balls, throws, period) = each(
    (1, "0 1 2 3 4", 18),
    (2, "0 1 2 3", 16),
    (3, "1 3 4 5", 15),
    (3, "2 4 5 6", 24),
    (3, "0 1 5 7", 18),
    (2, "0 1 9 a", 30),
    (1, "0 k m p z", 200),
  )

  limits = Limits { balls: Throw(balls), height: 35, avoided: avoiding.all_but(throws) }
  query = Query { limits }
  expected = texts(ranked_in_full(query, period))
  expect expected.size > 100
  for count in [1, 7, 100] {
    expect texts(best(query, period, period, count)) == expected[..count]
  }
}
